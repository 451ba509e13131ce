// What a key becomes at one level, such as "category dairy, region Yorkshire".

pub data Label { tier: Text, name: Text }

// There's a label for each part that the level keeps, in the order of the key's parts. A label has
// its tier so that the town of New York is never taken for the state.
pub data Scope { labels: List<Label> }

Label is Shown {
  fn text(self) -> Text { "{@tier} {@name}" }
}

Scope is Shown {
  fn text(self) -> Text {
    if @labels.is_empty() { "everything" } else { @labels.map(label => "{label}").join(", ") }
  }
}
