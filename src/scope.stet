// What a key becomes at one level, such as "category dairy, region Yorkshire".

pub data Label { tier: Text, name: Text }

// There's a label for each part that the level keeps. A label has its tier so that the town of New
// York is never taken for the state.
pub data Scope { labels: List<Label> }

// Takes pairs of a tier and a name, as in [("category", "dairy")]. A table accepts them in any
// order, and returns them in the order of the key's parts.
pub fn Scope.new(pairs: [(Str, Str)]) -> Scope {
  claim result.labels.size == pairs.size
    and every at, label in result.labels { label.tier == pairs[at].0 and label.name == pairs[at].1 }

  Scope { labels: pairs.map(((tier, name)) => Label { tier, name }) }
}

Label is Shown {
  fn text(self) -> Text { "{@tier} {@name}" }
}

Scope is Shown {
  fn text(self) -> Text {
    if @labels.is_empty() { "everything" } else { @labels.map(label => "{label}").join(", ") }
  }
}
