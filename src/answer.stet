// What a lookup returns. Levels are numbered by their place in the ladder, from 0.

import ./scope { Label, Scope }

// There's one miss for each level before the one that ended the search, in order.
pub data Answer<V> { outcome: Outcome<V>, misses: List<Miss> }

pub type Outcome<V> =
  | found(Found<V>)
  | stopped(Stop)
  | exhausted  // Every level missed.

pub data Found<V> { level: Size, scope: Scope, value: V }

pub data Stop { level: Size, scope: Scope, note: Text }

// The scope is none if the reason is an unknown name.
pub data Miss { level: Size, scope: Scope?, reason: Reason }

// If several of these apply, the first is given.
pub type Reason =
  | unknown_name(Label)
  | no_entry
  | in_future               // All that's there is dated after the lookup.
  | too_old(age: Duration)  // This is the age of the newest that's there.
  | too_few_sources(found: Size, needed: Size)
  | too_much_spread(low: Int, median: Int, high: Int, limit: Int)  // The limit is a percentage.

Reason is Shown {
  fn text(self) -> Text {
    match self {
      :unknown_name(label) => "{label} isn't in its hierarchy"
      :no_entry => "no entry"
      :in_future => "dated in the future"
      :too_old(age) => "too old, at {age_text(age)}"
      :too_few_sources(found, needed) =>
        "{found.with_noun("source", "sources")}, and needs {needed}"
      :too_much_spread(low, median, high, limit) =>
        "spread from {low} to {high}, which is over {limit}% of the median {median}"
    }
  }
}

Miss is Shown {
  fn text(self) -> Text {
    if @scope is some(scope) {
      "level {@level} ({scope}): {@reason}"
    } else {
      "level {@level}: {@reason}"
    }
  }
}

// A Duration prints in seconds, which is hard to read for the ages that data reaches.
fn age_text(age: Duration) -> Text {
  if age >= 48h { return "{rounded_down(age, 24h)} days" }
  if age >= 2h { return "{rounded_down(age, 1h)} hours" }
  "{age}"
}

fn rounded_down(age: Duration, unit: Duration) -> Text {
  if age % unit == 0s { "{age / unit}" } else { "over {age / unit}" }
}
