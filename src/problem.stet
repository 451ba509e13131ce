// The reasons for which a call can be refused.

pub type Problem =
  | no_tiers
  | repeated_tier(Text)
  | unknown_tier(Text)
  | wrong_path_size(WrongSize)
  | other_parent(Text)

pub data WrongSize { expected: Size, given: Size }

Problem is Shown {
  fn text(self) -> Text {
    match self {
      :no_tiers => "a hierarchy needs at least one tier"
      :repeated_tier(tier) => "the tier {tier} is named twice"
      :unknown_tier(tier) => "there's no tier called {tier}"
      :wrong_path_size(size) => "the path needs {size.expected} names, and has {size.given}"
      :other_parent(name) => "{name} already belongs to another group"
    }
  }
}
