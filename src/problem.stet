// The reasons for which a call can be refused.

import ./scope { Label, Scope }

pub type Problem =
  | no_tiers
  | repeated_tier(Text)
  | unknown_tier(Text)
  | wrong_path_size(WrongSize)
  | other_parent(Text)
  | no_levels
  | part_kept_twice(Text)
  | negative_max_age
  | negative_max_spread
  | wrong_key_size(WrongSize)
  | unknown_name(Label)
  | unreachable(Scope)
  | repeated_id(Text)
  | name_in_use(Label, Use)
  | already_stopped(Scope, note: Text)  // This is the note of the stop that stands there.

// What keeps a name from being taken out. If several of these apply, the first is given.
pub type Use = name_beneath | stop | entry | observation

pub data WrongSize { expected: Size, given: Size }

Problem is Shown {
  fn text(self) -> Text {
    match self {
      :no_tiers => "a hierarchy needs at least one tier"
      :repeated_tier(tier) => "the tier {tier} is named twice"
      :unknown_tier(tier) => "there's no tier called {tier}"
      :wrong_path_size(size) => "the path {size.describe("name", "names")}"
      :other_parent(name) => "{name} already belongs to another group"
      :no_levels => "a ladder needs at least one level"
      :part_kept_twice(tier) => "{tier} is kept along with another tier of the same part"
      :negative_max_age => "a level's max_age can't be negative"
      :negative_max_spread => "a level's max_spread can't be negative"
      :wrong_key_size(size) => "the key {size.describe("part", "parts")}"
      :unknown_name(label) => "{label} isn't in its hierarchy"
      :unreachable(scope) => "no level would look for {scope}"
      :repeated_id(id) => "there's already an observation with the id {id}"
      :name_in_use(label, :name_beneath) => "{label} still has a name beneath it"
      :name_in_use(label, :stop) => "{label} is still named by a stop"
      :name_in_use(label, :entry) => "{label} is still named by an entry"
      :name_in_use(label, :observation) => "{label} is still in an observation's key"
      :already_stopped(scope, note) => "{scope} is already stopped for \"{note}\""
    }
  }
}

// `with_noun` would put commas in one of the two numbers.
fn WrongSize.describe(self, singular: Str, plural: Str) -> Text {
  "needs {@expected} {if @expected == 1 { singular } else { plural }}, and has {@given}"
}
