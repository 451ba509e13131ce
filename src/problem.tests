fn message(problem: Problem) -> Text { "{problem}" }
fn york() -> Label { Label { tier: "town", name: "York" } }

test message {
  :no_tiers                               => "a hierarchy needs at least one tier"
  :repeated_tier("town")                  => "the tier town is named twice"
  :unknown_tier("aisle")                  => "there's no tier called aisle"
  :wrong_path_size(WrongSize { expected: 3, given: 2 }) => "the path needs 3 names, and has 2"
  :other_parent("Leeds")                  => "Leeds already belongs to another group"
  :no_levels                              => "a ladder needs at least one level"
  :part_kept_twice("region")              => "region is kept along with another tier of the same part"
  :negative_max_age                       => "a level's max_age can't be negative"
  :negative_max_spread                    => "a level's max_spread can't be negative"
  :wrong_key_size(WrongSize { expected: 2, given: 1 }) => "the key needs 2 parts, and has 1"
  :unknown_name(Label { tier: "town", name: "Hull" }) => "town Hull isn't in its hierarchy"
  :unreachable(Scope([("town", "York")])) => "no level would look for town York"
  :repeated_id("r1")                      => "there's already an observation with the id r1"
  :name_in_use(york(), :name_beneath)     => "town York still has a name beneath it"
  :name_in_use(york(), :stop)             => "town York is still named by a stop"
  :name_in_use(york(), :entry)            => "town York is still named by an entry"
  :name_in_use(york(), :observation)      => "town York is still in an observation's key"
  :already_stopped(Scope([("town", "York")]), "recall") => `town York is already stopped for "recall"`
}

test "a size that's needed has a plural noun unless it's 1" (expected: Size, given: Size) {
  size = WrongSize { expected: each(1, expected), given }
  expect message(:wrong_path_size(size)).contains(" names,") == (size.expected != 1)
  expect message(:wrong_key_size(size)).contains(" parts,") == (size.expected != 1)
}
