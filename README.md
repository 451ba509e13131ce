# widen
This Stet package finds a value for a compound key by widening the key, in an order that you declare, until there's enough evidence. There may be no price for yogurt in York, and yet a good one for dairy in the North. The answer gives the value, its level, and why each earlier level failed.

## A first lookup
Run `stet add PATH/TO/THIS/FOLDER local/widen` in your project, save this as src/main.stet, and run `stet run src/main.stet`.

```stet
import local/widen { Hierarchy, Ladder, Level, Observation, Totals }

fn main() {
  products = Hierarchy(["product", "category"], [["milk", "dairy"], ["yogurt", "dairy"]])
  places = Hierarchy(["town", "region"], [["Leeds", "North"], ["York", "North"]])
  var prices = Totals(Ladder([products, places], [
    Level { keeps: ["product", "town"], min_sources: 2, max_age: 24h * 7 },
    Level { keeps: ["category", "region"], min_sources: 2, max_age: 24h * 30 },
    Level { keeps: ["category"], min_sources: 5 },  // This drops the place.
  ]))

  now = Clock.now()
  prices.add("receipt 1", Observation { key: ["milk", "Leeds"], value: 90, source: "ann", at: now })
  prices.add("receipt 2", Observation { key: ["yogurt", "York"], value: 130, source: "bo", at: now })

  answer = prices.lookup(["yogurt", "York"], now)
  for miss in answer.misses { Console.print("{miss}") }
  match answer.outcome {
    :found(found) => Console.print("level {found.level} ({found.scope}): {found.value.mean()}p")
    :stopped(stop) => Console.print("no estimate: {stop.note}")
    :exhausted => Console.print("not enough evidence")
  }
}
```
```
level 0 (product yogurt, town York): 1 source, and needs 2
level 1 (category dairy, region North): 110p
```

- A **Hierarchy** lists the tiers of one part of the key, narrowest first, and paths through them. It knows just the names in those paths, unless it's [open](#names). A name has one parent, so two towns need different names.
- A **Level** names the tiers that it keeps, and drops the other parts. It may ask for `min_sources`, a `max_age` and a [`max_spread`](#votes-and-a-limit-on-spread). Levels are tried in order and numbered from 0. Two can keep the same tiers, to try this week and then this year.
- A **Scope** is what a key becomes at a level, such as `Scope([("category", "dairy"), ("region", "North")])`. You can give its parts in any order.
- A **Ladder** holds the hierarchies and the levels. You make a table from it, either `Totals` for observations or `Entries` for fixed entries.

**A table has its own copy of its ladder.** A ladder takes stops and paths as a table does, but those that you put on it later don't reach the table, so make such changes on the table itself.

A lookup ends at the first level that qualifies or has a stop. Each earlier level has a miss, whose reason is the first that applies of `:unknown_name(label)`, `:no_entry`, `:in_future`, `:too_old(age)`, `:too_few_sources(found, needed)` and `:too_much_spread(low, median, high, limit)`.

## Observations
`add(id, observation)` counts an observation once at every level. `remove(id)` and `remove_where(test)` take observations out again, and old ones stay in memory until you do. A removal gives the answers that there would have been without the observation, though a call that was refused because of it stays refused.

`lookup` finds a `Total`, which has a `count`, a `sum`, a `float_mean()` and a `mean(rounding)` that rounds half to even by default. **Only the observations that are fresh at a level count there,** toward its value, its sources and its spread. Values are whole numbers, such as pence, so that a removal is exact.

## Fixed entries
`Entries<V>` keeps one entry for each scope, with a value of any type. `put`, `get` and `remove` take the scope, and return the entry that was there. `put` replaces it, whatever their dates.

**An entry has `sources`, and has none unless you give them.** One with none misses any level that asks for a source.

```stet
import local/widen { Entries, Entry, Hierarchy, Ladder, Level, Scope }

fn main() {
  places = Hierarchy(["town", "region"], [["Leeds", "North"], ["York", "North"]])
  ladder = Ladder([places], [Level { keeps: ["town"] }, Level { keeps: ["region"], min_sources: 1 }])
  var couriers = Entries<Text>.new(ladder)

  now = Clock.now()
  sources = Set.of([Text("head office")])
  couriers.put(Scope([("region", "North")]), Entry { value: "Pennine Post", at: now, sources })
  couriers.stop(Scope([("town", "York")]), "flooded")

  for town in ["Leeds", "York"] {
    match couriers.lookup([town], now).outcome {
      :found(found) => Console.print("{town}: {found.value}")
      :stopped(stop) => Console.print("{town}: {stop.note}")
      :exhausted => Console.print("{town}: no courier")
    }
  }
}
```
```
Leeds: Pennine Post
York: flooded
```

## Stops
In either kind of table, `stop(scope, note)` ends any search that reaches the scope, with no value and no fallback. It doesn't cancel an answer from an earlier level. It stands until `lift_stop(scope)`, which returns its note.

**A scope has one stop.** Another note there is refused with `:already_stopped(scope, note)`, which gives the scope in the key's order and the standing note, so lift that stop first. The same note is accepted and changes nothing. Stops on different scopes don't clash, even if one is beneath the other.

**A key with an unknown name can pass a stop that was meant for it.** The package can't tell a misspelled name from a new one, so the key misses the levels that keep that part, along with their stops, and tries the rest. If you can't risk that, don't use a value when `answer.misses.any(miss => miss.reason is :unknown_name(_))`.

## Votes and a limit on spread
One mistyped price, or one feed that sends half of the reports, can spoil a mean. `lookup_by_vote` gives each source one vote, which is the middle of its fresh values in the scope. It ends just where `lookup` does, with the same misses, and finds a `Poll`:

| Field | What it is |
|-|-|
| `median` | The middle of the votes. The middle of an even number of values is the lower of the two. |
| `low`, `high` | The least and the greatest vote once a quarter, rounded down, is set aside at each end. |
| `newest` | The time of the newest observation behind any of the votes. |
| `votes` | Every `Vote`, even those set aside, with its `source`, its `value` and its `count` of observations. They're sorted by value and then by source. |

A level's `max_spread` is a whole percentage, from 0 up. The level misses, in both kinds of lookup, if the high minus the low is more than that percentage of the median, ignoring the median's sign. A fixed entry never misses for its spread.

```stet
import local/widen { Hierarchy, Ladder, Level, Observation, Totals }

fn main() {
  places = Hierarchy(["town", "region"], [["Leeds", "North"], ["York", "North"]])
  var prices = Totals(Ladder([places], [
    Level { keeps: ["town"], min_sources: 3, max_spread: 20 },
    Level { keeps: ["region"], min_sources: 3, max_spread: 20 },
  ]))

  now = Clock.now()
  for receipt, (town, source, value) in [
    ("Leeds", "ann", 100),
    ("Leeds", "bo", 110),
    ("Leeds", "cy", 10500),  // This was meant to be 105.
    ("York", "di", 104),
    ("York", "ed", 120),
    ("York", "ed", 126),
  ] {
    prices.add("{receipt}", Observation { key: [town], value, source, at: now })
  }

  answer = prices.lookup_by_vote(["Leeds"], now)
  for miss in answer.misses { Console.print("{miss}") }
  if answer.outcome is :found(found) {
    poll = found.value
    Console.print("level {found.level} ({found.scope}): {poll.median}p, {poll.low}p to {poll.high}p")
    for vote in poll.votes { Console.print("  {vote.source}: {vote.value}p, from {vote.count}") }
  }

  if prices.lookup(["Leeds"], now).outcome is :found(found) {
    Console.print("the mean at level {found.level}: {found.value.mean()}p")
  }
}
```
```
level 0 (town Leeds): spread from 100 to 10500, which is over 20% of the median 110
level 1 (region North): 110p, 104p to 120p
  ann: 100p, from 1
  di: 104p, from 1
  bo: 110p, from 1
  ed: 120p, from 2
  cy: 10500p, from 1
the mean at level 1: 1843p
```
**A level can pass its limit while a wild value still spoils its mean,** as level 1 does here, since the limit ignores the votes that are set aside. If you can't trust your sources, use the median. Even then, a bad source can change which level answers, by making up the number of sources or by widening the spread.

## Names
`add_path(tier, path)` adds a name to a table, as in `add_path("product", ["kefir", "dairy"])`. `remove_name(tier, name)` takes one out. It's then unknown, so **a key that has it no longer meets a stop on its old group,** and you can add it again in any group. The groups above it stay, and so does the same name at another tier.

A hierarchy that's made with one tier and no paths, such as `Hierarchy(["shop"])`, is *open*. It accepts any name and lists none, whatever you add. **A misspelled stop is accepted there, and a misspelled key has no `:unknown_name` miss,** so list the names of any part that you put stops on. To start with an empty list, pass `can_be_open: false`. No later call opens or closes a hierarchy.

### Moving a town
This moves a town that was put in the wrong region, along with its observations and the stops that name it. The steps work on a copy, which takes as much memory as the table, so that a refusal partway leaves your table as it was.

```stet
import local/widen { Hierarchy, Label, Ladder, Level, Observation, Problem, Scope, Totals }

// The groups are the names that will be above the town, narrowest first.
fn move_town(edit table: Totals, town: Text, groups: [Text]) {
  claim if fails { identical(table, old table) }

  part = table.ladder.hierarchies.find_where(each => each.tiers[0] == "town")
    else fail Problem.unknown_tier("town")

  label = Label { tier: "town", name: town }
  observations = table.observations.filter((_, each) => each.key[part] == town)
  stops = table.ladder.stops.filter((scope, _) => scope.labels.has(label))

  var moved = copy table
  for id, _ in observations { moved.remove(id) }
  for scope, _ in stops { moved.lift_stop(scope) }
  moved.remove_name("town", town)
  moved.add_path("town", [town] + groups)
  for scope, note in stops { moved.stop(scope, note) }
  for id, observation in observations { moved.add(id, observation) }
  table = moved
}

fn show(prices: Totals, now: Moment) {
  for town in ["Hull", "Leeds"] {
    match prices.lookup([town], now).outcome {
      :found(found) => Console.print("  {town}: {found.value.mean()}p at level {found.level}")
      :stopped(stop) => Console.print("  {town}: {stop.note} at level {stop.level}")
      :exhausted => Console.print("  {town}: not enough evidence")
    }
  }

  paths = prices.ladder.hierarchies[0].paths().map(path => "{path.tier} {path.names.join(", ")}")
  Console.print("  {paths.join("; ")}")
}

fn main() {
  now = Clock.now()
  places = Hierarchy(["town", "region"], [["Leeds", "North"], ["York", "North"], ["Hull", "East"]])
  var prices = Totals(Ladder([places], [Level { keeps: ["town"] }, Level { keeps: ["region"] }]))
  prices.add("receipt 1", Observation { key: ["Hull"], value: 100, source: "ann", at: now })
  prices.stop(Scope([("town", "Hull")]), "flooded")

  move_town(edit prices, "Hull", []) catch problem { Console.print("refused: {problem}") }
  show(prices, now)

  move_town(edit prices, "Hull", ["North"])
  Console.print("moved")
  show(prices, now)
}
```
```
refused: the path needs 2 names, and has 1
  Hull: flooded at level 0
  Leeds: not enough evidence
  town Hull, East; town Leeds, North; town York, North
moved
  Hull: flooded at level 0
  Leeds: 100p at level 1
  town Hull, North; town Leeds, North; town York, North; region East
```
A stop on a region stays with that region, so the town leaves its old region's stop and comes under its new one's. For fixed entries, take out and put back the entries that name the town, in place of the observations.

## Saving and rebuilding
The package reads no clock and saves nothing. To rebuild a table, save each hierarchy's `tiers`, `is_open` and `paths()`, the ladder's `stops` and all fields of its `levels`, and the table's `observations` or `entries`.

`paths()` gives a `TierPath` for each name that has no name beneath it, such as a town, or a region that has no towns yet. They're sorted by the tier at which they start, narrowest first, and then by their first name.

**Pass each `is_open` back as `can_be_open`.** Otherwise a one-tier hierarchy that lists no names would come back accepting any.

```stet
import local/widen { Hierarchy, Ladder, Level, Observation, Scope, TierPath, Totals }

fn rebuild_hierarchy(tiers: [Text], is_open: Bool, paths: [TierPath]) -> Hierarchy {
  full = paths.filter(path => path.tier == tiers[0])
  var hierarchy = Hierarchy(tiers, full.map(path => path.names), can_be_open: is_open)
  for path in paths {
    if path.tier != tiers[0] { hierarchy.add_path(path.tier, path.names) }
  }

  hierarchy
}

fn rebuild_ladder(first: Ladder) -> Ladder {
  hierarchies = first.hierarchies.map(each => rebuild_hierarchy(each.tiers, each.is_open, each.paths()))
  var ladder = Ladder(hierarchies, first.levels)
  for scope, note in first.stops { ladder.stop(scope, note) }
  ladder
}

fn rebuild_totals(first: Totals) -> Totals {
  var table = Totals(rebuild_ladder(first.ladder))
  for id, observation in first.observations { table.add(id, observation) }
  table
}

fn main() {
  now = Clock.now()
  places = Hierarchy(["town", "region"], [["Ely", "East"]])
  var first = Totals(Ladder([places], [Level { keeps: ["region"] }]))
  first.add_path("region", ["Wales"])
  first.add_path("town", ["Diss", "East"])
  first.add("receipt 1", Observation { key: ["Diss"], value: 100, source: "ann", at: now })
  first.stop(Scope([("region", "Wales")]), "no deliveries")

  prices = rebuild_totals(first)
  for path in prices.ladder.hierarchies[0].paths() {
    Console.print("{path.tier}: {path.names.join(", ")}")
  }

  if prices.lookup(["Ely"], now).outcome is :found(found) {
    Console.print("Ely: {found.value.mean()}p")
  }
}
```
```
town: Diss, East
town: Ely, East
region: Wales
Ely: 100p
```
For fixed entries, make an `Entries` from the rebuilt ladder, and fill it with `for scope, entry in first.entries { table.put(scope, entry) }`.

## What's refused
A call that's refused fails with a `Problem`, and changes nothing. It doesn't undo the calls before it.

| The call | It's refused if |
|-|-|
| `Hierarchy` | It has no tiers, a repeated tier, or a path that would be refused. |
| `Ladder` | It has no levels, or two tiers have the same name, even in different hierarchies. Or a level has an unknown tier, keeps a part twice or has a negative limit. |
| A lookup | The key has the wrong number of parts. |
| `add` | The id is in use, the key has the wrong number of parts, or a level keeps a part whose name is unknown. |
| Any call that takes a scope | No level keeps just its tiers, or it has an unknown name. `stop` is also refused while another note stands there. |
| `add_path` | The tier is unknown, the path has the wrong number of names, or it would give a name a second parent. |
| `remove_name` | The tier is unknown, or the name isn't listed there, or it's in use. |

`:name_in_use(label, use)` gives the first of these uses that applies: a `:name_beneath` it, a `:stop` or an `:entry` that names it, or an `:observation` of any date that has it in its key. A stop or an entry on a group above it doesn't count.

## Speed and memory
These were measured by hand, with a million observations.

| The job | It took about |
|-|-|
| An add or a removal, with four levels | 10 µs, and 1.2 GB for the whole table |
| A lookup with plenty of sources | 5 to 20 µs |
| A level that's short of sources, with all of the observations in its scope | 0.25 ms for 2 sources, and 3 ms for 49 |
| A lookup by vote, with all of them fresh in its scope | 50 ms for up to 50 sources, 130 ms for 50,000, and 0.6 s for a million |
| Taking a name out | 25 to 50 ms |

**A plain `lookup` is as slow as one by vote at a level that has a `max_spread`,** once that level has enough sources, since votes visit every fresh observation.

Memory follows the most that a table has held at once, and not all that has passed through it. Adding one observation a second for 60 days, and removing all but one in 300 each day, took 45 MB.

## What's proved
- A lookup ends at the first level that qualifies or has a stop, and each miss's reason is true. A value is never too old, dated after the lookup, or from too few different sources.
- A key widens by the paths that you gave, and meets just the stops and entries that it's beneath, at the levels that it gets to. No scope that a lookup reaches is refused for its tiers or its names.
- A total counts each fresh observation in its scope once, and nothing else. `mean` is the exact mean, rounded in the way that you name.
- Polls and the limit on spread are just as described above, and both kinds of lookup end alike.
- If fewer than half of the sources at the answering level are bad, then whatever and however much they report, the median lies between the least and the greatest fresh value that the others reported in that scope.
- Answers depend only on what a table holds now, so a removal restores them, whatever was changed in between. Taking a name out changes none for a key that doesn't have it.
- Each call is refused exactly when the table above says. Otherwise it makes just the change that it's given, so only lifting a stop removes or changes it. A refused call, or a refused move of a town, changes nothing.
- A hierarchy or a ladder holds just what you declared. `is_open` and `paths()` are as described above.
- Rebuilding is never refused, and gives a table with the same answers that accepts and refuses the same calls.
- No call that makes, changes, lists or searches a hierarchy, a ladder or a table panics, unless memory runs out.

Your own claims can rest on what's proved of each call, and test/callers.sh has examples. The proofs have these limits:
- Your claims can't cite the rules that compare the answers of two tables, such as those on removal and rebuilding.
- `must not panic` doesn't go by a package's claims, so it rejects a lookup of observations. Write `claim never panics` on your function instead.
- Each rule on `Entries` is proved for values of Int or of Text.
- The function that you give `remove_where` can panic by itself. So can building your own `Total`, if its count is under 1 or that many Ints couldn't have its sum.
- Rebuilding is proved of src/rebuild.stet, which takes the same steps as the example. Writing the data out and reading it back is up to you.

## What's only tested
- Which `Problem` or `Use` a refusal gives, and the wording of messages, are only tested.
- So are `mean`'s default rounding, and that `float_mean` lies between the least value and the greatest.
- Scripts test that this page's examples print what's shown, that moving a town takes its observations and stops along and changes nothing else, and that a program with claims about each call can be released.
- Scripts also test tables of up to a million observations or 200,000 names, and the rule on memory.

Both tables are also compared with a slow model, on generated ladders and calls.

## Running the demo, the benchmark and the checks
Run these in this folder.

| To | Run |
|-|-|
| See a longer example, with a stop and a removal | `stet run demo/main.stet` |
| Build the benchmark | `stet build bench/main.stet -o tmp/bench` |
| Run it, with a million observations or the number that you give | `tmp/bench` or `tmp/bench 100000` |
| Run the quick tests | `stet test` |
| Prove the claims | `stet prove --thorough` |
| Run all of the tests and scripts, which takes a few minutes | `stet test --thorough --scripts` |

AGENTS.md says where the code, the proofs and the tests are.
