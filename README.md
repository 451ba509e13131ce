# widen
A Stet package that finds a value for a compound key by generalizing or dropping its parts, in an order that you declare, until there's enough evidence. There may be no price for yogurt in York, and yet a good one for dairy in the North. The answer has the value, its level, and why each earlier level failed.

Add it to a program with `stet add PATH/TO/THIS/FOLDER local/widen`.

```stet
import local/widen { Hierarchy, Ladder, Level, Observation, Totals }

fn main() {
  products = Hierarchy(["product", "category"], [["milk", "dairy"], ["yogurt", "dairy"]])
  places = Hierarchy(["town", "region"], [["Leeds", "North"], ["York", "North"]])
  var prices = Totals(Ladder([products, places], [
    Level { keeps: ["product", "town"], min_sources: 2, max_age: 24h * 7 },
    Level { keeps: ["category", "region"], min_sources: 2, max_age: 24h * 30 },
    Level { keeps: ["category"], min_sources: 5 },  // This drops the place.
  ]))

  now = Clock.now()
  prices.add("receipt 1", Observation { key: ["milk", "Leeds"], value: 90, source: "ann", at: now })
  prices.add("receipt 2", Observation { key: ["yogurt", "York"], value: 130, source: "bo", at: now })

  answer = prices.lookup(["yogurt", "York"], now)
  for miss in answer.misses { Console.print("{miss}") }
  match answer.outcome {
    :found(found) => Console.print("level {found.level} ({found.scope}): {found.value.mean()}p")
    :stopped(stop) => Console.print("no estimate: {stop.note}")
    :exhausted => Console.print("not enough evidence")
  }
}
```
```
level 0 (product yogurt, town York): 1 source, and needs 2
level 1 (category dairy, region North): 110p
```
demo/main.stet goes on to stops and removal.

## The pieces
- A **Hierarchy** lists the tiers of one part of the key, narrowest first, and paths through them. A name has one parent, so two towns need different names. It knows just the names in those paths, and any that `add_path` adds, until they're taken out. The exception is an *open* hierarchy, which is made with one tier and no paths, as in `Hierarchy(["shop"])`. That accepts any name, and always will, so `add_path` leaves it as it is. `is_open` tells you which kind you have, and `Hierarchy(["shop"], can_be_open: false)` starts a list with no names yet.
- A **Level** names the tiers that it keeps, and drops the other parts. It may ask for `min_sources`, a `max_age` and a [`max_spread`](#votes-and-a-limit-on-spread). Levels are tried in order and numbered from 0. Two can keep the same tiers, to try this week and then this year.
- A **Scope** is what a key becomes at a level, such as `Scope([("category", "dairy"), ("region", "North")])`. Entries and stops are put at scopes.
- A **Ladder** holds the hierarchies and levels, and you make one of two tables from it.

| Table | Call | What it does |
|-|-|-|
| `Totals` | `add(id, observation)` | Counts an observation at every level. An id that's in use is refused. |
| | `remove(id)`, `remove_where(test)` | Takes observations out again. Old ones stay in memory until you do. |
| | `lookup_by_vote(key, now)` | Ends where `lookup` does, but [gives each source one vote](#votes-and-a-limit-on-spread). |
| `Entries<V>` | `put(scope, entry)`, `get(scope)`, `remove(scope)` | Keeps one fixed entry for a scope, with a value of any type. |
| Both | `lookup(key, now)` | Returns an outcome, and a miss for each level before it. |
| | `stop(scope, note)`, `lift_stop(scope)` | Ends any search that reaches the scope, with no value and no fallback. A scope has just one stop, and a misspelled key [can pass it](#stops-and-unknown-names). |
| | `add_path(tier, path)` | Adds a name, as in `add_path("product", ["kefir", "dairy"])`. |
| | `remove_name(tier, name)` | [Takes a name out](#taking-a-name-out), unless it's in use. |
| | `ladder.hierarchies[part].paths()` | Lists the paths for one part of the key, as they stand now. |

A miss's reason is `:unknown_name`, `:no_entry`, `:in_future`, `:too_old(age)`, `:too_few_sources(found, needed)` or `:too_much_spread(low, median, high, limit)`. If several apply, it's the first of those. A call that's refused fails with a `Problem`.

`paths()` gives a `TierPath` for each name that has no name beneath it, with the `tier` at which it starts and its `names`. So a region that has no towns yet is there too. Those that start at the narrowest tier come first, and within a tier they're sorted by their first name. An open hierarchy has none.

On `Totals`, `lookup` finds a `Total`, which has a `count`, a `sum`, `mean(rounding)` and `float_mean()`. **Only the observations that are fresh at that level count,** toward the total and toward the sources. Values are whole numbers, such as pence, so that a removal is exact.

Fixed entries look like this:

```stet
import local/widen { Entries, Entry, Hierarchy, Ladder, Level, Scope }

fn main() {
  places = Hierarchy(["town", "region"], [["Leeds", "North"], ["York", "North"]])
  ladder = Ladder([places], [Level { keeps: ["town"] }, Level { keeps: ["region"] }])
  var couriers = Entries<Text>.new(ladder)

  now = Clock.now()
  couriers.put(Scope([("region", "North")]), Entry { value: "Pennine Post", at: now })
  couriers.stop(Scope([("town", "York")]), "flooded")

  for town in ["Leeds", "York"] {
    match couriers.lookup([town], now).outcome {
      :found(found) => Console.print("{town}: {found.value}")
      :stopped(stop) => Console.print("{town}: {stop.note}")
      :exhausted => Console.print("{town}: no courier")
    }
  }
}
```
```
Leeds: Pennine Post
York: flooded
```

## Votes and a limit on spread
One mistyped price, or one feed that sends half of the reports, can spoil a mean. `lookup_by_vote` gives each source one vote, which is the middle of its fresh values in the level's scope. It ends at the same level as `lookup`, with the same misses, stop or refusal, and finds a `Poll`:

| Field | What it is |
|-|-|
| `median` | The middle of the votes. The middle of an even number of values is the lower of the two. |
| `low`, `high` | The least and the greatest vote that are left once a quarter, rounded down, is set aside at each end. That's none for up to 3 votes, and one for 4 to 7. |
| `newest` | The time of the newest observation behind any of the votes. |
| `votes` | Every `Vote`, even those set aside, with its `source`, its `value` and the `count` of observations that it rests on. They're sorted by value, and then by the bytes of the source. |

A level's `max_spread` is a whole percentage, from 0 up. The level misses, in both kinds of lookup, if the high minus the low is more than that percentage of the median, ignoring the median's sign. A fixed entry has no votes, so it never misses for its spread.

```stet
import local/widen { Hierarchy, Ladder, Level, Observation, Totals }

fn main() {
  places = Hierarchy(["town", "region"], [["Leeds", "North"], ["York", "North"]])
  var prices = Totals(Ladder([places], [
    Level { keeps: ["town"], min_sources: 3, max_spread: 20 },
    Level { keeps: ["region"], min_sources: 3, max_spread: 20 },
  ]))

  now = Clock.now()
  for receipt, (town, source, value) in [
    ("Leeds", "ann", 100),
    ("Leeds", "bo", 110),
    ("Leeds", "cy", 10500),  // This was meant to be 105.
    ("York", "di", 104),
    ("York", "ed", 120),
    ("York", "ed", 126),
  ] {
    prices.add("{receipt}", Observation { key: [town], value, source, at: now })
  }

  answer = prices.lookup_by_vote(["Leeds"], now)
  for miss in answer.misses { Console.print("{miss}") }
  if answer.outcome is :found(found) {
    poll = found.value
    Console.print("level {found.level} ({found.scope}): {poll.median}p, {poll.low}p to {poll.high}p")
    for vote in poll.votes { Console.print("  {vote.source}: {vote.value}p, from {vote.count}") }
  }

  if prices.lookup(["Leeds"], now).outcome is :found(found) {
    Console.print("the mean at level {found.level}: {found.value.mean()}p")
  }
}
```
```
level 0 (town Leeds): spread from 100 to 10500, which is over 20% of the median 110
level 1 (region North): 110p, 104p to 120p
  ann: 100p, from 1
  di: 104p, from 1
  bo: 110p, from 1
  ed: 120p, from 2
  cy: 10500p, from 1
the mean at level 1: 1843p
```
**A level can pass its limit while a wild value still spoils its mean,** as level 1 does here. The limit only looks at the votes that aren't set aside, and a `Total` has every fresh observation. If you can't trust your sources, use the median.

## Stops and unknown names
A stop only ends a search that reaches it, so it doesn't cancel an answer from an earlier level.

**A scope has one stop.** While it stands, a stop there with another note is refused with `:already_stopped(scope, note)`, which gives the scope, in the order of the key's parts, and the standing note. A stop with exactly the same note is accepted and changes nothing, so one `lift_stop` still ends it. To change a note, lift the stop first. This holds for a ladder and for both kinds of table, in whatever order you give the scope's parts. Stops on different scopes don't clash, even if one is beneath the other.

**A key with an unknown name can pass a stop that was meant for it.** The package can't tell a misspelled name from a new one, so the key misses the levels that keep that part, along with their stops, and tries the rest. Such an answer always has an `:unknown_name` miss. If you can't risk it, look for one before you use the value:

```stet
import local/widen { Hierarchy, Ladder, Level, Observation, Scope, Totals }

fn main() {
  now = Clock.now()
  places = Hierarchy(["town", "region"], [["Leeds", "North"], ["Ely", "East"]])
  var prices = Totals(Ladder([places], [Level { keeps: ["region"] }, Level { keeps: [] }]))
  prices.add("receipt 1", Observation { key: ["Ely"], value: 100, source: "ann", at: now })
  prices.stop(Scope([("region", "North")]), "no deliveries")

  for town in ["Ely", "Leeds", "leeds"] {
    answer = prices.lookup([town], now)
    has_unknown_name = answer.misses.any(miss => miss.reason is :unknown_name(_))
    match answer.outcome {
      :found(_) if has_unknown_name => Console.print("{town}: may have passed a stop")
      :found(found) => Console.print("{town}: {found.value.mean()}p")
      :stopped(stop) => Console.print("{town}: {stop.note}")
      :exhausted => Console.print("{town}: not enough evidence")
    }
  }
}
```
```
Ely: 100p
Leeds: no deliveries
leeds: may have passed a stop
```
No name is unknown to an open hierarchy, so there a misspelled stop is accepted, and a misspelled key has no such miss. List the names of any part that you put stops on.

## Taking a name out
`remove_name(tier, name)` takes one name out of either kind of table. From then on it's unknown, like a name that you never added, and you can add it again in any group. The groups above it stay, and so does the same name at another tier.

It's refused with `:unknown_tier` if there's no such tier, and with `:unknown_name` if the name isn't listed there. An open hierarchy lists none. While the name is in use, it's refused with `:name_in_use(label, use)`, which gives the first of these that applies:

| `Use` | What to clear away |
|-|-|
| `:name_beneath` | Each name beneath it. |
| `:stop` | Each stop that names it. One on a group above it doesn't count. |
| `:entry` | Each entry that names it. One on a group above it doesn't count. |
| `:observation` | Each observation that has it in its key, whatever the date. |

This moves a town that was put in the wrong region, along with its observations and the stops that name it. The steps work on a copy, which only replaces your table once they've all succeeded, so if any is refused, your table is as it was. The copy takes as much memory as the table while it lasts.

```stet
import local/widen { Hierarchy, Label, Ladder, Level, Observation, Problem, Scope, Totals }

// The groups are the names that will be above the town, narrowest first.
fn move_town(edit table: Totals, town: Text, groups: [Text]) {
  claim if fails { identical(table, old table) }

  part = table.ladder.hierarchies.find_where(each => each.tiers[0] == "town")
    else fail Problem.unknown_tier("town")

  label = Label { tier: "town", name: town }
  observations = table.observations.filter((_, each) => each.key[part] == town)
  stops = table.ladder.stops.filter((scope, _) => scope.labels.has(label))

  var moved = copy table
  for id, _ in observations { moved.remove(id) }
  for scope, _ in stops { moved.lift_stop(scope) }
  moved.remove_name("town", town)
  moved.add_path("town", [town] + groups)
  for scope, note in stops { moved.stop(scope, note) }
  for id, observation in observations { moved.add(id, observation) }
  table = moved
}

fn show(prices: Totals, now: Moment) {
  for town in ["Hull", "Leeds"] {
    match prices.lookup([town], now).outcome {
      :found(found) => Console.print("  {town}: {found.value.mean()}p at level {found.level}")
      :stopped(stop) => Console.print("  {town}: {stop.note} at level {stop.level}")
      :exhausted => Console.print("  {town}: not enough evidence")
    }
  }

  paths = prices.ladder.hierarchies[0].paths().map(path => "{path.tier} {path.names.join(", ")}")
  Console.print("  {paths.join("; ")}")
}

fn main() {
  now = Clock.now()
  places = Hierarchy(["town", "region"], [["Leeds", "North"], ["York", "North"], ["Hull", "East"]])
  var prices = Totals(Ladder([places], [Level { keeps: ["town"] }, Level { keeps: ["region"] }]))
  prices.add("receipt 1", Observation { key: ["Hull"], value: 100, source: "ann", at: now })
  prices.stop(Scope([("town", "Hull")]), "flooded")

  move_town(edit prices, "Hull", []) catch problem { Console.print("refused: {problem}") }
  show(prices, now)

  move_town(edit prices, "Hull", ["North"])
  Console.print("moved")
  show(prices, now)
}
```
```
refused: the path needs 2 names, and has 1
  Hull: flooded at level 0
  Leeds: not enough evidence
  town Hull, East; town Leeds, North; town York, North
moved
  Hull: flooded at level 0
  Leeds: 100p at level 1
  town Hull, North; town Leeds, North; town York, North; region East
```
A stop on a region stays with that region, so the town leaves its old region's stop and comes under its new one's. For fixed entries, take out and put back the entries that name the town, in place of the observations.

**A key with a name that was taken out no longer meets a stop on its old group,** just as [any unknown name](#stops-and-unknown-names) doesn't. A one-tier hierarchy that loses its last name doesn't become open, so [save its `is_open`](#saving-and-rebuilding).

## Saving and rebuilding
The package reads no clock and saves nothing, but you can read all that it takes to rebuild a table: each hierarchy's `tiers`, `is_open` and `paths()`, the ladder's `levels` and `stops`, and the table's `observations` or `entries`. Save those in any format, with each level's `max_spread`.

**Save each hierarchy's `is_open`, and pass it as `can_be_open`.** A one-tier hierarchy that lists no names has the same tiers and paths as an open one, and would otherwise come back accepting any name. Give the paths that start at the narrowest tier to `Hierarchy`, and the others to `add_path`.

```stet
import local/widen { Hierarchy, Ladder, Level, Observation, Scope, TierPath, Totals }

fn rebuild_hierarchy(tiers: [Text], is_open: Bool, paths: [TierPath]) -> Hierarchy {
  full = paths.filter(path => path.tier == tiers[0])
  var hierarchy = Hierarchy(tiers, full.map(path => path.names), can_be_open: is_open)
  for path in paths {
    if path.tier != tiers[0] { hierarchy.add_path(path.tier, path.names) }
  }

  hierarchy
}

fn rebuild_ladder(first: Ladder) -> Ladder {
  hierarchies = first.hierarchies.map(each => rebuild_hierarchy(each.tiers, each.is_open, each.paths()))
  var ladder = Ladder(hierarchies, first.levels)
  for scope, note in first.stops { ladder.stop(scope, note) }
  ladder
}

fn rebuild_totals(first: Totals) -> Totals {
  var table = Totals(rebuild_ladder(first.ladder))
  for id, observation in first.observations { table.add(id, observation) }
  table
}

fn main() {
  now = Clock.now()
  places = Hierarchy(["town", "region"], [["Ely", "East"]])
  var first = Totals(Ladder([places], [Level { keeps: ["region"] }]))
  first.add_path("region", ["Wales"])
  first.add_path("town", ["Diss", "East"])
  first.add("receipt 1", Observation { key: ["Diss"], value: 100, source: "ann", at: now })
  first.stop(Scope([("region", "Wales")]), "no deliveries")

  prices = rebuild_totals(first)
  for path in prices.ladder.hierarchies[0].paths() {
    Console.print("{path.tier}: {path.names.join(", ")}")
  }

  if prices.lookup(["Ely"], now).outcome is :found(found) {
    Console.print("Ely: {found.value.mean()}p")
  }
}
```
```
town: Diss, East
town: Ely, East
region: Wales
Ely: 100p
```
For fixed entries, make an `Entries` from the rebuilt ladder, and fill it with `for scope, entry in first.entries { table.put(scope, entry) }`.

## Speed
With a million observations and four levels, bench/main.stet took about 10 µs for an add or a removal, 5 to 20 µs for a lookup with plenty of sources, and 1.2 GB in all. A level that's short of sources is slower, since it visits each of them all through its window. With a million observations in one scope, that took 0.25 ms for 2 sources and 3 ms for 49.

Working out votes visits every fresh observation in the scope. With a million fresh observations in one scope, a lookup by vote took about 50 ms for up to 50 sources, 130 ms for 50,000, and 0.6 s where each had a source of its own. **A plain `lookup` takes as long at a level that has a `max_spread`,** once that level has enough sources. A level with no limit costs it nothing extra.

Memory follows the most that a table has held at once, and not all that has passed through it. Adding one observation a second for 60 days, and removing all but one in 300 each day, took 45 MB.

Taking a name out looks through the whole table, and took 25 to 50 ms with a million observations.

## What's proved
**Lookups**
- A lookup ends at the first level that qualifies or has a stop, and a stop wins over any evidence at its level. Each earlier level has one miss, and its reason is true. A lookup only fails if the key has the wrong number of parts.
- A value is never too old, dated after the lookup, or from fewer different sources than its level asks for.
- At each level, a key widens to just the tiers that the level keeps, by the paths that you gave.

**Observations**
- A total counts each fresh observation in its scope once, and nothing else. An observation that was accepted has a scope at every level, and adding a name or taking one out never moves it to another.
- Two tables with the same levels, hierarchies, stops and observations give the same answers, misses included, however they came by them.
- Removing an observation gives the answers that there would have been without it, whatever observations, names and stops were changed in between. But a call that was refused because of it stays refused, such as adding another under its id or taking its town out.
- `mean` never panics, and is the exact mean rounded in the way that you name, ties included.

**Votes and spread**
- Each source with fresh observations in the scope has just one vote, which is the middle of their values and gives their count. Nobody else has one. The order of the votes, the median, the low, the high and the newest time are as described above.
- If fewer than half of the sources at the answering level are bad, then whatever and however much they report, the median lies between the least and the greatest fresh value that the others reported in that scope. A bad source can still change which level answers, by making up the number of sources or by widening the spread.
- Both kinds of lookup fail for the same keys, and otherwise end at the same level, with the same misses and the same stop. So the rules here on lookups, stops, removal and rebuilding hold for both.
- A level misses for its spread exactly when it has no stop, no other reason applies, and its votes are over its limit. The comparison is exact and never overflows, and the miss has the true low, median, high and limit. A fixed entry never misses for its spread.

**Stops and entries**
- An entry is accepted exactly when some level keeps just its tiers and its names are known. That includes every scope that a lookup can reach. So is a stop, unless one with another note stands at that scope.
- A stop that was accepted stays, with its note, until you lift that scope's stop. No other call of a ladder or a table removes or changes it.
- Unless a hierarchy is open, no stop or entry is accepted with a name that it doesn't list now, even if it lists none.
- A key meets a stop or an entry exactly when the key is beneath it and the search gets to a level that keeps just its tiers. The order of its labels doesn't matter. A misspelled name, or one that was taken out, is beneath no group, so it [can pass a stop](#stops-and-unknown-names).

**Taking a name out**
- A name can be taken out exactly when it's listed at that tier, has no name beneath it, and is in no stop, entry or observation's key.
- The name is then no longer listed. Every other name stays, in the groups that it had.
- Taking it out never loses or changes an observation, an entry or a stop.
- A key that doesn't have the name gets the same answers as before, misses included, from both kinds of table and both kinds of lookup.

**Paths and rebuilding**
- `paths()` has one path for each name that has no name beneath it, and no others, in the order given above. Each has the name's own tier and groups.
- Rebuilding either kind of table as shown above is never refused, and gives one with the same levels, hierarchies, stops, and observations or entries. It gives the same answers as the first, misses included, and accepts and refuses the same calls.

**Changes**
- A hierarchy or a ladder holds what you declared and nothing more.
- A path is refused exactly when its tier is unknown, it has the wrong number of names, or it would give a name a second parent. A hierarchy is refused exactly when it has no tiers, a repeated tier or such a path.
- A ladder is refused exactly when it has no levels, two tiers have the same name, or a level has an unknown tier, keeps a part twice or has a negative limit.
- An observation is refused exactly when its id is in use, its key has the wrong number of parts, or a level keeps a part whose name is unknown.
- A hierarchy is open exactly when it's made with one tier and no paths, and `can_be_open` isn't false. Neither `add_path` nor `remove_name` ever opens or closes one, and both leave an open one as it was.
- Each call that changes a table changes just the observations, entry, stop, path or name that it's given. `get`, `put`, `remove` and `lift_stop` return what was there.
- A refused call leaves a table as it was. It doesn't undo the calls before it, which is why the steps that [move a town](#taking-a-name-out) work on a copy. If those are refused, they leave your table as it was too.
- No call that makes, changes, lists or searches a hierarchy, a ladder or a table panics, unless memory runs out. In particular, a removal always finds its observation in each total.

src/laws.stet and src/rebuild.stet have the rules that span several calls, and src/proofs/ has the lemmas.

Your own claims can rest on what's proved of each call, including the rules on a bad minority and on both kinds of lookup ending alike. test/callers.sh has examples.

### Where the proofs stop
- `Entries` takes values of any type, but each rule on it is proved for values of Int or of Text.
- `remove_where` is proved whichever observations your function picks, but that function can still panic by itself.
- Rebuilding is proved of src/rebuild.stet, which takes the same steps as the example above. Writing the data out and reading it back is up to you.
- The rules that compare the answers of two tables, such as those on removal and rebuilding, are proved here, but your own claims can't cite them.
- `must not panic` doesn't go by a package's claims, so it rejects a lookup of observations. Write `claim never panics` on your function instead.
- A `Total` that you build yourself is checked at run time. Building it panics if its count is under 1, or if that many Ints couldn't have its sum.

## What's only tested
- Which `Problem` a refused call fails with, including which `Use` it gives, and the wording of messages, such as that an age that's rounded says "over".
- That `mean` rounds half to even if you name no way.
- That `float_mean` lies between the least value and the greatest.
- That the examples on this page print what's shown (test/readme.sh).
- That the steps for moving a town take its observations and its stops along, and change nothing else (test/move.sh).
- That a program with claims of its own about each of the package's calls can be released (test/callers.sh).
- That a scope of 300,000 observations works (test/large.stet), and so do a lookup by vote of a million (test/many_votes.stet) and rebuilding a table with 200,000 names and taking some out (test/many_names.stet). Speed is only measured, by hand.
- That memory follows the most that a table has held, however it's thinned out (test/thinning.stet).

Both tables, and both kinds of lookup, are compared with a slow model (tests/model.tests), on generated ladders of up to three hierarchies with up to four tiers each, open ones and limits on spread included, as observations, entries, stops and names change, and as the tables are rebuilt.
