#!/bin/sh
# Releases users' programs that make claims about their calls of the package. Such a release proves
# what the claims rest on again, and can fail although the package's own proof passes.
set -eu

package=$PWD
work=$(mktemp -d)
trap 'rm -rf "$work"' EXIT
cd "$work"

mkdir src
cp "$package/package.stet" .
stet add "$package" local/widen

# Releases the program on standard input, and checks what it prints.
prints() {
  cat > src/main.stet
  stet release
  out/main > printed
  echo "$1" | diff - printed
}

prints 1 <<'END'
import local/widen { Ladder, Level, Totals }

fn price(table: Totals, now: Moment) -> Int {
  claim if succeeds { result >= 1 }

  :found(found) = table.lookup([], now).outcome else return 1
  max(found.value.mean(), 1)
}

fn main() { Console.print("{price(Totals(Ladder([], [Level { keeps: [] }])), Clock.now())}") }
END

prints 1 <<'END'
import local/widen { Ladder, Level, Totals }

fn median(table: Totals, now: Moment) -> Int {
  claim never panics

  :found(found) = table.lookup_by_vote([], now).outcome else return 1
  found.value.median
}

fn main() { Console.print("{median(Totals(Ladder([], [Level { keeps: [] }])), Clock.now())}") }
END

prints 1 <<'END'
import local/widen { Ladder, Level, Totals }

fn misses(table: Totals, now: Moment) -> Int {
  claim if succeeds { result <= table.ladder.levels.size }

  table.lookup([], now).misses.size
}

fn main() { Console.print("{misses(Totals(Ladder([], [Level { keeps: [] }])), Clock.now())}") }
END

# This makes every public call under a claim, so that its release has to meet each `proved require`
# in the package. Add any new call to it.
prints 'town town
100 100 1.5
true true 100' <<'END'
import local/widen { Answer, Entries, Entry, Hierarchy, Ladder, Level, Observation, Poll, Scope }
import local/widen { Total, Totals }

fn hierarchy_of(tiers: [Text], paths: [List<Text>], path: [Text]) -> Hierarchy {
  claim never panics
  claim if succeeds { result.tiers == tiers }

  var hierarchy = Hierarchy(tiers, paths)
  hierarchy.add_path("town", path)
  hierarchy
}

fn first_tiers(hierarchy: Hierarchy) -> List<Text> {
  claim never panics
  claim every tier in result { hierarchy.tiers.has(tier) }

  hierarchy.paths().map(path => path.tier)
}

fn scope_of(town: Str) -> Scope {
  claim never panics
  claim result.labels.size == 1

  Scope([("town", town)])
}

fn ladder_of(hierarchies: [Hierarchy], levels: [Level], scope: Scope, path: [Text]) -> Ladder {
  claim never panics
  claim if succeeds { result.levels == levels and levels.size > 0 }

  var ladder = Ladder(hierarchies, levels)
  ladder.add_path("town", path)
  ladder.stop(scope, "recall")
  ladder.lift_stop(scope)
  ladder
}

fn totals_of(ladder: Ladder, observation: Observation, scope: Scope, path: [Text]) -> Totals {
  claim never panics
  claim if succeeds { result.observations.get("kept") == observation }

  var table = Totals(ladder)
  table.remove_where(each => each.value < 0)
  table.add("kept", observation)
  table.remove("other")
  table.stop(scope, "recall")
  table.lift_stop(scope)
  table.add_path("town", path)
  table.remove_name("town", "Ely")
  table
}

fn entries_of(ladder: Ladder, entry: Entry<F64>, scope: Scope, path: [Text]) -> Entries<F64> {
  claim never panics
  claim if succeeds { result.ladder.levels == ladder.levels and result.entries.size > 0 }

  var table = Entries<F64>.new(ladder)
  table.remove(scope)
  table.put(scope, entry)
  _ = table.get(scope)
  table.stop(scope, "recall")
  table.lift_stop(scope)
  table.add_path("town", path)
  table.remove_name("town", "Ely")
  table
}

fn entry_for(table: Entries<F64>, key: [Text], now: Moment) -> Answer<F64> {
  claim never panics
  claim if succeeds { result.misses.size <= table.ladder.levels.size }

  table.lookup(key, now)
}

fn total_for(table: Totals, key: [Text], now: Moment) -> Answer<Total> {
  claim never panics
  claim fails == (key.size != table.ladder.hierarchies.size)
  claim if succeeds {
    every level, miss in result.misses { miss.level == level }
  }

  claim if succeeds {
    match result.outcome {
      :found(found) => found.level == result.misses.size and not table.ladder.stops.has(found.scope)
      :stopped(stop) => table.ladder.stops.get(stop.scope) == stop.note
      :exhausted => result.misses.size == table.ladder.levels.size
    }
  }

  claim if succeeds and result.outcome is :found(found) {
    found.value.count <= table.observations.size and any _, each in table.observations {
      each.at <= now
        and (table.ladder.levels[found.level].max_age is not some(limit) or now - each.at <= limit)
    }
  }

  table.lookup(key, now)
}

fn poll_for(table: Totals, key: [Text], now: Moment) -> Answer<Poll> {
  claim never panics
  claim if succeeds and result.outcome is :found(found) {
    found.value.low <= found.value.median <= found.value.high
      and found.value.newest <= now
      and found.value.votes.size >= table.ladder.levels[found.level].min_sources
      and found.value.votes.all_distinct(vote => vote.source)
  }

  table.lookup_by_vote(key, now)
}

fn has_enough(table: Totals, key: [Text], now: Moment) -> Bool {
  claim if succeeds { result }

  :found(found) = table.lookup(key, now).outcome else return true
  found.value.count >= table.ladder.levels[found.level].min_sources
}

// This can't be proved without the lookup's own claim that one source can't pass for several.
fn corroborated(table: Totals, key: [Text], now: Moment) -> Answer<Total> {
  claim if succeeds
      and result.outcome is :found(found)
      and table.ladder.levels[found.level].min_sources >= 2 {
    every source: Text {
      any _, each in table.observations { each.source != source }
    }
  }

  table.lookup(key, now)
}

fn has_same_misses(table: Totals, key: [Text], now: Moment) -> Bool {
  claim if succeeds { result }

  table.lookup(key, now).misses == table.lookup_by_vote(key, now).misses
}

fn safe_median(table: Totals, key: [Text], now: Moment, bad: Set<Text>) -> Int? {
  claim if succeeds and result is some(median) {
    any each in table.observations.values() { not bad.has(each.source) and each.value >= median }
  }

  :found(found) = table.lookup_by_vote(key, now).outcome else return none
  if 2 * bad.size < found.value.votes.size { found.value.median } else { none }
}

fn means(total: Total) -> (Int, F64) {
  claim never panics

  (total.mean(), total.float_mean())
}

fn main() {
  now = Clock.now()
  york = scope_of("York")
  ely: List<Text> = ["Ely", "East"]
  places = hierarchy_of(["town", "region"], [["York", "North"]], ely)
  Console.print(first_tiers(places).join(" "))

  ladder = ladder_of([places], [Level { keeps: ["town"], max_spread: 10 }], york, ely)
  observation = Observation { key: ["York"], value: 100, source: "ann", at: now }
  totals = totals_of(ladder, observation, york, ely)
  entries = entries_of(ladder, Entry { value: 1.5, at: now }, york, ely)
  if total_for(totals, ["York"], now).outcome is :found(total)
      and poll_for(totals, ["York"], now).outcome is :found(poll)
      and entry_for(entries, ["York"], now).outcome is :found(entry) {
    Console.print("{means(total.value).0} {poll.value.median} {entry.value}")
  }

  is_enough = has_enough(totals, ["York"], now)
  _ = corroborated(totals, ["York"], now)
  is_alike = has_same_misses(totals, ["York"], now)
  Console.print("{is_enough} {is_alike} {safe_median(totals, ["York"], now, Set()) else 0}")
}
END
