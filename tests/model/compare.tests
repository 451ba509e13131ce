// Makes drawn calls on a table of each kind, and compares what they do with the slow model.

import widen { Entries, Entry, Label, Observation, Problem, Scope, Totals }
import /src/rebuild { rebuild_entries, rebuild_totals }
import /tests/helpers { on_day, seen }
import ./draws { Key, LadderDraw, Name, Path, ScopeDraw, Small, Source }
import ./draws { every_key, fitted_path, key_of, path_of }
import ./model { Model }

data World { model: Model, totals: Totals, entries: Entries<Int> }

type Step =
  | add(id: u8, key: Key, on: Small, source: Source, value: Int)
  | remove(pick: u8)
  | remove_source(Source)
  | change(ScopeDraw, Change)
  | add_path(part: Small, depth: Small, Path, is_fitted: Bool)
  | remove_name(part: Small, depth: Small, Name)
  | rebuild

// What's done at a scope.
type Change =
  | put(on: Small, sources: List<Source>, value: Int)
  | remove
  | stop(note: Name)
  | lift_stop

test "both tables agree with the model" (draw: LadderDraw, steps: List<Step>) {
  (ladder, model) = draw.build()
  var world = World { model, totals: Totals(ladder), entries: Entries<Int>.new(ladder) }
  for step in steps { world.take_step(step) }
  world.expect_same_answers()
}

fn World.expect_same_answers(self) {
  for part in 0..@model.tiers.size {
    expect @totals.ladder.hierarchies[part].paths() == @model.paths(part)
    expect @entries.ladder.hierarchies[part].paths() == @model.paths(part)
  }

  for key in every_key(@model) {
    // Data is dated from day 0 to day 3, so these run from before all of it until well after.
    for today in -1..=5 {
      now = on_day(today)
      expect @totals.lookup(key, now) == @model.lookup(key, now)
      expect @totals.lookup_by_vote(key, now) == @model.lookup_by_vote(key, now)
      expect @entries.lookup(key, now) == @model.lookup_entry(key, now)
    }
  }
}

fn World.take_step(edit self, step: Step) {
  match step {
    :add(id, key, on, source, value) =>
      @add("{id}", seen(key_of(@model, key), value, source.name, on_day(on)))
    :remove(pick) => {
      ids = @model.observations.keys() + ["absent"]
      id = ids[Int(pick) % ids.size]
      expect @totals.remove(id) == @model.observations.swap_remove(id)
    }
    :remove_source(source) => {
      expect @totals.remove_where(each => each.source == source.name)
        == @model.observations.count((_, each) => each.source == source.name)

      @model.observations.retain((_, each) => each.source != source.name)
    }
    :change(draw, change) => {
      scope = draw.build(@model)
      if @model.scope_problem(scope) is some(problem) {
        @expect_refused(scope, problem)
      } else {
        @change(scope, change)
      }
    }
    :add_path(part_pick, depth_pick, names, is_fitted) => {
      (part, depth) = @pick_tier(part_pick, depth_pick) else return
      path = if is_fitted {
        fitted_path(@model, part, depth, names)
      } else {
        path_of(@model, part, depth, names)
      }

      @add_path(part, depth, path)
    }
    :remove_name(part_pick, depth_pick, name) => {
      (part, depth) = @pick_tier(part_pick, depth_pick) else return
      @remove_name(@model.label(part, depth, name.name))
    }
    :rebuild => {
      @totals = rebuild_totals(@totals)
      @entries = rebuild_entries(@entries)
    }
  }
}

// Returns a part and a depth that exist, or none if the key has no parts.
fn World.pick_tier(self, part_pick: Small, depth_pick: Small) -> (Int, Int)? {
  if @model.tiers.is_empty() { return none }
  part = part_pick % @model.tiers.size
  (part, depth_pick % @model.tiers[part].size)
}

// Makes a call, and returns what it was refused with, if anything.
fn refusal(call: fn() fails Problem) -> Problem? {
  call() catch problem { return problem }
  none
}

fn World.add(edit self, id: Str, observation: Observation) {
  problem = @model.observation_problem(id, observation.key)
  expect refusal(() => @totals.add(id, observation)) == problem
  if problem is none { @model.observations[id] = observation }
}

// The tables are given the scope's labels in any order, and should keep them in the key's.
fn World.change(edit self, given: Scope, change: Change) {
  scope = @model.in_key_order(given)
  match change {
    :put(on, sources, value) => {
      entry = Entry { value, at: on_day(on), sources: Set.of(sources.map(each => Text(each.name))) }
      expect @entries.put(given, entry) == @model.entries.put(scope, entry)
    }
    :remove => expect @entries.remove(given) == @model.entries.swap_remove(scope)
    :stop(note) => {
      problem = @model.stop_problem(scope, note.name)
      expect refusal(() => @totals.stop(given, note.name)) == problem
      expect refusal(() => @entries.stop(given, note.name)) == problem
      if problem is none { @model.stops[scope] = note.name }
    }
    :lift_stop => {
      note = @model.stops.swap_remove(scope)
      expect @totals.lift_stop(given) == note and @entries.lift_stop(given) == note
    }
  }

  expect @entries.get(given) == @model.entries.get(scope)
}

fn World.expect_refused(edit self, scope: Scope, problem: Problem) {
  expect @entries.put(scope, Entry { value: 0, at: on_day(0) }) fails given and given == problem
  expect @entries.get(scope) fails given and given == problem
  expect @entries.remove(scope) fails given and given == problem
  expect @entries.stop(scope, "") fails given and given == problem
  expect @entries.lift_stop(scope) fails given and given == problem
  expect @totals.stop(scope, "") fails given and given == problem
  expect @totals.lift_stop(scope) fails given and given == problem
}

fn World.add_path(edit self, part: Int, depth: Int, path: [Text]) {
  tier = copy @model.tiers[part][depth]
  problem = @model.path_problem(part, depth, path)
  expect refusal(() => @totals.add_path(tier, path)) == problem
  expect refusal(() => @entries.add_path(tier, path)) == problem
  if problem is none { @model.add_path(part, depth, path) }
}

// The tables have to keep the same names, so if just one should refuse, the other is put back.
fn World.remove_name(edit self, label: Label) {
  before = copy self
  for_totals = @model.removal_problem(label, :observation)
  for_entries = @model.removal_problem(label, :entry)
  expect refusal(() => @totals.remove_name(label.tier, label.name)) == for_totals
  expect refusal(() => @entries.remove_name(label.tier, label.name)) == for_entries
  if for_totals is none and for_entries is none {
    @model.remove_name(label)
  } else if for_totals is none {
    @totals = before.totals
  } else if for_entries is none {
    @entries = before.entries
  }
}
