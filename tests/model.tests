// Compares both kinds of table with a slow model, through the package's public names. The model
// keeps plain lists, works every answer out from scratch, and has its own copy of the hierarchies.

import widen { Answer, Entries, Entry, Found, Hierarchy, Ladder, Level, Miss, Observation }
import widen { Label, Reason, Scope, Stop, Total, Totals }

// Kefir is missing from its hierarchy until a step adds it. The names of the places are chosen so
// that a town could be confused with a region.
table Product | category: Str {
  milk        | "dairy"
  kefir       | "dairy"
  rye         | "bread"
}

table Town | region: Str {
  york     | "york"
  leeds    | "york"
  bath     | "leeds"
}

data Key { product: Product, town: Town }

type Source = ann | bo | cy
type Small = Int where 0 <= it <= 3
type Keep = exact | group | dropped
data Rung { product: Keep, place: Keep, min_sources: Small, max_days: Small? }

fn day(n: Int) -> Moment { Moment.epoch() + 24h * n }
fn Key.names(self) -> List<Text> { [@product.name, @town.name] }

fn Rung.scope(self, key: Key) -> Scope {
  var labels = List<Label>()
  if @product is :exact {
    labels.push(Label { tier: "product", name: key.product.name })
  }

  if @product is :group {
    labels.push(Label { tier: "category", name: key.product.category })
  }

  if @place is :exact { labels.push(Label { tier: "town", name: key.town.name }) }
  if @place is :group { labels.push(Label { tier: "region", name: key.town.region }) }
  Scope { labels }
}

fn Rung.is_fresh(self, on: Int, today: Int) -> Bool { 0 <= today - on <= (@max_days else 99) }

fn real_ladder(rungs: [Rung]) -> Ladder {
  products = Hierarchy(["product", "category"], [["milk", "dairy"], ["rye", "bread"]])
  places = Hierarchy(["town", "region"], [["york", "york"], ["leeds", "york"], ["bath", "leeds"]])
  Ladder([products, places], rungs.map(rung => Level {
    keeps: rung.scope(Key { product: :milk, town: :york }).labels.map(label => label.tier),
    min_sources: rung.min_sources,
    max_age: rung.max_days.map(days => 24h * days),
  }))
}

// An observation, or a fixed entry.
data Fact { on: Int, sources: List<Source>, value: Int }

data Model { rungs: List<Rung>, stops: Set<Scope> = Set(), has_kefir: Bool = false }

fn Model.can_place(self, rung: Rung, key: Key) -> Bool {
  @has_kefir or key.product != :kefir or rung.product is :dropped
}

fn Model.answer<V: Owned>(
  self,
  key: Key,
  today: Int,
  facts_in: fn(Rung, Scope) -> List<Fact>,
  value_of: fn([Fact]) -> V,
) -> Answer<V> {
  var misses = List<Miss>()
  for level, rung in @rungs {
    if not @can_place(rung, key) {
      label = Label { tier: "product", name: "kefir" }
      misses.push(Miss { level, scope: none, reason: :unknown_name(label) })
      continue
    }

    scope = rung.scope(key)
    if @stops.has(scope) {
      return Answer { outcome: :stopped(Stop { level, scope, note: "stop" }), misses }
    }

    facts = facts_in(rung, scope)
    fresh = facts.filter(fact => rung.is_fresh(fact.on, today))
    sources = Source.all.count(source => fresh.any(fact => fact.sources.has(source)))
    if not fresh.is_empty() and sources >= rung.min_sources {
      return Answer { outcome: :found(Found { level, scope, value: value_of(fresh) }), misses }
    }

    youngest = facts.map(fact => today - fact.on).filter(age => age >= 0).min()
    reason: Reason = if facts.is_empty() {
      :no_entry
    } else if not fresh.is_empty() {
      :too_few_sources(sources, rung.min_sources)
    } else if youngest is some(days) {
      :too_old(24h * days)
    } else {
      :in_future
    }

    misses.push(Miss { level, scope, reason })
  }

  Answer { outcome: :exhausted, misses }
}

fn every_key() -> List<Key> {
  Product.all.flat_map(product => Town.all.map(town => Key { product, town }))
}

data Sighting { key: Key, on: Small, source: Source, value: Int }

type TotalsStep =
  | add(id: u8, Sighting)
  | remove(pick: u8)
  | remove_source(Source)
  | stop(pick: u8, Key)
  | lift_stop(pick: u8, Key)
  | add_kefir

test "totals agree with the model" (first: Rung, rest: List<Rung>, steps: List<TotalsStep>) {
  var model = Model { rungs: rest + [first] }, sightings = Map<Text, Sighting>()
  var table = Totals(real_ladder(model.rungs))
  for step in steps {
    match step {
      :add(number, sighting) => {
        id = "{number}"
        observation = Observation {
          key: sighting.key.names(),
          value: sighting.value,
          source: sighting.source.name,
          at: day(sighting.on),
        }

        if sightings.has(id) {
          expect table.add(id, observation) fails :repeated_id(_)
        } else if model.rungs.all(rung => model.can_place(rung, sighting.key)) {
          table.add(id, observation)
          sightings[id] = sighting
        } else {
          expect table.add(id, observation) fails :unknown_name(_)
        }
      }
      :remove(pick) => {
        id = copy (sightings.keys().get(Int(pick) % (sightings.size + 1)) else "absent")
        expect table.remove(id)?.value == sightings.swap_remove(id)?.value
      }
      :remove_source(source) => {
        table.remove_where(observation => observation.source == source.name)
        sightings.retain((_, sighting) => sighting.source != source)
      }
      :stop(pick, key) => if model.scope_for(pick, key) is some(scope) {
        table.stop(scope, "stop")
        model.stops.add(scope)
      }
      :lift_stop(pick, key) => if model.scope_for(pick, key) is some(scope) {
        expect (table.lift_stop(scope) is not none) == model.stops.swap_remove(scope)
      }
      :add_kefir => {
        table.add_path("product", ["kefir", "dairy"])
        model.has_kefir = true
      }
    }
  }

  for key in every_key() {
    for today in -1..=5 {
      expect table.lookup(key.names(), day(today)) == model.answer(
        key,
        today,
        (rung, scope) => sightings.values()
          .filter(each => rung.scope(each.key) == scope)
          .map(each => Fact { on: each.on, sources: [each.source], value: each.value }),
        facts => Total { count: facts.size, sum: facts.sum(fact => i128(fact.value)) },
      )
    }
  }
}

fn Model.scope_for(self, pick: u8, key: Key) -> Scope? {
  rung = @rungs[Int(pick) % @rungs.size]
  if @can_place(rung, key) { rung.scope(key) } else { none }
}

type Edit = put(on: Small, sources: List<Source>, value: Int) | remove | stop | lift_stop
data EntriesStep { pick: u8, key: Key, change: Edit }

test "entries agree with the model" (first: Rung, rest: List<Rung>, steps: List<EntriesStep>) {
  var model = Model { rungs: rest + [first] }, facts = Map<Scope, Fact>()
  var table = Entries<Int>.new(real_ladder(model.rungs))
  for step in steps {
    scope = model.scope_for(step.pick, step.key) else continue
    match step.change {
      :put(on, sources, value) => {
        names = Set.of(sources.map(source => Text(source.name)))
        table.put(scope, Entry { value, at: day(on), sources: names })
        facts[scope] = Fact { on, sources, value }
      }
      :remove => expect table.remove(scope)?.value == facts.swap_remove(scope)?.value
      :stop => {
        table.stop(scope, "stop")
        model.stops.add(scope)
      }
      :lift_stop => expect (table.lift_stop(scope) is not none) == model.stops.swap_remove(scope)
    }
  }

  for key in every_key() {
    for today in -1..=5 {
      expect table.lookup(key.names(), day(today)) == model.answer(
        key,
        today,
        (_, scope) => if facts.get(scope) is some(fact) { [fact] } else { [] },
        fresh => fresh[0].value,
      )
    }
  }
}
