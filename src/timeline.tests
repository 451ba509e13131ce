import random
import /tests/helpers { on_day }

// With so few choices, readings often tie, and equal ones are split between blocks.
type Day = Int where 0 <= it <= 4
type Source = ann | bo | cy
type Step = add(Day, Source, Int) | remove(u8)

fn expect_same(timeline: Timeline, model: [Reading]) {
  expect timeline.is_empty() == model.is_empty()
  for to in -1..=5 {
    past = model.filter(reading => reading.at <= on_day(to))
    expect timeline.latest(on_day(to)) == past.map(reading => reading.at).max()
    for from in -1..=to {
      window = Window {
        now: on_day(to),
        max_age: if from < 0 { none } else { on_day(to) - on_day(from) },
      }

      inside = past.filter(reading => reading.at >= on_day(from))
      sum = inside.sum(reading => i128(reading.value))
      expect timeline.total(window)
        == if inside.is_empty() { none } else { Total { count: inside.size, sum } }

      sources = Set.of(inside.map(reading => reading.source)).size
      values = timeline.values_by_source(window)
      expect values.size == sources
      for source, listed in values {
        expect listed.sorted()
          == inside.filter(each => each.source == source).map(each => each.value).sorted()
      }

      for enough in 0..=4 {
        expect timeline.count_sources(window, enough) == min(sources, enough)
      }
    }
  }
}

test "a timeline with tiny blocks agrees with a plain list" (steps: List<Step>) {
  var timeline = Timeline(), model = List<Reading>()
  for step in steps {
    match step {
      :add(on, source, value) => {
        reading = Reading { at: on_day(on), source: source.name, value }
        timeline.add(reading, limit: 3)
        model.push(reading)
      }
      :remove(pick) => if not model.is_empty() {
        timeline.remove(model.remove(Int(pick) % model.size))
      }
    }

    expect_same(timeline, model)
  }
}

test "a timeline with full-sized blocks agrees with a plain list as it fills and empties" {
  var rng = random.new(1), timeline = Timeline(), model = List<Reading>()
  for _ in 0..3000 {
    source = Source.all[rng.below(3)]
    reading = Reading { at: on_day(rng.below(5)), source: source.name, value: rng.below(3) }
    timeline.add(reading)
    model.push(reading)
  }

  expect timeline.blocks.size > 5
  while not model.is_empty() {
    if model.size % 250 == 0 { expect_same(timeline, model) }
    timeline.remove(model.swap_remove(rng.below(model.size)))
  }

  expect timeline.is_empty()
}
