// What the comparison draws at random, and how that becomes a ladder, a key, a path or a scope.
// There are few choices of everything, so that different steps often meet.

import widen { Hierarchy, Label, Ladder, Level, Scope }
import /tests/helpers { day }
import ./model { Model }

// Every tier uses the same three names, so that one could be confused with another.
pub type Name = a | b | c
pub type Source = ann | bo | cy | di | ed
pub type Small = Int where 0 <= it <= 3

// There are up to three hierarchies of up to four tiers. Any spare items of an array are ignored.
pub type Key = [Name; 3]
pub type Path = [Name; 4]

// A hierarchy starts with paths from a and b, or from a, or with none. Only a step can add c.
pub table Listed | path_count: Size {
  a_and_b        | 2
  just_a         | 1
  neither        | 0
}

pub data PartDraw { top_depth: Small, listed: Listed, above_a: [Name; 3], above_b: [Name; 3] }

// A caller may list tiers or labels in any order, so these are tried besides the key's own.
pub type Order = as_in_key | rotated_by_one | rotated_by_two | reversed

// A depth of none drops the part.
pub data LevelDraw {
  depths: [Small?; 3],
  order: Order,
  min_sources: Small,
  max_days: Small?,
  max_spread: u8?,
}

// A list can be empty and a ladder can't, so its last level is drawn by itself.
pub data LadderDraw {
  part_count: Small,
  parts: [PartDraw; 3],
  earlier_levels: List<LevelDraw>,
  last_level: LevelDraw,
}

// A key's scope at one of the levels, or now and then at a level that's made up.
pub data ScopeDraw { pick: u8, key: Key, order: Order, made_up: LevelDraw }

// Returns a ladder, and a model of empty tables on it.
pub fn LadderDraw.build(self) -> (Ladder, Model) {
  parts = @parts[..@part_count]
  var model = Model {
    tiers: List.filled_by(parts.size, n => tier_names(n, parts[n].top_depth + 1)),
  }

  var hierarchies = List<Hierarchy>()
  for n, part in parts {
    var paths = List<List<Text>>()
    starts = [(Name.a, part.above_a), (Name.b, part.above_b)]
    for (name, above) in starts[..part.listed.path_count] {
      path = fitted_path(model, n, 0, [name, above[0], above[1], above[2]])
      model.add_path(n, 0, path)
      paths.push(path)
    }

    if part.top_depth == 0 and paths.is_empty() { model.open_parts.add(n) }
    hierarchies.push(Hierarchy(model.tiers[n], paths))
  }

  model.levels = (@earlier_levels + [@last_level]).map(draw => draw.build(model))
  (Ladder(hierarchies, model.levels), model)
}

fn tier_names(part: Int, count: Size) -> List<Text> {
  List.filled_by(count, depth => "tier {part}.{depth}")
}

fn LevelDraw.build(self, model: Model) -> Level {
  var keeps = List<Text>()
  for part, tiers in model.tiers {
    if @depths[part] is some(depth) { keeps.push(tiers[depth % tiers.size]) }
  }

  Level {
    keeps: reordered(keeps, @order),
    min_sources: @min_sources,
    max_age: @max_days.map(days => day * days),
    max_spread: @max_spread.map(limit => Int(limit)),
  }
}

// A name with no known parent stands for its own group, so the scope may well be refused.
pub fn ScopeDraw.build(self, model: Model) -> Scope {
  is_made_up = @pick % 5 == 4  // That's one time in five.
  level = if is_made_up {
    @made_up.build(model)
  } else {
    model.levels[Int(@pick) % model.levels.size]
  }

  var labels = List<Label>()
  for part, tiers in model.tiers {
    if tiers.find_where(tier => level.keeps.has(tier)) is some(depth) {
      groups = fitted_path(model, part, 0, [@key[part]; 4])
      labels.push(model.label(part, depth, groups[depth]))
    }
  }

  Scope { labels: reordered(labels, @order) }
}

fn reordered<T: Copy + Owned>(items: [T], order: Order) -> List<T> {
  match order {
    :as_in_key => copy items
    :rotated_by_one => rotated(items, 1)
    :rotated_by_two => rotated(items, 2)
    :reversed => items.reversed()
  }
}

fn rotated<T: Copy + Owned>(items: [T], places: Size) -> List<T> {
  cut = min(places, items.size)
  items[cut..] + items[..cut]
}

pub fn key_of(model: Model, key: Key) -> List<Text> { texts(key[..model.tiers.size]) }

pub fn every_key(model: Model) -> List<List<Text>> {
  List.filled_by(3.pow(model.tiers.size), n => key_of(model, [
    Name.all[n % 3],
    Name.all[n / 3 % 3],
    Name.all[n / 9],
  ]))
}

// Returns as many of the names as a path from that depth needs.
pub fn path_of(model: Model, part: Int, depth: Int, names: Path) -> List<Text> {
  texts(names[..model.tiers[part].size - depth])
}

// The same, but changed to follow the parents that are known already, so that it can be added.
pub fn fitted_path(model: Model, part: Int, depth: Int, names: Path) -> List<Text> {
  var path = path_of(model, part, depth, names)
  for at in 1..path.size {
    if model.parents.get(model.label(part, depth + at - 1, path[at - 1])) is some(parent) {
      path[at] = parent.name
    }
  }

  path
}

fn texts(names: [Name]) -> List<Text> { names.map(name => Text(name.name)) }
