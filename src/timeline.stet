// The observations in one scope, kept so that any span of time can be totaled quickly.
//
// They're in order of time, then source and then value, in blocks that each keep their own totals.
// A total only opens the two blocks at the ends of its window, and an edit only moves the readings
// of one block. A list keeps its room when items are removed, so a block or a timeline that has
// shrunk gives that back. Otherwise a few readings would keep the memory of all their neighbors.

import ./total { Total }
import ./window { Window }

// A block is split in two when it grows past this.
const block_limit = 512

// Equal readings are interchangeable, so they need no id.
internal data Reading { at: Moment, source: Text, value: Int }

Reading is Ordered

internal type Timeline { blocks: List<Block>, high_water: HighWater = HighWater {} }
  claim every block in @blocks { block.readings.size > 0 }
  claim every j in 0..@blocks.size {
    every i in 0..j { @blocks[i].is_before(@blocks[j]) }
  }

type Block {
  readings: List<Reading>,
  sum: i128,
  counts: Map<Text, Int>,  // How many of the readings each source has, if it has any.
  high_water: HighWater = HighWater {},
}
  claim in_order(@readings)
  claim @sum == @readings.sum(reading => reading.value)
  claim every source: Text {
    (@counts.get(source) else 0) == @readings.count(reading => reading.source == source)
  }
  claim every _, count in @counts { count > 0 }

// The most items that a removal has left in a list, since it last gave back its spare room.
type HighWater { most: Size = 0 }

internal fn Timeline.new() -> Timeline {
  claim every measure: Measure { result.tally(measure) == 0 }

  Timeline { blocks: [] }
}

internal fn Timeline.is_empty(self) -> Bool {
  claim result == (@tally(:all) == 0)
  claim if result {
    every measure: Measure { @tally(measure) == 0 }
  }

  @blocks.is_empty()
}

// Only tests pass a limit.
internal fn Timeline.add(edit self, take reading: Reading, limit: Size = block_limit) {
  claim every measure: Measure {
    @tally(measure) == (old self).tally(measure) + measure.of(old reading)
  }

  if @blocks.is_empty() {
    @blocks.push(Block.of([reading]))
    return
  }

  at = min(@first_block_reaching(reading), @blocks.size - 1)
  @blocks[at].add(reading)
  if @blocks[at].readings.size > limit { @split(at) }
}

fn Timeline.split(edit self, at: Size) {
  proved require at < @blocks.size and @blocks[at].readings.size >= 2
  claim every measure: Measure { @tally(measure) == (old self).tally(measure) }

  upper = @blocks[at].split_off_upper_half()
  @blocks.insert(at + 1, upper)
}

// Takes out one copy of a reading, which has to be there.
internal fn Timeline.remove(edit self, reading: Reading) {
  proved require @tally(:copies(reading)) > 0
  claim never panics
  claim every measure: Measure {
    @tally(measure) == (old self).tally(measure) - measure.of(reading)
  }

  at = @first_block_reaching(reading)
  @blocks[at].remove(reading)
  if @blocks[at].readings.is_empty() {
    _ = @blocks.remove(at)
    if @high_water.has_fallen_to(@blocks.size) { @blocks.shrink_to_fit() }
  }
}

// Returns none if the window has no readings.
internal fn Timeline.total(self, window: Window) -> Total? {
  proved require @tally(:all) <= 1 << 56
  claim never panics
  claim (result?.count else 0) == @tally(:count(window))
  claim if result is some(total) { total.sum == @tally(:sum(window)) }

  var count = 0, sum: i128 = 0
  for at, block in @blocks {
    // The count is that of the blocks so far.
    invariant count == @blocks[..at].sum(each => each.tally(:count(window)))

    // So is the sum.
    invariant sum == @blocks[..at].sum(each => each.tally(:sum(window)))

    // The count can't overflow.
    invariant 0 <= count <= @blocks[..at].sum(each => each.tally(:all))

    // Nor can the sum, and together they make a valid Total.
    invariant -(1 << 63) * count <= sum <= ((1 << 63) - 1) * count

    prove count + block.readings.size <= @tally(:all)
    proof sum_fits(block.readings)
    spec count_before = count
    spec sum_before = sum
    if block.is_inside(window) {
      count += block.readings.size
      sum += block.sum
    } else if block.overlaps(window) {
      for done, reading in block.readings {
        invariant count_before <= count <= count_before + done
        invariant sum
          == sum_before + block.readings[..done].sum(each => Measure.sum(window).of(each))
        invariant -(1 << 63) * count <= sum <= ((1 << 63) - 1) * count

        if window.has(reading.at) {
          count += 1
          sum += reading.value
        }
      }
    }

    // Without these steps, the proof only passes on some searches.
    prove count == count_before + block.tally(:count(window))
    prove sum == sum_before + block.tally(:sum(window))
  }

  if count == 0 { none } else { Total { count, sum } }
}

// Counts the different sources in a window, but only as far as `enough`, since an exact count would
// have to visit every source.
internal fn Timeline.count_sources(self, window: Window, enough: Size) -> Size {
  claim every sources: SpecSet<Text> {
    if every source: Text { sources.has(source) == @has_source(source, window) } {
      result == min(sources.size(), enough)
    }
  }

  var seen = Set<Text>()
  for at, block in @blocks {
    invariant seen.size <= enough
    invariant every source in seen {
      any i in 0..at { @blocks[i].has_source(source, window) }
    }

    invariant seen.size == enough or every source: Text {
      every i in 0..at {
        if @blocks[i].has_source(source, window) { seen.has(source) }
      }
    }

    if seen.size == enough { break }
    block.collect_sources(window, enough, edit seen)
  }

  prove every source in seen { @has_source(source, window) }
  prove seen.size == enough or every source: Text {
    if @has_source(source, window) { seen.has(source) }
  }

  prove every sources: SpecSet<Text> {
    if every source: Text { sources.has(source) == @has_source(source, window) } {
      seen.size == min(sources.size(), enough)
    }
  } by {
    pigeonhole(seen.keys(), source => source, sources.keys())
    if seen.size < enough { pigeonhole(sources.keys(), source => source, seen.keys()) }
  }

  seen.size
}

// Returns the values that each source has in a window. Unlike a total, this visits every reading
// there.
internal fn Timeline.values_by_source(self, window: Window) -> Map<Text, List<Int>> {
  claim never panics
  claim every _, listed in result { listed.size > 0 }
  claim every source: Text {
    every band: Band {
      band.count_in(result, source) == @tally(:count_in(band, source, window))
    }
  }

  var values = Map<Text, List<Int>>()
  for at, block in @blocks {
    invariant every _, listed in values { listed.size > 0 }
    invariant every source: Text {
      every band: Band {
        band.count_in(values, source)
          == @blocks[..at].sum(each => each.tally(:count_in(band, source, window)))
      }
    }

    block.collect_values(window, edit values)
  }

  values
}

// Returns the time of the newest reading that isn't after now.
internal fn Timeline.latest(self, now: Moment) -> Moment? {
  claim if result is some(at) { at <= now }
  claim every max_age: Duration? {
    (@tally(:count(Window { now, max_age })) > 0)
      == (result is some(at) and Window { now, max_age }.has(at))
  }

  block = try @blocks.get(@blocks.partition_point(each => each.first().at <= now) - 1)
  block.readings[block.readings.partition_point(reading => reading.at <= now) - 1].at
}

fn Timeline.first_block_reaching(self, reading: Reading) -> Size {
  @blocks.partition_point(block => block.last() < reading)
}

fn Block.of(take readings: List<Reading>) -> Block {
  proved require in_order(readings)
  claim result.readings == old readings

  var sum: i128 = 0, counts = Map<Text, Int>()
  for reading in readings {
    sum += reading.value
    counts.increment(reading.source)
  }

  Block { readings, sum, counts }
}

fn Block.add(edit self, take reading: Reading) {
  claim @readings.size == old @readings.size + 1
  claim if old @readings.size > 0 {
    @first() == (if old reading < (old self).first() { old reading } else { (old self).first() })
      and @last() == if old reading < (old self).last() { (old self).last() } else { old reading }
  }

  claim every measure: Measure {
    @tally(measure) == (old self).tally(measure) + measure.of(old reading)
  }

  proof sum_fits(@readings)
  @sum += reading.value
  @counts.increment(reading.source)
  at = @readings.partition_point(each => each <= reading)
  @readings.insert(at, reading)
}

fn Block.remove(edit self, reading: Reading) {
  proved require @readings.has(reading)
  claim never panics
  claim every measure: Measure {
    @tally(measure) == (old self).tally(measure) - measure.of(reading)
  }

  at = @readings.partition_point(each => each < reading)
  if @readings.remove(at) != reading { panic("only a reading that was added is removed") }
  proof sum_fits(@readings)
  @sum -= reading.value
  @counts[reading.source] -= 1
  if @counts[reading.source] == 0 { @counts.swap_remove(reading.source) }
  if @high_water.has_fallen_to(@readings.size) {
    @readings.shrink_to_fit()
    @counts.shrink_to_fit()
  }
}

fn Block.split_off_upper_half(edit self) -> Block {
  proved require @readings.size >= 2
  claim @is_before(result)
  claim @first() == (old self).first() and result.last() == (old self).last()
  claim every measure: Measure {
    @tally(measure) + result.tally(measure) == (old self).tally(measure)
  }

  middle = @readings.size / 2
  upper = Block.of(@readings[middle..])
  self = Block.of(copy @readings[..middle])
  upper
}

// Adds the sources that the block has in a window, until there are enough.
fn Block.collect_sources(self, window: Window, enough: Size, edit seen: Set<Text>) {
  proved require seen.size <= enough
  claim seen.size <= enough
  claim every source in old seen { seen.has(source) }
  claim every source in seen { (old seen).has(source) or @has_source(source, window) }
  claim seen.size == enough or every source: Text {
    if @has_source(source, window) { seen.has(source) }
  }

  if @is_inside(window) {
    for source, _ in @counts {
      if seen.size == enough { return }
      seen.add(source)
    }
  } else if @overlaps(window) {
    for reading in @readings {
      if seen.size == enough { return }
      if window.has(reading.at) { seen.add(reading.source) }
    }
  }
}

// Adds each value that the block has in a window to its source's list.
fn Block.collect_values(self, window: Window, edit values: Map<Text, List<Int>>) {
  proved require every _, listed in values { listed.size > 0 }
  claim every _, listed in values { listed.size > 0 }
  claim every source: Text {
    every band: Band {
      band.count_in(values, source)
        == band.count_in(old values, source) + @tally(:count_in(band, source, window))
    }
  }

  if not @overlaps(window) { return }
  for at, reading in @readings {
    invariant every _, listed in values { listed.size > 0 }
    invariant every source: Text {
      every band: Band {
        band.count_in(values, source)
          == band.count_in(old values, source)
            + @readings[..at].sum(each => Measure.count_in(band, source, window).of(each))
      }
    }

    if window.has(reading.at) { values.get_or_insert(reading.source, []).push(reading.value) }
  }
}

fn Block.first(self) -> read Reading { @readings[0] }
fn Block.last(self) -> read Reading { @readings[@readings.size - 1] }

fn Block.is_inside(self, window: Window) -> Bool {
  window.starts_by(@first().at) and @last().at <= window.now
}

fn Block.overlaps(self, window: Window) -> Bool {
  window.starts_by(@last().at) and @first().at <= window.now
}

// Takes a list's size after each removal, and says when to shrink it. Waiting until it's down to a
// quarter spreads that cost over many removals, even if they alternate with additions.
fn HighWater.has_fallen_to(edit self, size: Size) -> Bool {
  has_fallen = size < @most / 4
  @most = if has_fallen { size } else { max(@most, size) }
  has_fallen
}

// The claims are written in terms of these definitions, which are never compiled.

// Each of the things that a lookup adds up, so that one claim can cover them all.
internal type Measure =
  | all
  | count(Window)
  | sum(Window)
  | count_from(Text, Window)
  | count_in(Band, Text, Window)
  | copies(Reading)

// Which of a source's values to count.
internal type Band = every_value | below(Int) | above(Int)

internal spec fn Band.has(self, value: Int) -> Bool {
  match self {
    :every_value => true
    :below(bound) => value < bound
    :above(bound) => value > bound
  }
}

internal spec fn Band.count_in(self, values: Map<Text, List<Int>>, source: Str) -> Int {
  if values.get(source) is some(listed) { listed.count(value => @has(value)) } else { 0 }
}

// What one reading adds to a measure.
internal spec fn Measure.of(self, reading: Reading) -> Int {
  match self {
    :all => 1
    :count(window) => Int(window.has(reading.at))
    :sum(window) => if window.has(reading.at) { reading.value } else { 0 }
    :count_from(source, window) => Int(window.has(reading.at) and reading.source == source)
    :count_in(band, source, window) =>
      Int(window.has(reading.at) and reading.source == source and band.has(reading.value))
    :copies(other) => Int(reading == other)
  }
}

internal spec fn Timeline.tally(self, measure: Measure) -> Int {
  @blocks.sum(block => block.tally(measure))
}

spec fn Block.tally(self, measure: Measure) -> Int { @readings.sum(reading => measure.of(reading)) }

spec fn Timeline.has_source(self, source: Str, window: Window) -> Bool {
  @tally(:count_from(source, window)) > 0
}

spec fn Block.has_source(self, source: Str, window: Window) -> Bool {
  claim result == (@tally(:count_from(source, window)) > 0)

  any reading in @readings { reading.source == source and window.has(reading.at) }
}

spec fn Block.is_before(self, other: Block) -> Bool {
  @readings.last() is some(last) and other.readings.first() is some(first) and last <= first
}

spec fn in_order(readings: [Reading]) -> Bool {
  every j in 0..readings.size {
    every i in 0..j { readings[i] <= readings[j] }
  }
}

proof fn sum_fits(readings: [Reading]) {
  claim -(1 << 63) * readings.size
    <= readings.sum(reading => reading.value)
    <= ((1 << 63) - 1) * readings.size
}
