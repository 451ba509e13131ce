// The observations in one scope, kept so that any span of time can be totaled quickly.
//
// They're in order of time, in blocks that each keep their own totals. A query only opens the two
// blocks at the ends of its window, and an edit only moves the readings of one block.

import ./total { Total }
import ./window { Window }

// A block is split in two when it grows past this.
const block_limit = 512

// Equal readings are interchangeable, so they need no id.
internal data Reading { at: Moment, source: Text, value: Int }

Reading is Ordered

internal type Timeline { blocks: List<Block> }

// A block always has a reading.
type Block {
  readings: List<Reading>,
  sum: i128,
  counts: Map<Text, Int>,  // How many of the readings each source has, if it has any.
}
  claim in_time_order(@readings)
  claim @sum == @readings.sum(reading => reading.value)
  claim every source: Text {
    (@counts.get(source) else 0) == @readings.count(reading => reading.source == source)
  }
  claim every _, count in @counts { count > 0 }

internal fn Timeline.new() -> Timeline {
  claim every measure: Measure { result.tally(measure) == 0 }

  Timeline { blocks: [] }
}

internal fn Timeline.is_empty(self) -> Bool { @blocks.is_empty() }

// Only tests pass a limit.
internal fn Timeline.add(edit self, take reading: Reading, limit: Size = block_limit) {
  claim every measure: Measure {
    @tally(measure) == (old self).tally(measure) + measure.of(old reading)
  }

  if @blocks.is_empty() {
    @blocks.push(Block.of([reading]))
    return
  }

  at = min(@first_block_reaching(reading), @blocks.size - 1)
  @blocks[at].add(reading)
  if @blocks[at].readings.size > limit {
    var lower = @blocks.remove(at).readings
    upper = lower.split_off(lower.size / 2)
    @blocks.insert(at, Block.of(lower))
    @blocks.insert(at + 1, Block.of(upper))
  }
}

// Takes out one copy of a reading, which has to be there.
internal fn Timeline.remove(edit self, reading: Reading) {
  claim every measure: Measure {
    @tally(measure) == (old self).tally(measure) - measure.of(reading)
  }

  at = @first_block_reaching(reading)
  @blocks[at].remove(reading)
  if @blocks[at].readings.is_empty() { _ = @blocks.remove(at) }
}

// Returns none if the window has no readings.
internal fn Timeline.total(self, window: Window) -> Total? {
  claim (result?.count else 0) == @tally(:count(window))
  claim if result is some(total) { total.sum == @tally(:sum(window)) }

  var count = 0, sum: i128 = 0
  for at, block in @blocks {
    invariant count == @blocks[..at].sum(each => each.tally(:count(window)))
    invariant sum == @blocks[..at].sum(each => each.tally(:sum(window)))

    if block.is_inside(window) {
      count += block.readings.size
      sum += block.sum
    } else if block.overlaps(window) {
      for reading in block.readings {
        if window.has(reading.at) {
          count += 1
          sum += reading.value
        }
      }
    }
  }

  if count == 0 { none } else { Total { count, sum } }
}

// Counts the different sources in a window, but only as far as `enough`, since an exact count would
// have to visit every source.
internal fn Timeline.count_sources(self, window: Window, enough: Size) -> Size {
  var seen = Set<Str>()
  for block in @blocks {
    if block.is_inside(window) {
      for source, _ in block.counts {
        if seen.size == enough { return enough }
        seen.add(source)
      }
    } else if block.overlaps(window) {
      for reading in block.readings {
        if seen.size == enough { return enough }
        if window.has(reading.at) { seen.add(reading.source) }
      }
    }
  }

  seen.size
}

// Returns the time of the newest reading that isn't after now.
internal fn Timeline.latest(self, now: Moment) -> Moment? {
  block = try @blocks.get(@blocks.partition_point(each => each.first().at <= now) - 1)
  block.readings[block.readings.partition_point(reading => reading.at <= now) - 1].at
}

fn Timeline.first_block_reaching(self, reading: Reading) -> Size {
  @blocks.partition_point(block => block.last() < reading)
}

fn Block.of(take readings: List<Reading>) -> Block {
  proved require in_time_order(readings)
  claim result.readings == old readings

  var sum: i128 = 0, counts = Map<Text, Int>()
  for reading in readings {
    sum += reading.value
    counts.increment(reading.source)
  }

  Block { readings, sum, counts }
}

fn Block.add(edit self, take reading: Reading) {
  claim every measure: Measure {
    @tally(measure) == (old self).tally(measure) + measure.of(old reading)
  }

  @sum += reading.value
  @counts.increment(reading.source)
  at = @readings.partition_point(each => each <= reading)
  @readings.insert(at, reading)
}

fn Block.remove(edit self, reading: Reading) {
  claim every measure: Measure {
    @tally(measure) == (old self).tally(measure) - measure.of(reading)
  }

  at = @readings.partition_point(each => each < reading)
  if @readings.remove(at) != reading { panic("only a reading that was added is removed") }
  @sum -= reading.value
  @counts[reading.source] -= 1
  if @counts[reading.source] == 0 { @counts.swap_remove(reading.source) }
}

fn Block.first(self) -> read Reading { @readings[0] }
fn Block.last(self) -> read Reading { @readings[@readings.size - 1] }

fn Block.is_inside(self, window: Window) -> Bool {
  window.starts_by(@first().at) and @last().at <= window.now
}

fn Block.overlaps(self, window: Window) -> Bool {
  window.starts_by(@last().at) and @first().at <= window.now
}

// The claims are written in terms of these definitions, which are never compiled.

// Each of the things that a lookup adds up, so that one claim can cover them all.
internal type Measure = count(Window) | sum(Window) | count_from(Text, Window)

// What one reading adds to a measure.
internal spec fn Measure.of(self, reading: Reading) -> Int {
  match self {
    :count(window) => Int(window.has(reading.at))
    :sum(window) => if window.has(reading.at) { reading.value } else { 0 }
    :count_from(source, window) => Int(window.has(reading.at) and reading.source == source)
  }
}

internal spec fn Timeline.tally(self, measure: Measure) -> Int {
  @blocks.sum(block => block.tally(measure))
}

spec fn Block.tally(self, measure: Measure) -> Int { @readings.sum(reading => measure.of(reading)) }

spec fn in_time_order(readings: [Reading]) -> Bool {
  every j in 0..readings.size {
    every i in 0..j { readings[i].at <= readings[j].at }
  }
}
