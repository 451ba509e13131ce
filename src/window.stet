// The rule for what's fresh, which fixed entries and observations share.

// The times that are fresh at `now`. Both ends are included.
internal data Window { now: Moment, max_age: Duration? }

internal fn Window.has(self, at: Moment) -> Bool {
  // Nothing is fresh before its time, so a mistyped year doesn't stay fresh for good.
  spec age = @now.micros() - at.micros()
  claim result == (age >= 0 and (@max_age is not some(limit) or age <= limit.micros()))

  @starts_by(at) and at <= @now
}

internal fn Window.starts_by(self, at: Moment) -> Bool {
  @max_age is not some(limit) or @now - at <= limit
}
