fn message(reason: Reason) -> Text { "{reason}" }

test message {
  :unknown_name(Label { tier: "town", name: "Hull" }) => "town Hull isn't in its hierarchy"
  :no_entry                             => "no entry"
  :in_future                            => "dated in the future"
  :too_old(90s)                         => "too old, at 90s"
  :too_old(2h)                          => "too old, at 2 hours"
  :too_old(48h - 1us)                   => "too old, at over 47 hours"
  :too_old(48h)                         => "too old, at 2 days"
  :too_few_sources(1, 3)                => "1 source, and needs 3"
  :too_much_spread(100, 110, 10500, 20) => "spread from 100 to 10500, which is over 20% of the median 110"
}

// Reads a message back, and returns the least and the greatest age that it could mean.
fn ages_meant(message: Str) -> (Duration, Duration) {
  shown = message.strip_prefix("too old, at ") else panic("it's about an age")
  (number, noun) = shown.trim_prefix("over ").cut(' ')
  unit = if noun == "days" { 24h } else if noun == "hours" { 1h } else { panic("it has a unit") }
  whole = unit * (number.to_int() else panic("it has a number"))
  if shown.starts_with("over ") { (whole + 1us, whole + unit - 1us) } else { (whole, whole) }
}

test "an age is never shown as exact when it's been rounded" (days: u16, hours: u8, micros: u32) {
  age = 24h * each(0, Int(days)) + 1h * each(0, Int(hours)) + 1us * each(-1, 0, 1, Int(micros))
  shown = message(:too_old(age))

  // A Duration prints every one of its digits.
  if shown != "too old, at {age}" {
    (least, greatest) = ages_meant(shown)
    expect least <= age <= greatest
  }
}
