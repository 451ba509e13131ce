fn message(reason: Reason) -> Text { "{reason}" }

test message {
  :unknown_name(Label { tier: "town", name: "Hull" }) => "town Hull isn't in its hierarchy"
  :no_entry                             => "no entry"
  :in_future                            => "dated in the future"
  :too_old(90s)                         => "too old, at 90s"
  :too_old(2h)                          => "too old, at 2 hours"
  :too_old(48h - 1us)                   => "too old, at over 47 hours"
  :too_old(48h)                         => "too old, at 2 days"
  :too_few_sources(1, 3)                => "1 source, and needs 3"
  :too_much_spread(100, 110, 10500, 20) => "spread from 100 to 10500, which is over 20% of the median 110"
}
