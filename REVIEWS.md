# Reviews

## 2027-01-07, at eff5fbe
**I found no bug.**

### What I tried
All of it was through a separate program that added the package with `stet add`.
- **A second model of `Totals`,** written for this review, over 24 runs of 40,000 random calls that added and removed observations, names and stops. All 48,000 keys that were looked up agreed with it, by both kinds of lookup, and so did which calls were refused and the use that a refusal gave. Ties were common, and 17,000 of the answers rested on more than 512 observations.
- **Edges:** the least and greatest Ints as values, limits on spread from 0 to the greatest Int, dates 35,000 years apart, and an age of exactly `max_age` and 1 µs more. Names that are empty, hold a NUL or a newline, look like a printed scope, or are used at two tiers. A key with no parts, a stop on everything, and entries of floats. Editing a table's fields from outside doesn't compile.
- **Size:** a million observations in one scope, whether equal, rising, falling or each from its own source, and 200,000 towns with entries and 100,000 stops. No lookup took a second. The benchmark was within about twice README.md's times, README.md's examples print what's shown, and `stet release` passes.

### For the owner to decide
Each of these follows README.md and NOTES.md, but could hurt a user. The likeliest harm comes first.
1. **README.md's steps for moving a town drop its observations if a later step is refused.** With an observation in Hull and a stop on Hull, the example removes the observation, fails at `remove_name`, and leaves the table with none. Each call did as it should. Should the example clear stops first, or should there be one call that moves a name?
2. **Taking a town out frees it from its region's stop.** With a stop on the North and 100 in Ely, York is stopped. Once York is taken out, it gets 100 from the level that drops the place, as a misspelled "leeds" does. The only sign is an `:unknown_name` miss. The tickets ask for this, but something that's no longer sold is likely to be looked up again.
3. **A stop on a product doesn't always stop that product.** With the levels product and town, then category and region, then product, a stop on yogurt is accepted. Yogurt in York still gets the value for dairy in the North, since the search ends before the stop's level, and the answer has no sign of the stop.
4. **One bad source can choose which level answers.** Say that both levels need two sources, one source in Leeds says 100, and so do eight in York. The median for Leeds is 100, from the region. If one more source reports 1 in Leeds, it's 1, from the town. Sources are also compared exactly, so "ann", "Ann" and "ann " meet a `min_sources` of 3.
5. **An entry that's dated ahead replaces today's.** Putting one for an hour from now at a scope that has a fresh entry makes the level miss with `:in_future` until then. An older entry replaces a newer one too. `put` returns what it replaced, but that's easy to ignore.
6. **A list of names that happens to be empty makes an open hierarchy.** After `Hierarchy(["shop"], [])`, adding "kiosk" succeeds and lists nothing, and a stop on "kiosc" is accepted and doesn't stop the kiosk. A saved list that lost its last name comes back open in the same way, unless the caller passes `can_be_open`.
7. **Bad values still reach a mean.** Votes of 100, 101, 102 and 10500 pass a `max_spread` of 10, and `lookup` gives a mean of 2701. The observations under a stop on Leeds also still count at wider levels.
