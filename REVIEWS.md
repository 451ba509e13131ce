# Reviews

## 2027-01-07, at eff5fbe
**I found no bug.**

### What I tried
All of it was through a separate program that added the package with `stet add`.
- **A second model of `Totals`,** written for this review, over 24 runs of 40,000 random calls that added and removed observations, names and stops. All 48,000 keys that were looked up agreed with it, by both kinds of lookup, and so did which calls were refused and the use that a refusal gave. Ties were common, and 17,000 of the answers rested on more than 512 observations.
- **Edges:** the least and greatest Ints as values, limits on spread from 0 to the greatest Int, dates 35,000 years apart, and an age of exactly `max_age` and 1 µs more. Names that are empty, hold a NUL or a newline, look like a printed scope, or are used at two tiers. A key with no parts, a stop on everything, and entries of floats. Editing a table's fields from outside doesn't compile.
- **Size:** a million observations in one scope, whether equal, rising, falling or each from its own source, and 200,000 towns with entries and 100,000 stops. No lookup took a second. The benchmark was within about twice README.md's times, README.md's examples print what's shown, and `stet release` passes.

### For the owner to decide
Each of these follows README.md and NOTES.md, but could hurt a user. The likeliest harm comes first.
1. **README.md's steps for moving a town drop its observations if a later step is refused.** With an observation in Hull and a stop on Hull, the example removes the observation, fails at `remove_name`, and leaves the table with none. Each call did as it should. Should the example clear stops first, or should there be one call that moves a name?
2. **Taking a town out frees it from its region's stop.** With a stop on the North and 100 in Ely, York is stopped. Once York is taken out, it gets 100 from the level that drops the place, as a misspelled "leeds" does. The only sign is an `:unknown_name` miss. The tickets ask for this, but something that's no longer sold is likely to be looked up again.
3. **A stop on a product doesn't always stop that product.** With the levels product and town, then category and region, then product, a stop on yogurt is accepted. Yogurt in York still gets the value for dairy in the North, since the search ends before the stop's level, and the answer has no sign of the stop.
4. **One bad source can choose which level answers.** Say that both levels need two sources, one source in Leeds says 100, and so do eight in York. The median for Leeds is 100, from the region. If one more source reports 1 in Leeds, it's 1, from the town. Sources are also compared exactly, so "ann", "Ann" and "ann " meet a `min_sources` of 3.
5. **An entry that's dated ahead replaces today's.** Putting one for an hour from now at a scope that has a fresh entry makes the level miss with `:in_future` until then. An older entry replaces a newer one too. `put` returns what it replaced, but that's easy to ignore.
6. **A list of names that happens to be empty makes an open hierarchy.** After `Hierarchy(["shop"], [])`, adding "kiosk" succeeds and lists nothing, and a stop on "kiosc" is accepted and doesn't stop the kiosk. A saved list that lost its last name comes back open in the same way, unless the caller passes `can_be_open`.
7. **Bad values still reach a mean.** Votes of 100, 101, 102 and 10500 pass a `max_spread` of 10, and `lookup` gives a mean of 2701. The observations under a stop on Leeds also still count at wider levels.

## 2027-01-07, at 699f688
**I found one bug, which stops some callers from releasing.** I found no wrong answer.

### Bug: a program can't be released if one of its claims rests on a lookup in `Totals`
**Input.** In a new program, run `stet add PATH local/widen`, save this as src/main.stet, and run `stet release`.

```stet
import local/widen { Ladder, Level, Totals }

fn price(table: Totals, now: Moment) -> Int {
  claim if succeeds { result >= 1 }

  :found(found) = table.lookup([], now).outcome else return 1
  max(found.value.mean(), 1)
}

fn main() { Console.print("{price(Totals(Ladder([], [Level { keeps: [] }])), Clock.now())}") }
```

**The right answer** is a release. The claim is true whatever the lookup returns, SPEC.md asks for a package that other programs import, and a claim on the caller's own function is how a program relies on what a package proves (`stet doc PROVE-MORE.library`). The same program releases with the package as it was at 5b0be35, before votes, on the same toolchain.

**What it did.** No release is built, though the program uses neither votes nor a limit on spread:

```
release: FAILED: callers have yet to meet the `proved require` at deps/local.widen/src/poll.stet:65.
```

- It fails in the same way with `claim never panics` on a function that calls `lookup` or `lookup_by_vote`, and with `must not panic` at the top of its file, although README.md says that it's proved that no search panics. So does a claim that there are no more misses than levels, which also fails `stet prove`, with or without `--thorough`.
- These pass: `stet prove deps`, a caller with no claims, one under `must only panic explicitly`, `Entries.lookup` under `must not panic`, and `claim never panics` over the calls that change a `Totals`.

### What I tried
All of it was through separate programs that added the package.
- **A second model of `Entries`, and of every refusal.** Over 600,000 random calls on both kinds of table, with up to four parts of up to four tiers, agreed with it. That included the wording of 140,000 refusals, which covered every `Problem` and `Use`, and 600 rebuilds by way of a JSON file.
- **What's only tested, or left to the caller:** `float_mean` on two million totals near powers of two, entries of optionals, lists and whole tables, a `remove_where` whose function panics, and 2,000 tasks adding 500 ids to one table. Nothing went wrong.
- **Size:** 729 levels, a million entries whose names differ only in the middle or by their order, and 400 days of adding and expiring 20,000 observations a day, over which time and memory stayed flat.

### For the owner to decide
None of these breaks README.md or NOTES.md, but each could hurt a user. The seven points above are still open.
1. **A second stop replaces the first without a sign.** Stop York for "recall" and then for "flooded". Once the flood's stop is lifted, York gets values again. `put` returns the entry that it replaces, but `stop` returns nothing, and README.md doesn't say that a scope has just one stop.
2. **A stop on a ladder doesn't reach a table that was already made from it.** After `var prices = Totals(ladder)`, `ladder.stop(…)` on York is accepted, and York still gets its value from `prices`. README.md uses `ladder.stop` when it rebuilds, and doesn't say that a table has its own copy.
3. **Thinning out old observations frees little memory.** With one observation a second for 90 days, and a daily `remove_where` that keeps one in 300, the process grew by 7 MB a day, to 657 MB for 25,920 observations. Adding just those took 13 MB. Removing all of the old ones doesn't have this cost.
4. **A limit on spread makes a batch of lookups take minutes.** With a million observations, 2,000 new products that all fall back to one scope took 80 s with a `max_spread` there, and 0.2 s without. README.md gives the time for one lookup, and it's paid again for each, though nothing has changed.
5. **An entry with no `sources` misses any level that has a `min_sources`, even of 1.** With "van" put for York as in README.md's example, York gets the North's "post" instead. The miss says "0 sources, and needs 1", but README.md never mentions an entry's `sources`.
6. **A mistyped year counts once it arrives.** Observations that were dated a year ahead are accepted, are in no value until then, and then count as fresh.
