# Notes

## Open questions
SPEC.md leaves these open. Each has the answer that the package gives today.
- **When is a total fresh enough?** Only the observations within the level's age limit count, toward both its value and its sources. The other reading is that one recent observation makes the whole total fresh, but that would pass off years of old data as current.
- **What about data dated after the time of the lookup?** It doesn't count until that time comes. Otherwise a mistyped year would stay fresh for good.
- **What if a key has a name that its hierarchy lacks?** A lookup misses the levels that keep that part, says so, and tries the rest. So it can't meet a stop on the group that the name would have been in: with the North stopped, "Leeds" gets no value, but "leeds" gets a wider level's. The alternative is to refuse the lookup, which would also leave a new product with no estimate. An observation with such a name is refused if any level keeps that part, since it couldn't count there.
- **Does a stop at a wide level cancel a narrower answer?** No. It only ends a search that reaches it.
- **Should a table give its paths back?** It doesn't, so a program that saves a table has to keep them itself. The alternative is a call that lists a hierarchy's paths.

## Rules that must always hold
1. My answer comes from the first level that qualifies, and I'm told why each earlier one didn't.
2. I never get a value that rests on data that's too old, or on too few different sources.
3. Once my search reaches a stop, I get no value from that level or a later one.
4. An observation counts once at each level, and only for the groups that its key is in.
5. If I remove an observation, I get the answers that I'd have had without it.
6. A call that's refused changes nothing.
7. A stop or an entry that was accepted is met by the keys beneath it, and by no others.
8. If I listed a hierarchy's names, no stop or entry with another name is ever accepted for it.

## Other rules
- Something that's exactly `max_age` old is still fresh.
- A level with no `min_sources` still needs a fixed entry or one fresh observation.
- If a level needs several names that are unknown, its miss gives the first in the key.
- A stop never expires. An entry or observations beneath it are kept, and those observations still count in other scopes.
- An entry or a stop is refused if no level keeps just its tiers, or if it has a name that its hierarchy lacks. A misspelled stop would otherwise never take effect.
- An open hierarchy still refuses a path of the wrong size, though it keeps none.
- A name can't be moved to another group or taken out of a hierarchy. That takes a new table.
- No two tiers can have the same name, even in different hierarchies. A name can be used in several tiers.
- Names, sources and ids are compared exactly, so "Ann" and "ann" are two sources.
- A mean is over observations, so a source that reports more has more weight. It rounds half to even unless it's told otherwise.
