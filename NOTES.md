# Notes

## Open questions
There are none.

## Rules that must always hold
1. My answer comes from the first level that qualifies, and I'm told why each earlier one didn't.
2. I never get a value that rests on data that's too old, or on too few different sources.
3. A stop that was accepted stays, with its note, until I lift it. Once my search reaches it, I get no value from that level or a later one.
4. A stop or an entry that was accepted is met by the keys beneath it, and by no others. If I listed a hierarchy's names, none with another name is ever accepted for it.
5. An observation counts once at each level, and only for the groups that its key is in. If I remove it, I get the answers that I'd have had without it.
6. A call that's refused changes nothing.
7. Taking a name out never loses or changes an observation, an entry or a stop, and a key whose names were all known and are all still there gets the same answers.
8. A table that I rebuild from only what I can read of it gives the same answers as the first, and accepts and refuses the same calls.
9. Both kinds of lookup of observations always end at the same level, with the same misses.
10. If fewer than half of the sources at the answering level are bad, then whatever and however much they report, the median lies between the least and the greatest fresh value that the others reported in that scope.
11. A miss never shows an age as exact when it's been rounded.
12. A true claim in my own program is never blocked by a requirement inside the package that I have no way to meet.

## Other rules
- Something that's exactly `max_age` old is still fresh, and something that's dated after the lookup doesn't count until its time comes.
- A level with no `min_sources` still needs a fixed entry or one fresh observation.
- A miss shows an age in days from 48 hours, in hours from 2 hours, and exactly below that. Days and hours are rounded down, and say "over" if that loses anything.
- If a level needs several names that are unknown, its miss gives the first in the key.
- A stop never expires. An entry or observations beneath it are kept, and those observations still count in other scopes.
- An open hierarchy refuses a path of the wrong size, though it keeps none.
- A name can be used in several tiers.
- Names, sources, ids and notes are compared exactly, so "Ann" and "ann" are two sources. Names sort by their bytes, so "York" comes before "ely".
- An observation keeps the names in its key from being taken out even if no level keeps that part.
- A mean is over observations, so a source that reports more has more weight.
- Equal values each count toward a middle. A vote that's set aside still counts toward `min_sources`.
- A limit on spread can be over 100. A negative one is refused even if the ladder is for fixed entries.
