# Notes

## Open questions
There are none.

## Rules that must always hold
1. My answer comes from the first level that qualifies, and I'm told why each earlier one didn't.
2. I never get a value that rests on data that's too old, or on too few different sources.
3. Once my search reaches a stop, I get no value from that level or a later one.
4. An observation counts once at each level, and only for the groups that its key is in.
5. If I remove an observation, I get the answers that I'd have had without it.
6. A call that's refused changes nothing.
7. A stop or an entry that was accepted is met by the keys beneath it, and by no others.
8. If I listed a hierarchy's names, no stop or entry with another name is ever accepted for it.
9. A table that I rebuild from only what I can read of it gives the same answers as the first, and accepts and refuses the same calls.
10. If fewer than half of the sources at the answering level are bad, then whatever and however much they report, the median lies between the least and the greatest fresh value that the others reported in that scope.
11. Both kinds of lookup of observations always end at the same level, with the same misses.
12. Taking a name out never loses or changes an observation, an entry or a stop.
13. If all of a key's names were known, and none of them was taken out, its answers are as before.
14. A true claim in my own program is never blocked by a requirement inside the package that I have no way to meet.
15. A stop that was accepted stays, with its note, until I lift it.
16. A miss never shows an age as exact when it's been rounded.

## Other rules
- Only the observations within a level's age limit count there, toward its value, its sources and its spread.
- Data that's dated after the lookup doesn't count until its time comes.
- Something that's exactly `max_age` old is still fresh.
- A miss shows an age in days from 48 hours, in hours from 2 hours, and exactly below that. Days and hours are rounded down, and say "over" if that loses anything.
- A level with no `min_sources` still needs a fixed entry or one fresh observation.
- A key with an unknown name misses the levels that keep that part, and tries the rest, so it can pass a stop that was meant for it.
- If a level needs several names that are unknown, its miss gives the first in the key.
- An observation with an unknown name is refused if any level keeps that part, since it couldn't count there.
- A stop at a wide level doesn't cancel a narrower answer. It only ends a search that reaches it.
- A stop never expires. An entry or observations beneath it are kept, and those observations still count in other scopes.
- An entry or a stop is refused if no level keeps just its tiers, or if it has a name that its hierarchy lacks. A misspelled stop would otherwise never take effect.
- An open hierarchy still refuses a path of the wrong size, though it keeps none.
- A hierarchy lists one path for each name that has no name beneath it, narrowest tier first, and then by first name. Names sort by their bytes, so "York" comes before "ely".
- A name that's taken out of a table is unknown from then on, and can be added again in any group. That's the only way to move one. The groups above it stay, and so does the same name at another tier.
- Taking a name out is refused if there's no such tier, or if the name isn't listed there. An open hierarchy lists none.
- It's also refused while the name has a name beneath it, or a stop or an entry names it, or it's in an observation's key. The refusal gives the first of those. A stop or an entry on a group above it is no use of it.
- An observation uses the names in its key whatever its date, and even if no level keeps that part.
- A one-tier hierarchy that loses its last name doesn't become open. It knows no names until one is added, and so does one that's rebuilt from it.
- Removing an observation doesn't carry out a call that was refused because of it, such as taking its town out.
- No two tiers can have the same name, even in different hierarchies. A name can be used in several tiers.
- Names, sources, ids and notes are compared exactly, so "Ann" and "ann" are two sources.
- A mean is over observations, so a source that reports more has more weight. It rounds half to even unless it's told otherwise.
- In a lookup by vote, each source has one vote at a level, which is the middle of its fresh values in that scope. The median is the middle of the votes. The middle of an even number is the lower of the two, and equal values each count.
- The low and the high are the least and the greatest vote once a quarter, rounded down, is set aside at each end.
- A vote that's set aside is still listed, counts toward `min_sources`, and can have the newest observation. Votes are listed by value, and then by the bytes of their source.
- A level with a limit on spread misses if its high minus its low is more than that percentage of its median, whatever the median's sign. Exactly the limit passes. That reason is only given if no other applies, and never for a fixed entry.
- A limit on spread can be 0 or over 100. A ladder with a negative one is refused, even if it's for fixed entries.
