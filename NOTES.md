# Notes

## Rules that always hold
Each holds of a restored, merged or converted tracker too.
1. Markers never fall out of order.
2. A curved adjustment that would cross a neighbor, or land exactly on one after rounding, is replaced by a straight one.
3. The count, the minimum and the maximum are exact. A merge's are those of all its parts' readings, and a converted tracker's are those of its converted readings.
4. Until there are more readings than markers, every percentile is exact.
5. An estimate is always a real number between the minimum and the maximum, and a higher percentile never gets a lower one.
6. A tracker never grows past its markers, however many readings it gets. One of p50 and p99 stays within 40 numbers.
7. A reading or a conversion that's refused changes nothing, and no finite reading is refused.
8. A warning never lists a percentile that wasn't named, apart from 50 when none was named between 0 and 100.
9. If p50 is tracked in a layout of up to twelve percentiles, and stays nearer an old flat level through 100 readings of a new one, the warning names it, however large the one spike between them was. That leaves out an old level or a p50 that's within a trillionth of the new level.
10. A steady stream of two values never warns, if one of them comes at regular intervals, however large or close they are, unless both are under 1e-300 in size.
11. A restored tracker gives just the answers that the saved one would have, now and after any further readings. Later releases have to open the bytes that this one saves.
12. No bytes, even forged ones, make restoring crash.
13. Merging like parts of one steady stream gives about the estimates of one tracker of it all, in one call or as a running total, however many readings tie. That asks for no more than the parts' markers hold.
14. A change the size of a rounding never sets off a warning or keeps one going, and any larger shift between flat levels is noticed, within the limits that README.md gives.

## Other rules

### Estimates
- "Exact" is the straight line between ranks, as in NumPy's default: percentile p of n readings is at rank 1 + (n - 1) p / 100.
- Percentiles may be named in any order. A repeat, 0 and 100 cost no marker, and a layout that names none still tracks the middle.
- A reading that ties with an inner marker counts as above it, as in the paper.
- A bin counts the reading at its upper edge, and the first bin counts the minimum as well.

### The warning's tolerance
- The tolerance is a twentieth of the latest change from one reading to the next, but each change can widen it by half at most. It keeps streams of whole numbers from warning, and it hides a drift that's smaller than itself.
- Readings that each move by a trillionth or less are one flat level, however far that takes them. They're still evidence against a marker that they leave behind.
- On reaching a new flat level, the tolerance narrows to a twentieth of the distance from each of the last two flat levels, unless that distance is 0. So two long spikes of nearly the same height can leave it narrow enough for a steady gauge to warn.
- On reaching a flat level, the tolerance widens if it's under half of what a jump there would have left. That's a twentieth of the distance from the median. If the readings' changes had faded to a hundred-millionth of their size or spread, it's from the furthest reading. Either way the last two flat levels limit it.
- A glide that fades away within a hundred-millionth of one of those levels has come back to it, if it's still creeping or the median is on the far side. That's no shift.

### Saving, merging and converting
- Restoring and merging refuse even an empty tracker whose layout doesn't match.
- Saved bytes that give a count over 2^55 are refused as damaged. That's years of readings past the largest merge, and it leaves a restored tracker room to keep counting.
- A merge keeps the flat levels that its parts agree on. Where they differ, its old level is the reading that they remember nearest to its median. Its tolerance starts as the narrowest of theirs.
- A part that has had just two values is counted exactly in a merge, as an exact part is. Rule 10 needs that. Rule 14 needs a reading to count as one of the two if it's within a trillionth of it, and within a hundredth of the gap between them. So such a merge's estimates can be off by that much.
- A conversion takes the tolerance and the flat levels into the new units too.
- A conversion's rounding can make different readings equal. If that leaves one value, or two in an exact tracker, it carries on as a stream of just those, with no warning. Rule 10 needs that. A tracker that isn't exact can't tell that three values have become two, so it still treats them as three.
