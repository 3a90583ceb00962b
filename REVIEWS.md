# Reviews

## 2027-01-08, at 7ad8a48
The layout names 50 and 99, unless it says otherwise. "The waits" are w(k) = -20 ln(s(k) / 2,147,483,647) for k from 1, where s(0) = 1 and s(k) = 48,271 s(k - 1) mod 2,147,483,647. They begin 214.06, 49.29, 10.17. "True" is the reading at the nearest rank.

### Bug 1: a running total of merges goes far wrong, with no warning, if many readings tie
**Input.** Give each five readings in a row to a new tracker. Start with an empty `total`, and for each part in turn set `total = Tracker.merge(layout, [total, part])`. The readings are the waits, with a timeout of 60, or mostly 0, or as whole numbers.

| Each reading | Parts | Estimate | True | One tracker | One merge | The running total |
|-|-:|-|-:|-:|-:|-:|
| min(w, 60) | 300 | p50 | 13.61 | 13.66 | 13.60 | **29.10** |
| min(w, 60) | 1,000 | p50 | 13.42 | 13.41 | 13.42 | **46.54** |
| min(w, 60) | 10,000 | p50 | 13.88 | 13.89 | 13.88 | **60.00** |
| max(0, w - 20) | 300 | p99 | 77.28 | 74.66 | 77.29 | **36.57** |
| max(0, w - 20) | 20,000 | p99 | 73.13 | 73.13 | 73.13 | **6.53** |
| floor(w / 20) | 20,000 | p99 | 4.00 | 4.01 | 4.00 | **1.02** |

**The right answer** is near the true one. The stream is steady, the parts are alike, and each is exact. README.md says that merging two at a time makes p99's error about two and a half times as large with short streams, and is hardly worse with like hosts. It measures about 0.5% for 1,000 short streams, and it advises capping wild readings. With no cap, the same 10,000 parts give a p50 of 13.89.

**The program** puts the median at the maximum, which only one reading in twenty reaches, or p99 at under a tenth of the truth. `warning()` is none.
- Parts needn't be exact. 1,440 parts of ten capped waits, or one a minute for a day, give a p50 of 49.60 for a true 13.84. With a cap of 30, 10,000 parts of 300 give 19.22 for 13.88.
- Naming more percentiles doesn't cure it. With 50, 90, 95 and 99, the third row still gives 60.00.

### Bug 2: a gauge that never changes warns for good after a conversion
**Input.** Add 1,000 readings of 20.3, call `convert(1.8, 32.0)`, and then keep adding 68.54, which is the same temperature.

**The right answer** is no warning, or at worst one that passes. A converted tracker should carry on as if it had always had the new units, and one that always read 68.54 never warns. README.md allows that this rounding can make a gauge of *two* values warn "for thousands of readings". NOTES.md says that a warning ends by itself once the markers fit the readings. After a real shift, to 70, it does end, after 3,112 readings.

**The program** warns that p50 and p99 are too low from the 21st reading, and without a break to the 10,000,000th, where I stopped. Both estimates are 68.53999999999999.
- Of the 401 temperatures from 0.0 to 40.0 °C, 83 were warning after 100,000 readings.
- 1,000 readings of 9 ms, `convert(0.001, 0.0)` and then 0.009 s do the same, as too high.
- A tracker that's fed 68.53999999999999 and then 68.54 warns too. So this is close to the third open question in NOTES.md, but an ordinary change of units leads to it.

### Known gaps that could hurt a user, for the owner to decide
README.md or NOTES.md names each of these.
- **A merge of like hosts with timeouts starts low, and warns much later.** Take the waits with every fiftieth replaced by 30,000, in 1,000 parts of 100, merged in one call. p99 is 18,558, where one tracker gives the true 30,000. Given a million more, the merge first warns at the 102,050th, and is still warning at the end, when p99 is 29,908.
- **One outlier spoils p99 with no warning.** The first 300 waits, with the 150th replaced by 30,000, give 4,884.86 for a true 98.52.
- **A spike of two values hides a shift.** 1,000 readings of 20, ten of 30,000, ten of 50,000 and 100 of 60 leave p50 at 32.75. No warning comes in 10,000 readings of 60.
- **Two values that are a float apart keep warning.** 1.5, with the next float up as every twentieth reading, warns after 998,988 of a million readings.
- **A negative factor is refused even if the layout is symmetric,** as 1, 50 and 99 is. The reason in NOTES.md, that the old p1 has no marker, doesn't apply there.
- **A large layout merges slowly.** 100,000 parts took 21 seconds with twelve percentiles, and half a second with two.

### What else I tried
I used callers that aren't committed, and found no other bug.
- Rule 10, in 16 layouts of up to 99 percentiles, with periods from 2 to 1,000, and across a merge in 14 of them. None warned.
- Rule 9, on 100,000 drawn layouts and spikes, through a merge, a conversion and a restore. No shift was missed.
- 3,000 streams of small whole numbers, converted partway and compared with trackers that always had the new units. Their first few readings were also converted by a negative factor.
- Those trackers' saved bytes, cut short at every length, and repeated twice. All were refused.
- Merges of 2 to 20,000 parts in eleven shapes, against the sorted readings, and a merge's time with 1 to 99 percentiles.
