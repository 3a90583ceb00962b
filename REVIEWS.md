# Reviews
Bugs 1 to 5 below are fixed, and two values that are a float apart no longer warn. The other gaps still stand.

## 2027-01-08, at 7ad8a48
The layout names 50 and 99, unless it says otherwise. "The waits" are w(k) = -20 ln(s(k) / 2,147,483,647) for k from 1, where s(0) = 1 and s(k) = 48,271 s(k - 1) mod 2,147,483,647. They begin 214.06, 49.29, 10.17. "True" is the reading at the nearest rank.

### Bug 1: a running total of merges goes far wrong, with no warning, if many readings tie
**Input.** Give each five readings in a row to a new tracker. Start with an empty `total`, and for each part in turn set `total = Tracker.merge(layout, [total, part])`. The readings are the waits, with a timeout of 60, or mostly 0, or as whole numbers.

| Each reading | Parts | Estimate | True | One tracker | One merge | The running total |
|-|-:|-|-:|-:|-:|-:|
| min(w, 60) | 300 | p50 | 13.61 | 13.66 | 13.60 | **29.10** |
| min(w, 60) | 1,000 | p50 | 13.42 | 13.41 | 13.42 | **46.54** |
| min(w, 60) | 10,000 | p50 | 13.88 | 13.89 | 13.88 | **60.00** |
| max(0, w - 20) | 300 | p99 | 77.28 | 74.66 | 77.29 | **36.57** |
| max(0, w - 20) | 20,000 | p99 | 73.13 | 73.13 | 73.13 | **6.53** |
| floor(w / 20) | 20,000 | p99 | 4.00 | 4.01 | 4.00 | **1.02** |

**The right answer** is near the true one. The stream is steady, the parts are alike, and each is exact. README.md says that merging two at a time makes p99's error about two and a half times as large with short streams, and is hardly worse with like hosts. It measures about 0.5% for 1,000 short streams, and it advises capping wild readings. With no cap, the same 10,000 parts give a p50 of 13.89.

**The program** puts the median at the maximum, which only one reading in twenty reaches, or p99 at under a tenth of the truth. `warning()` is none.
- Parts needn't be exact. 1,440 parts of ten capped waits, or one a minute for a day, give a p50 of 49.60 for a true 13.84. With a cap of 30, 10,000 parts of 300 give 19.22 for 13.88.
- Naming more percentiles doesn't cure it. With 50, 90, 95 and 99, the third row still gives 60.00.

### Bug 2: a gauge that never changes warns for good after a conversion
**Input.** Add 1,000 readings of 20.3, call `convert(1.8, 32.0)`, and then keep adding 68.54, which is the same temperature.

**The right answer** is no warning, or at worst one that passes. A converted tracker should carry on as if it had always had the new units, and one that always read 68.54 never warns. README.md allows that this rounding can make a gauge of *two* values warn "for thousands of readings". NOTES.md says that a warning ends by itself once the markers fit the readings. After a real shift, to 70, it does end, after 3,112 readings.

**The program** warns that p50 and p99 are too low from the 21st reading, and without a break to the 10,000,000th, where I stopped. Both estimates are 68.53999999999999.
- Of the 401 temperatures from 0.0 to 40.0 °C, 83 were warning after 100,000 readings.
- 1,000 readings of 9 ms, `convert(0.001, 0.0)` and then 0.009 s do the same, as too high.
- A tracker that's fed 68.53999999999999 and then 68.54 warns too. So this is close to the third open question in NOTES.md, but an ordinary change of units leads to it.

### Known gaps that could hurt a user, for the owner to decide
README.md or NOTES.md names each of these.
- **A merge of like hosts with timeouts starts low, and warns much later.** Take the waits with every fiftieth replaced by 30,000, in 1,000 parts of 100, merged in one call. p99 is 18,558, where one tracker gives the true 30,000. Given a million more, the merge first warns at the 102,050th, and is still warning at the end, when p99 is 29,908.
- **One outlier spoils p99 with no warning.** The first 300 waits, with the 150th replaced by 30,000, give 4,884.86 for a true 98.52.
- **A spike of two values hides a shift.** 1,000 readings of 20, ten of 30,000, ten of 50,000 and 100 of 60 leave p50 at 32.75. No warning comes in 10,000 readings of 60.
- **Two values that are a float apart keep warning.** 1.5, with the next float up as every twentieth reading, warns after 998,988 of a million readings.
- **A negative factor is refused even if the layout is symmetric,** as 1, 50 and 99 is. The reason in NOTES.md, that the old p1 has no marker, doesn't apply there.
- **A large layout merges slowly.** 100,000 parts took 21 seconds with twelve percentiles, and half a second with two.

### What else I tried
I used callers that aren't committed, and found no other bug.
- Rule 10, in 16 layouts of up to 99 percentiles, with periods from 2 to 1,000, and across a merge in 14 of them. None warned.
- Rule 9, on 100,000 drawn layouts and spikes, through a merge, a conversion and a restore. No shift was missed.
- 3,000 streams of small whole numbers, converted partway and compared with trackers that always had the new units. Their first few readings were also converted by a negative factor.
- Those trackers' saved bytes, cut short at every length, and repeated twice. All were refused.
- Merges of 2 to 20,000 parts in eleven shapes, against the sorted readings, and a merge's time with 1 to 99 percentiles.

## 2027-01-08, a second review, at c9241a8
The code is as it was for the review above, and so are the layout and the waits w(k). "True" is the exact percentile, as NOTES.md defines it.

### Bug 3: one merge of accurate parts goes far wrong, with no warning, if most of a part's readings tie
Unlike bug 1, this needs no running total. It happens with all the parts in one call, as README.md advises.

**Input.** Let z(k) = max(0, w(k) - 40). That's a queue in which 86% of callers don't wait. Give each part to a tracker, and call `Tracker.merge` once.

| The parts | Estimate | True | One tracker, of the readings shuffled | The merge |
|-|-|-:|-:|-:|
| 19 hosts with 50,000 z in a row each, and an idle host with 50,000 zeros | p99 | 50.9 | 51.0 | **0.35** |
| The first 100,000 z, and a part of 200 zeros | p99 | 53.1 | 53.1 | **14.7** |
| The first 100,080 z, twice | p99 | 53.1 | 53.0 | **23.5** |
| min(w, 60) for the first 50,000 waits, and min(10 w, 60) for the next 50,000 | p50 | 36.2 | 36.3 | **60.0** |

**The right answer** is near the true one. Every part is steady, and has its own p50 and p99 right. In the first row, each of the 19 hosts gives a p99 from 50 to 54. In the third, the tracker gives 53.1, and merging it with itself should leave that alone.

**The program** puts p99 at under a hundredth of the truth, or the median at the timeout. `warning()` is none.
- README.md admits an error of 39% where a percentile falls at the gap between two clusters. These readings have no gap, and are smooth around the percentile.
- Without the ties, the same fleets merge well. With w for z, the first row gives 90.8 for a true 90.9. With no cap, the last gives 37.5 for 36.2.
- Longer streams are worse. The first row with 2,000 readings a host gives 27.3 for a true 52.0.
- The third row depends on the count. With 100,070 or 100,090 readings, it gives 53.1.
- Naming more percentiles moves the error. With 50, 95 and 99, the first row has p99 right, but p95 is 0.06 for a true 18.9.

### Bug 4: a smoothed gauge that has settled warns for good
This looks like bug 2, but needs no conversion.

**Input.** Add 1,000 readings of 20. Then, starting from x = 20, keep setting x = (x + 60) / 2 and adding x. That's a moving average of a level that has gone to 60. From the 53rd of these readings, each is exactly 60.

**The right answer** is a warning that passes, since NOTES.md says that one "ends by itself once the named markers fit the readings again". If the gauge jumps straight to 60, it does end, after 3,112 readings.

**The program** warns from the 21st reading, and without a break to the 10,000,000th, where I stopped. It then says that p50 and p99 are too low. They're 59.99999999999997 and 59.999999999999986, just as for the gauge that jumped. Averages that rise from 0 to 20, with weights of 0.5, 0.1 and 0.01 on the new value, never stop warning either.

### Bug 5: two values at regular intervals warn, if they're near the largest float
Few users will have such readings, but rule 10 has no limit on their size.

**Input.** A million readings, of which every 200th is 1e308 and the rest are 0.

**The right answer** is no warning, by rule 10. There's none with 1, 1e300 or 1e307 in place of 1e308.

**The program** first warns at the 281,199th reading, and after 699,835 in all. It ends with p99 too high. If every 500th is 1e308 and the rest are -1e308, it first warns at the 3,402nd.

### More known gaps that could hurt a user, for the owner to decide
- **Frequent timeouts hide a fiftyfold slowdown.** Take 10,000 readings of 20 and then 5,000 of 1,000, with every tenth replaced by 30,000. It never warns, and p50 ends at 411.84, which is neither level. Without the timeouts, it warns after 21 readings of 1,000. NOTES.md says that the tolerance hides a drift smaller than itself, but README.md's limits on noticing a shift don't mention this.
- **A warning can end while the estimate is far off.** Name only 99.9, and add 5,000 waits, and then the next 50,000 divided by 10. The last warning is after the 38,634th of those. p99.9 ends at 13.90 for a true 91.59, though README.md says of a drifting stream that estimates cover all of the readings.
- **A steady gauge that's polled faster than it changes warns nearly all the time.** Add each of the first 2,000 waits ten times in a row. It warns after 18,930 of the 20,000 readings, and p99 ends at 168.76 for a true 98.53. Added once each, they never warn, and give 95.73. That follows from the rule for lag in NOTES.md, but README.md's table of false warnings has only independent readings, and doesn't say so.

### What else I tried
I installed the package in another project with `stet add`, as README.md says, and called it from there. I found no other bug.
- Twenty shapes of 100,000 readings in six layouts, against the sorted readings. They included clock ticks, status codes, packet sizes, timestamps, and the smallest and largest floats. Each went to one tracker, and to a merge of 20 parts that then took 200,000 more.
- Single merges in eight layouts, with parts of 6 to 1,000 readings, and with an idle, slow or failing host.
- Rule 10 on about 95,000 streams of ordinary values, in lopsided layouts and with the rare value at different places in its period. Also on 6,000 drawn ones with periods up to 20,000, of which most began with a merge of uneven parts and a restore. Only huge values warned, as in bug 5.
- 5,000 merges of exact parts, with both zeros, extreme floats, and percentiles one float apart. Every edge was a true reading, after a restore and with the parts reversed.
- Layouts of 99, 999 and 9,999 percentiles, on 100,000 waits. The time grew in step with the layout.
