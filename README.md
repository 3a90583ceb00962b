# psquared
Estimates the percentiles of a stream from a handful of markers, by Jain and Chlamtac's P-squared method. It keeps no samples after the first few, so it suits a program that needs a median and a high percentile for each of a million things.

Add it to a program with `stet add DIR stats/psquared`, where DIR is this folder.

```stet
import stats/psquared { Layout, Tracker }

fn main() {
  layout = Layout.new([50.0, 99.0])  // Make this once, and give it to every tracker.
  var waits = Tracker.new(layout)
  for wait in [12.0, 7.0, 31.0, 9.0, 15.0] { waits.add(wait) }

  // This prints "p50 = 12.0" and "p99 = 30.4".
  for estimate in waits.estimates() {
    Console.print("p{estimate.percent} = {estimate.value.to_fixed(1)}")
  }

  if waits.warning() is some(warning) { Console.print("{warning}") }
}
```

demo/main.stet is a longer example, with a stream that drifts.

| Call | What it does |
|-|-|
| `Layout.new(percents)` | Lays out markers for percentiles from 0 to 100, so the median is 50 and not 0.5. Fails with `BadPercentile` for any other number. |
| `Tracker.new(layout)` | Starts to follow a stream. |
| `add(reading)` | Takes in a reading. Fails with `NotFinite` for a NaN or an infinity. |
| `estimates()` | Estimates the named percentiles, in the order that they were named. |
| `percentile(percent)` | Estimates any percentile. One that wasn't named is much rougher. |
| `distribution()` | Returns a rough histogram, with a bin between each two markers. |
| `warning()` | Lists the named percentiles whose markers keep lagging behind the readings, in rising order, if any do. 0 and 100 never lag, and a layout that names nothing between them is watched as 50. |
| `count()`, `minimum()`, `maximum()` | Are always exact. |
| `is_exact()` | Says whether every percentile is still exact. |
| `convert(factor, offset)` | Changes the tracker's units. Fails with `BadConversion`. |
| `save()` | Returns the tracker as bytes. |
| `Tracker.restore(layout, saved)` | Carries on just where a saved tracker was. Fails with `BadBytes` or `LayoutMismatch`. |
| `Tracker.merge(layout, parts)` | Makes a new tracker of all the parts' readings. Fails with `LayoutMismatch`, or with `TooManyReadings` if there are more than 10^15. |

Before the first reading, the count is 0 and the other results are none or empty.

A layout of n percentiles has 2n + 3 markers: one for each, one at each end, and one halfway between each two of those. A median and a 99th percentile take 312 bytes a tracker, or 39 numbers. bench/main.stet gave a million such trackers a thousand readings each, at about 55 ns a reading.

## Rolling up hosts
Each host saves its tracker, and any process can restore them and merge them.

```stet
import stats/psquared { Layout, Tracker }

// On each host. Send the bytes on, or keep them for after a restart.
fn report(waits: [F64]) -> List<u8> {
  var tracker = Tracker.new(Layout.new([50.0, 99.0]))
  for wait in waits { tracker.add(wait) }
  tracker.save()
}

fn main() {
  reports = [report([12.0, 7.0, 31.0]), report([]), report([9.0, 15.0])]

  layout = Layout.new([50.0, 99.0])
  hosts = reports.map(saved => Tracker.restore(layout, saved))
  fleet = Tracker.merge(layout, hosts)  // Merge them all in one call.

  // This prints "p50 = 12.0" and "p99 = 30.4".
  for estimate in fleet.estimates() {
    Console.print("p{estimate.percent} = {estimate.value.to_fixed(1)}")
  }
}
```

The result of either call shares the layout that it was given, and reports by it. That layout has to name the same percentiles as each tracker's did, apart from 0 and 100, in any order and with any repeats.

**Saved bytes** are the same on every machine, and take at most 320 for p50 and p99. They carry a version and a checksum. Bytes that are cut short, lengthened or changed fail with `BadBytes.damaged`, and those of another version with `BadBytes.unknown_version`. The checksum is for accidents: a forger can make up readings, but can't make a tracker whose markers are out of order.

**A merge** starts with no warning, and can take more readings, be saved and be merged again. The order of its parts changes no estimate. It's exact while its readings don't outnumber the markers. Past that, if every part is exact, each bin's edge is a true reading at its rank. bench/rollup.stet merged 100,000 parts of p50 and p99 in about a second. More markers take longer: with twelve percentiles, as many parts took 50 seconds.

### How close a merge is
Each pair is the typical error of p50 and then of p99, as a share of the true value, over 101 drawn fleets. The waits are exponential unless it says otherwise, and a slow host's are ten times as long. A cap is three times the usual mean, and "n/a" is where the true value is 0. test/merge_errors.stet measures this table, and fails if it's out of date.

| The fleet | Averaging the estimates | One merge | Merging two at a time |
|-|-:|-:|-:|
| 100 like hosts of 300 | 0.3%, 0.7% | 0.2%, 3.4% | 0.2%, 3.4% |
| 20 hosts of 2,000, one slow | 36.0%, 58.6% | 0.2%, 2.8% | 0.2%, 7.1% |
| 1,000 streams of 20 | 6.0%, 25.7% | 0.3%, 0.2% | 0.3%, 0.5% |
| 100 like hosts of 300, lognormal | 0.4%, 6.3% | 0.2%, 9.0% | 0.2%, 9.2% |
| 20 hosts of 2,000, one slow, lognormal | 35.9%, 38.7% | 0.2%, 6.9% | 0.3%, 15.9% |
| 20 hosts of 2,000, one slow, two clusters | 41.9%, 11.4% | 1.4%, 27.3% | 2.3%, 33.5% |
| 100 like hosts of 300, 86% zeros | n/a, 1.2% | n/a, 2.0% | n/a, 1.7% |
| 20 hosts of 2,000, one idle, 86% zeros | n/a, 3.3% | n/a, 1.0% | n/a, 1.1% |
| 2 hosts of 2,000, one idle, 86% zeros | n/a, 32.9% | n/a, 18.0% | n/a, 18.0% |
| 1,000 streams of 20, capped | 5.8%, 9.5% | 0.4%, 0.0% | 0.3%, 0.0% |
| 2 hosts of 2,000, one slow, capped | 2.5%, 0.0% | 18.3%, 0.0% | 18.3%, 0.0% |

- **Averaging is far off if the hosts differ, or their streams are short.** If they're all alike, its p99 is a little closer than a merge's.
- **Merging two at a time,** into a running total, makes p99's error about two and a half times as large with a slow host or short streams. With like hosts it's hardly worse.
- **A merge can't see between a part's markers.** It assumes a smooth curve there. With two clusters, a fifth of the waits are a thousand times the rest, and the fleet's p99 falls between two of the slow host's markers, at the edge of that gap. Name a few more percentiles if your waits come in clusters.
- **Next to readings that tie, that guess is typically a fifth off,** as in the two rows with 2 hosts. With a timeout of 60 and one slow host of two, a true median of 36 comes out as 43. At worst it's anywhere between the parts' markers on either side.
- **Like parts merge well, however many readings tie,** in one call or as a running total. But a short part's markers stop short of a value that repeats, and a merge inherits that. Whole numbers can come out half a unit off. If one wait in fifty is a timeout of 30,000, parts of 100 put p99 at about 18,500.
- A part whose markers were dragged off by wild readings passes its error on. A merge's markers move as slowly as those of any long stream, so one that starts far off can warn on steady readings.

## Changing units
`convert(factor, offset)` makes each reading x so far count as x × factor + offset, with the product rounded first and then the sum. Later readings are in the new units.

```stet
import stats/psquared { Layout, Tracker }

fn main() {
  var gauge = Tracker.new(Layout.new([50.0, 99.0]))
  for celsius in [10.0, 20.0, 30.0] { gauge.add(celsius) }

  gauge.convert(1.8, 32.0)  // It's in Fahrenheit from here on.
  gauge.add(77.0)

  // This prints "p50 = 72.5" and "p99 = 85.7".
  for estimate in gauge.estimates() {
    Console.print("p{estimate.percent} = {estimate.value.to_fixed(1)}")
  }
}
```

The count, the layout and the bins' counts stay as they were, and an exact tracker stays exact. Apart from rounding, the tracker carries on as if it had always had the new units, and so does a warning that stands or is building up. Any tracker can be converted, and then be saved, merged or converted again. A tracker doesn't know its units, so bring all the parts to the same ones before you merge them.

A refused conversion changes nothing. Even an empty tracker refuses the first three of these.

| `BadConversion` | When it's refused |
|-|-|
| `zero_factor` | The factor is 0. |
| `factor_not_finite` | The factor is a NaN or an infinity. |
| `offset_not_finite` | The offset is a NaN or an infinity. |
| `overflow` | A reading's product or sum would be too large for a float. |
| `reverses_order` | The factor is negative, the tracker is no longer exact, and its converted readings aren't all equal. Its new p99 would be the old p1, and the markers can't be turned around. |

**A conversion's rounding doesn't warn.** 20.3 °C converts to 68.53999999999999 °F, and the gauge may then say 68.54. For the warning, a difference of at most a trillionth of the larger number's size is no change and no evidence. Near 0 a conversion's rounding can exceed that, as when 273.16 K becomes 0.010000000000047748 °C and the gauge then says 0.01. A steady gauge can then warn, unless its later readings come from the same formula.

## How far to trust it
P-squared has no error bound. On the smooth, steady streams of 20,000 readings in the tests, the estimates are within a fifth of a percentile. It does worse on these:
- **A drifting stream.** Estimates cover all of the readings, and markers move slowly. `warning()` tells you, once readings keep landing on one side of a named percentile's marker at more than twice the right odds. Start a new tracker to follow the new level.
- **A wild outlier,** which can drag markers far off for a long time, often with no warning.
- **A few values that repeat.** An estimate can fall between two of them.

Each count below is out of 1,000 drawn streams, with p50 and p99 tracked unless it says otherwise. test/rates.stet measures these tables, and fails if they're out of date. They're samples, and not limits.

### False warnings
They're rare on most steady streams, but common where some readings are far larger than the rest. Those drag a named marker away from the other readings, and the warning can't tell that from drift. Most such warnings pass as the stream goes on.

| A steady stream of 10,000 readings | Warned at some point | Warning at the end |
|-|-:|-:|
| Uniform | 0 | 0 |
| Normal | 0 | 0 |
| Exponential | 1 | 0 |
| Small whole numbers | 2 | 0 |
| Lognormal, sigma 1 | 1 | 0 |
| Lognormal, sigma 3 | 4 | 2 |
| Pareto, alpha 1 | 9 | 2 |
| Cauchy | 7 | 2 |
| 0, but 1 in 0.3% of readings | 0 | 0 |
| 0, but 1 in 35% | 5 | 0 |
| About 0.1, but about 100 in 20% | 248 | 1 |
| About 1, but 30,000 in 2% | 787 | 79 |

### What wasn't named
**The distribution, and a percentile that wasn't named, can be far off with no warning.** One test has 3,000 waits from 1 to 2, of which one in fifty is a timeout of 30,000. It ends with no warning, and with p50 and p99 right. But p74.5 is put at 32, and the bin's edge there at 22, where the truth is under 2.

### A shift
When a long normal stream shifts by one standard deviation, it nearly always warns within 200 readings. An early shift is often missed, since the markers can still keep up with it.

| Readings before the shift | Warned within 200 of a shift up | Of a shift down |
|-:|-:|-:|
| 20 | 1 | 0 |
| 100 | 369 | 283 |
| 300 | 958 | 948 |
| 1,000 | 999 | 1,000 |
| 5,000 | 1,000 | 1,000 |

**A layout that names only a far tail is slow to notice a shift away from that tail.** Nearly every reading is meant to land below p99, so each one that does is little evidence. Name 50 too for a quick warning. Here 5,000 normal readings are followed by a shift down of one standard deviation.

| Named | Warned within 200 | Within 10,000 | Typical readings until a warning |
|-|-:|-:|-:|
| p90 | 164 | 1,000 | 238 |
| p99 | 0 | 1,000 | 2,126 |
| p99.9 | 0 | 0 | over 10,000 |
| p50 and p99 | 1,000 | 1,000 | 75 |

### A shift between flat levels
Say a gauge holds one value, spikes, and then holds another. If you track p50, and it stays nearer the old level through 100 readings of the new one, the warning names it. The spike can be of any size, and its value can repeat. A flat level is ten equal readings in a row, or the stream's first value. There are three limits:
- A shift of a trillionth of the larger level's size, or less, is taken for rounding and needn't warn.
- **A spike of several different values can still hide the shift,** if two or more of them are held long enough to be flat levels themselves.
- A layout of more than a dozen percentiles can miss a shift early in a stream, while its markers are still spreading out. There's never a warning while `is_exact()` is true.

### A gauge that settles
A warning ends by itself once the markers have caught up. After 1,000 readings of 20, a jump to 60 warns for 3,112 readings. A gauge that glides there as a moving average stops warning about as soon, whatever the level, 0 included. It has to hold the level first, to within a trillionth from one reading to the next. After a fall, p99 can go on warning, since it's rightly still high. These take longer:
- **A slow decay toward 0,** where nothing is within a trillionth. With a weight of 0.99 on the old value, it keeps changing for 74,000 readings.
- **A gauge that's rounded to a few places, or to single precision.** It can hold several levels on the way, or stop just short of an old one, and each is a small shift between flat levels.

### One wild outlier
**Don't count on `warning()` to tell you of one.** These streams are lognormal (median 20, sigma 0.5), with one reading of 30,000 halfway. The short ones have the worst estimates, and none is warning at the end. A larger outlier does more harm for longer, so cap your readings first if they can be wild.

| Readings | Typical p99, as a multiple of the truth | p99 over twice the truth | Warning at the end |
|-:|-:|-:|-:|
| 300 | 74.6 | 1,000 | 0 |
| 1,000 | 1.1 | 392 | 0 |
| 3,000 | 1.0 | 14 | 0 |
| 10,000 | 1.0 | 0 | 0 |

A later drift still warns. Here the shift comes after 1,000 normal readings, with an outlier halfway through them.

| The outlier | Warned within 200 of a shift up | Of a shift down |
|-|-:|-:|
| 1,000 standard deviations | 999 | 1,000 |
| 10,000 standard deviations | 998 | 1,000 |
| 100,000 standard deviations | 993 | 1,000 |

## What's proved
These hold for every stream of floats, rounding and overflow included, and for restored, merged and converted trackers too. **Nothing here says that an estimate is close to the truth once a tracker isn't exact, or that a warning comes just when a stream drifts.** Those are only tested, and REVIEWS.md has cases where each goes wrong.

**Readings and markers.** A marker has a rank among the sorted readings, and a height, which estimates the reading at that rank.
- The count, the minimum and the maximum are exact.
- Only a reading that isn't finite is refused, and it changes nothing.
- Each named percentile has a marker, and a tracker of n percentiles never has more than 2n + 3.
- Markers never fall out of order, and their heights stay finite.
- After the start, `add` moves an inner marker in just two ways. It goes up a rank if the reading is below it. Then it steps one rank toward its ideal rank, if it's a whole rank or more away and the next rank is free. That step takes the curve's height if that lies strictly between its neighbors, and otherwise the straight line's.
- No index or sum goes out of range, apart from counts of readings. Those are checked at run time, and can reach 2^56.

**Estimates**
- Until there are more readings than markers, every percentile is exact. It's the reading at its rank, or lies on the straight line between the two on either side. The rank is worked out in floats. For readings up to 1e50 in size, rounding leaves the value off that line by at most 1e-14 of the two readings' sizes added together, plus 1e-30.
- After that, an estimate is read at its percentile's rank, off the straight line between the markers on either side.
- An estimate lies between the minimum and the maximum, p100 is the maximum, and a higher percentile never gets a lower estimate. `estimates()` gives the same values as `percentile()`.
- The distribution's bins run from the minimum to the maximum with no gaps, and their counts add up to the count. There's one between each two markers, which counts the ranks between them.

**Warnings.** A reading is evidence against a marker if it lands further from it than a tolerance, and than a trillionth of the larger one's size.
- There's no warning while the percentiles are exact. After that, there's one just when a named percentile's marker has enough evidence against it.
- A warning lists just those percentiles, as too low or too high, in rising order and with no repeats in either list. It never lists 0 or 100. If none was named between those, 50 counts as named.
- Each time the readings change by over a trillionth, the tolerance is at most a twentieth of that change, however wild the earlier ones were.
- At any point after the first reading, ten readings of one level, any number of one spike and ten of another level leave the tolerance at most a twentieth of the shift. The levels have to be over a trillionth apart. A spike within a trillionth of the old level stands in for it. Two cases are left out: a spike that's that near to the new level without equaling it, and a shift of under a hundred-millionth of the readings' size or spread that leaves the middle marker nearer the new level. That the warning then names p50 is only tested, and so is a merge or a conversion partway through.

**Saving and merging**
- Restoring a saved tracker under a matching layout gives back all that it stored, bit for bit, if it had at most 2^55 readings. Under any other layout, it fails with `LayoutMismatch`.
- Saved bytes with any one byte changed fail with `BadBytes`, whatever the layout.
- No bytes make restoring panic. Whatever it accepts has its markers in order, and its estimates between its minimum and maximum.
- A merge succeeds just if every part's layout matches and there are at most 10^15 readings. Its count, minimum and maximum are those of all the parts' readings, and it starts with no warning and no evidence toward one.

**Converting**
- A conversion keeps the count, the layout and whether the tracker is exact. The minimum and maximum are exactly those of the converted readings.
- An exact tracker then has the percentiles of the converted readings. In any other, each bin's edges are the old ones converted, and it keeps its count.
- A conversion keeps the evidence for a warning, unless the converted readings are all equal. Then there's no warning. That it converts the tolerance, which judges later readings, is only tested.
- A conversion is refused in just the cases under "Changing units". A tracker from forged bytes can also overflow in a reading that its warning remembers. A refused conversion changes nothing.

## What's only tested
- That the layout's percentiles never fall, with a marker halfway between each two, so that it has all 2n + 3.
- That the curve's formula is the paper's. It's compared with the paper's worked example, and `add` is compared with a plain version of its method, on many layouts and with readings that tie with markers.
- The rest of the warning, including that it counts every reading beyond the tolerance, that no rounding sets it off, and that it ends once a gauge has settled. Its evidence is compared with a plain version, it's tried after outliers and spikes of any size, and its rates are measured above.
- That two layouts match just if they name the same percentiles, apart from 0 and 100.
- That bytes which are cut short or lengthened are refused, that they fit in 320, and that version 1's still open.
- Where a merge that isn't exact puts its inner markers: that exact parts give true edges, that like parts stay close however many readings tie, that a lone part keeps its estimates, and that the parts' order doesn't matter.
- That a merge sees past a spike, and doesn't warn on two values at regular intervals.
- That a refused conversion gives the right reason, and that converted estimates are the old ones converted, apart from rounding.
- That a converted tracker keeps up with one that always had its units, sees past a spike, and doesn't warn on two values at regular intervals. Two values that are both under 1e-300 in size can warn, converted or not.
- Accuracy, a merge's speed, and the memory that a million trackers take.
