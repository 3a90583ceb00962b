# psquared
This package estimates the percentiles of a stream of numbers without keeping the numbers. It suits a program that needs a median and a high percentile for each of a million things. A tracker of p50 and p99 takes 312 bytes however many readings it gets, and adding a reading takes about 55 ns.

It uses Jain and Chlamtac's P-squared method, which keeps a few *markers*. Each marker estimates the reading at one rank, and is nudged as readings come. The estimates are usually close, but they have no error bound, so read [Limits](#limits) before you rely on them.

## Tracking percentiles
Add the package to a program with `stet add DIR stats/psquared`, where DIR is this folder. Then name your percentiles in a layout, and give each stream a tracker.

```stet
import stats/psquared { Layout, Tracker }

fn main() {
  layout = Layout.new([50.0, 99.0])  // Make this once, and give it to every tracker.
  var waits = Tracker.new(layout)
  for wait in [12.0, 7.0, 31.0, 9.0, 15.0] { waits.add(wait) }

  // This prints "p50 = 12.0" and "p99 = 30.4".
  for estimate in waits.estimates() {
    Console.print("p{estimate.percent} = {estimate.value.to_fixed(1)}")
  }

  if waits.warning() is some(warning) { Console.print("{warning}") }
}
```

Estimates cover all of the readings so far, so they fall behind a stream that drifts. `warning()` tells you when that happens, and you can then start a new tracker. A warning ends by itself once the markers fit the readings again. demo/main.stet shows a stream that drifts.

| Call | What it does |
|-|-|
| `Layout.new(percents)` | Lays out markers for percentiles from 0 to 100, so the median is 50 and not 0.5. Fails with `BadPercentile` for any other number. |
| `Tracker.new(layout)` | Starts to follow a stream. |
| `add(reading)` | Takes in a reading. Fails with `NotFinite` for a NaN or an infinity. |
| `estimates()` | Estimates the named percentiles, in the order that they were named. |
| `percentile(percent)` | Estimates any percentile. |
| `distribution()` | Returns a rough histogram, with a bin between each two markers. |
| `warning()` | Lists the named percentiles whose markers are too low or too high for the recent readings, if any are. |
| `count()`, `minimum()`, `maximum()` | Return the exact count, minimum and maximum. |
| `is_exact()` | Says whether every percentile is still exact, as it is until there are more readings than markers. |

A layout of n percentiles has 2n + 3 markers: one for each, one at each end, and one halfway between each two of those. Before the first reading, the count is 0 and the other results are none or empty.

## Saving and merging
To roll up several hosts, have each one save its tracker. Any process can then restore the trackers and merge them.

```stet
import stats/psquared { Layout, Tracker }

// On each host. Send the bytes on, or keep them for after a restart.
fn report(waits: [F64]) -> List<u8> {
  var tracker = Tracker.new(Layout.new([50.0, 99.0]))
  for wait in waits { tracker.add(wait) }
  tracker.save()
}

fn main() {
  reports = [report([12.0, 7.0, 31.0]), report([]), report([9.0, 15.0])]

  layout = Layout.new([50.0, 99.0])
  hosts = reports.map(saved => Tracker.restore(layout, saved))
  fleet = Tracker.merge(layout, hosts)  // Merge them all in one call.

  // This prints "p50 = 12.0" and "p99 = 30.4".
  for estimate in fleet.estimates() {
    Console.print("p{estimate.percent} = {estimate.value.to_fixed(1)}")
  }
}
```

`restore` and `merge` each take a layout, which the result shares. It has to name the same percentiles as each tracker's did, apart from 0 and 100, or the call fails with `LayoutMismatch`.

Saved bytes are the same on every machine, and take at most 320 for p50 and p99. They carry a version and a checksum, which catches accidents but not forgery. Restoring fails with `BadBytes.damaged` if they were changed, and with `BadBytes.unknown_version` if they're of another version.

A merge is an ordinary tracker, and starts with no warning. It fails with `TooManyReadings` if the parts have more than 10^15 readings. Merging 100,000 parts takes about a second with two percentiles, and up to about a minute with twelve.

## Changing units
`convert(factor, offset)` makes each reading x so far count as x × factor + offset, with the product rounded first. Later readings are in the new units. A tracker doesn't know its units, so bring all the parts to the same ones before you merge them.

```stet
import stats/psquared { Layout, Tracker }

fn main() {
  var gauge = Tracker.new(Layout.new([50.0, 99.0]))
  for celsius in [10.0, 20.0, 30.0] { gauge.add(celsius) }

  gauge.convert(1.8, 32.0)  // It's in Fahrenheit from here on.
  gauge.add(77.0)

  // This prints "p50 = 72.5" and "p99 = 85.7".
  for estimate in gauge.estimates() {
    Console.print("p{estimate.percent} = {estimate.value.to_fixed(1)}")
  }
}
```

Apart from rounding, the tracker and its warning carry on as if it had always had the new units. A conversion is refused in these cases, of which the first three apply even to an empty tracker.

| `BadConversion` | When it's refused |
|-|-|
| `zero_factor` | The factor is 0. |
| `factor_not_finite` | The factor is a NaN or an infinity. |
| `offset_not_finite` | The offset is a NaN or an infinity. |
| `overflow` | A reading's product or sum would be too large for a float. |
| `reverses_order` | The factor is negative, the tracker is no longer exact, and its converted readings aren't all equal. Its new p99 would be the old p1, and the markers can't be turned around. |

## Limits
The examples here track p50 and p99, unless they say otherwise.

### Estimates can be far off
- **One wild outlier can drag p99 far off, usually with no warning.** Short streams suffer most. Cap your readings first if they can be wild.
- **The distribution, and a percentile that wasn't named, are much rougher, and never warn.** With waits from 1 to 2 and a timeout of 30,000 in one of fifty, p50 and p99 are right, but p74.5 comes out as 32.
- **An estimate can fall between two values that repeat,** such as whole numbers.

### A warning can be missing
- **A shift early in a stream is often missed,** more so in a layout of over twelve percentiles. An exact tracker never warns.
- **A layout that names only a far tail is slow to notice a shift away from it.** Name 50 too.
- **A warning can end while a far tail is still off.** After waits fell to a tenth, a tracker of p99.9 alone stopped warning, and ended at 14 where the truth was 92.
- **Frequent timeouts can hide a shift between flat levels.** A flat level is ten equal readings in a row, or a stream's first value. With a timeout of 30,000 in every ten readings, a shift from 20 to 1,000 never warned.
- **A spike that holds two or more values for ten readings each can hide such a shift too.** A spike of one value doesn't, however large or long it is.
- **A cold first reading or an old outlier can end a smoothed gauge's warning early.** After a first reading of 0, a gauge that glided from 1,001 to 1,010 stopped warning while p50 was still far short.
- **A shift of a trillionth of the level, or less, is taken for rounding.**

### A warning can be false, or last long
- **A gauge that's polled faster than it changes warns nearly all the time.** With each reading added ten times in a row, one warned after 95% of them, and put p99 at 169 where the truth was 99. Add each reading once.
- **A steady stream often warns for a while if some readings are far larger than the rest,** since those drag a marker away. A random mix of two values can warn too. Two values at regular intervals don't, unless both are under 1e-300 in size.
- **Markers are slow to catch up,** and slower in a tail or after a merge. After 1,000 readings of 20, a jump to 60 warns for 3,112 readings, and a moving average that glides there warns for about as long. After a fall, p99 can go on warning, since it's rightly still high.
- **A gauge that's slow to settle warns for longer.** A decay toward 0 by 0.99 a reading keeps changing for 74,000 readings. A gauge that's rounded to a few places, or to single precision, can hold several levels on its way, and each counts as a shift.
- **A conversion to a value near 0 can make a steady gauge warn.** 273.16 K becomes 0.010000000000047748 °C, which is over a trillionth from a later reading of 0.01. Convert the later readings by the same formula.

### A merge is rougher than one tracker
A merge can't see between a part's markers, so it assumes a smooth curve there. It also inherits its parts' errors.
- **One host with timeouts can put p99 far too high, with no warning.** When one host of twenty timed out at 30,000 in a tenth of its readings, p99 came out as 6,777 where the truth was 106. Naming more percentiles helps, here and with waits that come in clusters. With 50, 80, 90, 95 and 99, it was 125.
- **Unlike parts are typically a fifth off beside readings that tie.** With a timeout of 60 and one slow host of two, a true median of 36 came out as 43.
- **Even like parts can merge well off, just beside a tie.** Where 94% of the waits were 0, a named p95 came out as 8.7 for a true 5.3. Whole numbers can be nearly a whole unit off, as with 2.08 for a true 3.
- **Short parts haven't yet found a value that repeats.** If one wait in fifty is a timeout of 30,000, parts of 100 put p99 at about 18,500.
- **A running total is rougher than one merge of all the parts.** Merging two at a time made p99's error up to two and a half times as large.

## Measurements
These are samples, and not bounds. The scripts test/rates.stet and test/merge_errors.stet measure the tables, and fail if they're out of date. On smooth, steady streams of 20,000 readings, the tests find the estimates within a fifth of a percentile.

### How close a merge is
Each pair is the typical error of p50 and then of p99, as a share of the true value, over 101 drawn fleets. It's "n/a" where the true value is 0. The waits are exponential unless it says otherwise, and a slow host's are ten times as long. A cap is three times the usual mean. With two clusters, a fifth of the waits are a thousand times the rest. Averaging the hosts' estimates is there to compare with.

| The fleet | Averaging the estimates | One merge | Merging two at a time |
|-|-:|-:|-:|
| 100 like hosts of 300 | 0.3%, 0.7% | 0.2%, 3.4% | 0.2%, 3.4% |
| 20 hosts of 2,000, one slow | 36.0%, 58.6% | 0.2%, 2.8% | 0.2%, 7.1% |
| 1,000 streams of 20 | 6.0%, 25.7% | 0.3%, 0.2% | 0.3%, 0.5% |
| 100 like hosts of 300, lognormal | 0.4%, 6.3% | 0.2%, 9.0% | 0.2%, 9.2% |
| 20 hosts of 2,000, one slow, lognormal | 35.9%, 38.7% | 0.2%, 6.9% | 0.3%, 15.9% |
| 20 hosts of 2,000, one slow, two clusters | 41.9%, 11.4% | 1.4%, 27.3% | 2.3%, 33.5% |
| 100 like hosts of 300, 86% zeros | n/a, 1.2% | n/a, 2.0% | n/a, 1.7% |
| 20 hosts of 2,000, one idle, 86% zeros | n/a, 3.3% | n/a, 1.0% | n/a, 1.1% |
| 2 hosts of 2,000, one idle, 86% zeros | n/a, 32.9% | n/a, 18.0% | n/a, 18.0% |
| 1,000 streams of 20, capped | 5.8%, 9.5% | 0.4%, 0.0% | 0.3%, 0.0% |
| 2 hosts of 2,000, one slow, capped | 2.5%, 0.0% | 18.3%, 0.0% | 18.3%, 0.0% |

### False warnings
From here on, each count is out of 1,000 drawn streams, with p50 and p99 tracked unless it says otherwise. This table is for readings that are independent of each other.

| A steady stream of 10,000 readings | Warned at some point | Warning at the end |
|-|-:|-:|
| Uniform | 0 | 0 |
| Normal | 0 | 0 |
| Exponential | 1 | 0 |
| Small whole numbers | 2 | 0 |
| Lognormal, sigma 1 | 1 | 0 |
| Lognormal, sigma 3 | 4 | 2 |
| Pareto, alpha 1 | 9 | 2 |
| Cauchy | 7 | 2 |
| 0, but 1 in 0.3% of readings | 0 | 0 |
| 0, but 1 in 35% | 5 | 0 |
| About 0.1, but about 100 in 20% | 248 | 1 |
| About 1, but 30,000 in 2% | 787 | 79 |

### Noticing a shift
Here normal readings shift by one standard deviation.

| Readings before the shift | Warned within 200 of a shift up | Of a shift down |
|-:|-:|-:|
| 20 | 1 | 0 |
| 100 | 369 | 283 |
| 300 | 958 | 948 |
| 1,000 | 999 | 1,000 |
| 5,000 | 1,000 | 1,000 |

Here the shift is down, and comes after 5,000 readings.

| Named | Warned within 200 | Within 10,000 | Typical readings until a warning |
|-|-:|-:|-:|
| p90 | 164 | 1,000 | 238 |
| p99 | 0 | 1,000 | 2,126 |
| p99.9 | 0 | 0 | over 10,000 |
| p50 and p99 | 1,000 | 1,000 | 75 |

Here it comes after 1,000 readings, with an outlier halfway through them.

| The outlier | Warned within 200 of a shift up | Of a shift down |
|-|-:|-:|
| 1,000 standard deviations | 999 | 1,000 |
| 10,000 standard deviations | 998 | 1,000 |
| 100,000 standard deviations | 993 | 1,000 |

### One wild outlier
These streams are lognormal (median 20, sigma 0.5), with one reading of 30,000 halfway.

| Readings | Typical p99, as a multiple of the truth | p99 over twice the truth | Warning at the end |
|-:|-:|-:|-:|
| 300 | 74.6 | 1,000 | 0 |
| 1,000 | 1.1 | 392 | 0 |
| 3,000 | 1.0 | 14 | 0 |
| 10,000 | 1.0 | 0 | 0 |

## What's proved
These hold for every stream of floats, rounding and overflow included, and for restored, merged and converted trackers too. **Nothing here says that an estimate is close to the truth once a tracker isn't exact, or that a warning comes just when a stream drifts.**

**Readings and markers**
- The count, the minimum and the maximum are exact.
- Only a reading that isn't finite is refused, and it changes nothing.
- Each named percentile has a marker, and a tracker of n percentiles never has more than 2n + 3.
- Markers never fall out of order, and stay finite.
- Each reading moves the markers as the method says. A marker steps along a curve through its neighbors, or along a straight line if the curve would reach or cross one of them.
- No index or sum goes out of range, apart from counts of readings. Those are checked at run time, and can reach 2^56.

**Estimates**
- An estimate lies on the straight line between the markers on either side of its percentile's rank.
- Until there are more readings than markers, the markers are the sorted readings, so every percentile is exact, apart from rounding. For readings up to 1e50 in size, an estimate is off the line by at most 1e-14 of the two readings' sizes added together, plus 1e-30.
- An estimate lies between the minimum and the maximum, p100 is the maximum, and a higher percentile never gets a lower estimate. `estimates()` agrees with `percentile()`.
- The distribution's bins run from the minimum to the maximum with no gaps, and their counts add up to the count.

**Warnings.** Evidence builds up against a marker while readings land on one side of it at more than twice the right odds. A reading that's within a *tolerance* of the marker doesn't count, so too wide a tolerance would hide a shift.
- Once a tracker isn't exact, a warning lists just the named percentiles that have enough evidence against them, once each and in rising order. It never lists 0 or 100. If none was named between those, 50 counts as named.
- Whenever the readings change by more than a trillionth, the tolerance becomes at most a twentieth of that change, however wild the earlier ones were.
- A spike can't leave the tolerance too wide. Say that after its first reading a gauge reads 20 ten times, then 30,000 any number of times, and then 60 ten times. The tolerance is then at most 2, a twentieth of the shift. The same goes for any three values, unless they're among the very smallest floats, or two of them are within a hundred-millionth of the readings' size or spread.

**Saving and merging**
- Restoring under a matching layout gives back all that a tracker stored, bit for bit, if it had at most 2^55 readings. Any other layout is refused.
- Saved bytes with any one byte changed fail with `BadBytes`, whatever the layout. No bytes, even forged ones, make restoring panic.
- A merge succeeds just if every part's layout matches and there are at most 10^15 readings. It starts with no evidence toward a warning.

**Converting**
- A conversion keeps the count, the layout and whether the tracker is exact. An exact tracker then has the percentiles of the converted readings. In any other, each bin keeps its count, and its edges are the old ones converted.
- It keeps the evidence for a warning, unless the converted readings are all equal. Then there's no warning.
- It's refused in just the cases under "Changing units", or if forged bytes gave the tracker a level that overflows. A refused conversion changes nothing.

## What's only tested
- Accuracy, memory, a merge's speed and the rates of warnings are measured.
- Tests check that a layout has a marker halfway between each two percentiles, and that two layouts match just when they should.
- The curve's formula is compared with the paper's worked example, and `add` with a plain version of the paper's method.
- The way that evidence builds up is compared with a plain version. Tests check that a shift past a spike is reported, that neither rounding nor two values at regular intervals set off a warning, and that one ends once a gauge has settled. All but the last are tried across a merge and a conversion too.
- Tests check that saved bytes fit in 320, that they're refused if they're cut short or lengthened, and that version 1's still open.
- Where a merge puts its inner markers is only tested, once it isn't exact. Exact parts give bins whose edges are true readings, like parts stay close, a lone part keeps its estimates, and the parts' order doesn't matter.
- Tests check that a converted tracker keeps up with one that always had its units, and that a refused conversion gives the right reason.
