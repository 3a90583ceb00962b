import random
import ./textbook { Textbook }

test "a steady stream never warns" {
  expect_no_warning(tracker_of([]), draw(each(Shape.all), 10_000, each(1..=3)))
}

test "a steady stream never warns just because its readings repeat" {
  waits = draw(:exponential, 10_000, each(1..=3))
  expect_no_warning(tracker_of([]), waits.map(_ => 5.0))
  expect_no_warning(tracker_of([]), waits.map(wait => (3.0 * wait).floor()))
  expect_no_warning(tracker_of([]), waits.map(wait => if wait < 1.0 { 0.0 } else { 1.0 }))
  expect_no_warning(tracker_of([]), waits.map(wait => max(wait - 1.2, 0.0)))
  expect_no_warning(tracker_of([]), waits.map(wait => min(wait, 3.0)))
}

test "a steady count of errors that's nearly always 0 never warns" {
  expect_no_warning(tracker_of([]), two_values(0.0, 1.0, 300, 3000))
}

test "a steady stream of two values never warns, however rare one is" (
  usual: i8,
  rare: i8,
  period: Run,
  phase: u16,
) {
  expect_no_warning(tracker_of([]), two_values(F64(usual), F64(rare), period, 2000, phase))
}

test "two huge values at regular intervals never warn" {
  (usual, period, count) = each((0.0, 200, 400_000), (-1e308, 500, 100_000))
  expect_no_warning(tracker_of([]), two_values(usual, 1e308, period, count))
}

test "a steady stream of two values never warns, however large they are" (
  usual: i8,
  rare: i8,
  period: Run,
) {
  readings = two_values(F64(usual), F64(rare), period, 20_000)
  expect_no_warning(tracker_of([]), readings.map(reading => reading / 128.0 * F64.max_value()))
}

test "markers that crowd into a tail don't warn while they wait for room there" {
  named: List<F64> = each([90.0, 95.0, 99.0, 99.9, 99.99], [0.01, 0.1, 1.0, 5.0, 10.0])
  expect_no_warning(tracker_of([], named), draw(:normal, 10_000, each(1..=3)))
}

test "a rising stream leaves markers too low, and a falling one leaves them too high" {
  rising = List.filled_by(5000, n => F64(n))
  expect tracker_of(rising).warning() == DriftWarning { too_low: [50.0, 99.0], too_high: [] }
  expect tracker_of(rising.reversed()).warning()
    == DriftWarning { too_low: [], too_high: [50.0, 99.0] }
}

test "a warning lists each named percentile once, in rising order, and never 100" {
  rising = List.filled_by(5000, n => F64(n))
  expect tracker_of(rising, named: [99.0, 50.0, 50.0, 100.0]).warning()
    == DriftWarning { too_low: [50.0, 99.0], too_high: [] }
  expect tracker_of(rising, named: [99.0]).warning()
    == DriftWarning { too_low: [99.0], too_high: [] }
}

test "a layout that names nothing between 0 and 100 is watched as 50" {
  named: List<F64> = each([], [0.0, 100.0])
  falling = List.filled_by(5000, n => F64(4999 - n))
  expect tracker_of(falling, named).warning() == DriftWarning { too_low: [], too_high: [50.0] }
}

test "in any layout, a warning lists just the named percentiles whose markers lag" (
  tenths: List<Tenths>,
  shape: Shape,
  seed: u16,
  trend: i8,
) {
  named = tenths.first_items(6)
  percents = Textbook.new(as_percents(named)).percents
  var watched = as_percents(Set.of(named.filter(n => 0 < n < 1000)).keys().sorted())
  if watched.is_empty() { watched.push(50.0) }

  var tracker = Tracker.new(layout_of(named))
  for at, drawn in draw(shape, 300, seed) {
    tracker.add(drawn + F64(at * trend) / 1000.0)
    var expected = DriftWarning { too_low: [], too_high: [] }
    for place, marker in tracker.markers {
      if not watched.has(percents[place]) { continue }
      if marker.lag.is_too_low() { expected.too_low.push(percents[place]) }
      if marker.lag.is_too_high() { expected.too_high.push(percents[place]) }
    }

    if expected.too_low.is_empty() and expected.too_high.is_empty() {
      expect tracker.warning() is none
    } else {
      expect tracker.warning() == expected
    }
  }
}

test "a percentile is listed once, even if a halfway marker rounds to it" {
  named = [50.0, F64(50.0).nextafter(100.0)]
  expect tracker_of(List.filled_by(5000, n => F64(n)), named).warning()?.too_low == copy named[..]
}

// Waits run from `scale` to twice that, apart from one in fifty, which is a timeout.
fn wait_or_timeout(at: Int, scale: F64 = 1.0) -> F64 {
  if at % 50 == 49 { 30_000.0 } else { scale * (1.0 + F64(37 * at % 100) / 100.0) }
}

test "a steady service with timeouts doesn't warn of markers that weren't named" {
  readings = List.filled_by(3000, at => wait_or_timeout(at))
  var tracker = tracker_of([])
  expect warnings_during(edit tracker, readings).all(count => count < 1000)
  expect tracker.estimates().map(it => it.value.to_fixed(2)) == ["1.53", "29977.43"]

  // README.md gives this as its example of what goes without a warning.
  expect tracker.estimate(74.5).to_fixed(0) == "32"
  expect tracker.distribution()[2].high.to_fixed(0) == "22"
}

test "when that service slows down, the warning names the median alone" {
  waits = List.filled_by(3200, at => wait_or_timeout(at, scale: if at < 3000 { 1.0 } else { 3.0 }))
  expect tracker_of(waits).warning() == DriftWarning { too_low: [50.0], too_high: [] }
}

test "a shift of one standard deviation warns within 200 readings" {
  shift = each(1.0, -1.0)
  readings = draw(:normal, 5000, 1) + draw(:normal, 200, 2).map(reading => reading + shift)
  var tracker = tracker_of([])
  expect warnings_during(edit tracker, readings).first() is some(count) and count > 5000
}

test "waits that triple warn, even if one in fifty is a timeout" {
  var waits = draw(:normal, 21_000, 1).map(drawn => (0.3 * drawn).exp())
  for edit wait in waits[20_000..] { wait *= 3.0 }
  for at in 49..waits.size by 50 { waits[at] = 30_000.0 }
  expect tracker_of(waits).warning() is some(warning) and warning.too_low.has(50.0)
}

test "one wild outlier doesn't hide a later shift" {
  var readings = draw(:normal, 1000, 1) + draw(:normal, 200, 2).map(reading => reading + 1.0)
  readings[500] = 100_000.0
  expect tracker_of(readings).warning() is some(warning) and warning.too_low.has(50.0)
}

test "whatever outliers came before, a percentile that the readings leave behind is named" (
  tenths: List<Tenths>,
  outliers: List<Reading>,
  shape: Shape,
  seed: u16,
) {
  var earlier = draw(shape, 1000, seed), rng = random.new(seed)
  for outlier in finite_values(outliers) { earlier[rng.below(earlier.size)] = outlier }

  layout = layout_of([500] + tenths.first_items(3))
  var tracker = Tracker.new(layout)
  for reading in earlier { tracker.add(reading) }

  level = each(50.0, -50.0)
  var offsets = List<List<F64>>()
  for drawn in draw(:uniform, 100, seed) {
    offsets.push(tracker.markers.map(marker => level + drawn - marker.height))
    tracker.add(level + drawn)
  }

  // A hundred readings on one side can be chance for a marker in a tail, but not for the others.
  warning = tracker.warning() else DriftWarning { too_low: [], too_high: [] }
  for at, percent in layout.marker_percents() {
    if not (25.0 <= percent <= 75.0 and layout.named_percents().has(percent)) { continue }
    if offsets.all(offset => offset[at] > 0.1) { expect warning.too_low.has(percent) }
    if offsets.all(offset => offset[at] < -0.1) { expect warning.too_high.has(percent) }
  }
}

test "warnings don't depend on the readings' unit, or on where their zero is" {
  (scale, zero) = each((1e-300, 0.0), (1e307, 0.0), (1.0, 1000.0), (1.0, -1000.0))
  var plain = tracker_of([]), converted = tracker_of([])
  for reading in draw(:normal, 1000, 1) + draw(:normal, 300, 2).map(reading => reading + 1.0) {
    plain.add(reading)
    converted.add(zero + scale * reading)
    expect converted.warning() == plain.warning()
  }

  expect plain.warning() is not none
}

// A power of two changes no rounding, so this asks for the very same answers.
test "readings of up to half the largest float are followed just as small ones are" (
  tenths: List<Tenths>,
  values: (i8, i8, i8),
  period: Run,
  seed: u16,
) {
  huge = F64(1.0).ldexp(1016)
  named = as_percents(tenths.first_items(3))
  var small = tracker_of([], named), large = tracker_of([], named), rng = random.new(seed)
  is_mixed = each(false, true)
  for at in 0..3000 {
    usual = if is_mixed and rng.chance(0.5) { values.0 } else { values.1 }
    reading = F64(if at % period == 0 { values.2 } else { usual }) + 0.5
    small.add(reading)
    large.add(reading * huge)
    expect large.warning() == small.warning()
  }

  expect large.distribution().map(bin => (bin.high / huge, bin.count))
    == small.distribution().map(bin => (bin.high, bin.count))
}

// The evidence against one side of a marker, after one more reading. It shares no code with
// lag.stet, which it's there to check.
fn plain_evidence(before: F64, landed_there: Bool, fair_share: F64) -> F64 {
  if landed_there {
    min(before + 1.0 - fair_share, 40.0)
  } else {
    max(before - 2.0 * fair_share, 0.0)
  }
}

test "in any layout, a reading is weighed against the markers as they stood before it came" (
  tenths: List<Tenths>,
  shape: Shape,
  seed: u16,
  trend: i8,
) {
  named = tenths.first_items(6)
  percents = Textbook.new(as_percents(named)).percents
  var readings = draw(shape, 200, seed)
  for at in 0..readings.size { readings[at] += F64(at * trend) / 1000.0 }

  var tracker = Tracker.new(layout_of(named))
  for count, reading in readings {
    before = tracker.markers
    tracker.add(reading)
    if count < percents.size { continue }

    // Each change so far limits the tolerance, and an older one limits it less.
    limits = List.filled_by(count, age => {
      (readings[count - age] - readings[count - age - 1]).abs() / 20.0 * F64(1.5).pow(F64(age))
    })

    tolerance = limits.min() else panic("no readings")
    expect (tracker.tolerance.width - tolerance).abs() <= 1e-9

    for at in 1..before.size - 1 {
      marker = before[at]
      below = F64(marker.rank) / F64(count + 1)
      too_low = plain_evidence(marker.lag.too_low, reading > marker.height + tolerance, 1.0 - below)
      too_high = plain_evidence(marker.lag.too_high, reading < marker.height - tolerance, below)
      expect (tracker.markers[at].lag.too_low - too_low).abs() <= 1e-9
      expect (tracker.markers[at].lag.too_high - too_high).abs() <= 1e-9
    }
  }
}

test "a tail that grows warns about the high percentile alone" {
  var readings = draw(:exponential, 22_000, 1)
  for at in 20_000..22_000 by 25 { readings[at] += 20.0 }
  expect tracker_of(readings).warning() == DriftWarning { too_low: [99.0], too_high: [] }
}

test "after a burst, the warning lasts until the last named marker has come back" {
  burst = draw(:uniform, 20_000, 1) + List.filled(60, 2.0)
  expect tracker_of(burst).warning()?.too_low == [50.0, 99.0]

  recovering = burst + draw(:uniform, 5000, 2)
  expect tracker_of(recovering).estimate(99.5) > 1.1 and tracker_of(recovering).warning() is none
  expect tracker_of(recovering, named: [50.0, 99.0, 99.5]).warning()
    == DriftWarning { too_low: [], too_high: [99.5] }

  named: List<F64> = each([50.0, 99.0], [50.0, 99.0, 99.5])
  recovered = tracker_of(burst + draw(:uniform, 20_000, 2), named)
  expect recovered.estimate(99.5) < 1.01 and recovered.warning() is none
}

expect "{DriftWarning { too_low: [99.0], too_high: [25.0] }}"
  == "markers lag behind recent readings: p99 is too low, p25 is too high"
