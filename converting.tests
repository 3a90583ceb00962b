fn Tracker.converted(self, factor: F64, offset: F64) -> Tracker {
  var tracker = self
  tracker.convert(factor, offset)
  tracker
}

fn in_units(readings: [F64], factor: F64, offset: F64) -> List<F64> {
  readings.map(reading => reading * factor + offset)
}

test "an exact tracker is still exact in its new units" {
  var tracker = tracker_of([12.0, 7.0, 31.0, 9.0, 15.0]).converted(1000.0, 0.0)
  expect tracker.is_exact() and tracker.count() == 5
  expect tracker.minimum() == 7000.0 and tracker.maximum() == 31_000.0
  expect rounded_estimates(tracker) == ["12000.00", "30360.00"]

  tracker.add(8000.0)
  expect rounded_estimates(tracker) == ["10500.00", "30200.00"]
}

test "a tracker goes from Celsius to Fahrenheit, and carries on" {
  var tracker = tracker_of(waits(1000))
  expect rounded_estimates(tracker) == ["13.73", "88.19"]

  tracker.convert(1.8, 32.0)
  expect tracker.minimum()?.to_fixed(2) == "32.09" and tracker.maximum()?.to_fixed(2) == "417.31"
  expect rounded_estimates(tracker) == ["56.71", "190.74"]
  expect tracker.distribution().map(bin => bin.count) == [251, 249, 245, 245, 5, 5]

  for wait in in_units(waits(2000)[1000..], 1.8, 32.0) { tracker.add(wait) }
  expect rounded_estimates(tracker) == ["56.80", "204.32"]
}

test "hosts that record in seconds are converted, and merge with those in milliseconds" {
  var readings = fleet_with_slow_host()
  for edit wait in readings[..20_000] { wait /= 1000.0 }

  var hosts = parts_of(readings, 2000).map(host => host.restored())
  for edit host in hosts[..10] { host.convert(1000.0, 0.0) }
  fleet = Tracker.merge(usual_layout(), hosts)
  expect fleet.count() == 40_000 and fleet.maximum()?.to_fixed(2) == "2140.60"
  expect fleet.is_within(50.0, 0.001, of: 14.72) and fleet.is_within(99.0, 0.001, of: 340.27)
}

test "a warning that's building up comes on time after a conversion" {
  var tracker = tracker_of(gauge([(20_000.0, 1000), (30_000_000.0, 1), (60_000.0, 20)]))
  tracker.convert(0.001, 0.0)
  for count in 1..=80 {
    tracker.add(60.0)
    expected = if count < 30 { none } else { DriftWarning { too_low: [50.0], too_high: [] } }
    expect tracker.warning() == expected
  }

  expect tracker.estimate(50.0).to_fixed(2) == "22.28"
}

test "a warning that stands outlasts a conversion, and then saving" {
  rising = tracker_of(List.filled_by(5000, n => F64(n)))
  expect rising.warning() == DriftWarning { too_low: [50.0, 99.0], too_high: [] }

  converted = rising.converted(2.0, 100.0)
  expect converted.warning() == rising.warning()
  expect rounded_estimates(converted) == ["5099.00", "9998.02"]
  expect_same_answers(converted.restored(), converted)
}

test "a converted stream of two values merges exactly, and never warns" {
  readings = two_values(0.0, 1.0, 10, 3000)
  part = tracker_of(readings[..1000]).converted(1000.0, 5.0)
  merged = Tracker.merge(usual_layout(), [part, part])
  expect merged.count() == 2000 and merged.estimates().map(it => it.value) == [5.0, 1005.0]
  expect_no_warning(merged, in_units(readings, 1000.0, 5.0))
}

fn expect_refused(take tracker: Tracker, factor: F64, offset: F64, why: BadConversion) {
  before = tracker.save()
  expect tracker.convert(factor, offset) fails why
  expect tracker.save() == before
}

test "a factor of 0, or a number that isn't finite, is refused even by an empty tracker" {
  tracker = tracker_of(waits(each(0, 3, 1000)))
  for zero in [0.0, -0.0] { expect_refused(tracker, zero, 32.0, :zero_factor) }
  for bad in [F64.nan(), F64.infinity(), -F64.infinity()] {
    expect_refused(tracker, bad, 32.0, :factor_not_finite)
    expect_refused(tracker, 1.8, bad, :offset_not_finite)
  }
}

test "a factor of 1 and an offset of 0 change no saved byte" {
  tracker = tracker_of(waits(each(0, 1, 2, 3, 1000)))
  expect tracker.converted(1.0, 0.0).save() == tracker.save()
}

test "an empty tracker stays empty" {
  tracker = tracker_of([]).converted(each(1.8, -1.8), 32.0)
  expect tracker.count() == 0 and tracker.minimum() is none
  expect tracker.save() == tracker_of([]).save()
}

test "the product is rounded before the sum" {
  expect tracker_of([0.1]).converted(10.0, -1.0).minimum() == 0.0
}

test "a conversion is refused if either end overflows, in the product or in the sum" {
  huge = each(1e308, -1e308)
  tracker = tracker_of(waits(1) + [huge] + waits(each(1, 1000)))
  expect_refused(tracker, 2.0, each(0.0, -huge), :overflow)
  expect_refused(tracker, 1.0, huge, :overflow)
}

test "a conversion is refused if a forged level overflows" {
  state = Saved { ..tracker_of(waits(100)).as_saved(), tolerance: (1.0, 5.0, 1, 1e308, 5.0) }
  expect_refused(Tracker.restore(usual_layout(), sealed(bytes.encode(state))), 2.0, 0.0, :overflow)
}

test "a negative factor is refused once a tracker isn't exact" {
  expect_refused(tracker_of(waits(each(8, 1000))), -1.0, 100.0, :reverses_order)
}

test "a negative factor turns an exact tracker around" {
  tracker = tracker_of([12.0, 7.0, 31.0, 9.0, 15.0]).converted(-1.0, 100.0)
  expect_same_answers(tracker, tracker_of([88.0, 93.0, 69.0, 91.0, 85.0]))
}

test "a negative factor converts any number of one value, which has no order to reverse" {
  expect tracker_of(gauge([(20.0, 1000)])).converted(-2.0, 5.0).save()
    == tracker_of(gauge([(-35.0, 1000)])).save()
}

test "two values that are turned around still merge exactly" {
  part = tracker_of([0.0, 0.0, 1.0, 0.0, 0.0]).converted(-1.0, 5.0)
  expect Tracker.merge(usual_layout(), List.filled(100, part)).estimate(50.0) == 5.0
}

test "whatever the floats, an exact tracker converts as its readings do, unless one overflows" (
  tenths: List<Tenths>,
  stream: List<Reading>,
  units: (Reading, Reading),
) {
  [factor, offset] = finite_values([units.0, units.1]) else return
  if factor == 0.0 { return }

  named = as_percents(tenths.first_items(6))
  values = finite_values(stream)
  readings = values.first_items(each(2, 3, Layout.new(named).marker_count()))
  expected = in_units(readings, factor, offset)
  if not expected.all(reading => reading.is_finite()) {
    return expect_refused(tracker_of(readings, named), factor, offset, :overflow)
  }

  converted = tracker_of(readings, named).converted(factor, offset)
  expect_same_answers(converted.restored(), tracker_of(expected, named))
  expect converted.tally.at_minimum() == plain_tally(expected.map(reading => reading + 0.0))
}

expect "{BadConversion.zero_factor}" == "the factor is 0"

test "a refused conversion says why, even if the layout is the same in reverse" {
  expect refusal_text(() => _ = tracker_of([1e308]).converted(2.0, 0.0))
    == "a converted reading would be too large for a float"
  expect refusal_text(() => _ = tracker_of(waits(100), [1.0, 50.0, 99.0]).converted(-1.0, 0.0))
    == "a negative factor would reverse the percentiles of a tracker that isn't exact"
}

test "in any layout, a converted tracker keeps up with one that always had the new units" (
  tenths: List<Tenths>,
  shape: Shape,
  seed: u16,
  trend: i8,
  earlier: u8,
) {
  named = as_percents(tenths.first_items(6))
  (factor, offset) = each((1.8, 32.0), (0.001, 0.0), (1000.0, -273.15))
  var readings = draw(shape, 300, seed)
  for at in 0..readings.size { readings[at] += F64(at * trend) / 1000.0 }

  var converted = tracker_of(readings[..earlier], named).converted(factor, offset)
  var native = tracker_of(in_units(readings[..earlier], factor, offset), named)
  for reading in in_units(readings[earlier..], factor, offset) {
    expect converted.minimum() == native.minimum() and converted.maximum() == native.maximum()
    expect converted.warning() == native.warning()
    for at, marker in native.markers {
      expect converted.markers[at].rank == marker.rank and converted.markers[at].lag == marker.lag
      expect (converted.markers[at].height - marker.height).abs() <= 1e-9 * factor
    }

    converted.add(reading)
    native.add(reading)
  }
}

test "whatever the floats, a merge's estimates are converted, unless an end overflows" (
  streams: List<List<Reading>>,
  units: (Reading, Reading),
) {
  [factor, offset] = finite_values([units.0, units.1]) else return
  if factor <= 0.0 { return }

  parts = streams.first_items(3).map(stream => tracker_of(finite_values(stream)))
  before = Tracker.merge(usual_layout(), parts + [tracker_of(waits(8))])
  ends = [before.estimate(0.0), before.estimate(100.0)]
  if not in_units(ends, factor, offset).all(end => end.is_finite()) {
    return expect_refused(before, factor, offset, :overflow)
  }

  after = before.converted(factor, offset).restored()
  largest = max(max(-ends[0], ends[1]) * factor, offset.abs())
  for whole in 0..=100 {
    expected = before.estimate(F64(whole)) * factor + offset
    expect (after.estimate(F64(whole)) - expected).abs() <= 1e-14 * largest + F64.from_bits(2)
  }
}

test "a merge can be converted twice, and remembers its flat levels in the new units" {
  readings = gauge([(20.0, 100), (30_000.0, 10), (60.0, each(1, 5, 10))])
  merged = Tracker.merge(usual_layout(), List.filled(2, tracker_of(readings)))
  expect merged.converted(4.0, 40.0).converted(0.5, -100.0).tolerance
    == tracker_of(in_units(readings, 2.0, -80.0)).tolerance
}

test "readings that all round to one value are counted as one value in a merge" {
  flat = tracker_of(each(two_values(1e-20, 0.0, 10, 1000), in_units(waits(1000), 1e-20, 0.0)))
    .converted(1.0, 1.0)
  merged = Tracker.merge(usual_layout(), [flat, tracker_of(gauge([(2.0, 100)]))])
  expect flat.tally.at_minimum() == 1000 and merged.tally.at_minimum() == 1000
}

test "readings that all round to one value have no warning, and a second value sets off none" {
  rising = tracker_of(List.filled_by(299, n => 1e-20 * F64(n)))
  expect rising.warning() is not none

  flat = rising.converted(each(1.0, -1.0), 1.0)
  expect flat.warning() is none
  expect_no_warning(flat, two_values(1.0, each(0.0, 2.0), 300, 3000)[299..])
}

test "three values of an exact tracker that round to two never warn" {
  tracker = tracker_of([1.0, 0.3, 0.1 + 0.2]).converted(1.0, 32.0)
  expect_no_warning(tracker, two_values(32.3, 33.0, 300, 3000)[2..])
}

test "two values too close to have a tolerance get one once they're moved apart" {
  readings = two_values(0.0, F64.from_bits(1), 300, 3000)
  earlier = each(3, 5, 301, 305)
  tracker = tracker_of(readings[299..][..earlier]).converted(1e300, 0.0)
  expect_no_warning(tracker, in_units(readings[299 + earlier..], 1e300, 0.0))
}

test "a level that's only flat after rounding is still seen past a spike" {
  step = each(4.0, 0.5, -0.5, -4.0)
  named = List.filled_by(12, n => 50.0 + step * F64(n))
  var tracker = tracker_of([each(-1e6, 1e6)] + two_values(0.3, 0.1 + 0.2, 2, 26), named)
  tracker.convert(1.0, 32.0)
  for reading in gauge([(each(-2e6, 2e6), each(1, 5, 20))]) { tracker.add(reading) }
  expect_shift_noticed(tracker, 32.3, each(60.0, 5.0))
}

test "a factor of 1 and an offset of 0 change no saved byte, whatever the readings" (
  runs: List<(Reading, Run)>,
) {
  // Adding an offset of 0 turns -0 into 0, so these readings have no -0.
  values = runs.first_items(each(1, 2, 4)).map(((reading, count)) => (reading.value() + 0.0, count))
  tracker = tracker_of(gauge(values.filter(run => run.0.is_finite())))
  expect tracker.converted(1.0, 0.0).save() == tracker.save()
}

test "a steady stream of two values never warns, whenever and however it's converted" (
  values: (i8, i8),
  units: (Reading, Reading),
  period: Run,
  earlier: Run,
) {
  (factor, offset) = (units.0.value(), units.1.value())
  readings = two_values(F64(values.0), F64(values.1), period, 2000)
  tracker = tracker_of(readings[..earlier]).converted(factor, offset) catch _ { return }

  [low, high] = in_units([F64(values.0), F64(values.1)], factor, offset).sorted() else never
  if not (low.is_finite() and high.is_finite()) { return }

  // Values this small and close can warn with no conversion, as the next test shows.
  are_tiny = -1e-300 < low and high < 1e-300
  if are_tiny and low < high and high.ordered_bits() - low.ordered_bits() < 1000 { return }
  expect_no_warning(tracker, in_units(readings[earlier..], factor, offset))
}

// Markers have no room to move between such values, and rule 10 leaves them out.
test "two of the smallest floats warn after a conversion just as they do without one" {
  readings = two_values(0.0, F64.from_bits(1), 3, 2000)
  var converted = tracker_of([0.0]).converted(F64.from_bits(1), 0.0)
  for reading in readings[1..] { converted.add(reading) }
  expect converted.save() == tracker_of(readings).save() and converted.warning() is not none
}

test "no spike hides a shift, whether the conversion comes before it, in it or after it" (
  levels: (Reading, Reading, Reading),
  units: (Reading, Reading),
  held: Run,
  repeats: (Run, Run),
) {
  (factor, offset) = (units.0.value().abs(), units.1.value())
  values = finite_values([levels.0, levels.1, levels.2])
  [from, peak, to] = in_units(values, factor, offset).filter(it => it.is_finite()) else return
  if factor == 0.0 { return }

  (before, after) = each((0, 1), (1, 0), (5, 5), repeats)
  var tracker = tracker_of(List.filled(held, values[0]) + List.filled(before, values[1]))
  tracker.convert(factor, offset)
  for _ in 0..after { tracker.add(peak) }
  expect_shift_noticed(tracker, from, to)
}

test "a steady gauge doesn't warn when its converted level is a rounding away from its readings" {
  converted = tracker_of(gauge([(20.3, 1000)])).converted(1.8, 32.0)
  expect converted.minimum() == 68.53999999999999
  expect_no_warning(converted, List.filled(100_000, 68.54))
}

test "a gauge of two values doesn't warn when they're converted to a rounding from its readings" {
  in_seconds = tracker_of(two_values(86.0, 186.0, 20, 1012)).converted(0.001, 0.0)
  expect_no_warning(in_seconds, two_values(0.086, 0.186, 20, 4012)[1012..])

  in_fahrenheit = tracker_of(two_values(20.3, 25.0, 50, 1000)).converted(1.8, 32.0)
  expect_no_warning(in_fahrenheit, two_values(68.54, 77.0, 50, 5000))
}
