// A gauge holds one level, spikes, and holds another. These test that a tracker notices the shift.

import ./psquared {
  Reading, Run, Tenths, as_percents, expect_no_warning, expect_shift_noticed, finite_values, gauge,
  rounded_estimates, tracker_of,
}

test "a spike doesn't hide a shift up between two flat levels" {
  tracker = tracker_of(gauge([(20.0, 1000), (30_000.0, 1), (60.0, 100)]))
  expect rounded_estimates(tracker)[0] == "22.28"
  expect tracker.warning() is some(warning) and warning.too_low.has(50.0)
}

test "a spike that repeats doesn't hide a shift down" {
  tracker = tracker_of(gauge([(20.0, 1000), (30_000.0, 5), (5.0, 100)]))
  expect tracker.warning() is some(warning) and warning.too_high.has(50.0)
}

test "a spike down doesn't hide a shift up" {
  tracker = tracker_of(gauge([(0.0, 1000), (-1000.0, 1), (10.0, 100)]))
  expect tracker.warning() is some(warning) and warning.too_low.has(50.0)
}

test "no spike of one value hides a shift between flat levels" (
  tenths: List<Tenths>,
  levels: (Reading, Reading),
  spike: Reading,
  held: Run,
  repeats: Run,
) {
  [from, to, peak] = finite_values([levels.0, levels.1, spike]) else return
  readings = gauge([(from, held), (peak, each(1, 5, repeats))])
  expect_shift_noticed(tracker_of(readings, as_percents([500] + tenths.first_items(6))), from, to)
}

test "whatever came before the old level, a spike doesn't hide the shift" (
  earlier: List<(Reading, Run)>,
  from: i8,
  to: i8,
  spike: Reading,
  repeats: Run,
) {
  peak = if spike.value().is_finite() { spike.value() } else { return }
  runs = earlier.first_items(4).map(((reading, count)) => (reading.value(), count))
  history = gauge(runs.filter(run => run.0.is_finite()))
  readings = history + gauge([(F64(from), 1000), (peak, each(1, 5, repeats))])
  expect_shift_noticed(tracker_of(readings), F64(from), F64(to))
}

test "a shift of a billionth is noticed" {
  (from, to) = each((20.0, 20.000001), (1e9, 1e9 + 1.0))
  expect tracker_of(gauge([(from, 1000), (to, 100)])).warning() is some(warning)
    and warning.too_low.has(50.0)
}

test "a shift of the smallest float is noticed too" {
  (from, to) = each((9, 10), (11, 12))
  tiny = F64.from_bits(1)
  tracker = tracker_of(gauge([(tiny * F64(from), 1000), (0.0, 1), (tiny * F64(to), 100)]))
  expect tracker.warning() is some(warning) and warning.too_low.has(50.0)
}

test "a brief spike of several values doesn't hide a shift" {
  spike = gauge([(30_000.0, 1), (50_000.0, 9), (40_000.0, 2)])
  tracker = tracker_of(gauge([(20.0, 1000)]) + spike + gauge([(5.0, 100)]))
  expect tracker.warning() is some(warning) and warning.too_high.has(50.0)
}

test "brief spikes of nearly the same height aren't taken for a shift" {
  rounds = List.filled_by(30, n => gauge([(20.0, 200), (30_000.0 + F64(n % 3), 3)]))
  expect_no_warning(tracker_of([]), rounds.join([]))
}

test "a spike with no shift never warns" {
  expect_no_warning(tracker_of([]), gauge([(20.0, 1000), (30_000.0, each(1, 5, 10)), (20.0, 1000)]))
}
