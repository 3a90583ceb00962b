import ./psquared {
  draw, expect_no_warning, expect_shift_noticed, gauge, glide, tracker_of, warnings_during,
}

// A gauge holds `from` and then glides. The warning has to come, and to be over by the 10,000th.
fn expect_warning_passes(from: F64, readings: [F64], named: [F64] = [50.0, 99.0]) {
  var tracker = tracker_of(gauge([(from, 1000)]) + readings[..100], named)
  expect tracker.warning() is some(warning)
    and (if readings[99] > from { warning.too_low } else { warning.too_high }).has(50.0)

  for reading in readings[100..9999] { tracker.add(reading) }
  expect_no_warning(tracker, readings[9999..])
}

test "a smoothed gauge's warning ends once it has settled" {
  expect_warning_passes(20.0, glide(20.0, 100_000, x => (x + 60.0) / 2.0))
  expect_warning_passes(0.0, glide(0.0, 100_000, x => 0.99 * x + 0.2))
  expect_warning_passes(20.0, glide(20.0, 100_000, x => x / 2.0), named: [50.0])
}

// How many readings there had been at the last warning, or 0 if there was none. It names only 50,
// since a long glide from above leaves the true p99 above the level.
fn last_warning(readings: [F64]) -> Size {
  var tracker = tracker_of([], named: [50.0])
  warnings_during(edit tracker, readings).last() else 0
}

type Percent = Int where 1 <= it <= 95

// Where a gauge has been before it heads for a level.
type Past = flat | noisy | pulse | round_trip

test "however a gauge glides to a level, its warning ends about as soon as after a jump" (
  levels: (i8, i8),
  past: Past,
  weight: Percent,
) {
  (from, to, share) = (F64(levels.0), F64(each(levels.1, 0)), F64(weight) / 100.0)
  earlier = match past {
    :flat => gauge([(from, 1000)])
    :noisy => draw(:normal, 1000, weight).map(noise => from + noise)
    :pulse => gauge([(to, 1000), (from, 1)])
    :round_trip => gauge([(to, 1000), (from, 100)])
  }

  smoothed = glide(from, 12_000, x => (1.0 - share) * x + share * to)
  windowed = glide(from, weight, x => x + (to - from) / F64(weight + 1)) + List.filled(12_000, to)
  for later in [smoothed, windowed] {
    // A slow decay toward 0 takes longer than this to settle.
    settled = later.find_where(reading => reading == later.last()) else never
    if settled > 4000 { continue }

    jumped = last_warning(earlier + List.filled(12_000, to))
    expect last_warning(earlier + later) <= 2 * max(jumped, 2000 + settled)
  }
}

test "a noisy gauge that sticks a little way off still warns, wherever it began" (
  first: i8,
  seed: u16,
) {
  // With seed 30,415, two of the last readings happen to be very close.
  noisy = [F64(first)] + draw(:normal, 3000, each(seed, 30_415)).map(noise => 1000.0 + noise)
  expect tracker_of(noisy + gauge([(1003.0, 500)])).warning() is some(warning)
    and warning.too_low.has(50.0)
}

test "a gauge that has glided to a level still notices a small shift from it" (
  to: i8,
  weight: Percent,
) {
  (level, share) = (F64(to) + 0.5, F64(weight) / 100.0)
  settled = glide(-200.0, 5000, x => (1.0 - share) * x + share * level)
  spike = List.filled(each(0, 1, 20), 30_000.0)
  expect_shift_noticed(tracker_of(settled + spike), level, level + each(1e-7, 1.0))
}
