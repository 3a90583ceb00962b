// Pins the cases behind the limits that README.md gives. Each shows what the package does today,
// and not what it should. If one gets better, change README.md too.

import ./psquared {
  DriftWarning, Layout, Tracker, gauge, glide, parts_of, rounded_estimates, running_total,
  tracker_of, usual_layout, waits, warnings_during,
}

fn with_timeouts(readings: [F64]) -> List<F64> {
  List.filled_by(readings.size, at => if at % 10 == 9 { 30_000.0 } else { readings[at] })
}

fn counts(from: Size, to: Size) -> List<Size> { List.filled_by(to - from + 1, at => from + at) }

test "frequent timeouts can hide a shift between flat levels" {
  readings = with_timeouts(List.filled(10_000, 20.0) + List.filled(5000, 1000.0))
  var tracker = tracker_of(readings[..10_000])
  expect warnings_during(edit tracker, readings[10_000..]).is_empty()
  expect rounded_estimates(tracker)[0] == "411.84"
}

test "a spike that holds two values can hide a shift between flat levels" {
  var tracker = tracker_of(gauge([(20.0, 1000), (30_000.0, 10), (50_000.0, 10)]))
  expect warnings_during(edit tracker, List.filled(10_000, 60.0)).is_empty()
}

test "a warning can end while a far tail is still off" {
  readings = waits(55_000)
  var tracker = tracker_of(readings[..5000], named: [99.9])
  expect warnings_during(edit tracker, readings[5000..].map(wait => wait / 10.0)).last() == 38_634
  expect rounded_estimates(tracker) == ["13.90"]  // The truth is 91.59.
}

test "a gauge that's polled faster than it changes warns nearly all the time" {
  var tracker = tracker_of([])
  warned = warnings_during(edit tracker, waits(2000).flat_map(wait => List.filled(10, wait)))
  expect warned.size == 18_911 and warned.first() == 50
  expect tracker.warning() == DriftWarning { too_low: [], too_high: [99.0] }
  expect rounded_estimates(tracker)[1] == "168.76"  // The truth is 98.53.
}

test "a cold first reading can end a smoothed gauge's warning early" {
  noisy = waits(3000).map(wait => 1000.0 + wait / 20.0)
  smoothed = glide(noisy[2999], 5000, x => (x + 1010.0) / 2.0)

  var warm = tracker_of(noisy), cold = tracker_of([0.0] + noisy)
  expect warnings_during(edit warm, smoothed) == counts(from: 21, to: 5000)
  expect warm.warning() is some(warning) and warning.too_low.has(50.0)
  expect warnings_during(edit cold, smoothed) == counts(from: 21, to: 1014)
  expect rounded_estimates(cold)[0] == "1005.34"
}

test "a conversion's rounding near 0 can make a steady gauge warn" {
  var tracker = tracker_of(gauge([(273.16, 1000)]))
  tracker.convert(1.0, -273.15)
  expect warnings_during(edit tracker, List.filled(5000, 0.01)) == counts(from: 41, to: 5000)
  expect tracker.warning() is some(warning) and warning.too_high.has(99.0)
}

test "one host with timeouts can put a merge's p99 far too high, unless more are named" {
  readings = with_timeouts(waits(2000)) + waits(40_000)[2000..]
  fleet = Tracker.merge(usual_layout(), parts_of(readings, 2000))
  expect rounded_estimates(fleet)[1] == "6776.86"  // The truth is 106.24.
  expect fleet.warning() is none

  named = [50.0, 80.0, 90.0, 95.0, 99.0]
  closer = Tracker.merge(Layout.new(named), parts_of(readings, 2000, named))
  expect rounded_estimates(closer)[4] == "125.25"
}

test "like parts can merge well off, just beside a tie" {
  named = [50.0, 95.0, 99.0]
  parts = parts_of(waits(100_000).map(wait => max(0.0, wait - 55.0)), 20, named)
  merged = Tracker.merge(Layout.new(named), parts)
  expect rounded_estimates(merged)[1] == "8.66"  // The truth is 5.28.
}

test "a running total of whole numbers can be nearly a whole unit off" {
  named = [50.0, 90.0, 95.0, 99.0]
  parts = parts_of(waits(100_000).map(wait => (wait / 20.0).floor()), 5, named)
  expect rounded_estimates(running_total(parts, named))[2] == "2.08"  // The truth is 3.
}
