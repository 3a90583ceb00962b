import random
import sorted
import ./textbook { Textbook }

test "a tracker with no readings has no answers" {
  tracker = tracker_of([])
  expect tracker.count() == 0 and tracker.estimates().is_empty()
  expect tracker.minimum() is none and tracker.maximum() is none
  expect tracker.percentile(50.0) is none
}

test "estimates come in the order that they were named" {
  var tracker = Tracker.new(Layout.new([75.0, 0.0, 50.0]))
  for reading in [12.0, 7.0, 31.0] { tracker.add(reading) }
  expect tracker.estimates().map(it => (it.percent, it.value))
    == [(75.0, 21.5), (0.0, 7.0), (50.0, 12.0)]
}

test "a reading that isn't finite is refused, and changes nothing" {
  readings = draw(:normal, each(0, 3, 50), 1)
  var tracker = tracker_of(readings)
  expect tracker.add(each(F64.nan(), F64.infinity(), -F64.infinity())) fails NotFinite { .. }
  expect tracker.markers == tracker_of(readings).markers
}

test "a refused reading is named in the failure's text" {
  var tracker = tracker_of([])
  expect refusal_text(() => tracker.add(F64.nan())) == "reading NaN isn't a finite number"
}

test "a percentile outside 0 to 100 is refused" {
  expect tracker_of([1.0]).percentile(each(-1.0, 101.0, F64.nan())) fails BadPercentile { .. }
}

test "every percentile is exact until there are more readings than markers" (
  first: i8,
  more: List<i8>,
) {
  readings = [F64(first)] + more.map(n => F64(n))
  expect tracker_of(readings).is_exact() == (readings.size <= 7)

  few = readings.first_items(7)
  tracker = tracker_of(few)
  truths = sorted.quantiles(few, List.filled_by(201, n => F64(n) / 200.0)) else panic("no readings")
  for halves, truth in truths {
    expect (tracker.estimate(F64(halves) / 2.0) - truth).abs() <= 1e-12
  }
}

test "estimates of a steady stream are within a fifth of a percentile" {
  readings = draw(each(Shape.all), 20_000, each(1..=3))
  for estimate in tracker_of(readings).estimates() {
    percent_below = F64(readings.count(reading => reading < estimate.value)) / 200.0
    expect (percent_below - estimate.percent).abs() <= 0.2
  }
}

test "a stream of one value gives that value" {
  expect tracker_of(List.filled(500, 0.1)).estimates().all(estimate => estimate.value == 0.1)
}

test "a high percentile is high even before its marker has had time to get there" {
  expect tracker_of([8.0, 7.0, 6.0, 5.0, 4.0, 3.0, 2.0, 1.0]).estimate(99.0) == 7.93
}

test "trackers that share a layout don't share readings" {
  var trackers = List.filled(2, Tracker.new(Layout.new([50.0])))
  trackers[0].add(4.0)
  expect trackers.map(tracker => tracker.count()) == [1, 0]
}

// Checks every eighth of a percentile. Its rank is worked out in integers, which don't round.
fn expect_exact(tracker: Tracker, readings: [F64]) {
  rising = readings.sorted()
  for eighths in 0..=800 {
    estimate = tracker.estimate(F64(eighths) / 8.0)
    position = (rising.size - 1) * eighths
    low = rising[position / 800]
    if position % 800 == 0 {
      expect estimate == low
    } else {
      high = rising[position / 800 + 1]
      share = F64(position % 800) / 800.0
      rounding = 1e-14 * max(low.abs(), high.abs()) + F64.from_bits(1)
      expect (estimate - ((1.0 - share) * low + share * high)).abs() <= rounding
    }
  }
}

test "in any layout, the first 2n + 3 floats of any size have exact percentiles" (
  tenths: List<Tenths>,
  stream: List<Reading>,
) {
  named = tenths.first_items(6)
  room = 2 * Set.of(named.filter(n => 0 < n < 1000)).size + 3
  readings = finite_values(stream) + draw(:lognormal, room, stream.size)

  var tracker = Tracker.new(layout_of(named))
  for count in 1..=room {
    tracker.add(readings[count - 1])
    expect tracker.is_exact()
    expect_exact(tracker, readings[..count])
  }

  tracker.add(0.0)
  expect not tracker.is_exact()
}

test "whatever the readings, estimates rise from the exact minimum to the exact maximum" (
  named: List<Tenths>,
  stream: List<Reading>,
) {
  var tracker = Tracker.new(layout_of(named.first_items(3)))
  var accepted = List<F64>()
  for reading in stream + stream.reversed() {
    tracker.add(reading.value()) catch _ { continue }
    accepted.push(reading.value())
  }

  expect tracker.count() == 2 * stream.count(reading => reading.value().is_finite())
  expect tracker.minimum() == accepted.min() and tracker.percentile(0.0) == accepted.min()
  expect tracker.maximum() == accepted.max() and tracker.percentile(100.0) == accepted.max()
  if not accepted.is_empty() {
    for halves in 0..200 {
      expect tracker.estimate(F64(halves) / 2.0) <= tracker.estimate(F64(halves + 1) / 2.0)
    }
  }
}

fn expect_same_markers(tracker: Tracker, model: Textbook) {
  expect tracker.markers.map(marker => F64(marker.rank)) == model.n
  for at, marker in tracker.markers { expect (marker.height - model.q[at]).abs() <= 1e-9 }
}

test "in any layout, a tracker follows the paper, even when a reading ties with a marker" (
  tenths: List<Tenths>,
  shape: Shape,
  seed: u16,
  trend: i8,
) {
  named = tenths.first_items(6)
  var tracker = Tracker.new(layout_of(named)), model = Textbook.new(as_percents(named))
  var rng = random.new(seed)
  for at, drawn in draw(shape, 300, seed) {
    reading = drawn + F64(at * trend) / 1000.0
    tracker.add(reading)
    model.add(reading)
    expect_same_markers(tracker, model)

    if not tracker.is_exact() and rng.chance(0.2) {
      // The two round differently, so each needs its own marker's height to get a true tie.
      tied = rng.below(model.q.size)
      tracker.add(tracker.markers[tied].height)
      model.add(model.q[tied])
      expect_same_markers(tracker, model)
    }
  }
}

test "on a few whole numbers, where markers tie with each other, each step follows the paper" (
  tenths: List<Tenths>,
  seed: u16,
) {
  named = tenths.first_items(6)
  values = each(2, 3, 10)
  var tracker = Tracker.new(layout_of(named)), model = Textbook.new(as_percents(named))
  var rng = random.new(seed)
  for _ in 0..100 {
    reading = F64(rng.below(values))
    tracker.add(reading)
    reached = tracker.markers.map(marker => marker.height)
    model.add(reading, tie_breaks: reached)
    expect_same_markers(tracker, model)

    // A height's last bit decides whether the next reading ties with it, so both go on from here.
    model.q = reached
  }
}

test "the distribution of the first few readings" {
  expect tracker_of([]).distribution().is_empty()
  expect tracker_of([4.0]).distribution() == [Bin { low: 4.0, high: 4.0, count: 1 }]
  expect tracker_of([4.0, 9.0, 1.0]).distribution()
    == [Bin { low: 1.0, high: 4.0, count: 2 }, Bin { low: 4.0, high: 9.0, count: 1 }]
}

test "each bin of a steady stream is right to within half a percent of all the readings" {
  readings = draw(each(Shape.all), 20_000, 1)
  bins = tracker_of(readings).distribution()
  expect bins.size == 6
  for bin in bins {
    expect (readings.count(reading => bin.low <= reading <= bin.high) - bin.count).abs() <= 100
  }
}
