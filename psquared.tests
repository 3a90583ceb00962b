// The helpers that the package's tests share. The tests of a part of psquared see all of them, and
// other tests import the `pub` ones.

import random

// Streams of readings.

pub type Shape = uniform | normal | exponential | lognormal

pub fn draw(shape: Shape, count: Size, seed: Int) -> List<F64> {
  var rng = random.new(seed)
  List.filled_by(count, _ => match shape {
    :uniform => rng.float()
    :normal => rng.normal()
    :exponential => -(1.0 - rng.float()).ln()
    :lognormal => rng.normal().exp()
  })
}

// The first of a fixed stream of exponential waits, whose mean is 20.
pub fn waits(count: Size) -> List<F64> {
  var state = 1
  List.filled_by(count, _ => {
    state = 48_271 * state % 2_147_483_647
    -20.0 * (F64(state) / 2_147_483_647.0).ln()
  })
}

expect waits(3).map(wait => wait.to_fixed(2)) == ["214.06", "49.29", "10.17"]

// The waits of twenty hosts, 2,000 in a row for each. The first is ten times as slow as the others.
fn fleet_with_slow_host() -> List<F64> {
  var readings = waits(40_000)
  for edit wait in readings[..2000] { wait *= 10.0 }
  readings
}

pub type Run = Int where 1 <= it <= 1000

// A gauge that holds each value for so many readings.
pub fn gauge(runs: [(F64, Run)]) -> List<F64> {
  runs.flat_map(((value, count)) => List.filled(count, value))
}

// `usual`, but with `rare` once in each period. It comes last there, or first if `phase` is 0.
pub fn two_values(usual: F64, rare: F64, period: Run, count: Size, phase: Size = 1) -> List<F64> {
  List.filled_by(count, at => if (at + phase) % period == 0 { rare } else { usual })
}

// Each reading is worked out from the one before.
pub fn glide(from: F64, count: Size, step: fn(F64) -> F64) -> List<F64> {
  var value = from
  List.filled_by(count, _ => {
    value = step(value)
    value
  })
}

// Floats of every kind, with the awkward ones made common.
pub type Reading = whatever(F64) | small(i8) | huge(i8) | tiny(i8)

pub fn Reading.value(self) -> F64 {
  match self {
    :whatever(value) => value
    :small(n) => F64(n)
    :huge(n) => F64.max_value() / (F64(n) + F64(1.0).copysign(F64(n)))
    :tiny(n) => F64.from_bits(1) * F64(n)
  }
}

pub fn finite_values(stream: [Reading]) -> List<F64> {
  stream.map(reading => reading.value()).filter(value => value.is_finite())
}

// Layouts and trackers.

pub fn usual_layout() -> Layout fails layout.BadPercentile { Layout.new([50.0, 99.0]) }

pub type Tenths = Int where 0 <= it <= 1000

pub fn as_percents(named: [Tenths]) -> List<F64> { named.map(n => F64(n) / 10.0) }

fn layout_of(named: [Tenths]) -> Layout { Layout.new(as_percents(named)) }

// Unless others are named, it tracks the median and the 99th percentile, with seven markers.
pub fn tracker_of(readings: [F64], named: [F64] = [50.0, 99.0]) -> Tracker
    fails NotFinite | layout.BadPercentile {
  var tracker = Tracker.new(Layout.new(named))
  for reading in readings { tracker.add(reading) }
  tracker
}

// Deals the readings out to trackers, `size` in a row to each.
pub fn parts_of(readings: [F64], size: Size, named: [F64] = [50.0, 99.0]) -> List<Tracker>
    fails NotFinite | layout.BadPercentile {
  readings.chunks(size).map(chunk => tracker_of(chunk, named))
}

pub fn running_total(parts: [Tracker], named: [F64] = [50.0, 99.0]) -> Tracker
    fails TooManyReadings | layout.BadPercentile | layout.LayoutMismatch {
  layout = Layout.new(named)
  var total = Tracker.new(layout)
  for part in parts { total = Tracker.merge(layout, [total, part]) }
  total
}

// A tracker of 10^15 readings, which are 1 to 10 in equal shares.
fn fullest_merge() -> Tracker {
  var tracker = tracker_of(List.filled_by(10, n => F64(n + 1)))
  for _ in 0..14 {
    tracker = Tracker.merge(usual_layout(), List.filled(10, tracker))
  }

  tracker
}

fn Tracker.restored(self) -> Tracker { Tracker.restore(@layout, @save()) }

// Ways to read a tracker.

fn Tracker.estimate(self, percent: F64) -> F64 { @percentile(percent) else panic("no readings") }

pub fn rounded_estimates(tracker: Tracker) -> List<Text> {
  tracker.estimates().map(estimate => estimate.value.to_fixed(2))
}

fn Tracker.is_within(self, percent: F64, share: F64, of: F64) -> Bool {
  (@estimate(percent) - of).abs() <= share * of
}

// Adds the readings, and lists those after which there was a warning. The first reading is 1.
pub fn warnings_during(edit tracker: Tracker, readings: [F64]) -> List<Size> fails NotFinite {
  var warned = List<Size>()
  for at, reading in readings {
    tracker.add(reading)
    if tracker.warning() is not none { warned.push(at + 1) }
  }

  warned
}

fn refusal_text<E: Shown>(call: fn() fails E) -> Text {
  call() catch refusal { return "{refusal}" }
  "it wasn't refused"
}

// Checks.

pub fn expect_no_warning(take tracker: Tracker, readings: [F64]) {
  expect warnings_during(edit tracker, readings).first() is none
}

// Adds 100 readings of a new level. If p50 stays nearer the old one, the warning has to name it,
// unless it or the old level is within a trillionth of the new one.
pub fn expect_shift_noticed(take tracker: Tracker, from: F64, to: F64)
    fails NotFinite | layout.BadPercentile {
  halfway = from / 2.0 + to / 2.0
  for _ in 0..100 {
    tracker.add(to)
    median = tracker.estimate(50.0)
    if not (from < to and median < halfway or from > to and median > halfway) { return }
    if [median, from].any(it => (it - to).abs() <= 1e-12 * max(it.abs(), to.abs())) { return }
  }

  expect tracker.warning() is some(warning)
    and (if from < to { warning.too_low } else { warning.too_high }).has(50.0)
}

fn expect_same_answers(one: Tracker, other: Tracker) {
  expect one.count() == other.count() and one.is_exact() == other.is_exact()
  expect one.minimum() == other.minimum() and one.maximum() == other.maximum()
  expect one.estimates() == other.estimates() and one.distribution() == other.distribution()
  expect one.warning() == other.warning()
}

fn expect_true_edges(merged: Tracker, readings: [F64]) {
  rising = readings.sorted()
  var rank = 0
  for bin in merged.distribution() {
    rank += bin.count
    expect bin.high == rising[rank - 1]
  }

  expect rank == readings.size
}

// How many readings are at the minimum, if the rest are at the maximum. It shares no code with
// tally.stet, which it's there to check.
fn plain_tally(readings: [F64]) -> Size? {
  minimum = try readings.min()
  maximum = try readings.max()
  counts = [minimum, maximum].map(end => readings.count(reading => {
    rounding = 1e-12 * max(reading.abs(), end.abs())
    (reading - end).abs() <= min(rounding, 0.01 * (maximum - minimum))
  }))

  if minimum == maximum or counts.sum() == readings.size { counts[0] } else { none }
}
