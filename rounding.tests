import random
import ./psquared {
  Reading, Run, Tracker, expect_no_warning, gauge, parts_of, tracker_of, two_values, usual_layout,
}

test differ {
  1e12, 1e12 - 1.0                  => false
  1e12, 1e12 - 1.001                => true
  -1e12 + 1.0, -1e12                => false
  0.0, -0.0                         => false
  0.0, F64.from_bits(1)             => true
  F64.max_value(), -F64.max_value() => true
}

type Floats = Int where -20_000 <= it <= 20_000

test "a tolerance that covers rounding reaches all that doesn't differ" (
  reading: F64,
  apart: Floats,
  width: Floats,
) {
  height = F64.from_bits(reading.bits() +% u64.wrap(apart))
  tolerance = (F64.from_bits(reading.bits() +% u64.wrap(width)) - reading).abs()
  if not (reading.is_finite() and height.is_finite()) { return }
  if covers_rounding(tolerance, reading) and not differ(reading, height) {
    expect (reading - height).abs() <= tolerance
  }
}

test "two neighboring floats at regular intervals never warn" {
  next = F64(1.5).nextafter(2.0)
  expect_no_warning(tracker_of([]), two_values(1.5, next, 20, 100_000))
}

type Jitter = Int where 0 <= it <= 2000

// Moves each reading by up to so many floats. Two that were equal stay within a trillionth.
fn jittered(readings: [F64], most: Jitter, edit rng: random.Rng) -> List<F64> {
  readings.map(reading => {
    if reading == 0.0 { 0.0 } else { F64.from_bits(reading.bits() + u64(rng.below(most + 1))) }
  })
}

test "however each reading is rounded, one or two values never warn, merged or not" (
  values: (i8, i8),
  most: Jitter,
  period: Run,
  turn: Run,
  seed: u16,
) {
  (usual, rare) = (F64(values.0), F64(each(values.0, values.1)))
  var rng = random.new(seed)
  readings = jittered(two_values(usual, rare, period, 20 * turn + 5000), most, edit rng)
  expect_no_warning(tracker_of([]), readings)

  merged = Tracker.merge(usual_layout(), parts_of(readings[..20 * turn], turn))
  expect_no_warning(merged, readings[20 * turn..])
}

test "two values never warn, however few floats are between them" (
  usual: Reading,
  apart: Int,
  period: Run,
) {
  value = usual.value()
  rare = F64.from_bits(value.bits() +% u64.wrap(apart % each(10, 10_000, 1_000_000)))
  if not (value.abs() >= 1e-300 and value.is_finite() and rare.is_finite()) { return }
  expect_no_warning(tracker_of([]), two_values(value, rare, period, 5000))
}

test "however each reading is rounded, no spike hides a shift of over two trillionths" (
  level: i8,
  most: Jitter,
  repeats: Run,
  seed: u16,
) {
  from = F64(level) + 0.5
  to = from + from.abs() * each(3e-12, -1e-9, 1e-6, -0.01)
  var rng = random.new(seed)
  runs = gauge([(from, 1000), (30_000.0, each(1, repeats))]).first_items(each(1000, 2000))
  var tracker = tracker_of(jittered(runs, most, edit rng))
  for reading in jittered(List.filled(100, to), most, edit rng) { tracker.add(reading) }

  // A spike can drag p50 past the new level, which leaves it too high after a shift up.
  offset = tracker.estimates()[0].value - to
  if offset.abs() > (to - from).abs() / 2.0 and (offset < 0.0) == (from < to) {
    expect tracker.warning() is some(warning)
      and (if from < to { warning.too_low } else { warning.too_high }).has(50.0)
  }
}
