import ./ends { Ends }

test "the tolerance starts as a twentieth of the first change" {
  expect width_after_change(0.0, 10.0, each(30.0, -10.0)) == 1.0
  expect width_after_change(0.0, F64.max_value(), -F64.max_value()).is_finite()
}

test "a jump leaves the width that a first change does" (from: F64, to: F64) {
  expect width_of_jump(from, to) == width_after_change(0.0, from, to)
}

test "the two ways to take a twentieth differ among the largest floats and the smallest" {
  expect width_of_change(-1e308, 1e308).is_near(1e307, 1e292)
  expect widest_for_shift(-1e308, 1e308) == F64.infinity()

  tiny = F64.from_bits(1)
  expect width_of_change(9.0 * tiny, 10.0 * tiny) == tiny
  expect widest_for_shift(9.0 * tiny, 10.0 * tiny) == 0.0
}

test "the tolerance narrows at once, widens by half at most, and ignores a repeat" {
  expect width_after_change(100.0, 10.0, 30.0) == 1.0
  expect width_after_change(100.0, 10.0, 1e9) == 150.0
  expect width_after_change(100.0, 10.0, 10.0) == 100.0
}

// The markers are all at the reading, so they widen nothing.
fn Tolerance.next(self, reading: F64) -> Tolerance {
  ends = Ends { low: reading, high: reading }
  @after(reading, () => Spread { ends, inner: ends, median: reading })
}

// The width after each value has been held for so many readings, from a first reading of 20.
fn width_after(runs: [(F64, Int)]) -> F64 {
  var tolerance = Tolerance.new(20.0)
  for (value, count) in runs {
    for _ in 0..count { tolerance = tolerance.next(value) }
  }

  tolerance.width
}

test "the tenth reading of a new level narrows the tolerance to a twentieth of the shift" {
  spike = (2020.0, each(1, 9, 10, 500))
  expect width_after([spike, (60.0, 9)]) == 98.0
  expect width_after([spike, (60.0, 10)]) == 2.0
}

test "going back to a level is no shift" {
  expect width_after([(2020.0, each(1, 10)), (20.0, 50)]) == 100.0
}

type Count = Int where 1 <= it <= 25

test "however two values are mixed, the tolerance stays a twentieth of their gap" (
  counts: List<Count>,
) {
  var runs: List<(F64, Int)> = [(60.0, 1)]
  for at, count in counts {
    runs.push((if at % 2 == 0 { 20.0 } else { 60.0 }, count))
  }

  expect width_after(runs) == 2.0
}

// The tolerance worked out from whole runs, with every flat level kept. It shares no code with
// tolerance.stet, which it's there to check.
fn plain_width(runs: [(F64, Int)]) -> F64 {
  var width = F64.infinity(), previous = 20.0, levels: List<F64> = [20.0]
  for (value, count) in runs {
    width = min(1.5 * width, (value - previous).abs() / 20.0)
    previous = value
    if count < 10 or levels.last() == value { continue }

    for level in levels.last_items(2) {
      if level != value { width = min(width, (value - level).abs() / 20.0) }
    }

    levels.push(value)
  }

  width
}

type Pick = Int where 0 <= it <= 4

test "on runs of a few values, the tolerance follows a plain version" (picks: List<(Pick, Count)>) {
  values = [20.0, 21.0, 60.0, -1000.0, 30_000.0]
  var runs = List<(F64, Int)>()
  for (pick, count) in picks {
    if values[pick] == (runs.last()?.0 else 20.0) { continue }
    runs.push((values[pick], count))
    expect (width_after(runs) - plain_width(runs)).abs() <= 1e-9
  }
}

fn tolerance_of(first: F64, later: [F64]) -> Tolerance {
  var tolerance = Tolerance.new(first)
  for reading in later { tolerance = tolerance.next(reading) }
  tolerance
}

test "tolerances that agree merge to the same, wherever the median is" {
  one = tolerance_of(20.0, List.filled(10, 60.0) + List.filled(each(0, 1, 9), 5.0))
  ends = Ends { low: 5.0, high: 60.0 }
  expect Tolerance.merged(List.filled(each(1, 3), one), ends, median: each(5.0, 20.0, 60.0)) == one
}

test "tolerances that differ keep the narrowest width, and the reading nearest the median" {
  parts = [tolerance_of(20.0, [60.0]), tolerance_of(1000.0, [30.0]), tolerance_of(500.0, [])]
  expect Tolerance.merged(parts, Ends { low: 20.0, high: 1000.0 }, median: 28.0)
    == Tolerance { width: 2.0, latest: 30.0, run: 1, level: 30.0, earlier_level: 30.0 }
}

test "parts that never changed get a tolerance from the gap between them" {
  (high, width) = each((60.0, 2.0), (20.0, 0.0))
  parts = [Tolerance.new(20.0), Tolerance.new(high)]
  expect Tolerance.merged(parts, Ends { low: 20.0, high }, median: 20.0).width == width
}
