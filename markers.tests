import random
import ./textbook { Textbook }

fn started_with(readings: [F64]) -> List<Marker> {
  var markers = List<Marker>()
  for reading in readings { insert(edit markers, reading) }
  markers
}

test "the first readings are sorted and ranked, ties included" {
  markers = started_with([5.0, -1.0, 5.0, 2.0])
  expect markers.map(marker => marker.height) == [-1.0, 2.0, 5.0, 5.0]
  expect markers.map(marker => marker.rank) == [1, 2, 3, 4]
}

test "among 101 readings, each whole percentile lies on a whole rank" {
  for percent in 0..=100 { expect ideal_rank(F64(percent), 101) == F64(percent + 1) }
}

test "heights between markers lie on straight lines" {
  markers = [
    Marker { height: 0.0, rank: 1 },
    Marker { height: 8.0, rank: 5 },
    Marker { height: 9.0, rank: 7 },
  ]
  expect [1.0, 2.5, 5.0, 6.0, 7.0].map(rank => height_at(markers, rank))
    == [0.0, 3.0, 8.0, 8.5, 9.0]
}

test "halfway between the lowest and highest floats is 0" {
  expect height_at(started_with([F64.max_value(), -F64.max_value()]), 1.5) == 0.0
}

test "a step either way follows the parabola through the neighbors" {
  // Each height is the square of its rank.
  below = Marker { height: 1.0, rank: 1 }
  marker = Marker { height: 16.0, rank: 4 }
  above = Marker { height: 81.0, rank: 9 }
  expect shifted(marker, above, below) == Marker { height: 25.0, rank: 5 }
  expect shifted(marker, below, above) == Marker { height: 9.0, rank: 3 }
}

test "a curve that would cross a neighbor is replaced by a straight line" {
  marker = Marker { height: 0.0, rank: 3 }
  up = shifted(marker, Marker { height: 1.0, rank: 5 }, Marker { height: -100.0, rank: 1 })
  expect up == Marker { height: 0.5, rank: 4 }
  down = shifted(marker, Marker { height: -1.0, rank: 1 }, Marker { height: 100.0, rank: 5 })
  expect down == Marker { height: -0.5, rank: 2 }
}

test "a curve that would land exactly on a neighbor is replaced too" {
  below = Marker { height: -5.0, rank: 1 }
  marker = Marker { height: 0.0, rank: 3 }
  above = Marker { height: 1.0, rank: 5 }
  expect curved_height(marker, above, below) == 1.0
  expect shifted(marker, above, below) == Marker { height: 0.5, rank: 4 }
}

test "a marker waits while its neighbor holds the next rank" {
  var markers = started_with([1.0, 2.0, 3.0, 4.0, 5.0])
  count_in(edit markers, 6.0)
  adjust(edit markers, [0.0, 49.5, 99.0, 99.5, 100.0])
  expect markers.map(marker => marker.rank) == [1, 2, 3, 5, 6]
}

test "the worked example in Jain and Chlamtac's paper" {
  var markers = started_with([0.02, 0.15, 0.74, 3.39, 0.83])
  for reading in [
    22.37, 10.15, 15.43, 38.62, 15.92, 34.60, 10.28, 1.47, 0.40, 0.05, 11.39, 0.27, 0.42, 0.09,
    11.37,
  ] {
    count_in(edit markers, reading)
    adjust(edit markers, [0.0, 25.0, 50.0, 75.0, 100.0])
  }

  expect markers.map(marker => marker.rank) == [1, 6, 10, 16, 20]
  expect markers.map(marker => marker.height.round_to(2)) == [0.02, 0.49, 4.44, 17.2, 38.62]
}

test "markers move as the paper says, on skewed and drifting streams" (seed: u16, trend: i8) {
  percents = [0.0, 25.0, 50.0, 70.0, 90.0, 95.0, 100.0]
  var rng = random.new(seed)
  readings = List.filled_by(300, at => rng.normal().exp() + F64(at * trend) / 1000.0)

  var markers = started_with(readings[..7])
  var model = Textbook {
    percents,
    q: readings[..7].sorted(),
    n: List.filled_by(7, at => F64(at + 1)),
  }

  for reading in readings[7..] {
    count_in(edit markers, reading)
    adjust(edit markers, percents)
    model.add(reading)
    for at, marker in markers {
      expect F64(marker.rank) == model.n[at] and (marker.height - model.q[at]).abs() <= 1e-9
    }
  }
}
