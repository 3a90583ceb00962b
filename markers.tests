fn started_with(readings: [F64]) -> List<Marker> {
  var markers = List<Marker>()
  for reading in readings { insert(edit markers, reading) }
  markers
}

test "the first readings are sorted and ranked, ties included" {
  markers = started_with([5.0, -1.0, 5.0, 2.0])
  expect markers.map(marker => marker.height) == [-1.0, 2.0, 5.0, 5.0]
  expect markers.map(marker => marker.rank) == [1, 2, 3, 4]
}

test "among 101 readings, each whole percentile lies on a whole rank" {
  for percent in 0..=100 { expect ideal_rank(F64(percent), 101) == F64(percent + 1) }
}

test "heights between markers lie on straight lines" {
  markers = [
    Marker { height: 0.0, rank: 1 },
    Marker { height: 8.0, rank: 5 },
    Marker { height: 9.0, rank: 7 },
  ]
  expect [1.0, 2.5, 5.0, 6.0, 7.0].map(rank => height_at(markers, rank))
    == [0.0, 3.0, 8.0, 8.5, 9.0]
}

test "halfway between the lowest and highest floats is 0" {
  expect height_at(started_with([F64.max_value(), -F64.max_value()]), 1.5) == 0.0
}
