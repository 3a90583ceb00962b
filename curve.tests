fn row(positions: [(F64, Size)]) -> List<Marker> {
  positions.map(((height, rank)) => Marker { height, rank })
}

fn count_in_row(markers: [Marker], height: F64) -> Size {
  Curve.through(markers).count_up_to(height)
}

test "where no rank is skipped, the count goes up at each reading, ties included" {
  markers = row([(1.0, 1), (4.0, 2), (4.0, 3), (9.0, 4)])
  expect [0.0, 1.0, 3.9, 4.0, 8.9, 9.0, 10.0].map(height => count_in_row(markers, height))
    == [0, 1, 1, 3, 3, 4, 4]
  expect count_in_row([], 1.0) == 0
}

test "evenly spread markers are joined by straight lines, however far apart they are" {
  unit = each(1.0, 1e-310, 1.7e308)
  markers = row([(-unit, 1), (0.0, 101), (unit, 201)])
  expect [-0.745, 0.255, 0.905].map(share => count_in_row(markers, share * unit)) == [26, 126, 191]
}

test "in an exponential tail, the count is within two percentiles, where a line is nine off" {
  markers = row([0.0, 25.0, 50.0, 74.5, 99.0, 99.5, 99.999].map(percent => {
    (-(1.0 - percent / 100.0).ln(), Size(1 + (percent * 1000.0).to_int_clamped()))
  }))

  for percent in 25..=99 {
    expect (count_in_row(markers, -(1.0 - F64(percent) / 100.0).ln()) - 1000 * percent).abs()
      <= 2000
  }
}

test "the count never falls as the height rises" (gaps: List<(u8, u16)>) {
  var markers = row([(0.0, 1)]), top = markers[0]
  for (rise, skipped) in gaps.first_items(6) {
    top = Marker { height: top.height + F64(rise).powi(3), rank: top.rank + 1 + skipped }
    markers.push(top)
  }

  counts = List.filled_by(501, n => count_in_row(markers, top.height * (F64(n) / 500.0).powi(3)))
  expect counts.is_sorted() and counts.last() == top.rank
}

test "two values are counted by their tally, wherever the inner markers have wandered" {
  markers = row([(1.0, 1), (1.5, 40), (3.0, 80), (4.0, 100)])
  curve = Curve.of_two_values(markers, at_minimum: 70)
  expect [0.9, 1.0, 2.0, 3.9, 4.0].map(height => curve.count_up_to(height)) == [0, 70, 70, 70, 100]
}
