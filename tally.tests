type Value = Int where 0 <= it <= 2

test "readings at the minimum are tallied until a third value comes, across merges too" (
  streams: List<List<(Value, Run)>>,
  later: List<Value>,
) {
  most_runs = each(1, 2, 4)
  lists = streams.first_items(4).map(runs => {
    gauge(runs.first_items(most_runs).map(((value, count)) => (F64(value), count)))
  })

  parts = lists.map(list => tracker_of(list))
  expect parts.map(part => part.tally.at_minimum()) == lists.map(list => plain_tally(list))

  var merged = Tracker.merge(usual_layout(), parts), readings = lists.join([])
  expect merged.tally.at_minimum() == plain_tally(readings)
  filled = parts.filter(part => part.count() > 0)
  if filled.size > 1 and filled.all(part => part.tally.at_minimum() is not none) {
    expect_true_edges(merged, readings)
  }

  for value in later.first_items(5) {
    merged.add(F64(value))
    readings.push(F64(value))
    expect merged.tally.at_minimum() == plain_tally(readings)
  }
}

test "readings within a trillionth of each other still merge as what they are" {
  two = two_values(1e15, 1e15 + 1.0, 50, 3000, phase: 0)
  expect_true_edges(Tracker.merge(usual_layout(), parts_of(two, 100)), two)

  spread = each(500.0, 1500.0)
  many = draw(:uniform, 3000, 1).map(share => 1e15 + spread * share)
  median = Tracker.merge(usual_layout(), parts_of(many, 100)).estimate(50.0)
  expect median.is_near(1e15 + spread / 2.0, 0.05 * spread)

  rounded = List.filled_by(3000, at => [0.3, 0.1 + 0.2, 1.0][at % 3])
  expect_true_edges(Tracker.merge(usual_layout(), parts_of(rounded, 6)), rounded)
}
