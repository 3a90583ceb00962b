test "a median gets the five classic markers" {
  expect Layout.new([50.0]).marker_percents() == [0.0, 25.0, 50.0, 75.0, 100.0]
}

test "two percentiles share the ends and the marker between them" {
  expect Layout.new([50.0, 99.0]).marker_percents() == [0.0, 25.0, 50.0, 74.5, 99.0, 99.5, 100.0]
}

test "order, repeats and the two ends cost no extra markers" {
  named = [99.0, 100.0, 50.0, 0.0, 99.0]
  layout = Layout.new(named)
  expect layout.marker_percents() == Layout.new([50.0, 99.0]).marker_percents()
  expect layout.named_percents() == named
}

test "with no percentiles there are still the ends and the middle" {
  expect Layout.new([]).marker_percents() == [0.0, 50.0, 100.0]
}

test "a percentile outside 0 to 100 is refused" {
  expect Layout.new([50.0, each(-0.1, 100.1, F64.infinity(), F64.nan())]) fails BadPercentile { .. }
}

expect "{BadPercentile { percent: 101.0 }}" == "percentile 101 isn't between 0 and 100"

type Tenths = Int where 1 <= it <= 999

test "n different percentiles get 2n + 3 rising markers, with one on each" (tenths: List<Tenths>) {
  named = tenths.map(n => F64(n) / 10.0)
  marked = copy Layout.new(named).marker_percents()
  expect marked.size == 2 * Set.of(tenths).size + 3
  expect named.all(percent => marked.has(percent))
  for at in 1..marked.size { expect marked[at - 1] < marked[at] }
}

test "markers never fall, even between percentiles that are as close as floats can be" (
  floats: List<F64>,
) {
  drawn = floats.map(float => float.abs()).filter(percent => percent <= 100.0) + [0.0, 100.0]
  named = drawn + drawn.map(percent => percent.nextafter(50.0))
  marked = copy Layout.new(named).marker_percents()
  expect marked.size == 2 * Set.of(named.map(percent => percent.bits())).size - 1
  expect marked.first() == 0.0 and marked.is_sorted() and marked.last() == 100.0
}

test "layouts match just if they name the same percentiles, apart from 0 and 100" (
  some_tenths: List<Tenths>,
  other_tenths: List<Tenths>,
) {
  named = some_tenths.map(n => F64(n) / 10.0)
  layout = Layout.new(named)
  expect layout.matches(Layout.new([100.0, 0.0] + named.reversed() + named).inner_percents())
  expect layout.matches(Layout.new(other_tenths.map(n => F64(n) / 10.0)).inner_percents())
    == (Set.of(some_tenths) == Set.of(other_tenths))
}

test "a halfway marker doesn't stand in for a named one" {
  expect not Layout.new([]).matches(Layout.new([50.0]).inner_percents())
  expect not Layout.new([50.0]).matches(Layout.new([25.0, 50.0, 75.0]).inner_percents())
}
