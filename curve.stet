// Says about how many of one stream's readings lie at or below any height, for a merge.

import ./markers { Marker, ends_of, in_order }

// Readings are taken to tie on one side of a marker if they lie this many times as thickly there as
// on its other side. Equal heights won't do as a test, since markers only close in on a value that
// repeats. A lower number would take a long tail for a tie.
const tie_contrast = 30.0

// How far a curve may go past the steepest start that has no hollow. At 1, a curve that ends thinly
// has next to none, and at this its middle is about a tenth thinner than its end. It's a margin and
// not a derived number: the tests of ties also pass at 1 and at 1.5, but not at 2.
const hollow_margin = 1.25

// A stream's count as it rises with the height, from its first marker to its last.
pub type Curve { markers: [Marker], shape: Shape }
  claim in_order(@markers)
  claim match @shape {
    :bent(bends) => bends.size == max(@markers.size - 1, 0)
    :two_values(at_minimum) => @markers.size > 0 and at_minimum <= @count()
  }

type Shape =
  | bent(List<Bend>)  // It goes through every marker, with a bend for each gap between two.
  | two_values(Size)  // So many readings are at the first marker, and the rest are at the last.

// How thickly the readings lie at each end of a gap, as a multiple of their mean across it.
type Bend { start: F64, end: F64 }

// The same numbers for the two gaps that meet at a marker: the one on the way down to its lower
// neighbor, and the one on the way up to its higher one.
type Slopes { down: F64, up: F64 }

// The curve through a row of markers. It's exact if no rank is skipped.
pub fn Curve.through(markers: [Marker]) -> Curve {
  proved require in_order(markers)

  Curve { markers, shape: :bent(bends_of(markers)) }
}

// The exact curve of a stream that has had just two values, wherever its inner markers are.
pub fn Curve.of_two_values(markers: [Marker], at_minimum: Size) -> Curve {
  proved require in_order(markers), markers.size > 0, at_minimum <= markers[markers.size - 1].rank

  Curve { markers, shape: :two_values(at_minimum) }
}

pub fn Curve.count(self) -> Size { @markers.last()?.rank else 0 }

// About how many readings are at or below a height.
pub fn Curve.count_up_to(self, height: F64) -> Size {
  claim result <= @count()

  match @shape {
    :bent(bends) => count_along(@markers, bends, height)
    :two_values(at_minimum) => {
      ends = ends_of(@markers)
      if height < ends.low { 0 } else if height < ends.high { at_minimum } else { @count() }
    }
  }
}

fn count_along(markers: [Marker], bends: [Bend], height: F64) -> Size {
  proved require in_order(markers), bends.size == max(markers.size - 1, 0)

  // Whatever the curve does, it never contradicts a marker.
  claim result <= (markers.last()?.rank else 0)
  claim every marker in markers {
    if marker.height <= height { result >= marker.rank } else { result < max(marker.rank, 1) }
  }

  next = markers.partition_point(marker => marker.height <= height)
  if next == 0 { return 0 }

  below = markers[next - 1]
  above = markers.get(next) else return below.rank
  share = bends[next - 1].share_below(share_of_way(below.height, above.height, height))

  // Rounding could count the reading at `above`, which is known to be higher.
  gap = above.rank - below.rank
  below.rank + (share * F64(gap)).to_int_clamped(0, gap - 1)
}

// The share of a gap's readings that lie in the first part of the way across it. They aren't spread
// evenly. In a long tail most are near the lower marker, so a straight line would put a merge's
// high percentiles far too high. This is Gregory and Delbourgo's rational curve from 0 to 1, which
// keeps rising whatever the slopes at its ends are.
fn Bend.share_below(self, way: F64) -> F64 {
  rest = 1.0 - way
  before = way * (way + @start * rest)
  after = rest * (rest + @end * way)
  before / (before + after)
}

fn bends_of(markers: [Marker]) -> List<Bend> {
  claim result.size == max(markers.size - 1, 0)

  var smooth = List.filled(markers.size, Slopes { down: 1.0, up: 1.0 })
  for at in 1..markers.size - 1 {
    smooth[at] = Slopes {
      down: smooth_slope(markers[at], toward: markers[at - 1], away_from: markers[at + 1]),
      up: smooth_slope(markers[at], toward: markers[at + 1], away_from: markers[at - 1]),
    }
  }

  var bends = List.filled(max(markers.size - 1, 0), Bend { start: 1.0, end: 1.0 })
  for at in 1..markers.size - 1 {
    (below, own, above) = (smooth[at - 1], smooth[at], smooth[at + 1])

    // A tie just past a neighbor counts too, since it spills into the gap on this side.
    is_by_tie = below.ties_below() or own.ties_below() or own.ties_above() or above.ties_above()
    slopes = if is_by_tie { own.limited(below, above) } else { own }
    bends[at - 1].end = slopes.down
    bends[at].start = slopes.up
  }

  bends
}

// The slope toward a neighbor if the readings are smooth, which is judged from the gap on the
// marker's other side. It's infinite if that gap's heights are equal.
fn smooth_slope(marker: Marker, toward: Marker, away_from: Marker) -> F64 {
  slope = share_of_way(F64(away_from.rank), F64(toward.rank), F64(marker.rank))
    / share_of_way(away_from.height, toward.height, marker.height)
  if slope.is_finite() { slope } else { F64.infinity() }
}

// Each smooth slope is judged from the other side, so it's `up` that a tie below makes steep. In
// fact `up / down` is how many times as thickly the readings lie below the marker as above it.
fn Slopes.ties_below(self) -> Bool { @up >= tie_contrast * @down }

fn Slopes.ties_above(self) -> Bool { @down >= tie_contrast * @up }

// A tie says nothing of how thickly the readings lie beside it, and its slope would draw all of the
// next gap's readings in. So the slope at the gap's far end sets a limit.
fn Slopes.limited(self, below: Slopes, above: Slopes) -> Slopes {
  down = min(@down, steepest_start(below.up))
  up = min(@up, steepest_start(above.down))

  // Both sides shrink alike. At a kink, each merge would move the marker further one way than the
  // other, and a running total would drift.
  contrast = @up / @down
  Slopes { down: min(down, up / contrast), up: min(up, down * contrast) }
}

// A curve that starts more steeply than about 1 + 1 / end_slope has a hollow in its middle, where
// the readings lie more thinly than at either end.
fn steepest_start(end_slope: F64) -> F64 { 1.0 + hollow_margin / end_slope }

// How far a value is along the way from one number to another, from 0 to 1.
fn share_of_way(from: F64, to: F64, value: F64) -> F64 {
  // Two huge heights of opposite signs can be further apart than a float can say.
  scale = if (to - from).is_finite() { 1.0 } else { 0.5 }
  (value * scale - from * scale) / (to * scale - from * scale)
}
