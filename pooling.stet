// Places one row of markers for the readings of several rows.
//
// Heights can't be averaged, but counts can be added. So each row says how many of its readings lie
// at or below a height, and a new marker goes at the height where the total reaches its rank. The
// counts are whole numbers, so the order in which they're added makes no difference.

import ./ends { Ends }
import ./markers { Marker, has_no_evidence, ideal_rank, in_order }

// Readings are taken to tie on one side of a marker if they lie this many times as thickly there as
// on its other side. Equal heights won't do as a test, since markers only close in on a value that
// repeats. A lower number would take a long tail for a tie.
const tie_contrast = 30.0

// How thickly the readings lie at a marker, as a multiple of their mean on the way down to one
// neighbor, and of their mean on the way up to the other.
pub data Slopes { down: F64, up: F64 }

// About how many of a row's readings are at or below a height. It's exact if no rank is skipped.
pub fn count_up_to(markers: [Marker], slopes: [Slopes], height: F64) -> Size {
  proved require in_order(markers), slopes.size == markers.size

  // Whatever the curve does, it never contradicts a marker.
  claim result <= (markers.last()?.rank else 0)
  claim every marker in markers {
    if marker.height <= height { result >= marker.rank } else { result < max(marker.rank, 1) }
  }

  next = markers.partition_point(marker => marker.height <= height)
  if next == 0 { return 0 }

  below = markers[next - 1]
  above = markers.get(next) else return below.rank
  share = bent(
    share_of_way(below.height, above.height, height),
    start_slope: slopes[next - 1].up,
    end_slope: slopes[next].down,
  )

  // Rounding could count the reading at `above`, which is known to be higher.
  gap = above.rank - below.rank
  below.rank + (share * F64(gap)).to_int_clamped(0, gap - 1)
}

// Readings aren't spread evenly between two markers. In a long tail most are near the lower one, so
// a straight line would put a merge's high percentiles far too high. This is Gregory and
// Delbourgo's rational curve from 0 to 1, which keeps rising whatever the slopes at its ends are.
fn bent(share: F64, start_slope: F64, end_slope: F64) -> F64 {
  rest = 1.0 - share
  before = share * (share + start_slope * rest)
  after = rest * (rest + end_slope * share)
  before / (before + after)
}

// The slopes of a row's curve at each of its markers.
pub fn slopes_of(markers: [Marker]) -> List<Slopes> {
  claim result.size == markers.size

  var smooth = List.filled(markers.size, Slopes { down: 1.0, up: 1.0 })
  for at in 1..markers.size - 1 {
    smooth[at] = Slopes {
      down: smooth_slope(markers[at], toward: markers[at - 1], away_from: markers[at + 1]),
      up: smooth_slope(markers[at], toward: markers[at + 1], away_from: markers[at - 1]),
    }
  }

  var slopes = copy smooth
  for at in 1..markers.size - 1 {
    (below, own, above) = (smooth[at - 1], smooth[at], smooth[at + 1])

    // A tie just past a neighbor counts too, since it spills into the gap on this side.
    if below.ties_below() or own.ties_below() or own.ties_above() or above.ties_above() {
      slopes[at] = own.limited(below, above)
    }
  }

  slopes
}

// The slope toward a neighbor if the readings are smooth, which is judged from the gap on the
// marker's other side. It's infinite if that gap's heights are equal.
fn smooth_slope(marker: Marker, toward: Marker, away_from: Marker) -> F64 {
  slope = share_of_way(F64(away_from.rank), F64(toward.rank), F64(marker.rank))
    / share_of_way(away_from.height, toward.height, marker.height)
  if slope.is_finite() { slope } else { F64.infinity() }
}

fn Slopes.ties_below(self) -> Bool { @up >= tie_contrast * @down }

fn Slopes.ties_above(self) -> Bool { @down >= tie_contrast * @up }

// A tie says nothing of how thickly the readings lie beside it, and its slope would draw all of the
// next gap's readings in. So the slope at the gap's far end sets a limit.
fn Slopes.limited(self, below: Slopes, above: Slopes) -> Slopes {
  down = min(@down, steepest_start(below.up))
  up = min(@up, steepest_start(above.down))

  // Both sides shrink alike. At a kink, each merge would move the marker further one way than the
  // other, and a running total would drift.
  contrast = @up / @down
  Slopes { down: min(down, up / contrast), up: min(up, down * contrast) }
}

// A curve that starts much more steeply than this has a hollow in its middle.
fn steepest_start(end_slope: F64) -> F64 { 1.0 + 1.25 / end_slope }

// How far a value is along the way from one number to another, from 0 to 1.
fn share_of_way(from: F64, to: F64, value: F64) -> F64 {
  // Two huge heights of opposite signs can be further apart than a float can say.
  scale = if (to - from).is_finite() { 1.0 } else { 0.5 }
  (value * scale - from * scale) / (to * scale - from * scale)
}

// A marker for each percentile of `count` readings, as near its ideal rank as its neighbors allow.
// `count_at` says how many of the readings are at or below a height.
pub fn place_markers(
  percents: [F64],
  count: Size,
  ends: Ends,
  count_at: fn(F64) -> Int,
) -> List<Marker> {
  proved require 2 <= percents.size <= count
  proved require ends.low.is_finite(), ends.high.is_finite(), ends.low <= ends.high

  claim in_order(result) and result.size == percents.size
  claim identical(result[0], Marker { height: ends.low, rank: 1 })
  claim identical(result[result.size - 1], Marker { height: ends.high, rank: count })
  claim has_no_evidence(result)

  var markers = List<Marker>()
  markers.reserve(percents.size)
  markers.push(Marker { height: ends.low, rank: 1 })

  top = percents.size - 1
  for at in 1..top {
    // Each marker leaves a rank free for each one above it.
    invariant markers.size == at and markers[at - 1].rank + (top - at) < count

    below = markers[at - 1]
    ideal = ideal_rank(percents[at], count).round()
    rank = ideal.to_int_clamped(below.rank + 1, count - (top - at))
    height = lowest_where(below.height, ends.high, height => count_at(height) >= rank)
    markers.push(Marker { height, rank })
  }

  markers.push(Marker { height: ends.high, rank: count })
  markers
}

// The lowest float from `from` to `to` that's high enough, where `to` is known to be. This halves
// the number of floats that are left, and not the distance, so it lands on a reading exactly.
fn lowest_where(from: F64, to: F64, is_high_enough: fn(F64) -> Bool) -> F64 {
  proved require from <= to

  claim from <= result <= to

  if is_high_enough(from) { return from }

  // Adding 0 turns -0 into 0, so that the two count as one float.
  var low = from + 0.0, high = to
  for _ in 0..64 {
    invariant from <= low <= high <= to

    bits = low.ordered_bits()
    middle = F64.from_ordered_bits(bits +% (high.ordered_bits() -% bits) / 2) + 0.0
    if not (low < middle < high) { break }
    if is_high_enough(middle) { high = middle } else { low = middle }
  }

  high
}
