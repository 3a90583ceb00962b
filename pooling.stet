// Places one row of markers for the readings of several rows.
//
// Heights can't be averaged, but counts can be added. So each row says how many of its readings lie
// at or below a height, and a new marker goes at the height where the total reaches its rank. The
// counts are whole numbers, so the order in which they're added makes no difference.

import ./markers { Marker, has_no_evidence, ideal_rank, in_order }

// About how many of a row's readings are at or below a height. It's exact if no rank is skipped.
pub fn count_up_to(markers: [Marker], height: F64) -> Size {
  proved require in_order(markers)

  // Whatever the curve does, it never contradicts a marker.
  claim result <= (markers.last()?.rank else 0)
  claim every marker in markers {
    if marker.height <= height { result >= marker.rank } else { result < max(marker.rank, 1) }
  }

  next = markers.partition_point(marker => marker.height <= height)
  if next == 0 { return 0 }

  below = markers[next - 1]
  above = markers.get(next) else return below.rank
  share = bent(
    share_of_way(below.height, above.height, height),
    start_slope: slope_at(below, toward: above, away_from: markers.get(next - 2)),
    end_slope: slope_at(above, toward: below, away_from: markers.get(next + 1)),
  )

  // Rounding could count the reading at `above`, which is known to be higher.
  gap = above.rank - below.rank
  below.rank + (share * F64(gap)).to_int_clamped(0, gap - 1)
}

// Readings aren't spread evenly between two markers. In a long tail most are near the lower one, so
// a straight line would put a merge's high percentiles far too high. This is Gregory and
// Delbourgo's rational curve from 0 to 1, which keeps rising whatever the slopes at its ends are.
fn bent(share: F64, start_slope: F64, end_slope: F64) -> F64 {
  rest = 1.0 - share
  before = share * (share + start_slope * rest)
  after = rest * (rest + end_slope * share)
  before / (before + after)
}

// How thickly the readings lie at a marker, as a multiple of their mean on the way to a neighbor.
// It's judged from the gap on the marker's other side. If there's none, or its heights tie, it's 1.
fn slope_at(marker: Marker, toward: Marker, away_from: Marker?) -> F64 {
  behind = away_from else return 1.0
  slope = share_of_way(F64(behind.rank), F64(toward.rank), F64(marker.rank))
    / share_of_way(behind.height, toward.height, marker.height)
  if slope.is_finite() { slope } else { 1.0 }
}

// How far a value is along the way from one number to another, from 0 to 1.
fn share_of_way(from: F64, to: F64, value: F64) -> F64 {
  // Two huge heights of opposite signs can be further apart than a float can say.
  scale = if (to - from).is_finite() { 1.0 } else { 0.5 }
  (value * scale - from * scale) / (to * scale - from * scale)
}

// A marker for each percentile of `count` readings, as near its ideal rank as its neighbors allow.
// `count_at` says how many of the readings are at or below a height.
pub fn place_markers(
  percents: [F64],
  count: Size,
  minimum: F64,
  maximum: F64,
  count_at: fn(F64) -> Int,
) -> List<Marker> {
  proved require 2 <= percents.size <= count
  proved require minimum.is_finite(), maximum.is_finite(), minimum <= maximum

  claim in_order(result) and result.size == percents.size
  claim identical(result[0], Marker { height: minimum, rank: 1 })
  claim identical(result[result.size - 1], Marker { height: maximum, rank: count })
  claim has_no_evidence(result)

  var markers = List<Marker>()
  markers.reserve(percents.size)
  markers.push(Marker { height: minimum, rank: 1 })

  top = percents.size - 1
  for at in 1..top {
    // Each marker leaves a rank free for each one above it.
    invariant markers.size == at and markers[at - 1].rank + (top - at) < count

    below = markers[at - 1]
    ideal = ideal_rank(percents[at], count).round()
    rank = ideal.to_int_clamped(below.rank + 1, count - (top - at))
    height = lowest_where(below.height, maximum, height => count_at(height) >= rank)
    markers.push(Marker { height, rank })
  }

  markers.push(Marker { height: maximum, rank: count })
  markers
}

// The lowest float from `from` to `to` that's high enough, where `to` is known to be. This halves
// the number of floats that are left, and not the distance, so it lands on a reading exactly.
fn lowest_where(from: F64, to: F64, is_high_enough: fn(F64) -> Bool) -> F64 {
  proved require from <= to

  claim from <= result <= to

  if is_high_enough(from) { return from }

  // Adding 0 turns -0 into 0, so that the two count as one float.
  var low = from + 0.0, high = to
  for _ in 0..64 {
    invariant from <= low <= high <= to

    bits = low.ordered_bits()
    middle = F64.from_ordered_bits(bits +% (high.ordered_bits() -% bits) / 2) + 0.0
    if not (low < middle < high) { break }
    if is_high_enough(middle) { high = middle } else { low = middle }
  }

  high
}
