// Places one row of markers for the readings of several rows.
//
// Heights can't be averaged, but counts can be added. So each row's curve says how many of its
// readings lie at or below a height, and a new marker goes at the height where the total reaches
// its rank. The counts are whole numbers, so the order in which they're added makes no difference.

import ./curve { Curve }
import ./ends { Ends }
import ./markers { Marker, has_no_evidence, ideal_rank, in_order }

// The curves of all the streams that are being merged.
pub type Pool { curves: List<Curve> }
  claim pooled_count(@curves) <= 1 << 56

pub fn Pool.new(take curves: List<Curve>) -> Pool {
  proved require pooled_count(curves) <= 1 << 56

  Pool { curves }
}

// About how many of all the streams' readings are at or below a height.
fn Pool.count_up_to(self, height: F64) -> Size {
  claim result <= pooled_count(@curves)

  var total: Size = 0
  for at, curve in @curves {
    invariant total <= pooled_count(@curves[..at])

    total += curve.count_up_to(height)
  }

  total
}

pub spec fn pooled_count(curves: [Curve]) -> Int { curves.sum(curve => curve.count()) }

// A marker for each percentile of a pool's `count` readings, as near its ideal rank as its
// neighbors allow.
pub fn place_markers(pool: Pool, percents: [F64], count: Size, ends: Ends) -> List<Marker> {
  proved require 2 <= percents.size <= count
  proved require ends.low.is_finite(), ends.high.is_finite(), ends.low <= ends.high

  claim in_order(result) and result.size == percents.size
  claim identical(result[0], Marker { height: ends.low, rank: 1 })
  claim identical(result[result.size - 1], Marker { height: ends.high, rank: count })
  claim has_no_evidence(result)

  var markers = List<Marker>()
  markers.reserve(percents.size)
  markers.push(Marker { height: ends.low, rank: 1 })

  top = percents.size - 1
  for at in 1..top {
    // Each marker leaves a rank free for each one above it.
    invariant markers.size == at and markers[at - 1].rank + (top - at) < count

    below = markers[at - 1]
    ideal = ideal_rank(percents[at], count).round()
    rank = ideal.to_int_clamped(below.rank + 1, count - (top - at))
    height = lowest_where(below.height, ends.high, height => pool.count_up_to(height) >= rank)
    markers.push(Marker { height, rank })
  }

  markers.push(Marker { height: ends.high, rank: count })
  markers
}

// The lowest float from `from` to `to` that's high enough, where `to` is known to be. This halves
// the number of floats that are left, and not the distance, so it lands on a reading exactly.
fn lowest_where(from: F64, to: F64, is_high_enough: fn(F64) -> Bool) -> F64 {
  proved require from <= to

  claim from <= result <= to

  if is_high_enough(from) { return from }

  // Adding 0 turns -0 into 0, so that the two count as one float.
  var low = from + 0.0, high = to
  for _ in 0..64 {
    invariant from <= low <= high <= to

    bits = low.ordered_bits()
    middle = F64.from_ordered_bits(bits +% (high.ordered_bits() -% bits) / 2) + 0.0
    if not (low < middle < high) { break }
    if is_high_enough(middle) { high = middle } else { low = middle }
  }

  high
}
