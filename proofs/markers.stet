// Lemmas about the straight lines that join the markers.

part of markers

pub proof fn height_rises_with_rank(markers: [Marker], lower: F64, higher: F64) {
  require in_order(markers), markers.size > 0, F64(markers[0].rank) <= lower <= higher

  claim height_at(markers, lower) <= height_at(markers, higher)

  next = markers.find_where(marker => F64(marker.rank) > lower) else return
  below = markers[next - 1]
  above = markers[next]
  if higher < F64(above.rank) {
    prove markers.find_where(marker => F64(marker.rank) > higher) == next
    less = share_of_gap(lower, F64(below.rank), F64(above.rank))
    more = share_of_gap(higher, F64(below.rank), F64(above.rank))
    share_rises_with_rank(lower, higher, F64(below.rank), F64(above.rank))
    part_way_rises_with_share(below.height, above.height, less, more)
  } else {
    // The two ranks are on different lines, with a marker between them.
    prove height_at(markers, lower) <= above.height <= height_at(markers, higher)
  }
}

proof fn share_rises_with_rank(lower: F64, higher: F64, low: F64, high: F64) {
  require 0.0 <= low <= lower <= higher < high <= 1e19

  claim share_of_gap(lower, low, high) <= share_of_gap(higher, low, high)

  prove (lower - low) / (high - low) <= (higher - low) / (high - low)
}

proof fn part_way_rises_with_share(from: F64, to: F64, less: F64, more: F64) {
  require from.is_finite(), to.is_finite(), from <= to, 0.0 <= less <= more <= 1.0

  claim part_way(from, to, less) <= part_way(from, to, more)

  span = to - from
  if span.is_finite() {
    prove from + span * less <= from + span * more
  } else {
    // The span only overflows across zero, and there both terms rise with the share.
    prove from <= 0.0 <= to
    prove from * (1.0 - less) <= from * (1.0 - more)
    prove to * less <= to * more
    prove from * (1.0 - less) + to * less <= from * (1.0 - more) + to * less
    prove from * (1.0 - more) + to * less <= from * (1.0 - more) + to * more
  }
}
