// Lemmas about the straight lines that join the markers, and about converted heights.

part of markers

pub proof fn height_rises_with_rank(markers: [Marker], lower: F64, higher: F64) {
  require in_order(markers), markers.size > 0, F64(markers[0].rank) <= lower <= higher

  claim height_at(markers, lower) <= height_at(markers, higher)

  next = markers.find_where(marker => F64(marker.rank) > lower) else return
  below = markers[next - 1]
  above = markers[next]
  if higher < F64(above.rank) {
    prove markers.find_where(marker => F64(marker.rank) > higher) == next
    less = share_of_gap(lower, F64(below.rank), F64(above.rank))
    more = share_of_gap(higher, F64(below.rank), F64(above.rank))
    share_rises_with_rank(lower, higher, F64(below.rank), F64(above.rank))
    part_way_rises_with_share(below.height, above.height, less, more)
  } else {
    // The two ranks are on different lines, with a marker between them.
    prove height_at(markers, lower) <= above.height <= height_at(markers, higher)
  }
}

proof fn share_rises_with_rank(lower: F64, higher: F64, low: F64, high: F64) {
  require 0.0 <= low <= lower <= higher < high <= 1e19

  claim share_of_gap(lower, low, high) <= share_of_gap(higher, low, high)

  prove (lower - low) / (high - low) <= (higher - low) / (high - low)
}

proof fn part_way_rises_with_share(from: F64, to: F64, less: F64, more: F64) {
  require from.is_finite(), to.is_finite(), from <= to, 0.0 <= less <= more <= 1.0

  claim part_way(from, to, less) <= part_way(from, to, more)

  span = to - from
  if span.is_finite() {
    prove from + span * less <= from + span * more
  } else {
    // The span only overflows across zero, and there both terms rise with the share.
    prove from <= 0.0 <= to
    prove from * (1.0 - less) <= from * (1.0 - more)
    prove to * less <= to * more
    prove from * (1.0 - less) + to * less <= from * (1.0 - more) + to * less
    prove from * (1.0 - more) + to * less <= from * (1.0 - more) + to * more
  }
}

proof fn lines_join_readings(markers: [Marker], rank: F64, height: F64) {
  require markers.size <= 1 << 48, has_every_rank(markers), is_on_line(markers, rank, height)

  claim is_interpolated(markers, rank, height)

  prove every at in 1..markers.size {
    if F64(at) <= rank < F64(at + 1) {
      height == interpolated(markers[at - 1].height, markers[at].height, rank - F64(at))
    }
  } by {
    prove markers[at - 1].rank == at and markers[at].rank == at + 1
    share_of_one_rank(rank, at)
  }
}

proof fn share_of_one_rank(rank: F64, whole: Size) {
  require 1 <= whole <= 1 << 48, F64(whole) <= rank < F64(whole + 1)

  claim identical((rank - F64(whole)) / (F64(whole + 1) - F64(whole)), rank - F64(whole))

  prove (rank - F64(whole)) / 1.0 == rank - F64(whole)
}

// `interpolated` rounds just as the code does, so this holds it to the definition of a line.
pub proof fn interpolation_is_accurate(low: F64, high: F64, share: F64) {
  require -1e50 <= low <= high <= 1e50, 0.0 <= share <= 1.0

  spec mean = (1.0 - share) * low + share * high
  spec rounding = 1e-14 * (low.abs() + high.abs()) + 1e-30
  claim (interpolated(low, high, share) - mean).abs() <= rounding

  height = low + (high - low) * share
  prove (high - low).is_finite()
  prove low <= height
  prove (height - mean).abs() <= rounding
  if height > high {
    prove interpolated(low, high, share) == high
    prove (high - mean).abs() <= rounding
  } else {
    prove interpolated(low, high, share) == height
  }
}

// If the ends convert to finite heights, so do the rest, in the same order or else in reverse.
proof fn heights_keep_their_order(markers: [Marker], conversion: Conversion) {
  require in_order(markers), markers.size > 0
  require conversion.apply(markers[0].height).is_finite()
  require conversion.apply(markers[markers.size - 1].height).is_finite()

  claim every marker in markers { conversion.apply(marker.height).is_finite() } by {
    keeps_between(conversion, markers[0].height, marker.height, markers[markers.size - 1].height)
  }

  claim every high in 0..markers.size {
    every low in 0..high {
      first = conversion.apply(markers[low].height)
      last = conversion.apply(markers[high].height)
      if conversion.factor < 0.0 { last <= first } else { first <= last }
    }
  }
}
