// Merges trackers into one of all their readings.

part of psquared

// The most readings that a merge takes.
const most_merged = 1_000_000_000_000_000

pub data TooManyReadings {}

TooManyReadings is Shown {
  fn text(self) -> Text { "the trackers have more than 10^15 readings in all" }
}

// Makes a tracker of all the readings of `parts`, with no warning. It shares `layout`, which each
// part's has to match. Merge all the parts in one call, since each merge adds its own error.
pub fn Tracker.merge(take layout: Layout, parts: [Tracker]) -> Tracker
    fails LayoutMismatch | TooManyReadings {
  spec readings = all_readings(parts)
  spec all_match = every part in parts {
    (old layout).inner_percents() == part.layout.inner_percents()
  }

  claim succeeds == (all_match and readings.size <= 1_000_000_000_000_000)
  claim if not all_match { fails LayoutMismatch }

  // With the type's claims, this makes the count, the minimum and the maximum exact.
  claim if succeeds {
    identical(result.readings, readings) and identical(result.layout, old layout)
  }

  claim if succeeds { has_no_evidence(result.markers) and result.warning() is none }

  for part in parts {
    if not layout.matches(part.layout.inner_percents()) { fail LayoutMismatch {} }
  }

  count = total_count(parts)
  if count == 0 { return Tracker.new(layout) }

  prove every at in 0..parts.size { is_share_of(parts[at].readings, readings) } by {
    part_is_share(parts, at)
  }

  whole = merged_ends(parts)
  markers = if count <= layout.marker_count() {
    sorted_readings(parts, layout.marker_count())
  } else if parts.first_where(part => part.count() == count) is some(only) {
    only.markers.map(marker => Marker { ..marker, lag: Lag.new() })
  } else {
    place_markers(pool_of(parts), layout.marker_percents(), count, whole)
  }

  tolerances = parts.filter_map(part => if part.count() > 0 { part.tolerance } else { none })
  median = height_at(markers, ideal_rank(50.0, count))
  tolerance = Tolerance.merged(tolerances, whole, median)
  tally = merged_tally(parts, whole)
  Tracker { layout, markers, tolerance, tally, readings: proof_only(all_readings(parts)) }
}

fn total_count(parts: [Tracker]) -> Size fails TooManyReadings {
  claim succeeds == (all_readings(parts).size <= most_merged)
  claim if succeeds { result == all_readings(parts).size }

  var count = 0
  for at, part in parts {
    invariant count == all_readings(parts[..at]).size and count <= most_merged

    count += part.count()
    if count > most_merged { fail TooManyReadings {} }
  }

  count
}

// The smallest and the largest of the parts' readings.
fn merged_ends(parts: [Tracker]) -> Ends {
  proved require all_readings(parts).size > 0

  claim is_smallest(result.low, all_readings(parts))
    and is_largest(result.high, all_readings(parts))
  claim result.low.is_finite() and result.high.is_finite() and result.low <= result.high

  var minimum = F64.infinity(), maximum = -F64.infinity()
  for at, part in parts {
    invariant if all_readings(parts[..at]).size == 0 {
      minimum == F64.infinity() and maximum == -F64.infinity()
    } else {
      is_smallest(minimum, all_readings(parts[..at]))
        and is_largest(maximum, all_readings(parts[..at]))
        and minimum.is_finite()
        and maximum.is_finite()
        and minimum <= maximum
    }

    if part.minimum() is some(lowest) and lowest < minimum { minimum = lowest }
    if part.maximum() is some(highest) and highest > maximum { maximum = highest }
  }

  Ends { low: minimum, high: maximum }
}

fn pool_of(parts: [Tracker]) -> Pool {
  proved require all_readings(parts).size <= most_merged

  var curves = List<Curve>()
  curves.reserve(parts.size)
  for at, part in parts {
    invariant pooled_count(curves) == all_readings(parts[..at]).size

    curves.push(part.curve())
  }

  Pool.new(curves)
}

// An exact part's markers know better than its tally, which takes a rounding for the same value.
fn Tracker.curve(self) -> Curve {
  claim result.count() == @readings.size

  if @tally.at_minimum() is some(at_minimum) and not @is_exact() {
    Curve.of_two_values(@markers, at_minimum)
  } else {
    Curve.through(@markers)
  }
}

// A marker for each reading of some exact parts, in a list that has room for a full row.
fn sorted_readings(parts: [Tracker], room: Size) -> List<Marker> {
  proved require every part in parts { part.readings.size <= part.layout.marker_count() }

  claim in_order(result) and has_every_rank(result)
  claim is_permutation(heights(result), all_readings(parts))
  claim has_no_evidence(result)

  var markers = List<Marker>()
  markers.reserve(room)
  for done, part in parts {
    for at, marker in part.markers {
      invariant is_permutation(
        heights(markers),
        all_readings(parts[..done]) + heights(part.markers)[..at],
      )

      insert(edit markers, marker.height)
    }
  }

  markers
}

spec fn all_readings(parts: [Tracker]) -> [F64] { parts.flat_map(part => part.readings) }
