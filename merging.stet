// Merges trackers into one of all their readings.

part of psquared

// The most readings that a merge takes.
const most_merged = 1_000_000_000_000_000

pub data TooManyReadings {}

TooManyReadings is Shown {
  fn text(self) -> Text { "the trackers have more than 10^15 readings in all" }
}

// Makes a tracker of all the readings of `parts`, with no warning. It shares `layout`, which each
// part's has to match. Merge all the parts in one call, since each merge adds its own error.
pub fn Tracker.merge(take layout: Layout, parts: [Tracker]) -> Tracker
    fails LayoutMismatch | TooManyReadings {
  for part in parts {
    if not layout.matches(part.layout.inner_percents()) { fail LayoutMismatch {} }
  }

  count = total_count(parts)
  if count == 0 { return Tracker.new(layout) }

  (minimum, maximum) = ends(parts)
  markers = if count <= layout.marker_count() {
    sorted_readings(parts, layout.marker_count())
  } else if parts.first_where(part => part.count() == count) is some(only) {
    only.markers.map(marker => Marker { ..marker, lag: Lag.new() })
  } else {
    place_markers(layout.marker_percents(), count, minimum, maximum, height => {
      parts.sum(part => part.readings_up_to(height))
    })
  }

  tolerances = parts.filter_map(part => if part.count() > 0 { part.tolerance } else { none })
  median = height_at(markers, ideal_rank(50.0, count))
  tolerance = Tolerance.merged(tolerances, minimum, median, maximum)
  at_minimum = merged_tally(parts, minimum, maximum)
  Tracker { layout, markers, tolerance, at_minimum, readings: proof_only(all_readings(parts)) }
}

fn total_count(parts: [Tracker]) -> Size fails TooManyReadings {
  var count = 0
  for part in parts {
    count += part.count()
    if count > most_merged { fail TooManyReadings {} }
  }

  count
}

// The smallest and the largest of the parts' readings.
fn ends(parts: [Tracker]) -> (F64, F64) {
  var minimum = F64.infinity(), maximum = -F64.infinity()
  for part in parts {
    if part.minimum() is some(lowest) and lowest < minimum { minimum = lowest }
    if part.maximum() is some(highest) and highest > maximum { maximum = highest }
  }

  (minimum, maximum)
}

// About how many readings are at or below a height. It's exact if the tracker is, or if it has had
// just two values.
fn Tracker.readings_up_to(self, height: F64) -> Size {
  claim result <= @readings.size

  if @at_minimum > 0 and @markers is [lowest, .., highest] {
    if lowest.height <= height < highest.height { return @at_minimum }
  }

  count_up_to(@markers, height)
}

// How many of the parts' readings equal the minimum, or 0 if they have more than two values.
fn merged_tally(parts: [Tracker], minimum: F64, maximum: F64) -> Size {
  for part in parts {
    for end in [part.minimum(), part.maximum()] {
      if end is some(value) and (part.at_minimum == 0 or minimum < value < maximum) { return 0 }
    }
  }

  parts.sum(part => part.readings_up_to(minimum))
}

// A marker for each reading of some exact parts, in a list that has room for a full row.
fn sorted_readings(parts: [Tracker], room: Size) -> List<Marker> {
  var markers = List<Marker>()
  markers.reserve(room)
  for part in parts {
    for marker in part.markers { insert(edit markers, marker.height) }
  }

  markers
}

spec fn all_readings(parts: [Tracker]) -> [F64] { parts.flat_map(part => part.readings) }
