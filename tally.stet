// Counts the readings of a stream that has had just two values, or one.
//
// It's only for a merge. Markers wander between two values, and a merge's would move too slowly to
// come back before they set off a warning. With a tally, a merge puts them right on the values.

part of psquared

// A reading only counts as one of two values if it's within this share of the gap between them.
// Otherwise any readings that are all within a few roundings would be merged as two values.
const nearness_share = 0.01

// How many readings are at the minimum, if the rest are at the maximum. Some reading is always at
// the minimum, so a stored 0 can stand for no tally. (An optional would take a 40th number.) Saved
// trackers have the same number.
type Tally { stored: Size }

const no_tally = Tally { stored: 0 }

// This is none before the first reading, and once a third value has come.
fn Tally.at_minimum(self) -> Size? {
  if @stored > 0 { @stored } else { none }
}

// What the tally becomes with one more reading.
fn Tracker.tally_with(self, reading: F64) -> Tally {
  claim result.stored <= @readings.size + 1

  own = @ends() else return Tally { stored: 1 }

  // Values that differ stay different, so nearly every stream gets no further than this.
  if @tally.at_minimum() is none and differ(own.low, own.high) { return no_tally }

  whole = Ends { low: min(own.low, reading), high: max(own.high, reading) }
  var at_minimum = @count_at_low_end(whole) else return no_tally
  if is_at(whole.low, reading, whole) {
    at_minimum += 1
  } else if not is_at(whole.high, reading, whole) {
    return no_tally
  }

  Tally { stored: at_minimum }
}

// The tally of all the parts' readings, whose ends are `whole`.
fn merged_tally(parts: [Tracker], whole: Ends) -> Tally {
  proved require all_readings(parts).size <= most_merged

  claim result.stored <= all_readings(parts).size

  var total = 0
  for at, part in parts {
    invariant 0 <= total <= all_readings(parts[..at]).size

    total += part.count_at_low_end(whole) else return no_tally
  }

  Tally { stored: total }
}

// The tally of an exact tracker, whose markers are its readings.
fn exact_tally(markers: [Marker]) -> Tally {
  proved require markers.size > 0

  claim result.stored <= markers.size

  whole = ends_of(markers)
  for marker in markers {
    if not (is_at(whole.low, marker.height, whole) or is_at(whole.high, marker.height, whole)) {
      return no_tally
    }
  }

  Tally { stored: markers.count(marker => is_at(whole.low, marker.height, whole)) }
}

// How many of a tracker's readings are at the low end of a larger stream that includes them. It's
// none if any of them is a third value there.
fn Tracker.count_at_low_end(self, whole: Ends) -> Size? {
  claim if result is some(count) { count <= @readings.size }

  own = @ends() else return 0
  if is_at(whole.low, own.high, whole) { return @count() }
  if is_at(whole.high, own.low, whole) { return 0 }

  has_same_ends = is_at(whole.low, own.low, whole) and is_at(whole.high, own.high, whole)
  if has_same_ends { @tally.at_minimum() } else { none }
}

// Whether a reading counts as one of a stream's ends. A rounding doesn't make a third value, or it
// would set off a warning after a merge.
fn is_at(end: F64, reading: F64, whole: Ends) -> Bool {
  not differ(reading, end) and (reading - end).abs() <= nearness_share * (whole.high - whole.low)
}
