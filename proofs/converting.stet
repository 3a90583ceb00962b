// Lemmas about converted readings.

part of psquared

// What a tracker claims of its readings and markers carries over to the converted ones.
proof fn readings_convert(tracker: Tracker, conversion: Conversion) {
  require tracker.markers.size > 0

  spec ends = ends_of(tracker.markers)
  spec first = conversion.apply(ends.low)
  spec last = conversion.apply(ends.high)

  require first.is_finite(), last.is_finite()

  spec converted = tracker.readings.map(reading => conversion.apply(reading))
  claim if conversion.factor < 0.0 {
    last <= first and is_smallest(last, converted) and is_largest(first, converted)
  } else {
    first <= last and is_smallest(first, converted) and is_largest(last, converted)
  }

  claim if tracker.is_exact() {
    is_permutation(heights(tracker.markers).map(it => conversion.apply(it)), converted)
  }

  ends_stay_ends(tracker.readings, ends.low, ends.high, conversion)
}

// The ends are still the ends, though a negative factor swaps them.
proof fn ends_stay_ends(readings: [F64], minimum: F64, maximum: F64, conversion: Conversion) {
  require is_smallest(minimum, readings), is_largest(maximum, readings)
  require conversion.apply(minimum).is_finite(), conversion.apply(maximum).is_finite()

  spec converted = readings.map(reading => conversion.apply(reading))
  spec swaps = conversion.factor < 0.0
  claim is_smallest(conversion.apply(if swaps { maximum } else { minimum }), converted)
  claim is_largest(conversion.apply(if swaps { minimum } else { maximum }), converted)

  first = conversion.apply(minimum)
  last = conversion.apply(maximum)

  // The converted minimum is among the converted readings.
  count_of_identical(converted, first)

  // So is the converted maximum.
  count_of_identical(converted, last)

  prove every at, value in converted {
    if swaps { last <= value <= first } else { first <= value <= last }
  } by {
    keeps_between(conversion, minimum, readings[at], maximum)
  }
}
