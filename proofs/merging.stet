// A lemma about the readings of a merge's parts.

part of psquared

// A part has no more readings than the whole, and has all of them if it has as many.
spec fn is_share_of(some_readings: [F64], readings: [F64]) -> Bool {
  some_readings.size < readings.size or identical(some_readings, readings)
}

proof fn part_is_share(parts: [Tracker], at: Int) {
  require 0 <= at < parts.size

  claim is_share_of(parts[at].readings, all_readings(parts))
}
