// Counts how many readings are the lower value of a stream that has just two.

import ./rounding { differ }

// The smallest and the largest of some readings.
pub data Ends { low: F64, high: F64 }

// How many of `count` readings are at the low end of a whole stream, or none if any of them is a
// third value. `own_tally` is how many are at their own low end, or 0 if they have a third value.
pub fn Ends.tally(self, own: Ends, count: Size, own_tally: Size) -> Size? {
  claim if result is some(tally) { tally <= max(count, own_tally) }

  if @is_at(@low, own.high) { return count }
  if @is_at(@high, own.low) { return 0 }
  if own_tally > 0 and @is_at(@low, own.low) and @is_at(@high, own.high) { own_tally } else { none }
}

// Whether a reading counts as one of the ends. A rounding doesn't make a third value, or it would
// set off a warning after a merge. But readings that are all within a few roundings of each other
// mustn't be merged as two values.
pub fn Ends.is_at(self, end: F64, reading: F64) -> Bool {
  not differ(reading, end) and (reading - end).abs() <= 0.01 * (@high - @low)
}
