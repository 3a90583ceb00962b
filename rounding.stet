// Tells a real difference between two numbers from one that rounding could have made.

// The most that's put down to rounding, as a share of the larger number's size.
pub const rounding = 1e-12

// For the warning, two numbers that don't differ are the same.
pub fn differ(one: F64, other: F64) -> Bool {
  // This runs for each reading, where `max` would be slower.
  gap = (one - other).abs()
  gap > rounding * one.abs() and gap > rounding * other.abs()
}

// Whether only what differs from a reading can be further from it than a tolerance. That's usual,
// and saves testing each marker.
pub fn covers_rounding(tolerance: F64, reading: F64) -> Bool {
  tolerance > 2.0 * rounding * reading.abs()
}
