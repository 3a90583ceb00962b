// The smallest and the largest of some readings.
pub data Ends { low: F64, high: F64 }
