// A change from one unit to another.

pub data Conversion { factor: F64, offset: F64 }

// The product is rounded before the sum, as it is when a caller converts a reading. With `mul_add`,
// a level that's converted here could differ from the same level converted there.
pub fn Conversion.apply(self, reading: F64) -> F64 { reading * @factor + @offset }

// Rounding can make two readings equal, but only a negative factor swaps them.
pub proof fn keeps_between(conversion: Conversion, low: F64, reading: F64, high: F64) {
  require low <= reading <= high
  require conversion.apply(low).is_finite(), conversion.apply(high).is_finite()

  claim conversion.apply(reading).is_finite()
  claim if conversion.factor < 0.0 {
    conversion.apply(high) <= conversion.apply(reading) <= conversion.apply(low)
  } else {
    conversion.apply(low) <= conversion.apply(reading) <= conversion.apply(high)
  }

  factor = conversion.factor
  prove factor.is_finite() and conversion.offset.is_finite()
  prove low.is_finite() and high.is_finite()
  if factor < 0.0 {
    prove high * factor <= reading * factor <= low * factor
  } else {
    prove low * factor <= reading * factor <= high * factor
  }
}
