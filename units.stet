// A change from one unit to another.

pub data Conversion { factor: F64, offset: F64 }

// The product is rounded before the sum, as it is when a caller converts a reading. With `mul_add`,
// a level that's converted here could differ from the same level converted there.
pub fn Conversion.apply(self, reading: F64) -> F64 { reading * @factor + @offset }
