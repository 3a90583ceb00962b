test differ {
  1e12, 1e12 - 1.0                  => false
  1e12, 1e12 - 1.001                => true
  -1e12 + 1.0, -1e12                => false
  0.0, -0.0                         => false
  0.0, F64.from_bits(1)             => true
  F64.max_value(), -F64.max_value() => true
}

type Floats = Int where -20_000 <= it <= 20_000

test "a tolerance that covers rounding reaches all that doesn't differ" (
  reading: F64,
  apart: Floats,
  width: Floats,
) {
  height = F64.from_bits(reading.bits() +% u64.wrap(apart))
  tolerance = (F64.from_bits(reading.bits() +% u64.wrap(width)) - reading).abs()
  if not (reading.is_finite() and height.is_finite()) { return }
  if covers_rounding(tolerance, reading) and not differ(reading, height) {
    expect (reading - height).abs() <= tolerance
  }
}
