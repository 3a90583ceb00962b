// Shows that the tolerance sees past a spike.

part of lag

// Whatever came before, ten readings of one level, any number of a spike and ten of another level
// leave the tolerance no wider than a twentieth of the shift.
pub proof fn no_spike_hides_a_shift(
  start: Tolerance,
  from: F64,
  spike: F64,
  repeats: Size,
  to: F64,
) {
  require from.is_finite(), spike.is_finite(), to.is_finite(), from != to

  spec shifted = held(held(held(start, from, 10), spike, repeats), to, 10)
  claim shifted.width <= (to - from).abs() * 0.05

  flat = held(start, from, 10)

  // The old level is reached, outlasts the spike, and narrows the tolerance at the new one.
  reaches_level(start, from, 10)
  remembers_level(flat, from, spike, repeats, to)
  reaches_level(held(flat, spike, repeats), to, 10)
  narrows_at_level(held(flat, spike, repeats), from, to, 10)
}

spec fn held(start: Tolerance, value: F64, count: Int) -> Tolerance {
  require value.is_finite()

  if count <= 0 { start } else { held(start, value, count - 1).after(value) }
}

// The shift from `from` to `to` has narrowed the tolerance, or will once `to` is a flat level.
spec fn Tolerance.sees_shift(self, from: F64, to: F64) -> Bool {
  if @level == to {
    @latest == to and @width <= (to - from).abs() * 0.05
  } else {
    @level == from or @earlier_level == from
  }
}

proof fn reaches_level(start: Tolerance, value: F64, count: Size) {
  require value.is_finite(), count >= 1

  claim held(start, value, count).latest == value
  claim held(start, value, count).run >= min(count, flat_run)

  if count > 1 { reaches_level(start, value, count - 1) }
}

proof fn remembers_level(start: Tolerance, from: F64, spike: F64, count: Size, to: F64) {
  require spike.is_finite(), to.is_finite(), start.level == from, from != to

  spec after = held(start, spike, count)
  claim after.level == from or after.level == spike
  claim after.sees_shift(from, to)

  if count > 0 { remembers_level(start, from, spike, count - 1, to) }
}

proof fn narrows_at_level(start: Tolerance, from: F64, to: F64, count: Size) {
  require to.is_finite(), from != to, start.sees_shift(from, to)

  claim held(start, to, count).sees_shift(from, to)

  if count > 0 { narrows_at_level(start, from, to, count - 1) }
}
