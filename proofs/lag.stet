// Shows that the tolerance sees past a spike.

part of lag

// Whatever came before, ten readings of one level, any number of a spike and ten of another level
// leave the tolerance no wider than a twentieth of the shift. A spike that's within a rounding of a
// level is that level, so the shift may be measured to the spike.
pub proof fn no_spike_hides_a_shift(
  start: Tolerance,
  from: F64,
  spike: F64,
  repeats: Size,
  to: F64,
) {
  require from.is_finite(), spike.is_finite(), to.is_finite()
  require differ(to, from), differ(spike, from) or differ(to, spike)

  spec shifted = held(held(held(start, from, 10), spike, repeats), to, 10)
  claim shifted.width <= (to - from).abs() * 0.05
    or (not differ(spike, from) and shifted.width <= (to - spike).abs() * 0.05)
    or (not differ(to, spike) and shifted.width <= (spike - from).abs() * 0.05)

  flat = held(start, from, 10)
  spiked = held(flat, spike, repeats)
  reaches_level(start, from, 10)
  reaches_level(spiked, to, 10)

  // The old level outlasts the spike, and narrows the tolerance at the new one.
  if repeats == 0 {
    narrows_at_level(spiked, from, to, to, 10)
  } else if not differ(spike, from) {
    follows_level(flat, spike, repeats)
    narrows_at_level(spiked, spike, to, to, 10)
  } else if not differ(to, spike) {
    remembers_level(flat, from, spike, repeats)
    narrows_at_level(flat, from, spike, spike, repeats)
    narrows_at_level(spiked, from, to, spike, 10)
  } else {
    remembers_level(flat, from, spike, repeats)
    narrows_at_level(spiked, from, to, to, 10)
  }
}

spec fn held(start: Tolerance, value: F64, count: Int) -> Tolerance {
  require value.is_finite()

  if count <= 0 { start } else { held(start, value, count - 1).after(value) }
}

// The shift from `from` has narrowed the tolerance, or will once the new level is flat. That level
// reads as `to` or as `alike`.
spec fn Tolerance.sees_shift(self, from: F64, to: F64, alike: F64) -> Bool {
  if @level == to or @level == alike {
    @run == flat_run
      and (@width <= (to - from).abs() * 0.05 or @width <= (alike - from).abs() * 0.05)
  } else {
    @level == from or (@earlier_level == from and differ(to, @level))
  }
}

proof fn reaches_level(start: Tolerance, value: F64, count: Size) {
  require value.is_finite(), count >= 1

  claim held(start, value, count).latest == value
  claim held(start, value, count).run >= min(count, flat_run)

  if count > 1 { reaches_level(start, value, count - 1) }
}

proof fn follows_level(start: Tolerance, value: F64, count: Size) {
  require value.is_finite(), count >= 1, start.run == flat_run, not differ(value, start.latest)

  claim held(start, value, count).run == flat_run and held(start, value, count).level == value

  if count > 1 { follows_level(start, value, count - 1) }
}

proof fn remembers_level(start: Tolerance, from: F64, spike: F64, count: Size) {
  require spike.is_finite(), start.level == from, differ(spike, from)

  spec after = held(start, spike, count)
  claim after.level == from or (after.level == spike and after.earlier_level == from)

  if count > 0 { remembers_level(start, from, spike, count - 1) }
}

proof fn narrows_at_level(start: Tolerance, from: F64, to: F64, alike: F64, count: Size) {
  require from.is_finite(), to.is_finite(), alike.is_finite()
  require differ(to, from), not differ(to, alike), start.sees_shift(from, to, alike)

  claim held(start, to, count).sees_shift(from, to, alike)

  if count > 0 { narrows_at_level(start, from, to, alike, count - 1) }
}
