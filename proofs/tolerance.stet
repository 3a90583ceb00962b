// Shows that the tolerance sees past a spike.

part of tolerance

// Whatever came before, ten readings of one level, any number of a spike and ten of another level
// leave the tolerance no wider than a twentieth of the shift. A spike that's within a rounding of
// the old level is that level. Each of the three stretches asks for a spread once at most, and may
// get any.
pub proof fn no_spike_hides_a_shift(
  start: Tolerance,
  from: F64,
  spike: F64,
  repeats: Size,
  to: F64,
  spreads: (Spread, Spread, Spread),
) {
  require from.is_finite(), spike.is_finite(), to.is_finite()
  require differ(to, from), spike == to or differ(to, spike)

  spec flat = held(start, from, 10, spreads.0)
  spec spiked = held(flat, spike, repeats, spreads.1)
  spec old_level = if repeats > 0 and not differ(spike, from) { spike } else { from }

  require spreads.2.shows_shift(old_level, to), spike != to or spreads.1.shows_shift(from, spike)

  claim held(spiked, to, 10, spreads.2).width <= (to - old_level).abs() * 0.05

  // The old level is reached, outlasts the spike, and narrows the tolerance at the new one.
  reaches_level(start, from, 10, spreads.0)
  if spike == to {
    narrows_at_level(flat, from, spike, repeats, spreads.1)
    prove (to - from).abs() * 0.05 == (spike - from).abs() * 0.05
    prove spiked.sees_shift(old_level, to)
  } else if differ(spike, from) {
    remembers_level(flat, from, spike, repeats, spreads.1)
    prove from != to
    prove spiked.level == from or spiked.level == spike
    prove spiked.level != to
    prove spiked.sees_shift(old_level, to)
  } else if repeats > 0 {
    follows_level(flat, spike, repeats, spreads.1)
    prove spiked.sees_shift(old_level, to)
  }

  reaches_level(spiked, to, 10, spreads.2)
  narrows_at_level(spiked, old_level, to, 10, spreads.2)
}

spec fn held(start: Tolerance, value: F64, count: Int, spread: Spread) -> Tolerance {
  require value.is_finite()

  if count <= 0 {
    start
  } else {
    held(start, value, count - 1, spread).after(value, () => spread)
  }
}

// A faint step toward the median is taken for the end of a glide.
spec fn Spread.shows_shift(self, from: F64, to: F64) -> Bool {
  not (@is_past(from, to) and @is_faint(width_of_change(from, to), to))
}

// The shift from `from` to `to` has narrowed the tolerance, or will once `to` is a flat level.
spec fn Tolerance.sees_shift(self, from: F64, to: F64) -> Bool {
  if @level == to {
    @run == flat_run and @width <= (to - from).abs() * 0.05
  } else {
    (@latest == to or differ(to, @latest))
      and (@level == from or (@earlier_level == from and differ(to, @level)))
  }
}

proof fn reaches_level(start: Tolerance, value: F64, count: Size, spread: Spread) {
  require value.is_finite(), count >= 1

  claim held(start, value, count, spread).latest == value
  claim held(start, value, count, spread).run >= min(count, flat_run)

  if count > 1 { reaches_level(start, value, count - 1, spread) }
}

proof fn follows_level(start: Tolerance, value: F64, count: Size, spread: Spread) {
  require value.is_finite(), count >= 1, start.run == flat_run, not differ(value, start.latest)

  spec after = held(start, value, count, spread)
  claim after.run == flat_run and after.level == value

  if count > 1 { follows_level(start, value, count - 1, spread) }
}

proof fn remembers_level(start: Tolerance, from: F64, spike: F64, count: Size, spread: Spread) {
  require spike.is_finite(), start.run == flat_run, start.level == from, differ(spike, from)

  spec after = held(start, spike, count, spread)
  claim count == 0 or after.latest == spike
  claim after.level == from
    or (after.level == spike and after.earlier_level == from and after.run == flat_run)

  if count > 0 {
    remembers_level(start, from, spike, count - 1, spread)
    before = held(start, spike, count - 1, spread)
    prove differ(spike, before.level) == (before.level == from)
    prove if count > 1 { not differ(spike, before.latest) }
  }
}

proof fn narrows_at_level(start: Tolerance, from: F64, to: F64, count: Size, spread: Spread) {
  require to.is_finite(), differ(to, from), start.sees_shift(from, to), spread.shows_shift(from, to)

  claim held(start, to, count, spread).sees_shift(from, to)

  if count > 0 {
    narrows_at_level(start, from, to, count - 1, spread)
    keeps_seeing_shift(held(start, to, count - 1, spread), from, to, spread)
  }
}

proof fn keeps_seeing_shift(before: Tolerance, from: F64, to: F64, spread: Spread) {
  require to.is_finite(), differ(to, from), before.sees_shift(from, to)
  require spread.shows_shift(from, to)

  claim before.after(to, () => spread).sees_shift(from, to)

  prove not differ(to, to)

  if before.level != to and before.run == flat_run - 1 and before.latest == to {
    prove differ(to, before.level)
    old_level = if before.level == from { before.level } else { before.earlier_level }
    prove (to - old_level).abs() * 0.05 == (to - from).abs() * 0.05
    prove width_of_change(old_level, to) == width_of_change(from, to)
    arrival = before.arrival_at(to, spread)
    prove arrival.has_left(old_level)
    prove before.width_at_level(arrival) <= (to - old_level).abs() * 0.05
  }
}
