// How far from a marker a reading has to land to count as evidence that it lags. Where readings
// repeat, as whole numbers do, a marker closes in on a value without ever reaching it. With no
// tolerance, every reading of that value would count against the marker, and a steady stream would
// warn.
//
// The tolerance moves at two times. A change in the readings sets it to a twentieth of that change,
// though it only widens slowly (`width_after_change`). A flat level has no changes, so reaching one
// corrects it once (`width_at_level`).

part glides, proofs/tolerance

import ./ends { Ends }
import ./rounding { differ, rounding }
import ./units { Conversion }

// The widest that the tolerance can be, as a share of the latest change in the readings, or of a
// shift between flat levels.
const tolerance_share = 0.05

// The most that one change in the readings can multiply the tolerance by.
const tolerance_growth = 1.5

// A value is a flat level once it has come this many times in a row. With fewer, brief spikes of
// nearly the same height would look like a small shift, and a steady stream would warn.
const flat_run = 10

// Readings glided to a flat level if a jump would have left the tolerance this many times as wide.
const glide_narrowing = 2.0

pub type Tolerance {
  // It's 0 until the readings first change.
  pub readonly width: F64,
  pub readonly latest: F64,
  // How many times in a row the latest reading has come, up to `flat_run`.
  run: Size,
  // The last two flat levels. A spike that's held long enough is one too, so it takes two to see
  // past it. A level follows its readings as they creep by roundings, or those would add up to a
  // tiny shift.
  level: F64,
  earlier_level: F64,
}
  claim @width >= 0.0
  claim @latest.is_finite() and @level.is_finite() and @earlier_level.is_finite()
  claim 1 <= @run <= flat_run
  claim if @run == flat_run { @level == @latest }

// The first reading counts as a flat level, since the stream may have been there for a long time.
pub fn Tolerance.new(first: F64) -> Tolerance {
  proved require first.is_finite()

  Tolerance { width: 0.0, latest: first, run: 1, level: first, earlier_level: first }
}

// What to save. Saved trackers depend on this order.
pub fn Tolerance.fields(self) -> (F64, F64, Size, F64, F64) {
  (@width, @latest, @run, @level, @earlier_level)
}

// The tolerance that has these fields, or none if they break its rules.
pub fn Tolerance.of(fields: (F64, F64, Size, F64, F64)) -> Tolerance? {
  (width, latest, run, level, earlier_level) = fields
  if not (latest.is_finite() and level.is_finite() and earlier_level.is_finite()) { return none }
  if not (width >= 0.0 and 1 <= run <= flat_run) { return none }
  if run == flat_run and level != latest { return none }
  Tolerance { width, latest, run, level, earlier_level }
}

// Takes in a later reading. `spread` is only asked for on reaching a flat level.
pub fn Tolerance.after(self, reading: F64, spread: fn() -> Spread) -> Tolerance {
  proved require reading.is_finite()

  run = if differ(reading, @latest) { 1 } else { min(@run + 1, flat_run) }
  if run < flat_run {
    return Tolerance {
      ..self,
      width: width_after_change(@width, @latest, reading),
      latest: reading,
      run,
    }
  }

  Tolerance {
    width: if @run < flat_run { @width_at_level(@arrival_at(reading, spread())) } else { @width },
    latest: reading,
    run,
    level: reading,
    earlier_level: if differ(reading, @level) { @level } else { @earlier_level },
  }
}

// The tolerance follows the smaller changes from one reading to the next. A mean wouldn't do, since
// an outlier would widen it enough to hide a drift, and a long run of one value would shrink it to
// nothing.
fn width_after_change(width: F64, previous: F64, reading: F64) -> F64 {
  if not differ(reading, previous) { return width }

  widest = width_of_change(previous, reading)
  if width == 0.0 { widest } else { min(widest, width * tolerance_growth) }
}

// The width once the readings have reached a flat level. It narrows, widens or stays as it is.
fn Tolerance.width_at_level(self, arrival: Arrival) -> F64 {
  proved require arrival.level.is_finite()

  claim result >= 0.0
  claim if differ(arrival.level, @level) {
    every old_level in [@level, @earlier_level] {
      if arrival.has_left(old_level) { result <= (arrival.level - old_level).abs() * 0.05 }
    }
  }

  widest = min(arrival.widest_since(@level), arrival.widest_since(@earlier_level))

  // It narrows if it would hide the shift to a new level, as it does after a spike.
  if differ(arrival.level, @level) and @width > widest { return widest }

  // It widens if a glide has left it so narrow that the markers would never come that close.
  jumped = min(arrival.width_if_jumped(), widest)
  if jumped > glide_narrowing * @width { return jumped }

  @width
}

// The widest that still shows the shift from an old level. With no shift, there's no limit.
fn Arrival.widest_since(self, old_level: F64) -> F64 {
  if @has_left(old_level) { widest_for_shift(old_level, @level) } else { F64.infinity() }
}

// The tolerance in other units, or none if a reading that it remembers would overflow. The width is
// a distance, so it takes no offset.
pub fn Tolerance.converted(self, conversion: Conversion) -> Tolerance? {
  width = @width * conversion.factor.abs()
  latest = conversion.apply(@latest)
  Tolerance.of((width, latest, @run, conversion.apply(@level), conversion.apply(@earlier_level)))
}

// Refits a converted tolerance whose stream now has just these values, which may be equal. Its
// width may have come from a change that has been rounded away, and be so narrow that the stream
// would warn. Then either value may have become a flat level too, so both count as one.
pub fn Tolerance.for_two_values(self, one: F64, other: F64) -> Tolerance {
  proved require one.is_finite(), other.is_finite()

  claim result.latest == @latest

  if not differ(one, other) { return Tolerance { ..self, width: 0.0 } }

  // This is the narrowest that `after` leaves it. A width that's nearly as wide is kept.
  width = min(width_of_change(one, other), widest_for_shift(other, one))
  if @width * tolerance_growth >= width { return self }
  earlier_level = if @latest == one { other } else { one }
  Tolerance { ..self, width, level: @latest, earlier_level }
}

// The tolerance for a merge of streams. What they agree on is kept. Otherwise no stream's past is
// the past of them all, so it takes the reading that they remember nearest to the median. That's
// the level that a shift would leave p50 at. The median itself won't do, since it may be just off a
// value that repeats, and that would look like a tiny change.
pub fn Tolerance.merged(parts: [Tolerance], ends: Ends, median: F64) -> Tolerance {
  proved require parts.size > 0, ends.low.is_finite(), ends.high.is_finite()

  remembered = parts.flat_map(part => [part.latest, part.level, part.earlier_level])
  nearest = remembered.min_by(reading => ((reading - median).abs(), reading)) else never
  latest = agreed(parts.map(part => part.latest)) else nearest
  level = agreed(parts.map(part => part.level)) else nearest
  earlier_level = agreed(parts.map(part => part.earlier_level)) else nearest
  run = agreed(parts.map(part => (part.run, part.latest)))?.0 else 1

  // A width of 0 only says that a stream hasn't changed yet. The streams may still differ.
  var width = width_of_jump(ends.low, ends.high)
  for part in parts {
    if part.width > 0.0 { width = min(width, part.width) }
  }

  Tolerance { width, latest, run, level, earlier_level }
}

fn agreed<T: Equal + Copy>(values: [T]) -> T? {
  first = try values.first()
  if values.all(value => value == first) { first } else { none }
}

// A twentieth of a distance is worked out in two ways, which round differently. This one is for use
// as a width, which has to be finite. So each end is scaled first, since their plain difference
// could overflow.
fn width_of_change(from: F64, to: F64) -> F64 {
  (to * tolerance_share - from * tolerance_share).abs()
}

// This one is for use as a limit, where an overflow does no harm. It subtracts first, since scaling
// two of the smallest floats can round them as far apart as they were, which would hide the shift.
fn widest_for_shift(from: F64, to: F64) -> F64 { (to - from).abs() * tolerance_share }

// The width of a stream whose only change is this one. It's 0 if that's just a rounding.
fn width_of_jump(from: F64, to: F64) -> F64 {
  if differ(to, from) { width_of_change(from, to) } else { 0.0 }
}

// A reading's own size, on the scale of a width, so that the two can be compared.
fn width_of_size(reading: F64) -> F64 { reading.abs() * tolerance_share }
