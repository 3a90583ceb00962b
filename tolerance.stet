// How far from a marker a reading has to land to count as evidence that it lags. Where readings
// repeat, as whole numbers do, a marker closes in on a value without ever reaching it. With no
// tolerance, every reading of that value would count against the marker, and a steady stream would
// warn.

part proofs/tolerance

import ./rounding { differ, rounding }
import ./units { Conversion }

// The widest that the tolerance can be, as a share of the latest change in the readings, or of a
// shift between flat levels.
const tolerance_share = 0.05

// The most that one change in the readings can multiply the tolerance by.
const tolerance_growth = 1.5

// A value is a flat level once it has come this many times in a row. With fewer, brief spikes of
// nearly the same height would look like a small shift, and a steady stream would warn.
const flat_run = 10

// A glide has faded away once its changes are this share of the readings' size or spread. With much
// more, a noisy gauge's last change would too often be this small by chance.
const faint_share = 1e-8

// Readings glided to a flat level if a jump would have left the tolerance this many times as wide.
const glide_narrowing = 2.0

pub type Tolerance {
  // It's 0 until the readings first change.
  pub readonly width: F64,
  pub readonly latest: F64,
  // How many times in a row the latest reading has come, up to `flat_run`.
  run: Size,
  // The last two flat levels. A spike that's held long enough is one too, so it takes two to see
  // past it. A level follows its readings as they creep by roundings, or those would add up to a
  // tiny shift.
  level: F64,
  earlier_level: F64,
}
  claim @width >= 0.0
  claim @latest.is_finite() and @level.is_finite() and @earlier_level.is_finite()
  claim 1 <= @run <= flat_run
  claim if @run == flat_run { @level == @latest }

// The first reading counts as a flat level, since the stream may have been there for a long time.
pub fn Tolerance.new(first: F64) -> Tolerance {
  proved require first.is_finite()

  Tolerance { width: 0.0, latest: first, run: 1, level: first, earlier_level: first }
}

// What to save. Saved trackers depend on this order.
pub fn Tolerance.fields(self) -> (F64, F64, Size, F64, F64) {
  (@width, @latest, @run, @level, @earlier_level)
}

// The tolerance that has these fields, or none if they break its rules.
pub fn Tolerance.of(fields: (F64, F64, Size, F64, F64)) -> Tolerance? {
  (width, latest, run, level, earlier_level) = fields
  if not (latest.is_finite() and level.is_finite() and earlier_level.is_finite()) { return none }
  if not (width >= 0.0 and 1 <= run <= flat_run) { return none }
  if run == flat_run and level != latest { return none }
  Tolerance { width, latest, run, level, earlier_level }
}

// Takes in a later reading. `spread` is only asked for on reaching a flat level.
pub fn Tolerance.after(self, reading: F64, spread: fn() -> Spread) -> Tolerance {
  proved require reading.is_finite()

  run = if differ(reading, @latest) { 1 } else { min(@run + 1, flat_run) }
  if run < flat_run {
    return Tolerance {
      ..self,
      width: next_tolerance(@width, @latest, reading),
      latest: reading,
      run,
    }
  }

  Tolerance {
    width: if @run < flat_run { @settled_width(reading, spread()) } else { @width },
    latest: reading,
    run,
    level: reading,
    earlier_level: if differ(reading, @level) { @level } else { @earlier_level },
  }
}

// The width once a reading has made a flat level. That has no changes of its own to narrow it, so
// its distance from the last two levels does that, whatever came between them.
fn Tolerance.settled_width(self, reading: F64, spread: Spread) -> F64 {
  proved require reading.is_finite()

  claim result >= 0.0
  claim if differ(reading, @level) {
    every level in [@level, @earlier_level] {
      if @has_left(level, reading, spread) { result <= (reading - level).abs() * 0.05 }
    }
  }

  var widest = F64.infinity()
  if @has_left(@level, reading, spread) { widest = (reading - @level).abs() * tolerance_share }
  if @has_left(@earlier_level, reading, spread) {
    widest = min(widest, (reading - @earlier_level).abs() * tolerance_share)
  }

  // A glide's last changes are so small that the markers would never come that close.
  width = if differ(reading, @level) { min(@width, widest) } else { @width }
  jumped = min(widest, @width_after_jump(reading, spread))
  if jumped > glide_narrowing * width { jumped } else { width }
}

// Whether a flat level is a shift from an old one. A glide back to that one can stop just short of
// it, or be flat while it's still creeping there by roundings.
fn Tolerance.has_left(self, level: F64, reading: F64, spread: Spread) -> Bool {
  is_creeping = reading != @latest and @width <= 2.0 * rounding * width_for(0.0, reading)
  is_back = spread.is_faint(@width, reading)
    and spread.is_faint(width_for(level, reading), reading)
    and (is_creeping or spread.is_past(level, reading))
  differ(reading, level) and not is_back
}

// The width that the readings would have left if they had jumped to a flat level. The jump is from
// the median, so that it still warns. But a glide that has faded away takes so long that the median
// is nearly there, so that one's from the furthest reading.
fn Tolerance.width_after_jump(self, reading: F64, spread: Spread) -> F64 {
  if not spread.is_faint(@width, reading) { return next_tolerance(0.0, spread.median, reading) }
  max(next_tolerance(0.0, spread.ends.0, reading), next_tolerance(0.0, spread.ends.1, reading))
}

// The heights of a row's first and last markers, of the ones next to those, and of the one that's
// nearest the median.
pub data Spread { ends: (F64, F64), inner: (F64, F64), median: F64 }

// Whether a width is next to nothing for readings of this size or spread. That leaves out the ends,
// which never forget an outlier.
fn Spread.is_faint(self, width: F64, reading: F64) -> Bool {
  furthest = max(width_for(@inner.0, reading), width_for(@inner.1, reading))
  width <= faint_share * max(furthest, width_for(0.0, reading))
}

// Whether the median lies past the end of a step from one level to another.
fn Spread.is_past(self, from: F64, to: F64) -> Bool { from < to < @median or @median < to < from }

// The tolerance in other units, or none if a reading that it remembers would overflow. The width is
// a distance, so it takes no offset.
pub fn Tolerance.converted(self, conversion: Conversion) -> Tolerance? {
  width = @width * conversion.factor.abs()
  latest = conversion.apply(@latest)
  Tolerance.of((width, latest, @run, conversion.apply(@level), conversion.apply(@earlier_level)))
}

// Refits a converted tolerance whose stream now has just these values, which may be equal. Its
// width may have come from a change that has been rounded away, and be so narrow that the stream
// would warn. Then either value may have become a flat level too, so both count as one.
pub fn Tolerance.for_two_values(self, one: F64, other: F64) -> Tolerance {
  proved require one.is_finite(), other.is_finite()

  claim result.latest == @latest

  if not differ(one, other) { return Tolerance { ..self, width: 0.0 } }

  // This is the narrowest that `after` leaves it. A width that's nearly as wide is kept.
  width = min(next_tolerance(0.0, one, other), (one - other).abs() * tolerance_share)
  if @width * tolerance_growth >= width { return self }
  earlier_level = if @latest == one { other } else { one }
  Tolerance { ..self, width, level: @latest, earlier_level }
}

// The tolerance for a merge of streams. What they agree on is kept. Otherwise no stream's past is
// the past of them all, so it takes the reading that they remember nearest to the median. That's
// the level that a shift would leave p50 at. The median itself won't do, since it may be just off a
// value that repeats, and that would look like a tiny change.
pub fn Tolerance.merged(parts: [Tolerance], minimum: F64, median: F64, maximum: F64) -> Tolerance {
  proved require parts.size > 0, minimum.is_finite(), maximum.is_finite()

  remembered = parts.flat_map(part => [part.latest, part.level, part.earlier_level])
  nearest = remembered.min_by(reading => ((reading - median).abs(), reading)) else never
  latest = agreed(parts.map(part => part.latest)) else nearest
  level = agreed(parts.map(part => part.level)) else nearest
  earlier_level = agreed(parts.map(part => part.earlier_level)) else nearest
  run = agreed(parts.map(part => (part.run, part.latest)))?.0 else 1

  // A width of 0 only says that a stream hasn't changed yet. The streams may still differ.
  var width = next_tolerance(0.0, minimum, maximum)
  for part in parts {
    if part.width > 0.0 { width = min(width, part.width) }
  }

  Tolerance { width, latest, run, level, earlier_level }
}

fn agreed<T: Equal + Copy>(values: [T]) -> T? {
  first = try values.first()
  if values.all(value => value == first) { first } else { none }
}

// The tolerance follows the smaller changes from one reading to the next. A mean wouldn't do, since
// an outlier would widen it enough to hide a drift, and a long run of one value would shrink it to
// nothing.
fn next_tolerance(tolerance: F64, previous: F64, reading: F64) -> F64 {
  if not differ(reading, previous) { return tolerance }

  widest = width_for(previous, reading)
  if tolerance == 0.0 { widest } else { min(widest, tolerance * tolerance_growth) }
}

// Each is scaled first, since their plain difference could overflow.
fn width_for(from: F64, to: F64) -> F64 { (to * tolerance_share - from * tolerance_share).abs() }
