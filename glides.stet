// Tells a gauge that glided to a flat level, as a moving average does, from one that jumped there.
//
// A glide's changes shrink to nothing, and the tolerance follows them down. So a glide needs two
// things that a jump doesn't: a wider tolerance once it has settled, and not to be taken for a tiny
// shift when it ends just short of a level that it had before.

part of tolerance

// A glide has faded away once its changes are this share of the readings' size or spread. With much
// more, a noisy gauge's last change would too often be this small by chance.
const faint_share = 1e-8

// The most that the last real change of a creeping glide can be, as a share of the reading's size.
// If each change is at least half of the one before, the last that's over a rounding is under two.
// A quicker glide has arrived by the time that it's flat, and a larger last change was a step.
const last_change_of_creep = 2.0 * rounding

// The heights of a row's first and last markers, of the ones next to those, and of the one that's
// nearest the median.
pub data Spread { ends: Ends, inner: Ends, median: F64 }

// Whether a width is next to nothing for readings of this size or spread. That leaves out the ends,
// which never forget an outlier.
fn Spread.is_faint(self, width: F64, reading: F64) -> Bool {
  furthest = max(width_of_change(@inner.low, reading), width_of_change(@inner.high, reading))
  width <= faint_share * max(furthest, width_of_size(reading))
}

// Whether the median lies past the end of a step from one level to another.
fn Spread.is_past(self, from: F64, to: F64) -> Bool { from < to < @median or @median < to < from }

type Approach =
  | brisk     // The last changes weren't faint, as after a jump or a ramp.
  | faded     // They were faint.
  | creeping  // They were faint, and the readings are still moving by roundings.

// How the readings came to a flat level, and where the markers were then.
type Arrival { level: F64, approach: Approach, spread: Spread }

fn Tolerance.arrival_at(self, level: F64, spread: Spread) -> Arrival {
  approach: Approach = if not spread.is_faint(@width, level) {
    :brisk
  } else if level != @latest and @width <= last_change_of_creep * width_of_size(level) {
    :creeping
  } else {
    :faded
  }

  Arrival { level, approach, spread }
}

// Whether the level is a shift from an old one, and not a return to it.
fn Arrival.has_left(self, old_level: F64) -> Bool {
  differ(@level, old_level) and not @has_glided_back_to(old_level)
}

// A glide back to a level can be flat while it's still creeping there. It can also stop just short,
// on the side that it came from, which is where it has drawn the median.
fn Arrival.has_glided_back_to(self, old_level: F64) -> Bool {
  match @approach {
    :brisk => false
    :faded => @is_near(old_level) and @spread.is_past(old_level, @level)
    :creeping => @is_near(old_level)
  }
}

fn Arrival.is_near(self, old_level: F64) -> Bool {
  @spread.is_faint(width_of_change(old_level, @level), @level)
}

// The width that the readings would have left if they had jumped to the level. The jump is from the
// median, so that it still warns. But a glide that has faded away takes so long that the median is
// nearly there, so that one's from the furthest reading.
fn Arrival.width_if_jumped(self) -> F64 {
  match @approach {
    :brisk => width_of_jump(@spread.median, @level)
    :faded | :creeping =>
      max(width_of_jump(@spread.ends.low, @level), width_of_jump(@spread.ends.high, @level))
  }
}
