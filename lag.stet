// Notices a marker whose height has fallen behind the stream.
//
// Ranks can't show that, since a marker keeps up with its ideal rank whatever the readings do. So
// this looks at which side of the marker the readings land on, by a cumulative sum (CUSUM) test.

// The evidence that sets off a warning. It has to be so rare by chance that a million steady
// streams seldom have a warning among them.
const enough_evidence = 20.0

// Without a ceiling, a warning would outlast a long drift by about as long again.
const most_evidence = 2.0 * enough_evidence

// The evidence so far that a marker is too low, and that it's too high.
pub type Lag { pub readonly too_low: F64, pub readonly too_high: F64 }
  claim 0.0 <= @too_low <= most_evidence and 0.0 <= @too_high <= most_evidence

pub fn Lag.new() -> Lag { Lag { too_low: 0.0, too_high: 0.0 } }

// Saved evidence, or none if no stream could have given it. A NaN would silence a marker for good.
pub fn Lag.of(too_low: F64, too_high: F64) -> Lag? {
  if not (0.0 <= too_low <= most_evidence and 0.0 <= too_high <= most_evidence) { return none }
  Lag { too_low, too_high }
}

// Weighs a reading that landed `offset` above a marker, which should have `share_below` of the
// readings under it. One that's within `tolerance` of the marker is on neither side.
pub fn Lag.after(self, share_below: F64, offset: F64, tolerance: F64) -> Lag {
  proved require share_below.is_finite()

  Lag {
    too_low: weigh(@too_low, offset > tolerance, 1.0 - share_below),
    too_high: weigh(@too_high, offset < -tolerance, share_below),
  }
}

pub fn Lag.is_too_low(self) -> Bool { @too_low >= enough_evidence }

pub fn Lag.is_too_high(self) -> Bool { @too_high >= enough_evidence }

// Updates the evidence that one side of a marker gets more than its fair share of the readings. The
// two weights cancel out when the odds of landing there are twice what's fair, so the evidence
// builds up only while they're worse than that.
fn weigh(evidence: F64, landed_there: Bool, fair_share: F64) -> F64 {
  weight = if landed_there { 1.0 - fair_share } else { -2.0 * fair_share }
  (evidence + weight).clamp(0.0, most_evidence)
}
