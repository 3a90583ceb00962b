// Changes the units of a tracker's readings.

part of psquared

pub type BadConversion =
  | zero_factor
  | factor_not_finite
  | offset_not_finite
  | overflow
  | reverses_order

BadConversion is Shown {
  fn text(self) -> Text {
    match self {
      :zero_factor => "the factor is 0"
      :factor_not_finite => "the factor isn't a finite number"
      :offset_not_finite => "the offset isn't a finite number"
      :overflow => "a converted reading would be too large for a float"
      :reverses_order =>
        "a negative factor would reverse the percentiles of a tracker that isn't exact"
    }
  }
}

// Makes each reading so far count as `reading * factor + offset`. Later ones are in the new units.
pub fn Tracker.convert(edit self, factor: F64, offset: F64) fails BadConversion {
  claim succeeds == (old self).can_convert(factor, offset)
  claim if fails { identical(self, old self) }
  claim identical(@layout, old @layout)
  claim @count() == (old self).count() and @is_exact() == (old self).is_exact()

  // With the type's claims, this makes the ends exact, and every percentile of an exact tracker.
  claim if succeeds {
    identical(@readings, (old @readings).map(reading => reading * factor + offset))
  }

  // So the bins keep their counts, their edges are converted, and a warning carries on.
  claim if succeeds {
    every at, before in old @markers {
      @markers[at].rank == before.rank
        and (if not @is_exact() { @markers[at].height == before.height * factor + offset })
        and (if @minimum() != @maximum() { identical(@markers[at].lag, before.lag) })
    }
  }

  claim if succeeds and @minimum() == @maximum() { @warning() is none }

  // So `add` measures the next change in the new units.
  claim if succeeds and @count() > 0 {
    @tolerance.latest == (old @tolerance).latest * factor + offset
  }

  conversion = checked_conversion(factor, offset)
  before = @ends() else return
  @check_ends(before, conversion)
  tolerance = @tolerance.converted(conversion) else fail :overflow

  proof readings_convert(self, conversion)
  convert_heights(edit @markers, conversion)
  @tolerance = tolerance
  @readings = proof_only(@readings.map(reading => conversion.apply(reading)))

  @refit_to_values(conversion.apply(before.low), conversion.apply(before.high))
}

// Refuses what no tracker could be converted by.
fn checked_conversion(factor: F64, offset: F64) -> Conversion fails BadConversion {
  claim succeeds == (factor != 0.0 and factor.is_finite() and offset.is_finite())
  claim if succeeds { identical(result, Conversion { factor, offset }) }

  if factor == 0.0 { fail :zero_factor }
  if not factor.is_finite() { fail :factor_not_finite }
  if not offset.is_finite() { fail :offset_not_finite }
  Conversion { factor, offset }
}

// Refuses what this tracker's readings can't be converted by. The rest lie between the ends.
fn Tracker.check_ends(self, ends: Ends, conversion: Conversion) fails BadConversion {
  first = conversion.apply(ends.low)
  last = conversion.apply(ends.high)
  if not (first.is_finite() and last.is_finite()) { fail :overflow }

  // In reverse, p99 is the old p1. Only an exact tracker knows where that is.
  if first > last and not @is_exact() { fail :reverses_order }
}

// Rounding can make different readings equal, and so leave a converted tracker with just one value
// or two. It then has to carry on as a stream of those would, with no warning. `first` and `last`
// are what its old minimum and maximum have become.
fn Tracker.refit_to_values(edit self, first: F64, last: F64) {
  proved require @markers.size > 0, first.is_finite(), last.is_finite()

  claim @tolerance.latest == (old @tolerance).latest
  claim @markers.size == (old @markers).size and every at, before in old @markers {
    identical(
      @markers[at],
      if first == last { Marker { ..before, lag: Lag.new() } } else { before },
    )
  }

  if first == last {
    // Every reading is at every marker, so none lags.
    @tally = Tally { stored: @count() }
    for edit marker in @markers { marker.lag = Lag.new() }
  } else if @is_exact() {
    // No other tracker can tell that three values have become two, or be turned around.
    @tally = exact_tally(@markers)
  }

  // A stream of two values mustn't warn, so its tolerance has to fit the gap between them. To the
  // warning, readings that are all within a rounding are one value, even if they have no tally.
  has_at_most_two_values = @tally.at_minimum() is not none or not differ(first, last)
  if has_at_most_two_values { @tolerance = @tolerance.for_two_values(first, last) }
}

spec fn Tracker.can_convert(self, factor: F64, offset: F64) -> Bool {
  if factor == 0.0 or not factor.is_finite() or not offset.is_finite() { return false }
  minimum = @minimum() else return true
  maximum = @maximum() else return true

  // Only forged bytes can put a remembered reading outside the ends.
  (_, latest, _, level, earlier_level) = @tolerance.fields()
  fits = every value in [minimum, maximum, latest, level, earlier_level] {
    (value * factor + offset).is_finite()
  }

  fits and (factor > 0.0 or @is_exact() or minimum * factor + offset == maximum * factor + offset)
}
