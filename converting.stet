// Changes the units of a tracker's readings.

part of psquared

pub type BadConversion =
  | zero_factor
  | factor_not_finite
  | offset_not_finite
  | overflow
  | reverses_order

BadConversion is Shown {
  fn text(self) -> Text {
    match self {
      :zero_factor => "the factor is 0"
      :factor_not_finite => "the factor isn't a finite number"
      :offset_not_finite => "the offset isn't a finite number"
      :overflow => "a converted reading would be too large for a float"
      :reverses_order =>
        "a negative factor would reverse the percentiles of a tracker that isn't exact"
    }
  }
}

// Makes each reading so far count as `reading * factor + offset`. Later ones are in the new units.
pub fn Tracker.convert(edit self, factor: F64, offset: F64) fails BadConversion {
  if factor == 0.0 { fail :zero_factor }
  if not factor.is_finite() { fail :factor_not_finite }
  if not offset.is_finite() { fail :offset_not_finite }

  count = @count()
  if count == 0 { return }

  conversion = Conversion { factor, offset }
  first = conversion.apply(@markers[0].height)
  last = conversion.apply(@markers[@markers.size - 1].height)
  if not (first.is_finite() and last.is_finite()) { fail :overflow }

  // In reverse, p99 is the old p1. Only an exact tracker knows where that is.
  if first > last and not @is_exact() { fail :reverses_order }

  @tolerance = @tolerance.converted(conversion) else fail :overflow
  convert_heights(edit @markers, conversion)

  // Rounding can make different readings equal. If they all are, no marker lags.
  if first == last {
    @at_minimum = count
    for edit marker in @markers { marker.lag = Lag.new() }
  } else if @markers.size == count {
    @at_minimum = tally_of(@markers)
  }

  if @at_minimum > 0 { @tolerance = @tolerance.for_two_values(first, last) }
  @readings = proof_only(@readings.map(reading => conversion.apply(reading)))
}

// How many markers are at the lowest height, or 0 if they have more than two heights.
fn tally_of(markers: [Marker]) -> Size {
  proved require markers.size > 0

  minimum = markers[0].height
  maximum = markers[markers.size - 1].height
  if markers.any(marker => minimum < marker.height < maximum) { return 0 }
  markers.count(marker => marker.height == minimum)
}
