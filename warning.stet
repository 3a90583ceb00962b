// Warns of named percentiles whose markers have fallen behind the stream.

part of psquared

// The named percentiles whose markers keep lagging behind the recent readings, once each and in
// rising order. A layout that names none between 0 and 100 is watched as 50.
pub data DriftWarning { too_low: List<F64>, too_high: List<F64> }

DriftWarning is Shown {
  fn text(self) -> Text {
    lags = @too_low.map(percent => "p{percent} is too low")
      + @too_high.map(percent => "p{percent} is too high")
    "markers lag behind recent readings: {lags.join(", ")}"
  }
}

// Warns while readings keep landing on one side of a named percentile's marker at more than twice
// the odds that its rank allows. The estimates cover the whole stream, so they no longer describe
// what's coming in. Start a new tracker if that's what you need.
pub fn Tracker.warning(self) -> DriftWarning? {
  claim never panics
  claim if result is some(warning) { warning.too_low.size + warning.too_high.size > 0 }
  claim if result is some(warning) {
    may_be_listed(warning.too_low, @layout.named_percents())
      and may_be_listed(warning.too_high, @layout.named_percents())
  }

  claim if @readings.size <= @layout.marker_count() { result is none }
  claim if has_no_evidence(@markers) { result is none }
  claim if @readings.size > @layout.marker_count() {
    every one in @layout.watched_markers() { reports(result, one.percent, @markers[one.at].lag) }
  }

  if @is_exact() { return none }

  watched = @layout.watched_markers()
  too_low = watched.filter(it => @markers[it.at].lag.is_too_low()).map(it => it.percent)
  too_high = watched.filter(it => @markers[it.at].lag.is_too_high()).map(it => it.percent)
  if too_low.is_empty() and too_high.is_empty() { return none }
  DriftWarning { too_low, too_high }
}

// A warning lists named percentiles between 0 and 100, once each and in rising order. It may list
// 50 if none was named there.
spec fn may_be_listed(listed: [F64], named: [F64]) -> Bool {
  names_only_ends = every percent in named { percent == 0.0 or percent == 100.0 }
  (every at in 1..listed.size { listed[at - 1] < listed[at] }) and every percent in listed {
    0.0 < percent < 100.0
      and ((any other in named { other == percent }) or (names_only_ends and percent == 50.0))
  }
}

// A percentile is listed on just the sides where its marker has enough evidence against it.
spec fn reports(result: DriftWarning?, percent: F64, evidence: Lag) -> Bool {
  warning = result else return not evidence.is_too_low() and not evidence.is_too_high()
  evidence.is_too_low() == (any listed in warning.too_low { listed == percent })
    and evidence.is_too_high() == (any listed in warning.too_high { listed == percent })
}
