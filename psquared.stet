// Estimates percentiles of a stream from a handful of markers, by the P-squared method.
//
//     layout = Layout.new([50.0, 99.0])
//     var waits = Tracker.new(layout)
//     for wait in [12.0, 7.0, 31.0] { waits.add(wait) }
//     expect waits.percentile(50.0) == 12.0

pub module

must only panic explicitly

part converting, merging, saving, tally, proofs/converting, proofs/merging, proofs/saving

import bytes { Bytes }
import crc
import ./curve { Curve }
import ./ends { Ends }
import ./lag { Lag }
import ./layout
import ./markers {
  Marker, adjust, agrees_with, convert_heights, count_in, ends_of, has_every_rank, has_no_evidence,
  height_at, height_rises_with_rank, heights, ideal_rank, in_order, insert, is_interpolated,
  is_on_line, moved_by_method, rank_of_percentile, spread_of, watch_for_lag,
}
import ./pooling { Pool, place_markers }
import ./rounding { differ }
import ./tolerance { Tolerance }
import ./units { Conversion, keeps_between }

pub type Layout = layout.Layout
pub type BadPercentile = layout.BadPercentile
pub type LayoutMismatch = layout.LayoutMismatch

pub data NotFinite { reading: F64 }

NotFinite is Shown {
  fn text(self) -> Text { "reading {@reading} isn't a finite number" }
}

pub data Estimate { percent: F64, value: F64 }

// About `count` readings lie from `low` to `high`. Where readings repeat, the two may be equal.
pub data Bin { low: F64, high: F64, count: Size }

// The named percentiles whose markers keep lagging behind the recent readings, once each and in
// rising order. A layout that names none between 0 and 100 is watched as 50.
pub data DriftWarning { too_low: List<F64>, too_high: List<F64> }

DriftWarning is Shown {
  fn text(self) -> Text {
    lags = @too_low.map(percent => "p{percent} is too low")
      + @too_high.map(percent => "p{percent} is too high")
    "markers lag behind recent readings: {lags.join(", ")}"
  }
}

// Follows one stream of readings, in a fixed amount of memory.
pub type Tracker {
  layout: Layout,
  markers: List<Marker> = [],
  // The first reading starts this afresh.
  tolerance: Tolerance = Tolerance.new(0.0),
  tally: Tally = no_tally,
  // Every reading so far. It's there for the claims to speak of, and is never stored.
  readings: ProofOnly<List<F64>> = proof_only([]),
}
  claim in_order(@markers)
  claim @markers.size == min(@readings.size, @layout.marker_count())
  claim if @readings.size > 0 { has_exact_ends(@markers, @readings) }
  claim @tally.stored <= @readings.size

  // Until the readings outnumber the markers, the markers are those readings, sorted.
  claim if @readings.size <= @layout.marker_count() {
    has_every_rank(@markers) and is_permutation(heights(@markers), @readings)
  }

pub fn Tracker.new(take layout: Layout) -> Tracker {
  claim result.readings.size == 0 and identical(result.layout, layout)

  Tracker { layout }
}

// Takes in a reading. A NaN or an infinity is refused, since it would spoil the estimates for good.
pub fn Tracker.add(edit self, reading: F64) fails NotFinite {
  claim succeeds == reading.is_finite()
  claim if succeeds {
    identical(@readings, old @readings + [reading])
  } else {
    identical(self, old self)
  }

  claim identical(@layout, old @layout)
  claim if succeeds and @readings.size > @layout.marker_count() {
    moved_by_method(old @markers, @markers, reading, @layout.marker_percents())
  }

  // However wild the earlier readings were, two close ones in a row leave a narrow tolerance.
  spec previous = old @tolerance.latest
  claim if succeeds { identical(@tolerance.latest, reading) }
  claim if succeeds and @readings.size > 1 and differ(reading, previous) {
    @tolerance.width <= (reading * 0.05 - previous * 0.05).abs()
  }

  // So what proofs/tolerance.stet shows of a tolerance holds for a tracker's.
  claim if succeeds and @readings.size > 1 {
    spread = spread_of(old @markers)
    identical(@tolerance, (old @tolerance).after(reading, () => spread))
  }

  if not reading.is_finite() { fail NotFinite { reading } }

  count = @count()
  @tolerance = if count == 0 {
    Tolerance.new(reading)
  } else {
    @tolerance.after(reading, () => spread_of(@markers))
  }

  @tally = @tally_with(reading)

  unused = @layout.marker_count() - @markers.size
  if unused > 0 {
    // A list that grew by itself would have room to spare, in each of a million trackers.
    @markers.reserve(unused)
    insert(edit @markers, reading)
  } else {
    watch_for_lag(edit @markers, count, reading, @tolerance.width)
    count_in(edit @markers, reading)
    adjust(edit @markers, @layout.marker_percents())
  }

  @readings = proof_only(@readings + [reading])
}

fn Tracker.ends(self) -> Ends? { Ends { low: try @minimum(), high: try @maximum() } }

// How many readings there have been.
pub fn Tracker.count(self) -> Size {
  claim result == @readings.size

  @markers.last()?.rank else 0
}

// The smallest reading, or none if there haven't been any.
pub fn Tracker.minimum(self) -> F64? {
  claim (result is none) == (@readings.size == 0)
  claim if result is some(value) { is_smallest(value, @readings) }

  @markers.first()?.height
}

// The largest reading, or none if there haven't been any.
pub fn Tracker.maximum(self) -> F64? {
  claim (result is none) == (@readings.size == 0)
  claim if result is some(value) { is_largest(value, @readings) }

  @markers.last()?.height
}

// Whether every percentile is still exact, as it is until there are more readings than markers.
pub fn Tracker.is_exact(self) -> Bool {
  claim result == (@readings.size <= @layout.marker_count())

  @count() == @markers.size
}

// Estimates a percentile from 0 to 100, or returns none if there haven't been any readings. One
// that the layout didn't name is read off a straight line between two markers, so it's much
// rougher.
pub fn Tracker.percentile(self, percent: F64) -> F64? fails BadPercentile {
  claim never panics
  claim succeeds == (0.0 <= percent <= 100.0)
  claim if succeeds { (result is none) == (@readings.size == 0) }
  claim if succeeds and result is some(value) { @is_sound(percent, value) }

  layout.check_percent(percent)
  if @markers.is_empty() { none } else { @value_at(percent) }
}

// A higher percentile never gets a lower estimate.
pub proof fn estimates_rise(tracker: Tracker, lower: F64, higher: F64) {
  require 0.0 <= lower <= higher <= 100.0

  claim if tracker.percentile(lower) is some(low) and tracker.percentile(higher) is some(high) {
    low <= high
  }

  count = tracker.count()
  if count > 0 {
    height_rises_with_rank(tracker.markers, ideal_rank(lower, count), ideal_rank(higher, count))
  }
}

// Estimates each percentile that the layout named, in the order that they were named. The list is
// empty if there haven't been any readings.
pub fn Tracker.estimates(self) -> List<Estimate> {
  spec named = @layout.named_percents()
  claim result.size == if @readings.size == 0 { 0 } else { named.size }
  claim every at, estimate in result {
    estimate.percent == named[at] and @is_sound(named[at], estimate.value)
  }

  claim every at, estimate in result { @percentile(named[at]) == estimate.value }

  if @markers.is_empty() { return [] }
  @layout.named_percents().map(percent => Estimate { percent, value: @value_at(percent) })
}

fn Tracker.value_at(self, percent: F64) -> F64 {
  proved require @markers.size > 0, 0.0 <= percent <= 100.0

  claim @is_sound(percent, result)

  // A merge can have so many readings that the last rank would be rounded down.
  if percent == 100.0 { return @markers[@markers.size - 1].height }
  height_at(@markers, ideal_rank(percent, @count()))
}

// A rough histogram from the minimum to the maximum, with a bin between each two markers. A lone
// reading gets a bin of its own.
pub fn Tracker.distribution(self) -> List<Bin> {
  claim never panics
  claim result.sum(bin => bin.count) == @readings.size
  claim every bin in result { bin.low <= bin.high and bin.count > 0 }
  claim every at in 1..result.size { result[at - 1].high == result[at].low }
  claim result.first()?.low == @minimum() and result.last()?.high == @maximum()
  claim if @markers.size > 1 {
    result.size == @markers.size - 1 and every at, bin in result {
      bin.high == @markers[at + 1].height
        and bin.count == @markers[at + 1].rank - (if at == 0 { 0 } else { @markers[at].rank })
    }
  }

  if @markers is [only] {
    return [Bin { low: only.height, high: only.height, count: 1 }]
  }

  var bins = List<Bin>(), counted = 0
  for at in 1..@markers.size {
    top = @markers[at]
    bins.push(Bin { low: @markers[at - 1].height, high: top.height, count: top.rank - counted })
    counted = top.rank
  }

  bins
}

// Warns while readings keep landing on one side of a named percentile's marker at more than twice
// the odds that its rank allows. The estimates cover the whole stream, so they no longer describe
// what's coming in. Start a new tracker if that's what you need.
pub fn Tracker.warning(self) -> DriftWarning? {
  claim never panics
  claim if result is some(warning) { warning.too_low.size + warning.too_high.size > 0 }
  claim if result is some(warning) {
    may_be_listed(warning.too_low, @layout.named_percents())
      and may_be_listed(warning.too_high, @layout.named_percents())
  }

  claim if @readings.size <= @layout.marker_count() { result is none }
  claim if has_no_evidence(@markers) { result is none }
  claim if @readings.size > @layout.marker_count() {
    every one in @layout.watched_markers() { reports(result, one.percent, @markers[one.at].lag) }
  }

  if @is_exact() { return none }

  watched = @layout.watched_markers()
  too_low = watched.filter(it => @markers[it.at].lag.is_too_low()).map(it => it.percent)
  too_high = watched.filter(it => @markers[it.at].lag.is_too_high()).map(it => it.percent)
  if too_low.is_empty() and too_high.is_empty() { return none }
  DriftWarning { too_low, too_high }
}

// The claims above are written in terms of these definitions, which are never compiled.

// An estimate lies between the minimum and the maximum, and is read off the lines that join the
// markers. While those are the sorted readings, it's the reading at its rank, or is interpolated
// between the two on either side. p100 is the maximum.
spec fn Tracker.is_sound(self, percent: F64, value: F64) -> Bool {
  if percent == 100.0 { return @markers.last()?.height == value }

  rank = rank_of_percentile(percent, @readings.size)
  @markers.size > 0
    and @markers[0].height <= value <= @markers[@markers.size - 1].height
    and is_on_line(@markers, rank, value)
    and if @readings.size <= @layout.marker_count() {
      agrees_with(@markers, rank, value) and is_interpolated(@markers, rank, value)
    }
}

// A warning lists named percentiles between 0 and 100, once each and in rising order. It may list
// 50 if none was named there.
spec fn may_be_listed(listed: [F64], named: [F64]) -> Bool {
  names_only_ends = every percent in named { percent == 0.0 or percent == 100.0 }
  (every at in 1..listed.size { listed[at - 1] < listed[at] }) and every percent in listed {
    0.0 < percent < 100.0
      and ((any other in named { other == percent }) or (names_only_ends and percent == 50.0))
  }
}

// A percentile is listed on just the sides where its marker has enough evidence against it.
spec fn reports(result: DriftWarning?, percent: F64, evidence: Lag) -> Bool {
  warning = result else return not evidence.is_too_low() and not evidence.is_too_high()
  evidence.is_too_low() == (any listed in warning.too_low { listed == percent })
    and evidence.is_too_high() == (any listed in warning.too_high { listed == percent })
}

spec fn has_exact_ends(markers: [Marker], readings: [F64]) -> Bool {
  first = markers.first() else return false
  last = markers[markers.size - 1]
  first.rank == 1
    and is_smallest(first.height, readings)
    and last.rank == readings.size
    and is_largest(last.height, readings)
}

spec fn is_smallest(value: F64, readings: [F64]) -> Bool {
  readings.count_of(value) > 0 and every reading in readings { value <= reading }
}

spec fn is_largest(value: F64, readings: [F64]) -> Bool {
  readings.count_of(value) > 0 and every reading in readings { value >= reading }
}
