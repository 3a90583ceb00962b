// Reads percentiles and a rough distribution off a tracker's markers.

part of psquared

pub data Estimate { percent: F64, value: F64 }

// About `count` readings lie from `low` to `high`. Where readings repeat, the two may be equal.
pub data Bin { low: F64, high: F64, count: Size }

// Estimates a percentile from 0 to 100, or returns none if there haven't been any readings. One
// that the layout didn't name is read off a straight line between two markers, so it's much
// rougher.
pub fn Tracker.percentile(self, percent: F64) -> F64? fails BadPercentile {
  claim never panics
  claim succeeds == (0.0 <= percent <= 100.0)
  claim if succeeds { (result is none) == (@readings.size == 0) }
  claim if succeeds and result is some(value) { @is_sound(percent, value) }

  layout.check_percent(percent)
  if @markers.is_empty() { none } else { @value_at(percent) }
}

// A higher percentile never gets a lower estimate.
pub proof fn estimates_rise(tracker: Tracker, lower: F64, higher: F64) {
  require 0.0 <= lower <= higher <= 100.0

  claim if tracker.percentile(lower) is some(low) and tracker.percentile(higher) is some(high) {
    low <= high
  }

  count = tracker.count()
  if count > 0 {
    height_rises_with_rank(tracker.markers, ideal_rank(lower, count), ideal_rank(higher, count))
  }
}

// Estimates each percentile that the layout named, in the order that they were named. The list is
// empty if there haven't been any readings.
pub fn Tracker.estimates(self) -> List<Estimate> {
  spec named = @layout.named_percents()
  claim result.size == if @readings.size == 0 { 0 } else { named.size }
  claim every at, estimate in result {
    estimate.percent == named[at] and @is_sound(named[at], estimate.value)
  }

  claim every at, estimate in result { @percentile(named[at]) == estimate.value }

  if @markers.is_empty() { return [] }
  @layout.named_percents().map(percent => Estimate { percent, value: @value_at(percent) })
}

// The paper returns a marker's own height, which is far too low for a high percentile of a short
// stream. This reads at the ideal rank, which a marker that has caught up is within one rank of.
fn Tracker.value_at(self, percent: F64) -> F64 {
  proved require @markers.size > 0, 0.0 <= percent <= 100.0

  claim @is_sound(percent, result)

  // A merge can have so many readings that the last rank would be rounded down.
  if percent == 100.0 { return @markers[@markers.size - 1].height }
  height_at(@markers, ideal_rank(percent, @count()))
}

// A rough histogram from the minimum to the maximum, with a bin between each two markers. A lone
// reading gets a bin of its own.
pub fn Tracker.distribution(self) -> List<Bin> {
  claim never panics
  claim result.sum(bin => bin.count) == @readings.size
  claim every bin in result { bin.low <= bin.high and bin.count > 0 }
  claim every at in 1..result.size { result[at - 1].high == result[at].low }
  claim result.first()?.low == @minimum() and result.last()?.high == @maximum()
  claim if @markers.size > 1 {
    result.size == @markers.size - 1 and every at, bin in result {
      bin.high == @markers[at + 1].height
        and bin.count == @markers[at + 1].rank - (if at == 0 { 0 } else { @markers[at].rank })
    }
  }

  if @markers is [only] {
    return [Bin { low: only.height, high: only.height, count: 1 }]
  }

  var bins = List<Bin>(), counted = 0
  for at in 1..@markers.size {
    top = @markers[at]
    bins.push(Bin { low: @markers[at - 1].height, high: top.height, count: top.rank - counted })
    counted = top.rank
  }

  bins
}

// An estimate lies between the minimum and the maximum, and is read off the lines that join the
// markers. While those are the sorted readings, it's the reading at its rank, or is interpolated
// between the two on either side. p100 is the maximum.
spec fn Tracker.is_sound(self, percent: F64, value: F64) -> Bool {
  if percent == 100.0 { return @markers.last()?.height == value }

  rank = rank_of_percentile(percent, @readings.size)
  @markers.size > 0
    and @markers[0].height <= value <= @markers[@markers.size - 1].height
    and is_on_line(@markers, rank, value)
    and if @readings.size <= @layout.marker_count() {
      agrees_with(@markers, rank, value) and is_interpolated(@markers, rank, value)
    }
}
