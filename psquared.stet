// Estimates percentiles of a stream from a handful of markers, by the P-squared method.
//
//     layout = Layout.new([50.0, 99.0])
//     var waits = Tracker.new(layout)
//     for wait in [12.0, 7.0, 31.0] { waits.add(wait) }
//     expect waits.percentile(50.0) == 12.0

pub module

must only panic explicitly

part converting, estimates, merging, saving, tally, warning
part proofs/converting, proofs/merging, proofs/saving

import bytes { Bytes }
import crc
import ./curve { Curve }
import ./ends { Ends }
import ./lag { Lag }
import ./layout
import ./markers {
  Marker, adjust, agrees_with, convert_heights, count_in, ends_of, has_every_rank, has_no_evidence,
  height_at, height_rises_with_rank, heights, ideal_rank, in_order, insert, is_interpolated,
  is_on_line, moved_by_method, rank_of_percentile, spread_of, watch_for_lag,
}
import ./pooling { Pool, place_markers, pooled_count }
import ./rounding { differ }
import ./tolerance { Tolerance }
import ./units { Conversion, keeps_between }

pub type Layout = layout.Layout
pub type BadPercentile = layout.BadPercentile
pub type LayoutMismatch = layout.LayoutMismatch

pub data NotFinite { reading: F64 }

NotFinite is Shown {
  fn text(self) -> Text { "reading {@reading} isn't a finite number" }
}

// Follows one stream of readings, in a fixed amount of memory.
pub type Tracker {
  layout: Layout,
  markers: List<Marker> = [],
  // The first reading starts this afresh.
  tolerance: Tolerance = Tolerance.new(0.0),
  tally: Tally = no_tally,
  // Every reading so far. It's there for the claims to speak of, and is never stored.
  readings: ProofOnly<List<F64>> = proof_only([]),
}
  claim in_order(@markers)
  claim @markers.size == min(@readings.size, @layout.marker_count())
  claim if @readings.size > 0 { has_exact_ends(@markers, @readings) }
  claim @tally.stored <= @readings.size

  // Until the readings outnumber the markers, the markers are those readings, sorted.
  claim if @readings.size <= @layout.marker_count() {
    has_every_rank(@markers) and is_permutation(heights(@markers), @readings)
  }

pub fn Tracker.new(take layout: Layout) -> Tracker {
  claim result.readings.size == 0 and identical(result.layout, layout)

  Tracker { layout }
}

// Takes in a reading. A NaN or an infinity is refused, since it would spoil the estimates for good.
pub fn Tracker.add(edit self, reading: F64) fails NotFinite {
  claim succeeds == reading.is_finite()
  claim if succeeds {
    identical(@readings, old @readings + [reading])
  } else {
    identical(self, old self)
  }

  claim identical(@layout, old @layout)
  claim if succeeds and @readings.size > @layout.marker_count() {
    moved_by_method(old @markers, @markers, reading, @layout.marker_percents())
  }

  // However wild the earlier readings were, two close ones in a row leave a narrow tolerance.
  spec previous = old @tolerance.latest
  claim if succeeds { identical(@tolerance.latest, reading) }
  claim if succeeds and @readings.size > 1 and differ(reading, previous) {
    @tolerance.width <= (reading * 0.05 - previous * 0.05).abs()
  }

  // So what proofs/tolerance.stet shows of a tolerance holds for a tracker's.
  claim if succeeds and @readings.size > 1 {
    spread = spread_of(old @markers)
    identical(@tolerance, (old @tolerance).after(reading, () => spread))
  }

  if not reading.is_finite() { fail NotFinite { reading } }

  count = @count()
  @tolerance = if count == 0 {
    Tolerance.new(reading)
  } else {
    @tolerance.after(reading, () => spread_of(@markers))
  }

  @tally = @tally_with(reading)

  unused = @layout.marker_count() - @markers.size
  if unused > 0 {
    // A list that grew by itself would have room to spare, in each of a million trackers.
    @markers.reserve(unused)
    insert(edit @markers, reading)
  } else {
    watch_for_lag(edit @markers, count, reading, @tolerance.width)
    count_in(edit @markers, reading)
    adjust(edit @markers, @layout.marker_percents())
  }

  @readings = proof_only(@readings + [reading])
}

fn Tracker.ends(self) -> Ends? { Ends { low: try @minimum(), high: try @maximum() } }

// How many readings there have been.
pub fn Tracker.count(self) -> Size {
  claim result == @readings.size

  @markers.last()?.rank else 0
}

// The smallest reading, or none if there haven't been any.
pub fn Tracker.minimum(self) -> F64? {
  claim (result is none) == (@readings.size == 0)
  claim if result is some(value) { is_smallest(value, @readings) }

  @markers.first()?.height
}

// The largest reading, or none if there haven't been any.
pub fn Tracker.maximum(self) -> F64? {
  claim (result is none) == (@readings.size == 0)
  claim if result is some(value) { is_largest(value, @readings) }

  @markers.last()?.height
}

// Whether every percentile is still exact, as it is until there are more readings than markers.
pub fn Tracker.is_exact(self) -> Bool {
  claim result == (@readings.size <= @layout.marker_count())

  @count() == @markers.size
}

// The claims above are written in terms of these definitions, which are never compiled.

spec fn has_exact_ends(markers: [Marker], readings: [F64]) -> Bool {
  first = markers.first() else return false
  last = markers[markers.size - 1]
  first.rank == 1
    and is_smallest(first.height, readings)
    and last.rank == readings.size
    and is_largest(last.height, readings)
}

spec fn is_smallest(value: F64, readings: [F64]) -> Bool {
  readings.count_of(value) > 0 and every reading in readings { value <= reading }
}

spec fn is_largest(value: F64, readings: [F64]) -> Bool {
  readings.count_of(value) > 0 and every reading in readings { value >= reading }
}
