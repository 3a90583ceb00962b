// The P-squared method (Jain and Chlamtac, 1985), on a row of markers.

part moves, proofs/markers

import ./ends { Ends }
import ./lag { Lag }
import ./rounding { covers_rounding, differ }
import ./tolerance { Spread }
import ./units { Conversion, keeps_between }

// This makes any height small enough to be multiplied by a rank. It's a power of two, so it changes
// no rounding.
const shrink = F64(1.0).ldexp(-64)

// Says that the `rank`th smallest reading, counting from 1, is about `height`.
pub data Marker { height: F64, rank: Size, lag: Lag = Lag.new() }

// Heights are finite and never fall, and ranks always rise.
pub spec fn in_order(markers: [Marker]) -> Bool {
  (every marker in markers { marker.height.is_finite() }) and every high in 0..markers.size {
    every low in 0..high {
      markers[low].height <= markers[high].height and markers[low].rank < markers[high].rank
    }
  }
}

// No rank is skipped, as when every reading has a marker of its own.
pub spec fn has_every_rank(markers: [Marker]) -> Bool {
  every at, marker in markers { marker.rank == at + 1 }
}

pub spec fn has_no_evidence(markers: [Marker]) -> Bool {
  every marker in markers { marker.lag.too_low == 0.0 and marker.lag.too_high == 0.0 }
}

pub spec fn heights(markers: [Marker]) -> [F64] { markers.map(marker => marker.height) }

pub spec fn rank_of_percentile(percent: F64, count: Int) -> F64 {
  1.0 + F64(count - 1) * percent / 100.0
}

// A height is on the same side of each marker as its rank is. So it's the height of the marker at
// that rank, or else lies between the two on either side.
pub spec fn agrees_with(markers: [Marker], rank: F64, height: F64) -> Bool {
  every marker in markers {
    (if rank >= F64(marker.rank) { height >= marker.height })
      and (if rank <= F64(marker.rank) { height <= marker.height })
  }
}

// Where no rank is skipped, a rank such as 2.25 has the height that's a quarter of the way from the
// second marker to the third.
pub spec fn is_interpolated(markers: [Marker], rank: F64, height: F64) -> Bool {
  every whole in 1..markers.size {
    if F64(whole) <= rank < F64(whole + 1) {
      height == interpolated(markers[whole - 1].height, markers[whole].height, rank - F64(whole))
    }
  }
}

// A height lies on the straight line between the markers on either side of its rank, however many
// ranks are skipped between them.
pub spec fn is_on_line(markers: [Marker], rank: F64, height: F64) -> Bool {
  last = markers.last() else return false
  if rank >= F64(last.rank) { return height == last.height }
  every at in 1..markers.size {
    low = F64(markers[at - 1].rank)
    high = F64(markers[at].rank)
    if low <= rank < high {
      height
        == interpolated(markers[at - 1].height, markers[at].height, (rank - low) / (high - low))
    }
  }
}

// The usual formula, kept from rounding past its end. Where that would overflow, a weighted mean.
spec fn interpolated(from: F64, to: F64, share: F64) -> F64 {
  height = if (to - from).is_finite() {
    from + (to - from) * share
  } else {
    from * (1.0 - share) + to * share
  }

  max(min(from, to), min(height, max(from, to)))
}

// The rank at which a percentile lies among `count` readings. The division comes last, so that a
// whole percentile that lies on a whole rank gets exactly that rank.
pub fn ideal_rank(percent: F64, count: Size) -> F64 { 1.0 + F64(count - 1) * percent / 100.0 }

// Gives one of the first readings a marker of its own.
pub fn insert(edit markers: List<Marker>, reading: F64) {
  proved require in_order(markers), has_every_rank(markers), reading.is_finite()

  claim in_order(markers) and has_every_rank(markers)
  claim markers.size == old markers.size + 1
  claim is_permutation(heights(markers), heights(old markers) + [reading])
  claim if has_no_evidence(old markers) { has_no_evidence(markers) }

  place = markers.find_where(marker => marker.height > reading) else markers.size
  markers.insert(place, Marker { height: reading, rank: place + 1 })
  for at in place + 1..markers.size { markers[at].rank = at + 1 }
}

// Puts the heights in other units, lowest first. Ranks and evidence stay where they are.
pub fn convert_heights(edit markers: [Marker], conversion: Conversion) {
  proved require in_order(markers), markers.size > 0
  proved require conversion.apply(markers[0].height).is_finite()
  proved require conversion.apply(markers[markers.size - 1].height).is_finite()

  claim in_order(markers)
  claim is_permutation(heights(markers), heights(old markers).map(it => conversion.apply(it)))
  claim every at, before in old markers {
    source = (old markers)[if conversion.factor < 0.0 { markers.size - 1 - at } else { at }]
    identical(markers[at], Marker { ..before, height: conversion.apply(source.height) })
  }

  proof heights_keep_their_order(markers, conversion)
  spec unsorted = heights(markers).map(it => conversion.apply(it))

  var converted = markers.map(marker => conversion.apply(marker.height))
  prove identical(unsorted, converted)
  if conversion.factor < 0.0 { converted.reverse() }
  for at, height in converted { markers[at].height = height }
  prove identical(heights(markers), converted)
}

// Notes which side of each inner marker a reading landed on. The ends are exact, so they can't lag.
pub fn watch_for_lag(edit markers: [Marker], count: Size, reading: F64, tolerance: F64) {
  claim every at, before in old markers {
    identical(markers[at], Marker { ..before, lag: markers[at].lag })
  }

  // A marker is judged by the rank that it has, and not by its percentile. One that's far out in a
  // tail has no room to reach its ideal rank for thousands of readings, and that isn't drift.
  share_per_rank = 1.0 / F64(count + 1)
  is_wide = covers_rounding(tolerance, reading)
  for at in 1..markers.size - 1 {
    edit marker = markers[at]
    share_below = F64(marker.rank) * share_per_rank
    offset = if is_wide or differ(reading, marker.height) { reading - marker.height } else { 0.0 }
    marker.lag = marker.lag.after(share_below, offset, tolerance)
  }
}

pub fn ends_of(markers: [Marker]) -> Ends {
  proved require markers.size > 0

  Ends { low: markers[0].height, high: markers[markers.size - 1].height }
}

// Where the readings lie, for a tolerance to measure a glide by.
pub fn spread_of(markers: [Marker]) -> Spread {
  proved require markers.size > 0

  top = markers.size - 1
  middle = markers.min_by(marker => (marker.rank - markers[top].rank / 2).abs()) else never
  Spread {
    ends: ends_of(markers),
    inner: Ends { low: markers[min(1, top)].height, high: markers[max(top - 1, 0)].height },
    median: middle.height,
  }
}

// Takes in a later reading without keeping it. Each marker above it goes up a rank, and the ends
// stretch to cover it.
pub fn count_in(edit markers: [Marker], reading: F64) {
  proved require in_order(markers), markers.size >= 2, reading.is_finite()

  claim in_order(markers)
  claim every at, marker in markers {
    identical(position(marker), counted(old markers, at, reading))
  }

  top = markers.size - 1
  if reading < markers[0].height { markers[0].height = reading }
  if reading > markers[top].height { markers[top].height = reading }

  markers[top].rank += 1
  for at in 1..top { markers[at].rank += Int(reading < markers[at].height) }
}

// Shifts each inner marker one rank toward its ideal rank, if it's a whole rank or more from there
// and no neighbor is in the way.
pub fn adjust(edit markers: [Marker], percents: [F64]) {
  proved require in_order(markers), markers.size >= 2, percents.size == markers.size

  spec last = markers.size - 1
  claim in_order(markers)
  claim identical(markers[0], (old markers)[0]) and identical(markers[last], (old markers)[last])
  claim every at in 1..last { was_adjusted(old markers, markers, percents, at) }

  top = markers.size - 1
  count = markers[top].rank
  for at in 1..top {
    invariant in_order(markers)
    invariant every later in at..markers.size { identical(markers[later], (old markers)[later]) }
    invariant every done in 1..at { was_adjusted(old markers, markers, percents, done) }

    below = markers[at - 1]
    marker = markers[at]
    above = markers[at + 1]
    ranks_short = ideal_rank(percents[at], count) - F64(marker.rank)
    if ranks_short >= 1.0 and marker.rank + 1 < above.rank {
      markers[at] = shifted(marker, toward: above, away_from: below)
    } else if ranks_short <= -1.0 and marker.rank - 1 > below.rank {
      markers[at] = shifted(marker, toward: below, away_from: above)
    }
  }
}

// Where a marker stands after one step toward a neighbor.
fn shifted(marker: Marker, toward: Marker, away_from: Marker) -> Marker {
  proved require toward.rank != marker.rank

  spec curve = curved_height(marker, toward, away_from)
  spec stays_inside =
    toward.height < curve < away_from.height or away_from.height < curve < toward.height
  claim identical(result.height, if stays_inside { curve } else { straight_height(marker, toward) })
  claim if marker.height.is_finite() and toward.height.is_finite() {
    result.height == step_height(position(marker), position(toward), position(away_from))
  }

  // A curve that's past the largest float fails this test too.
  curved = curved_height(marker, toward, away_from)
  fits = min(toward.height, away_from.height) < curved < max(toward.height, away_from.height)
  Marker {
    ..marker,
    height: if fits { curved } else { straight_height(marker, toward) },
    rank: if toward.rank > marker.rank { marker.rank + 1 } else { marker.rank - 1 },
  }
}

// The height one rank along the parabola through a marker and both of its neighbors.
fn curved_height(marker: Marker, toward: Marker, away_from: Marker) -> F64 {
  step = curved_step(marker, toward, away_from, scale: 1.0)
  if step.is_finite() { return marker.height + step }

  // A huge slope times a count of ranks can overflow, though the step itself is small.
  marker.height + curved_step(marker, toward, away_from, scale: shrink) / shrink
}

// How far that parabola rises in one rank, if each height is multiplied by `scale`.
fn curved_step(marker: Marker, toward: Marker, away_from: Marker, scale: F64) -> F64 {
  ahead = ranks_apart(marker, toward)
  behind = ranks_apart(marker, away_from)
  slope_ahead = (toward.height * scale - marker.height * scale) / ahead
  slope_behind = (marker.height * scale - away_from.height * scale) / behind
  ((behind + 1.0) * slope_ahead + (ahead - 1.0) * slope_behind) / (ahead + behind)
}

// The height one rank along the straight line from a marker to its neighbor.
fn straight_height(marker: Marker, toward: Marker) -> F64 {
  claim if marker.height.is_finite() and toward.height.is_finite() and marker.rank != toward.rank {
    min(marker.height, toward.height) <= result <= max(marker.height, toward.height)
  }

  part_way(marker.height, toward.height, 1.0 / ranks_apart(marker, toward))
}

fn ranks_apart(a: Marker, b: Marker) -> F64 { F64((a.rank - b.rank).abs()) }

// Reads a height off the straight lines that join the markers.
pub fn height_at(markers: [Marker], rank: F64) -> F64 {
  proved require in_order(markers), markers.size > 0, rank >= F64(markers[0].rank)

  claim markers[0].height <= result <= markers[markers.size - 1].height
  claim is_on_line(markers, rank, result)
  claim if has_every_rank(markers) { agrees_with(markers, rank, result) }
  claim if has_every_rank(markers) { is_interpolated(markers, rank, result) } by {
    lines_join_readings(markers, rank, result)
  }

  next = markers.find_where(marker => F64(marker.rank) > rank)
    else return markers[markers.size - 1].height

  below = markers[next - 1]
  above = markers[next]
  prove every at, marker in markers { (F64(marker.rank) > rank) == (at >= next) } by {
    if at >= next { prove F64(marker.rank) >= F64(above.rank) }
  }

  part_way(below.height, above.height, share_of_gap(rank, F64(below.rank), F64(above.rank)))
}

fn share_of_gap(rank: F64, low: F64, high: F64) -> F64 {
  claim if 0.0 <= low <= rank < high <= 1e19 { 0.0 <= result <= 1.0 }
  claim if 0.0 <= low < high <= 1e19 and rank == low { result == 0.0 }

  (rank - low) / (high - low)
}

// The height that's `share` of the way from one height to another.
fn part_way(from: F64, to: F64, share: F64) -> F64 {
  claim if from.is_finite() and to.is_finite() and 0.0 <= share <= 1.0 {
    min(from, to) <= result <= max(from, to)
  }

  claim if from.is_finite() and to.is_finite() and share == 0.0 { result == from }

  // Two huge heights of opposite signs can be further apart than a float can say.
  span = to - from
  height = if span.is_finite() { from + span * share } else { from * (1.0 - share) + to * share }

  // Rounding could carry the height just past `to`.
  height.clamp(min(from, to), max(from, to))
}
