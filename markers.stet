// The P-squared method (Jain and Chlamtac, 1985), on a row of markers.

// Says that the `rank`th smallest reading, counting from 1, is about `height`.
pub data Marker { height: F64, rank: Size }

// Heights are finite and never fall, and ranks always rise.
pub spec fn in_order(markers: [Marker]) -> Bool {
  (every marker in markers { marker.height.is_finite() }) and every high in 0..markers.size {
    every low in 0..high {
      markers[low].height <= markers[high].height and markers[low].rank < markers[high].rank
    }
  }
}

// No rank is skipped, as when every reading has a marker of its own.
pub spec fn has_every_rank(markers: [Marker]) -> Bool {
  every at, marker in markers { marker.rank == at + 1 }
}

pub spec fn heights(markers: [Marker]) -> [F64] { markers.map(marker => marker.height) }

// The rank at which a percentile lies among `count` readings. The division comes last, so that a
// whole percentile that lies on a whole rank gets exactly that rank.
pub fn ideal_rank(percent: F64, count: Size) -> F64 { 1.0 + F64(count - 1) * percent / 100.0 }

// Gives one of the first readings a marker of its own.
pub fn insert(edit markers: List<Marker>, reading: F64) {
  proved require in_order(markers), has_every_rank(markers), reading.is_finite()

  claim in_order(markers) and has_every_rank(markers)
  claim markers.size == old markers.size + 1
  claim is_permutation(heights(markers), heights(old markers) + [reading])

  place = markers.find_where(marker => marker.height > reading) else markers.size
  markers.insert(place, Marker { height: reading, rank: place + 1 })
  for at in place + 1..markers.size { markers[at].rank = at + 1 }
}

// Reads a height off the straight lines that join the markers.
pub fn height_at(markers: [Marker], rank: F64) -> F64 {
  proved require in_order(markers), markers.size > 0

  claim markers[0].height <= result <= markers[markers.size - 1].height

  next = markers.find_where(marker => F64(marker.rank) > rank)
    else return markers[markers.size - 1].height

  below = markers[next - 1]
  above = markers[next]
  part_way(below.height, above.height, share_of_gap(rank, F64(below.rank), F64(above.rank)))
}

fn share_of_gap(rank: F64, low: F64, high: F64) -> F64 {
  claim if 0.0 <= low <= rank < high <= 1e19 { 0.0 <= result <= 1.0 }

  (rank - low) / (high - low)
}

// The height that's `share` of the way from one height to another.
fn part_way(from: F64, to: F64, share: F64) -> F64 {
  claim if from.is_finite() and to.is_finite() and 0.0 <= share <= 1.0 {
    min(from, to) <= result <= max(from, to)
  }

  // Two huge heights of opposite signs can be further apart than a float can say.
  span = to - from
  height = if span.is_finite() { from + span * share } else { from * (1.0 - share) + to * share }

  // Rounding could carry the height just past `to`.
  height.clamp(min(from, to), max(from, to))
}
