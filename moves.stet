// Says how a later reading has to move the markers. This is only for claims, and is never compiled.
// It calls none of the code that it's there to check.

part of markers

// Where a marker stands.
spec data Position { height: F64, rank: Int }

spec fn position(marker: Marker) -> Position {
  Position { height: marker.height, rank: marker.rank }
}

// A reading is counted in, and then the inner markers are adjusted from the lowest up. So each one
// sees its lower neighbor after that neighbor's adjustment, and its upper neighbor before.
pub spec fn moved_by_method(
  before: [Marker],
  after: [Marker],
  reading: F64,
  percents: [F64],
) -> Bool {
  if before.size < 2 or after.size != before.size or percents.size != before.size { return false }
  count = before[before.size - 1].rank + 1
  every at in 1..before.size - 1 {
    is_adjustment(
      from: counted(before, at, reading),
      to: position(after[at]),
      below: position(after[at - 1]),
      above: counted(before, at + 1, reading),
      ideal: rank_of_percentile(percents[at], count),
    )
  }
}

// Where a marker stands once a reading is counted in.
spec fn counted(markers: [Marker], at: Int, reading: F64) -> Position {
  require 0 <= at < markers.size

  Marker { height, rank, .. } = markers[at]
  if at == 0 {
    Position { height: if reading < height { reading } else { height }, rank }
  } else if at == markers.size - 1 {
    Position { height: if reading > height { reading } else { height }, rank: rank + 1 }
  } else {
    Position { height, rank: if reading < height { rank + 1 } else { rank } }
  }
}

// The second half of `moved_by_method`, for one marker, where the reading is already counted in.
spec fn was_adjusted(before: [Marker], after: [Marker], percents: [F64], at: Int) -> Bool {
  require 0 < at < before.size - 1, after.size == before.size, percents.size == before.size

  is_adjustment(
    from: position(before[at]),
    to: position(after[at]),
    below: position(after[at - 1]),
    above: position(before[at + 1]),
    ideal: rank_of_percentile(percents[at], before[before.size - 1].rank),
  )
}

// A marker steps if it's a whole rank or more from its ideal one, and the next rank that way is
// free. Otherwise it stays just where it is.
spec fn is_adjustment(
  from: Position,
  to: Position,
  below: Position,
  above: Position,
  ideal: F64,
) -> Bool {
  if ideal - F64(from.rank) >= 1.0 and above.rank - from.rank > 1 {
    to.rank == from.rank + 1 and to.height == step_height(from, toward: above, away_from: below)
  } else if ideal - F64(from.rank) <= -1.0 and from.rank - below.rank > 1 {
    to.rank == from.rank - 1 and to.height == step_height(from, toward: below, away_from: above)
  } else {
    identical(to, from)
  }
}

// A step follows the curve, unless that would reach or cross a neighbor. Then it follows the line.
spec fn step_height(from: Position, toward: Position, away_from: Position) -> F64 {
  curve = parabolic(from, toward, away_from)
  if toward.height < curve < away_from.height or away_from.height < curve < toward.height {
    curve
  } else {
    interpolated(from.height, toward.height, 1.0 / gap(from, toward))
  }
}

// The paper's formula. Where that would overflow, it's worked out on heights divided by 2^64.
spec fn parabolic(from: Position, toward: Position, away_from: Position) -> F64 {
  scale = 1.0 / 18_446_744_073_709_551_616.0
  plain = rise(from, toward, away_from, 1.0)
  from.height + if plain.is_finite() { plain } else { rise(from, toward, away_from, scale) / scale }
}

// Its terms are in the code's order, since another order rounds differently.
spec fn rise(from: Position, toward: Position, away_from: Position, scale: F64) -> F64 {
  ahead = gap(from, toward)
  behind = gap(from, away_from)
  slopes = (behind + 1.0) * ((toward.height * scale - from.height * scale) / ahead)
    + (ahead - 1.0) * ((from.height * scale - away_from.height * scale) / behind)
  slopes / (ahead + behind)
}

spec fn gap(a: Position, b: Position) -> F64 { F64(max(a.rank - b.rank, b.rank - a.rank)) }
