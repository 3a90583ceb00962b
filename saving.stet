// Saves a tracker as bytes, and restores it.
//
// The bytes are a version, a record in Stet's binary format, and a CRC-32 of those two, with its
// lowest byte first. A later version has to keep the first and the last where they are.

part of psquared

const version: u8 = 1

// It would take years of readings to get here, and it leaves as many again before a count is full.
// Without it, forged bytes could give a tracker that panics on its next reading.
const most_restored = 1 << 55

pub type BadBytes = damaged | unknown_version(u8)

BadBytes is Shown {
  fn text(self) -> Text {
    match self {
      :damaged => "the bytes aren't a saved tracker, or are damaged"
      :unknown_version(number) => "the tracker was saved in version {number}, which isn't known"
    }
  }
}

// The markers are in columns, since a record for each would take more than the 320 bytes allowed.
data Saved is Bytes {
  percents: List<F64>,
  heights: List<F64>,
  ranks: List<Size>,
  too_low: List<F64>,
  too_high: List<F64>,
  tolerance: (F64, F64, Size, F64, F64),
  at_minimum: Size,
}

// Returns bytes that `Tracker.restore` opens, on any machine.
pub fn Tracker.save(self) -> List<u8> {
  claim is_sealed(result) and bytes.spells(result[1..result.size - 4], @as_saved())

  sealed(bytes.encode(@as_saved()))
}

// Makes a tracker that carries on just where a saved one was. It shares `layout`, which has to
// match the one that the saved tracker had.
pub fn Tracker.restore(take layout: Layout, saved: [u8]) -> Tracker
    fails BadBytes | LayoutMismatch {
  claim never panics
  claim if not is_sealed(saved) { fails BadBytes }
  claim every original: Tracker {
    if is_sealed(saved)
        and bytes.spells(saved[1..saved.size - 4], original.as_saved())
        and original.layout.inner_percents() != (old layout).inner_percents() {
      fails LayoutMismatch
    }
  }

  claim if succeeds { identical(result.layout, old layout) }

  state = bytes.try_decode<Saved>(unsealed(saved)) else fail BadBytes.damaged
  if not layout.matches(state.percents) { fail LayoutMismatch {} }
  state.to_tracker(layout) else fail BadBytes.damaged
}

fn sealed(body: [u8]) -> List<u8> {
  claim is_sealed(result) and result[1..result.size - 4] == body

  var out: List<u8> = [version]
  out.extend(body)
  out.put_le32(crc.crc32(0, out))
  out
}

fn unsealed(saved: [u8]) -> [u8] fails BadBytes {
  claim succeeds == is_sealed(saved)
  claim if succeeds { result == saved[1..saved.size - 4] }

  end = saved.size - 4
  if end < 1 or saved.load_le32(end) != crc.crc32(0, saved[..end]) { fail :damaged }
  if saved[0] != version { fail :unknown_version(saved[0]) }
  saved[1..end]
}

fn Tracker.as_saved(self) -> Saved {
  Saved {
    percents: copy @layout.inner_percents(),
    heights: @markers.map(marker => marker.height),
    ranks: @markers.map(marker => marker.rank),
    too_low: @markers.map(marker => marker.lag.too_low),
    too_high: @markers.map(marker => marker.lag.too_high),
    tolerance: @tolerance.fields(),
    at_minimum: @tally.stored,
  }
}

// Anyone can forge a checksum, so this tests all that a tracker relies on.
fn Saved.to_tracker(self, take layout: Layout) -> Tracker? {
  claim if result is some(tracker) { identical(tracker.layout, old layout) }
  claim every original: Tracker {
    if identical(original.as_saved(), self) and can_restore(original, old layout) {
      result is some(tracker) and has_same_state(tracker, original)
    }
  }

  count = @ranks.last() else 0
  size = min(count, layout.marker_count())
  if count > most_restored or @at_minimum > count { return none }
  if @heights.size != size or @ranks.size != size { return none }
  if @too_low.size != size or @too_high.size != size { return none }

  var markers = List<Marker>()
  markers.reserve(layout.marker_count())
  for at in 0..size {
    invariant markers.size == at and in_order(markers)
    invariant every done, marker in markers {
      marker.rank == @ranks[done] and (if done == 0 or count == size { marker.rank == done + 1 })
    }

    lag = try Lag.of(@too_low[at], @too_high[at])
    marker = Marker { height: @heights[at], rank: @ranks[at], lag }
    if not marker.height.is_finite() { return none }
    if (at == 0 or count == size) and marker.rank != at + 1 { return none }
    if markers.last() is some(below)
        and (marker.height < below.height or marker.rank <= below.rank) {
      return none
    }

    markers.push(marker)
  }

  Tracker {
    layout,
    markers,
    tolerance: try Tolerance.of(@tolerance),
    tally: Tally { stored: @at_minimum },
    readings: proof_only(stand_in_readings(markers)),
  }
}

// The saved tracker's readings are gone, so the claims speak of these. They have the same count and
// ends, and are the same readings if it was exact.
spec fn stand_in_readings(markers: [Marker]) -> [F64] {
  last = markers.last() else return []
  heights(markers) + range_list(markers.size, last.rank).map(_ => last.height)
}
