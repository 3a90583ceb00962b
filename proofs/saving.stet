// Shows that a saved tracker is restored exactly, and that a changed byte is noticed.

part of psquared

// All that a tracker stores comes back bit for bit, so it gives the same answers from then on.
pub proof fn restores_exactly(tracker: Tracker, layout: Layout) {
  require can_restore(tracker, layout)

  claim has_same_state(Tracker.restore(layout, tracker.save()), tracker)
}

// `Tracker.restore` refuses what isn't sealed as bad bytes, whatever the layout.
pub proof fn a_changed_byte_breaks_the_seal(saved: [u8], at: Int, byte: u8) {
  require is_sealed(saved), 0 <= at < saved.size, byte != saved[at]

  claim not is_sealed(saved.with_item_at(at, byte))

  end = saved.size - 4
  if at < end { crc.crc32_shows_change(0, saved[..end], at, byte) }
}

spec fn is_sealed(saved: [u8]) -> Bool {
  end = saved.size - 4
  end >= 1 and saved[0] == 1 and saved.load_le32(end) == crc.crc32_of(0, saved[..end])
}

spec fn can_restore(tracker: Tracker, layout: Layout) -> Bool {
  tracker.layout.inner_percents() == layout.inner_percents() and tracker.readings.size <= 1 << 55
}

// The two differ at most in their layouts, and in the readings, which aren't stored.
spec fn has_same_state(one: Tracker, other: Tracker) -> Bool {
  identical(one.markers, other.markers)
    and identical(one.tolerance, other.tolerance)
    and one.tally == other.tally
}
