import codec

test "a tracker that's restored before each reading keeps up with one that isn't" {
  var plain = tracker_of([]), restarted = tracker_of([])
  for reading in gauge([(20.0, 1000), (30_000.0, 1), (60.0, 100)]) {
    restarted = restarted.restored()
    restarted.add(reading)
    plain.add(reading)
    expect_same_answers(restarted, plain)
  }

  expect restarted.estimate(50.0).to_fixed(2) == "22.28"
  expect restarted.warning() is some(warning) and warning.too_low.has(50.0)
}

test "in any layout, a restored tracker of any floats carries on as the saved one does" (
  tenths: List<Tenths>,
  streams: List<List<Reading>>,
  later: List<(Reading, Run)>,
) {
  named = as_percents(tenths.first_items(6))
  parts = streams.first_items(3).map(stream => tracker_of(finite_values(stream), named))
  var saved = if parts is [only] { copy only } else { Tracker.merge(Layout.new(named), parts) }
  var restored = saved.restored()
  expect_same_answers(restored, saved)

  for (reading, count) in later.first_items(4) {
    if not reading.value().is_finite() { continue }
    for _ in 0..min(count, 60) {
      saved.add(reading.value())
      restored.add(reading.value())
      expect_same_answers(restored, saved)
    }

    restored = restored.restored()
    expect restored.save() == saved.save()
  }
}

test "a tracker of p50 and p99 saves to 320 bytes at most, however many readings it has" {
  var fullest = tracker_of([0.0, 1.0, 0.0, 0.0])
  for _ in 0..47 { fullest = Tracker.merge(usual_layout(), [fullest, fullest]) }
  expect fullest.save().size == 316

  var beyond = fullest_merge()
  beyond.add(5.0)
  for tracker in [tracker_of([]), tracker_of(waits(1000)), beyond] {
    expect tracker.save().size <= 320
    expect_same_answers(tracker.restored(), tracker)
  }
}

// Never change these bytes. They stand for the trackers that users have already saved.
const version_1 = "01878e040f2fc6323a5ef6a0d6de0bf1f1070000000000001440da3b4583246b34409505eba7"
  + "a77f34400008459cb4a23b4019544f2b031c4e40e10980624d424e400000000000804e40f102"
  + "00000000000049400000000000c05840e90701005a00b3000a0162016401660165e2c0999999"
  + "9999a93fe20000000000804e4003e20000000000004e40e20000000000001440f10700000000"
  + "00000000b0254df01b0e2840d666f5149cf7374026607ca32ad041406fbf8b2b4f902940c17f"
  + "1947917522400000000000000000f10700000000000000000000000000000000000000000000"
  + "00000000000000000000000000000000000000000000000000000000000000000000003a8e50"
  + "e6"

test "a tracker is saved as version 1 was, and those bytes still open" {
  tracker = tracker_of(gauge([(20.0, 300), (5.0, 10), (60.0, 45), (61.0, 3)]))
  expect codec.hex(tracker.save()) == version_1

  restored = Tracker.restore(usual_layout(), codec.from_hex(version_1) else panic("not hex"))
  expect_same_answers(restored, tracker)
  expect restored.count() == 358 and restored.warning() is not none
}

test "bytes that are cut short or lengthened are refused" {
  saved = tracker_of(waits(each(0, 3, 1000))).save()
  for size in 0..saved.size {
    expect Tracker.restore(usual_layout(), saved[..size]) fails BadBytes.damaged
  }

  for extra in 0..=255 {
    expect Tracker.restore(usual_layout(), saved + [u8(extra)]) fails BadBytes.damaged
  }
}

test "a cut or an addition is refused even if the checksum fits" {
  body = bytes.encode(tracker_of(waits(1000)).as_saved())
  for size in 0..body.size {
    expect Tracker.restore(usual_layout(), sealed(body[..size])) fails BadBytes.damaged
  }

  expect Tracker.restore(usual_layout(), sealed(body + [0])) fails BadBytes.damaged
}

test "any change to one byte is refused as bad bytes, and never as another layout" {
  layout = Layout.new([50.0, each(99.0, 95.0)])
  var saved = tracker_of(waits(1000)).save()
  for at in 0..saved.size {
    for flips in 1..=255 {
      saved[at] ^= u8(flips)
      expect Tracker.restore(layout, saved) fails BadBytes.damaged
      saved[at] ^= u8(flips)
    }
  }
}

test "an unknown version is refused" {
  number: u8 = each(0, 2, 255)
  var saved: List<u8> = [number] + bytes.encode(tracker_of([1.0]).as_saved())
  saved.put_le32(crc.crc32(0, saved))
  expect Tracker.restore(usual_layout(), saved) fails BadBytes.unknown_version(number)
}

test "restoring and merging need a layout that matches, and report by it" {
  tracker = tracker_of(waits(1000))
  other = Layout.new([50.0, 95.0])
  expect Tracker.restore(other, each(tracker, tracker_of([])).save()) fails LayoutMismatch {}
  expect Tracker.merge(other, [tracker]) fails LayoutMismatch {}

  named = [99.0, 50.0, 50.0, 100.0]
  expected = named.map(percent => Estimate { percent, value: tracker.estimate(percent) })
  expect Tracker.restore(Layout.new(named), tracker.save()).estimates() == expected
  expect Tracker.merge(Layout.new(named), [tracker]).estimates() == expected
}

expect "{BadBytes.unknown_version(2)}" == "the tracker was saved in version 2, which isn't known"

expect refusal_text(() => _ = Tracker.restore(usual_layout(), [1, 2, 3]))
  == "the bytes aren't a saved tracker, or are damaged"

// One change that a forger makes to a saved tracker, before giving it a checksum that fits.
type Forgery =
  | height(u8, Reading)
  | rank(u8, Size)
  | nudge_rank(u8, i8)
  | evidence(u8, Bool, Reading)
  | tolerance(Reading, Reading, u8, Reading, Reading)
  | at_minimum(Size)
  | drop_marker

fn Saved.forge(edit self, forgery: Forgery) {
  size = @heights.size
  if size == 0 { return }
  match forgery {
    :height(at, height) => @heights[at % size] = height.value()
    :rank(at, rank) => @ranks[at % size] = rank
    :nudge_rank(at, step) => @ranks[at % size] = Size.of(@ranks[at % size] + step) else return
    :evidence(at, true, amount) => @too_low[at % size] = amount.value()
    :evidence(at, false, amount) => @too_high[at % size] = amount.value()
    :tolerance(width, latest, run, level, earlier) => {
      @tolerance = (width.value(), latest.value(), run % 12, level.value(), earlier.value())
    }

    :at_minimum(tally) => @at_minimum = tally
    :drop_marker => _ = (@heights.pop(), @ranks.pop(), @too_low.pop(), @too_high.pop())
  }
}

fn expect_sound(tracker: Tracker) {
  bins = tracker.distribution()
  expect bins.all(bin => bin.low <= bin.high and bin.count > 0)
  expect bins.sum(bin => bin.count) == tracker.count()
  expect tracker.is_exact() == (tracker.count() <= 7)

  minimum = tracker.minimum() else return
  maximum = tracker.maximum() else panic("there's a minimum")
  estimates = List.filled_by(21, n => tracker.estimate(5.0 * F64(n)))
  expect estimates.is_sorted() and estimates.all(it => it.is_finite() and minimum <= it <= maximum)
}

// Bytes are either refused, or give a tracker that can be read, added to and merged.
fn expect_refused_or_sound(saved: [u8]) {
  var tracker = Tracker.restore(usual_layout(), saved) catch _ { return }
  expect_sound(tracker)
  if tracker.count() < 1_000_000_000_000 {
    expect_sound(Tracker.merge(usual_layout(), [tracker]))
    expect_sound(Tracker.merge(usual_layout(), [tracker, tracker_of(waits(3))]))
  }

  for wait in waits(10) { tracker.add(wait) }
  expect_sound(tracker)
}

test "a forged tracker is refused, or is sound" (count: u8, forgeries: List<Forgery>) {
  var state = tracker_of(waits(each(count % 10, count))).as_saved()
  for forgery in forgeries.first_items(4) {
    state.forge(forgery)
    expect_refused_or_sound(sealed(bytes.encode(state)))
  }
}

test "any flipped bit under a checksum that fits is refused, or is sound" {
  var body = bytes.encode(tracker_of(waits(each(3, 1000))).as_saved())
  for at in 0..body.size {
    for bit in 0..8 {
      body[at] ^= u8(1 << bit)
      expect_refused_or_sound(sealed(body))
      body[at] ^= u8(1 << bit)
    }
  }
}

fn expect_refused_as_bad_bytes(body: [u8]) {
  end = body.size - 4
  checksum_fits = end >= 1 and body.le32(end) == crc.crc32(0, body[..end])
  if checksum_fits and body[0] != 1 {
    number = body[0]
    expect Tracker.restore(usual_layout(), body) fails BadBytes.unknown_version(number)
  } else {
    expect Tracker.restore(usual_layout(), body) fails BadBytes.damaged
  }

  expect Tracker.restore(usual_layout(), sealed(body)) fails BadBytes.damaged
}

test "random bytes are refused, with or without a checksum that fits" (body: List<u8>) {
  expect_refused_as_bad_bytes(body)
}

// The CRC-32 of four such bytes is four more.
test "eight bytes of 255 have a checksum that fits, and so are of an unknown version" {
  expect Tracker.restore(usual_layout(), [255; 8]) fails BadBytes.unknown_version(255)
  expect_refused_as_bad_bytes([255; 8])
}

test "forgeries that would break a rule are refused" {
  var state = tracker_of(waits(1000)).as_saved()
  state.forge(
    each(
      Forgery.height(3, :small(0)),
      :height(6, :whatever(F64.infinity())),
      :height(2, :whatever(F64.nan())),
      :rank(0, 2),
      :rank(1, 1),
      :rank(6, 1 << 56),
      :evidence(2, true, :whatever(F64.nan())),
      :evidence(2, false, :small(41)),
      :tolerance(:small(-1), :small(0), 1, :small(0), :small(0)),
      :tolerance(:small(1), :small(0), 10, :small(5), :small(0)),
      :at_minimum(1001),
      :drop_marker,
    )
  )

  expect Tracker.restore(usual_layout(), sealed(bytes.encode(state))) fails BadBytes.damaged
}
