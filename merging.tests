import random

test "a merge is exact until its readings outnumber the markers" {
  parts = [tracker_of([12.0, 7.0, 31.0]), tracker_of([]), tracker_of([9.0, 15.0])]
  five = Tracker.merge(usual_layout(), parts)
  expect five.is_exact() and five.count() == 5
  expect five.estimate(50.0) == 12.0 and five.estimate(99.0).is_near(30.36, 1e-12)

  eight = Tracker.merge(usual_layout(), [five, tracker_of([40.0, 1.0, 20.0])])
  expect not eight.is_exact() and eight.count() == 8
  expect eight.minimum() == 1.0 and eight.maximum() == 40.0
}

test "no parts, or only empty ones, give an empty tracker" {
  var merged = Tracker.merge(usual_layout(), List.filled(each(0, 3), tracker_of([])))
  expect merged.count() == 0 and merged.estimates().is_empty()
  merged.add(4.0)
  expect merged.estimate(50.0) == 4.0
}

test "a lone part with readings keeps its estimates and distribution, but not its warning" {
  only = tracker_of(List.filled_by(each(1, 7, 8, 5000), n => F64(n * n)))
  merged = Tracker.merge(usual_layout(), [tracker_of([]), only, tracker_of([])])
  expect merged.estimates() == only.estimates() and merged.distribution() == only.distribution()
  expect merged.warning() is none and (only.warning() is none) == (only.count() < 5000)
}

test "a merge refuses a part whose layout doesn't match, even an empty one" {
  other = tracker_of(draw(:uniform, each(0, 1000), 1), named: [50.0, 95.0])
  expect Tracker.merge(usual_layout(), [tracker_of([1.0]), other]) fails LayoutMismatch {}
}

expect refusal_text(() => _ = Tracker.merge(Layout.new([50.0]), [tracker_of([1.0])]))
  == "the tracker's layout names other percentiles than the one given"

test "a merge reports by the layout that it was given" {
  parts = parts_of(draw(:uniform, 1000, 1), each(500, 1000))
  merged = Tracker.merge(Layout.new([99.0, 50.0, 50.0, 100.0]), parts)
  expect merged.estimates().map(it => it.percent) == [99.0, 50.0, 50.0, 100.0]
}

test "200 exact parts of squares merge to true edges" {
  squares = List.filled_by(1000, at => F64(at / 5 + 1 + 200 * (at % 5)).powi(2))
  merged = Tracker.merge(usual_layout(), parts_of(squares, 5))
  expect_true_edges(merged, squares)
  expect merged.is_within(50.0, 0.01, of: 250_500.5)
  expect merged.is_within(99.0, 0.01, of: 980_119.81)
}

test "in any layout, exact parts of any floats merge to true edges" (
  tenths: List<Tenths>,
  streams: List<List<Reading>>,
) {
  named = as_percents(tenths.first_items(6))
  layout = Layout.new(named)
  lists = streams.map(stream => copy finite_values(stream).first_items(layout.marker_count()))
  merged = Tracker.merge(layout, lists.map(list => tracker_of(list, named)))

  readings = lists.join([])
  expect_true_edges(merged, readings)
  expect merged.is_exact() == (readings.size <= layout.marker_count())
  if merged.is_exact() { expect merged.markers == tracker_of(readings, named).markers }
}

type Step = Int where -8 <= it <= 8

test "edges are true among the smallest floats, on both sides of zero" (steps: List<Step>) {
  readings = (steps + [0; 8]).map(step => F64.from_bits(1) * F64(step / 2).copysign(F64(step)))
  expect_true_edges(Tracker.merge(usual_layout(), parts_of(readings, 3)), readings)
}

test "whatever the parts, a merge has exact ends and rising estimates, in any order" (
  tenths: List<Tenths>,
  streams: List<List<Reading>>,
  seed: u16,
) {
  named = as_percents(tenths.first_items(3))
  lists = streams.first_items(8).map(stream => finite_values(stream + stream.reversed()))
  var parts = lists.map(list => tracker_of(list, named))
  merged = Tracker.merge(Layout.new(named), parts)

  readings = lists.join([])
  expect merged.count() == readings.size and merged.warning() is none
  expect merged.minimum() == readings.min() and merged.percentile(0.0) == readings.min()
  expect merged.maximum() == readings.max() and merged.percentile(100.0) == readings.max()
  if not readings.is_empty() {
    for whole in 0..100 {
      expect merged.estimate(F64(whole)) <= merged.estimate(F64(whole + 1))
    }
  }

  var rng = random.new(seed)
  rng.shuffle(edit parts)
  expect Tracker.merge(Layout.new(named), parts).distribution() == merged.distribution()
}

fn Tracker.doubled(self, times: Size) -> Tracker {
  var tracker = self
  for _ in 0..times { tracker = Tracker.merge(usual_layout(), [tracker, tracker]) }
  tracker
}

test "a tracker can be merged with itself 49 times, but not 50" {
  huge = tracker_of([3.0]).doubled(49)
  expect huge.count() == 562_949_953_421_312
  expect huge.estimates().map(it => it.value) == [3.0, 3.0]
  expect huge.doubled(1) fails TooManyReadings {}
}

test "a merge takes 10^15 readings and no more, even from one part" {
  var full = fullest_merge()
  expect full.count() == 1_000_000_000_000_000
  expect Tracker.merge(usual_layout(), [full, tracker_of([1.0])]) fails TooManyReadings {}
  expect Tracker.merge(usual_layout(), List.filled(10_000, full)) fails TooManyReadings {}

  full.add(1.0)
  expect Tracker.merge(usual_layout(), [full]) fails TooManyReadings {}
}

test "parts at opposite ends of the floats merge to real numbers" {
  parts = parts_of(List.filled(100, -1e308) + List.filled(100, 1e308), each(100, 67))
  merged = Tracker.merge(usual_layout(), parts)
  for whole in 0..=100 { expect -1e308 <= merged.estimate(F64(whole)) <= 1e308 }
  expect merged.distribution().sum(bin => bin.count) == 200
}

test "a fleet's p99 shows its one slow host" {
  hosts = parts_of(fleet_with_slow_host(), 2000).map(host => host.restored())
  fleet = Tracker.merge(usual_layout(), hosts)
  expect fleet.count() == 40_000 and fleet.maximum()?.to_fixed(2) == "2140.60"
  expect fleet.is_within(50.0, 0.1, of: 14.65) and fleet.is_within(99.0, 0.1, of: 334.42)
  expect Tracker.merge(usual_layout(), hosts.reversed()).estimates() == fleet.estimates()
}

test "a merge of 100 like hosts is close, and takes more of their waits without a warning" {
  readings = waits(60_000)
  var fleet = Tracker.merge(usual_layout(), parts_of(readings[..30_000], 300))
  expect fleet.is_within(50.0, 0.06, of: 13.83) and fleet.is_within(99.0, 0.06, of: 92.71)

  expect warnings_during(edit fleet, readings[30_000..]).is_empty()
  expect fleet.is_within(50.0, 0.03, of: 13.90) and fleet.is_within(99.0, 0.03, of: 92.86)
}

test "a merge starts with no warning, leaves its parts theirs, and warns of later drift" {
  parts = List.filled(2, tracker_of(List.filled_by(5000, n => F64(n))))
  var merged = Tracker.merge(usual_layout(), parts)
  expect merged.warning() is none and parts.all(part => part.warning() is not none)

  for n in 5000..5200 { merged.add(F64(n)) }
  expect merged.warning() is some(warning) and warning.too_low.has(50.0)
}

test "a spike just after a merge doesn't hide a shift" {
  var merged = Tracker.merge(usual_layout(), parts_of(gauge([(20.0, 1000)]), 500))
  for reading in gauge([(30_000.0, 1), (60.0, 100)]) { merged.add(reading) }
  expect merged.warning() is some(warning) and warning.too_low.has(50.0)
}

test "no spike hides a shift, whether the merge comes before it, in it or after it" (
  tenths: List<Tenths>,
  levels: (Reading, Reading),
  spike: Reading,
  held: List<Run>,
  repeats: (Run, Run),
) {
  [from, to, peak] = finite_values([levels.0, levels.1, spike]) else return
  named = as_percents([500] + tenths.first_items(11))
  (before, after) = each((0, 1), (0, repeats.1), (1, 0), (5, 5), (repeats.0, 0), repeats)

  // Only the first host sees the spike before the merge.
  var parts = held.first_items(3).map(count => tracker_of(gauge([(from, count)]), named))
  if parts.is_empty() { return }
  for _ in 0..before { parts[0].add(peak) }

  var merged = Tracker.merge(Layout.new(named), parts)
  for _ in 0..after { merged.add(peak) }
  expect_shift_noticed(merged, from, to)
}

test "a host at another level doesn't make a merge forget the level of the rest" {
  parts = [
    tracker_of(gauge([(20.0, each(500, 1000)), (30_000.0, each(1, 10))])),
    tracker_of(gauge([(each(1000.0, -1000.0, 21.0), each(1, 50))])),
  ]

  var merged =
    Tracker.merge(usual_layout(), if each(true, false) { parts.reversed() } else { parts })
  for _ in 0..each(0, 1, 10) { merged.add(30_000.0) }
  expect_shift_noticed(merged, 20.0, 60.0)
}

test "a merge of steady whole numbers doesn't warn just because they repeat" {
  readings = draw(:exponential, 30_000, each(1..=3)).map(wait => (3.0 * wait).floor())
  merged = Tracker.merge(usual_layout(), parts_of(readings[..20_000], each(5, 50, 2000)))
  expect_no_warning(merged, readings[20_000..])
}

// Each of 100 hosts takes a turn at the stream, and then their merge follows it.
fn expect_steady_merge(usual: F64, rare: F64, period: Run, phase: Size, turn: Size) {
  readings = two_values(usual, rare, period, 100 * turn + 10_000, phase)
  merged = Tracker.merge(usual_layout(), parts_of(readings[..100 * turn], turn))
  expect_no_warning(merged, readings[100 * turn..])
}

test "a merge of a steady stream of two values never warns, though its markers barely move" {
  expect_steady_merge(0.0, 1.0, each(2, 3, 12, 30, 40, 50, 200, 250, 300), 1, each(10, 100, 300))
}

type Turn = Int where 1 <= it <= 300

test "a merge of a steady stream of two values never warns, however rare one is" (
  usual: i8,
  rare: i8,
  period: Run,
  phase: u16,
  turn: Turn,
) {
  expect_steady_merge(F64(usual), F64(rare), period, phase, turn)
}

type Copies = Int where 2 <= it <= 9

test "p0 and p100 are the exact ends of even the largest merges" (rounds: List<Copies>) {
  var tracker = tracker_of(waits(1001))
  for copies in rounds + [2; 50] {
    tracker = Tracker.merge(usual_layout(), List.filled(copies, tracker)) catch _ { break }
    expect tracker.percentile(0.0) == tracker.minimum()
    expect tracker.percentile(100.0) == tracker.maximum()
    tracker.add(1.0)
  }
}

// The waits of a queue in which 86% of callers don't wait.
fn queue(count: Size) -> List<F64> { waits(count).map(wait => max(0.0, wait - 40.0)) }

test "an idle host doesn't sink the p99 of a fleet in which most waits are 0" {
  (size, share, truth) = each((50_000, 0.05, 50.94), (2000, 0.1, 51.99))
  hosts = parts_of(queue(19 * size) + List.filled(size, 0.0), size)
  expect Tracker.merge(usual_layout(), hosts).is_within(99.0, share, of: truth)
}

test "a queue keeps its p99 when it's merged with itself, or with a few zeros" {
  host = tracker_of(queue(100_080))
  expect host.estimate(99.0).to_fixed(2) == "53.13"
  expect host.doubled(1).is_within(99.0, 0.01, of: 53.13)

  parts = [tracker_of(queue(100_000)), tracker_of(List.filled(200, 0.0))]
  expect Tracker.merge(usual_layout(), parts).is_within(99.0, 0.02, of: 53.06)
}

test "a host that mostly times out doesn't make the timeout the median of two" {
  var readings = waits(100_000)
  for edit wait in readings[50_000..] { wait *= 10.0 }
  hosts = parts_of(readings.map(wait => min(wait, 60.0)), 50_000)
  expect 30.0 <= Tracker.merge(usual_layout(), hosts).estimate(50.0) <= 50.0
}

test "a running total of capped waits keeps its median" {
  (parts, size, truth) = each((1440, 10, 13.84), (10_000, 5, 13.88))
  capped = waits(parts * size).map(wait => min(wait, 60.0))
  expect running_total(parts_of(capped, size)).is_within(50.0, 0.05, of: truth)
}

test "a running total of waits that are mostly 0 keeps its p99" {
  readings = waits(100_000).map(wait => max(0.0, wait - 20.0))
  expect running_total(parts_of(readings, 5)).is_within(99.0, 0.05, of: 73.13)
}

test "a running total of whole numbers keeps its p99" {
  readings = waits(100_000).map(wait => (wait / 20.0).floor())
  expect running_total(parts_of(readings, 5)).is_within(99.0, 0.05, of: 4.0)
}

type Level = Int where 1 <= it <= 80

// The ways that waits come to tie. Each can tie a few of them, or nearly all.
type Tie = zero_up_to(Level) | capped_at(Level) | rounded_to(Level)

fn Tie.apply(self, wait: F64) -> F64 {
  match self {
    :zero_up_to(level) => max(0.0, wait - F64(level))
    :capped_at(level) => min(wait, F64(level))
    :rounded_to(level) => F64(level) * (wait / F64(level)).floor()
  }
}

// How far a merge of short parts may stray past the true readings. Even one tracker can fall well
// between two values that repeat.
fn Tie.slack(self) -> F64 {
  if self is :rounded_to(level) { 0.6 * F64(level) } else { 1.5 }
}

test "however many readings tie, like parts merge to about the truth, at once or one by one" (
  tie: Tie,
) {
  readings = waits(20_000).map(wait => tie.apply(wait))
  rising = readings.sorted()
  size = each(5, 20, 300, 2000)
  parts = parts_of(readings, size)
  slack = if size == 5 { tie.slack() / 10.0 } else { tie.slack() }
  for merged in [Tracker.merge(usual_layout(), parts), running_total(parts)] {
    // These are the true p45 and p55, and then p98.7 and p99.3.
    expect rising[9000] - slack <= merged.estimate(50.0) <= rising[11_000] + slack
    expect rising[19_740] - slack <= merged.estimate(99.0) <= rising[19_860] + slack
  }
}

test "however many readings tie, a merge of a tracker's copies keeps its estimates" (
  tie: Tie,
  more: u8,
  copies: Copies,
) {
  host = tracker_of(waits(20_000 + more).map(wait => tie.apply(wait)))
  merged = Tracker.merge(usual_layout(), List.filled(copies, host))
  for estimate in host.estimates() {
    expect merged.estimate(estimate.percent).is_near(estimate.value, 0.5)
  }
}
