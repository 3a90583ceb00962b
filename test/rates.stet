// Measures README.md's tables of false warnings, shifts and outliers, and fails if a row differs.
// The seeds are fixed, so a row only changes when the package's behavior does.
import psquared { Layout, Tracker }
import random
import sorted
import ./support/readme

const streams = 1000

table Shape   | title: Str {
  uniform     | "Uniform"
  normal      | "Normal"
  exponential | "Exponential"
  whole       | "Small whole numbers"
  lognormal   | "Lognormal, sigma 1"
  wide        | "Lognormal, sigma 3"
  pareto      | "Pareto, alpha 1"
  cauchy      | "Cauchy"
  errors      | "0, but 1 in 0.3% of readings"
  coin        | "0, but 1 in 35%"
  cached      | "About 0.1, but about 100 in 20%"
  timeouts    | "About 1, but 30,000 in 2%"
}

fn Shape.draw(self, edit rng: random.Rng) -> F64 {
  match self {
    :uniform => rng.float()
    :normal => rng.normal()
    :exponential => -(1.0 - rng.float()).ln()
    :whole => (-3.0 * (1.0 - rng.float()).ln()).floor()
    :lognormal => rng.normal().exp()
    :wide => (3.0 * rng.normal()).exp()
    :pareto => 1.0 / (1.0 - rng.float())
    :cauchy => rng.normal() / rng.normal()
    :errors => if rng.chance(0.003) { 1.0 } else { 0.0 }
    :coin => if rng.chance(0.35) { 1.0 } else { 0.0 }
    :cached => (0.3 * rng.normal()).exp() * if rng.chance(0.2) { 100.0 } else { 0.1 }
    :timeouts => if rng.chance(0.02) { 30_000.0 } else { (0.3 * rng.normal()).exp() }
  }
}

fn new_tracker() -> Tracker { Tracker.new(Layout.new([50.0, 99.0])) }

// Adds up to `limit` readings, and says how many it took to set off a warning, if they did.
fn readings_to_warn(edit tracker: Tracker, limit: Size, next_reading: fn() -> F64) -> Int? {
  for count in 1..=limit {
    tracker.add(next_reading())
    if tracker.warning() is not none { return count }
  }

  none
}

fn false_warning_row(shape: Shape) -> Text {
  var warned = 0, warning = 0
  for seed in 0..streams {
    var rng = random.new(seed), tracker = new_tracker()
    warned += Int(readings_to_warn(edit tracker, 10_000, () => shape.draw(edit rng)) is not none)
    while tracker.count() < 10_000 { tracker.add(shape.draw(edit rng)) }
    warning += Int(tracker.warning() is not none)
  }

  "| {shape.title} | {warned.with_commas()} | {warning.with_commas()} |"
}

// How many streams have no warning after `steady` readings, and get one soon after a shift. The
// reading halfway through the steady ones has `spike` added to it.
fn shifts_noticed(steady: Size, shift: F64, spike: F64 = 0.0) -> Int {
  var noticed = 0
  for seed in 0..streams {
    var rng = random.new(seed), tracker = new_tracker()
    for at in 0..steady {
      tracker.add(rng.normal() + if at == steady / 2 { spike } else { 0.0 })
    }

    if tracker.warning() is none {
      noticed += Int(readings_to_warn(edit tracker, 200, () => rng.normal() + shift) is not none)
    }
  }

  noticed
}

fn shift_row(steady: Size) -> Text {
  up = shifts_noticed(steady, 1.0)
  down = shifts_noticed(steady, -1.0)
  "| {steady.with_commas()} | {up.with_commas()} | {down.with_commas()} |"
}

// How long a layout takes to warn, once 5,000 normal readings are followed by lower ones.
fn slow_tail_row(named: [F64]) -> Text {
  var delays = List<Int>()
  for seed in 0..streams {
    var rng = random.new(seed), tracker = Tracker.new(Layout.new(named))
    for _ in 0..5000 { tracker.add(rng.normal()) }
    if tracker.warning() is none
        and readings_to_warn(edit tracker, 10_000, () => rng.normal() - 1.0) is some(delay) {
      delays.push(delay)
    }
  }

  title = named.map(percent => "p{percent}").join(" and ")
  soon = delays.count(delay => delay <= 200)
  typical = delays.sorted().get(streams / 2)?.with_commas() else "over 10,000"
  "| {title} | {soon.with_commas()} | {delays.size.with_commas()} | {typical} |"
}

fn hidden_shift_row(spike: Int) -> Text {
  up = shifts_noticed(1000, 1.0, F64(spike))
  down = shifts_noticed(1000, -1.0, F64(spike))
  "| {spike.with_commas()} standard deviations | {up.with_commas()} | {down.with_commas()} |"
}

// The readings are lognormal, with a median of 20, apart from one of 30,000 halfway.
fn outlier_row(size: Size) -> Text {
  var times_truth = List<F64>(), warning = 0
  for seed in 0..streams {
    var rng = random.new(seed), tracker = new_tracker()
    var readings = List.filled_by(size, _ => 20.0 * (0.5 * rng.normal()).exp())
    readings[size / 2] = 30_000.0
    for reading in readings { tracker.add(reading) }

    estimate = tracker.percentile(99.0) else panic("no readings")
    truths = sorted.quantiles(readings, [0.99]) else panic("no readings")
    times_truth.push(estimate / truths[0])
    warning += Int(tracker.warning() is not none)
  }

  typical = times_truth.sorted()[streams / 2].to_fixed(1)
  far_off = times_truth.count(times => times > 2.0)
  "| {size.with_commas()} | {typical} | {far_off.with_commas()} | {warning.with_commas()} |"
}

fn main() -> u8 {
  var rows = List<Text>()
  for shape in Shape.all { rows.push(false_warning_row(shape)) }
  for steady in [20, 100, 300, 1000, 5000] { rows.push(shift_row(steady)) }
  for tail in [90.0, 99.0, 99.9] { rows.push(slow_tail_row([tail])) }
  rows.push(slow_tail_row([50.0, 99.0]))
  for size in [300, 1000, 3000, 10_000] { rows.push(outlier_row(size)) }
  for spike in [1000, 10_000, 100_000] { rows.push(hidden_shift_row(spike)) }

  readme.check_rows(rows)
}
