// Measures the tables under "How far to trust it" in README.md, and fails if a row there differs.
// The seeds are fixed, so a row only changes when the package's behavior does.
import io
import psquared { Layout, Tracker }
import random

const streams = 1000

table Shape   | title: Str {
  uniform     | "Uniform"
  normal      | "Normal"
  exponential | "Exponential"
  whole       | "Small whole numbers"
  lognormal   | "Lognormal, sigma 1"
  wide        | "Lognormal, sigma 3"
  pareto      | "Pareto, alpha 1"
  cauchy      | "Cauchy"
}

fn Shape.draw(self, edit rng: random.Rng) -> F64 {
  match self {
    :uniform => rng.float()
    :normal => rng.normal()
    :exponential => -(1.0 - rng.float()).ln()
    :whole => (-3.0 * (1.0 - rng.float()).ln()).floor()
    :lognormal => rng.normal().exp()
    :wide => (3.0 * rng.normal()).exp()
    :pareto => 1.0 / (1.0 - rng.float())
    :cauchy => rng.normal() / rng.normal()
  }
}

fn new_tracker() -> Tracker { Tracker.new(Layout.new([50.0, 99.0])) }

// Adds up to `count` readings, and says whether there's a warning after any of them.
fn warns_within(edit tracker: Tracker, count: Size, next_reading: fn() -> F64) -> Bool {
  for _ in 0..count {
    tracker.add(next_reading())
    if tracker.warning() is not none { return true }
  }

  false
}

fn false_warning_row(shape: Shape) -> Text {
  var warned = 0
  for seed in 0..streams {
    var rng = random.new(seed), tracker = new_tracker()
    warned += Int(warns_within(edit tracker, 10_000, () => shape.draw(edit rng)))
  }

  "| {shape.title} | {warned.with_commas()} |"
}

// How many streams have no warning after `steady` readings, and get one soon after a shift.
fn shifts_noticed(steady: Size, shift: F64) -> Int {
  var noticed = 0
  for seed in 0..streams {
    var rng = random.new(seed), tracker = new_tracker()
    for _ in 0..steady { tracker.add(rng.normal()) }
    if tracker.warning() is none {
      noticed += Int(warns_within(edit tracker, 200, () => rng.normal() + shift))
    }
  }

  noticed
}

fn shift_row(steady: Size) -> Text {
  up = shifts_noticed(steady, 1.0)
  down = shifts_noticed(steady, -1.0)
  "| {steady.with_commas()} | {up.with_commas()} | {down.with_commas()} |"
}

fn main() -> u8 {
  var rows = List<Text>()
  for shape in Shape.all { rows.push(false_warning_row(shape)) }
  for steady in [20, 100, 300, 1000, 5000] { rows.push(shift_row(steady)) }

  readme = io.read("README.md")
  missing = rows.filter(row => not readme.contains("\n{row}\n"))
  for row in missing { Log.line("README.md lacks the measured row {row}") }
  if missing.is_empty() { 0 } else { 1 }
}
