// Tracks a median and a 99th percentile for each of a million things, and prints how long that took
// and how well it went. Every stream is steady, and uniform from 0 to 100.
import psquared { Layout, Tracker }
import random

const things = 1_000_000

fn mean_error(trackers: [Tracker], percent: F64) -> F64 {
  var total = 0.0
  for tracker in trackers {
    estimate = tracker.percentile(percent) else panic("every tracker has had a reading")
    total += (estimate - percent).abs()
  }

  total / F64(trackers.size)
}

fn main() -> u8 {
  if Env.args() is [argument] and argument.to_int() is some(rounds) and rounds > 0 {
    run(rounds)
    return 0
  }

  Log.line("usage: bench READINGS_PER_THING")
  2
}

fn run(rounds: Int) {
  var trackers = List.filled(things, Tracker.new(Layout.new([50.0, 99.0])))
  var rng = random.new(1)
  start = Clock.monotonic()
  for _ in 0..rounds {
    for edit tracker in trackers { tracker.add(100.0 * rng.float()) }
  }

  seconds = (Clock.monotonic() - start).float_seconds()
  readings = trackers.sum(tracker => tracker.count())
  Console.print("readings: {readings}")
  Console.print("ns per reading: {(seconds * 1e9 / F64(readings)).to_fixed(1)}")
  Console.print("mean error of p50: {mean_error(trackers, 50.0).to_fixed(2)}")
  Console.print("mean error of p99: {mean_error(trackers, 99.0).to_fixed(2)}")
  Console.print("warnings: {trackers.count(tracker => tracker.warning() is not none)}")
}
