// Measures the table under "How close a merge is" in README.md, and fails if a row there differs.
// The seeds are fixed, so a row only changes when the package's behavior does.
import psquared { Layout, Tracker }
import random
import sorted
import ./support/readme

const fleets = 101

table Fleet    | hosts: Size | readings: Size | slowdown: F64 | title: Str {
  like         | 100         | 300            | 1.0           | "100 like hosts of 300"
  slow         | 20          | 2000           | 10.0          | "20 hosts of 2,000, one slow"
  short        | 1000        | 20             | 1.0           | "1,000 streams of 20"
  like_wide    | 100         | 300            | 1.0           | "100 like hosts of 300, lognormal"
  slow_wide    | 20          | 2000           | 10.0          | "20 hosts of 2,000, one slow, lognormal"
  slow_cached  | 20          | 2000           | 10.0          | "20 hosts of 2,000, one slow, two clusters"
  like_queue   | 100         | 300            | 1.0           | "100 like hosts of 300, 86% zeros"
  idle_queue   | 20          | 2000           | 0.0           | "20 hosts of 2,000, one idle, 86% zeros"
  half_idle    | 2           | 2000           | 0.0           | "2 hosts of 2,000, one idle, 86% zeros"
  short_capped | 1000        | 20             | 1.0           | "1,000 streams of 20, capped"
  half_capped  | 2           | 2000           | 10.0          | "2 hosts of 2,000, one slow, capped"
}

fn exponential(edit rng: random.Rng) -> F64 { -(1.0 - rng.float()).ln() }

fn Fleet.draw(self, edit rng: random.Rng, scale: F64) -> F64 {
  match self {
    :like | :slow | :short => scale * exponential(edit rng)
    :like_wide | :slow_wide => scale * rng.normal().exp()
    :slow_cached => (0.3 * rng.normal()).exp() * (if rng.chance(0.2) { 100.0 } else { 0.1 }) * scale
    :like_queue | :idle_queue | :half_idle => max(0.0, scale * exponential(edit rng) - 2.0)
    :short_capped | :half_capped => min(scale * exponential(edit rng), 3.0)
  }
}

fn values(tracker: Tracker) -> List<F64> { tracker.estimates().map(it => it.value) }

// The errors of p50 and p99 in one fleet: by averaging, by one merge, and by merging two at a time.
fn errors(fleet: Fleet, seed: Int) -> List<F64> {
  layout = Layout.new([50.0, 99.0])
  var rng = random.new(seed), readings = List<F64>()
  var hosts = List.filled(fleet.hosts, Tracker.new(layout))
  slow_host = rng.below(fleet.hosts)
  for at in 0..hosts.size {
    for _ in 0..fleet.readings {
      reading = fleet.draw(edit rng, scale: if at == slow_host { fleet.slowdown } else { 1.0 })
      hosts[at].add(reading)
      readings.push(reading)
    }
  }

  var averages: List<F64> = [0.0, 0.0], running = Tracker.new(layout)
  for host in hosts {
    for at, value in values(host) { averages[at] += value / F64(hosts.size) }
    running = Tracker.merge(layout, [running, host])
  }

  truths = sorted.quantiles(readings, [0.5, 0.99]) else panic("no readings")
  estimates = averages + values(Tracker.merge(layout, hosts)) + values(running)
  List.filled_by(estimates.size, at => (estimates[at] / truths[at % 2] - 1.0).abs())
}

fn error_row(fleet: Fleet) -> Text {
  drawn = List.filled_by(fleets, seed => errors(fleet, seed))
  typical = List.filled_by(6, at => {
    // A true value of 0 has no shares.
    error = drawn.map(one => one[at]).sorted()[fleets / 2]
    if error.is_finite() { "{(100.0 * error).to_fixed(1)}%" } else { "n/a" }
  })

  "| {fleet.title} | {typical.chunks(2).map(pair => pair.join(", ")).join(" | ")} |"
}

fn main() -> u8 { readme.check_rows(Fleet.all.map(fleet => error_row(fleet))) }
