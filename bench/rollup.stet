// Restores, merges or converts a million trackers of a median and a 99th percentile, so that their
// memory can be measured, or times one merge of many.
import psquared { Layout, Tracker }
import random

const things = 1_000_000

type Job = restore | merge | convert

fn main() -> u8 {
  if Env.args() is [job, argument] and argument.to_int() is some(size) and size > 0 {
    if Job.from_name(job) is some(kind) {
      keep_a_million(kind, size)
      return 0
    }

    if job == "time" {
      time_merge(size)
      return 0
    }
  }

  Log.line(
    "usage: rollup restore READINGS | merge READINGS_PER_PART | convert READINGS | time PARTS"
  )
  2
}

fn drawn_tracker(layout: Layout, readings: Int, edit rng: random.Rng) -> Tracker {
  var tracker = Tracker.new(layout)
  for _ in 0..readings { tracker.add(100.0 * rng.float()) }
  tracker
}

// Each takes more readings afterward, since a row of markers that wasn't full could then grow.
fn keep_a_million(job: Job, readings: Int) {
  layout = Layout.new([50.0, 99.0])
  var rng = random.new(1)
  parts = [drawn_tracker(layout, readings, edit rng), drawn_tracker(layout, readings, edit rng)]
  saved = parts[0].save()

  var trackers = List.filled_by(things, _ => {
    if job is :merge { Tracker.merge(layout, parts) } else { Tracker.restore(layout, saved) }
  })

  for edit tracker in trackers {
    if job is :convert { tracker.convert(1.8, 32.0) }
    for _ in 0..10 { tracker.add(100.0 * rng.float()) }
  }

  Console.print("readings: {trackers.sum(tracker => tracker.count())}")
}

fn time_merge(size: Int) {
  layout = Layout.new([50.0, 99.0])
  var rng = random.new(1)
  parts = List.filled_by(size, _ => drawn_tracker(layout, 300, edit rng))

  start = Clock.monotonic()
  merged = Tracker.merge(layout, parts)
  Console.print("seconds: {(Clock.monotonic() - start).float_seconds().to_fixed(2)}")
  Console.print("readings: {merged.count()}")
  for estimate in merged.estimates() { Console.print("p{estimate.percent}: {estimate.value}") }
}
