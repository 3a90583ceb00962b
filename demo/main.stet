// Follows the response times of two services. One of them starts to slow down halfway through.
import psquared { Layout, Tracker }
import random

fn print_report(name: Str, times: Tracker) {
  Console.print("{name}: {times.count()} requests")
  for estimate in times.estimates() {
    Console.print("  p{estimate.percent} is about {estimate.value.to_fixed(1)} ms")
  }

  for bin in times.distribution() {
    Console.print("  {bin.count} took {bin.low.to_fixed(1)} to {bin.high.to_fixed(1)} ms")
  }

  if times.warning() is some(warning) { Console.print("  warning: {warning}") }
}

fn main() {
  layout = Layout.new([50.0, 99.0])
  var search = Tracker.new(layout), checkout = Tracker.new(layout)

  var rng = random.new(1)
  for request in 0..10_000 {
    slowdown = F64(max(request - 5000, 0)) / 200.0
    search.add(20.0 * (0.4 * rng.normal()).exp())
    checkout.add(20.0 * (0.4 * rng.normal()).exp() + slowdown)
  }

  print_report("search", search)
  print_report("checkout", checkout)
}
