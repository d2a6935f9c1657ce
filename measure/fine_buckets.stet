// Measures trackers like the one in README.md, but with buckets half as wide. One megabyte is too
// little to see in a process's peak, so this fills a hundred of them.

import busykeys { Buckets, Tracker }
import ./peak { peak_bytes }

const budget_bytes = 1_000_000
const tracker_count = 100

fn main() -> u8 {
  before = peak_bytes()
  buckets = Buckets.growing(from: 1, to: 60_000, percent: 5)
  var trackers = List.filled_by(tracker_count, _ => Tracker.new(budget_bytes, buckets))
  for edit tracker in trackers {
    for id in 0..tracker.max_keys * 4 { tracker.add("customer-{id}", id) }
  }

  used = (peak_bytes() - before) / trackers.size
  Console.print("a tracker took {used} of {budget_bytes} bytes")
  if budget_bytes / 3 < used <= budget_bytes { 0 } else { 1 }
}
