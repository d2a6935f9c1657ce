// Measures one large tracker whose histograms take just over 12 KB, in a program with tasks. Its
// allocator packs that size more loosely than any other.

import busykeys { Buckets, Tracker }
import tasks
import ./peak { peak_bytes }

const budget_bytes = 100_000_000

fn measure() -> u8 {
  before = peak_bytes()
  var tracker = Tracker.new(budget_bytes, Buckets.of(List.filled_by(1536, edge => edge)))
  for id in 0..tracker.max_keys * 3 {
    for value in 0..=1500 by 100 { tracker.add("customer-{id}", value) }
  }

  used = peak_bytes() - before
  Console.print("{tracker.max_keys} large histograms took {used} of {budget_bytes} bytes")
  if budget_bytes / 3 < used <= budget_bytes { 0 } else { 1 }
}

fn main() -> u8 {
  tasks.all(() => measure(), () => {}).0
}
