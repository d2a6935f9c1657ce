// Measures the copy of a full tracker, while most of the keys that it began with are replaced.

import busykeys { Buckets, Tracker, budget_for }
import ./peak { peak_bytes }

const max_keys = 16_385
const max_key_bytes = 1000
const key_bytes = 800

// Gives a place to each of these keys. Every fifth gets so many readings that it stays, and keeps
// the allocator from reusing the page that it's on.
fn promote_all(edit tracker: Tracker, first_id: Int, end_id: Int) {
  for id in first_id..end_id {
    key = id.zero_pad(key_bytes)
    while not tracker.summaries.has(key) { tracker.add(key, id) }
    if id % 5 == 0 {
      for _ in 0..20 { tracker.add(key, id) }
    }
  }
}

fn main() -> u8 {
  buckets = Buckets.of([])
  budget_bytes = budget_for(max_keys, buckets, max_key_bytes)
  var original = Tracker.new(budget_bytes, buckets, max_key_bytes)
  promote_all(edit original, 0, max_keys)

  before = peak_bytes()
  var second = original.duplicate()
  promote_all(edit second, max_keys, 3 * max_keys)
  used = peak_bytes() - before

  // Using the original here keeps it from being freed early, and lending the copy its memory.
  if original.remainder.count != 0 { panic("the original has changed") }
  Console.print("a copy took {used} of {budget_bytes} bytes")
  if budget_bytes / 3 < used <= budget_bytes { 0 } else { 1 }
}
