// Measurements that each need a program of their own shape.

import busykeys { Buckets, Tracker, budget_for }
import ./layouts { buckets_with }
import ./peak { fits, peak_bytes }

// The duplicate of a full tracker, while most of the keys that it began with are replaced.
pub fn duplicate_fits() -> Bool {
  (max_keys, buckets, max_key_bytes) = (16_385, Buckets.of([]), 1000)
  budget_bytes = budget_for(max_keys, buckets, max_key_bytes)
  var original = Tracker.new(budget_bytes, buckets, max_key_bytes)
  promote_all(edit original, 0, max_keys, key_bytes: 800)

  before = peak_bytes()
  var second = original.duplicate()
  promote_all(edit second, max_keys, 3 * max_keys, key_bytes: 800)
  used = peak_bytes() - before

  // Using the original here keeps it from being freed early, and lending the duplicate its memory.
  if original.remainder.count != 0 { panic("the original has changed") }
  fits(used, budget_bytes, "a duplicate")
}

// Gives a place to each of these keys. Every fifth gets so many readings that it stays, and keeps
// the allocator from reusing the page that it's on.
fn promote_all(edit tracker: Tracker, first_id: Int, end_id: Int, key_bytes: Size) {
  for id in first_id..end_id {
    key = id.zero_pad(key_bytes)
    while not tracker.summaries.has(key) { tracker.add(key, id) }
    if id % 5 == 0 {
      for _ in 0..20 { tracker.add(key, id) }
    }
  }
}

// Trackers like the one in README.md, but with buckets half as wide. One megabyte is too little to
// see in a process's peak, so this fills a hundred of them.
pub fn fine_buckets_fit() -> Bool {
  budget_bytes = 1_000_000
  before = peak_bytes()
  buckets = Buckets.growing(from: 1, to: 60_000, percent: 5)
  var trackers = List.filled_by(100, _ => Tracker.new(budget_bytes, buckets))
  for edit tracker in trackers {
    for id in 0..tracker.max_keys * 4 { tracker.add("customer-{id}", id) }
  }

  fits((peak_bytes() - before) / trackers.size, budget_bytes, "a tracker with fine buckets")
}

// One large tracker whose histograms take just over 12 KB. With tasks, the allocator packs that
// size more loosely than any other.
pub fn large_histograms_fit() -> Bool {
  budget_bytes = 100_000_000
  before = peak_bytes()
  var tracker = Tracker.new(budget_bytes, buckets_with(edges: 1536))
  for id in 0..tracker.max_keys * 3 {
    for value in 0..=1500 by 100 { tracker.add("customer-{id}", value) }
  }

  fits(peak_bytes() - before, budget_bytes, "{tracker.max_keys} large histograms")
}
