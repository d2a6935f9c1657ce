// Measures the peak memory of trackers of many layouts, while their keys are replaced.

import busykeys { Buckets, Tracker, budget_for }
import ./peak { fits, peak_bytes }

pub data Layout {
  max_keys: Size,
  edges: Size,
  max_key_bytes: Size,
  keys_shrink: Bool = false,
  rounds: Size = 24,
  trackers: Size = 1,
}

// Each of these spends most of its budget on one part, so that the others' slack can't hide an
// error. Sizes are mostly just past a power of two, where the map rounds up the most.
table Large             | max_keys: Size | edges: Size | max_key_bytes: Size | keys_shrink: Bool {
  usual                 | 8193           | 98          | 64                  | false
  many_entries          | 32_769         | 0           | 8                   | false
  full_index            | 32_768         | 0           | 8                   | false
  long_keys             | 8193           | 0           | 1025                | false
  huge_keys             | 257            | 0           | 65_537              | false
  one_huge_key          | 1              | 0           | 4_194_305           | false
  many_buckets          | 8193           | 128         | 8                   | false
  huge_histograms       | 257            | 8192        | 8                   | false
  one_huge_histogram    | 1              | 524_288     | 8                   | false
  loose_keys            | 4097           | 0           | 12_289              | false
  both_loose            | 2049           | 1536        | 12_289              | false
  shrinking_keys        | 16_385         | 0           | 64                  | true
  shrinking_medium_keys | 16_385         | 0           | 257                 | true
  shrinking_long_keys   | 8193           | 0           | 1025                | true
}

// Trackers whose keys and histograms each take `bytes`. One would be too small to see in a
// process's peak, so there are enough for 30 MB.
fn many_small(max_keys: Size, bytes: Size) -> Layout {
  edges = bytes / 8
  budget_bytes = budget_for(max_keys, buckets_with(edges), bytes)
  Layout { max_keys, edges, max_key_bytes: bytes, rounds: 3, trackers: 30_000_000 / budget_bytes }
}

pub fn buckets_with(edges: Size) -> Buckets { Buckets.of(List.filled_by(edges, edge => edge)) }

pub fn all() -> List<Layout> {
  var layouts = Large.all.map(large => Layout {
    max_keys: large.max_keys,
    edges: large.edges,
    max_key_bytes: large.max_key_bytes,
    keys_shrink: large.keys_shrink,
  })

  // These assume nothing about where an allocator rounds up: one is within 3% of every size.
  var bytes = 8
  while bytes < 20_000 {
    layouts.push(many_small(129, bytes))
    bytes += max(8, bytes / 32)
  }

  // With few keys, the tracker's own lists are small blocks too.
  for max_keys in 1..=20 { layouts.push(many_small(max_keys, 8)) }

  layouts
}

// Gives each place to a new key, round after round. If the keys shrink, a few of each length get so
// many readings that they stay, and keep the allocator from reusing the pages around them.
fn churn(edit tracker: Tracker, layout: Layout, edit key: Text, padding: Str, first_id: Int = 0) {
  var id = first_id, key_bytes = layout.max_key_bytes
  for _ in 0..layout.rounds {
    for _ in 0..layout.max_keys {
      id += 1
      key.clear()
      key.add_int(id)
      key.add(padding.first_bytes(key_bytes - key.size))
      while not tracker.summaries.has(key) { tracker.add(key, id) }

      // A page of counts takes no memory until it's written.
      for value in 0..layout.edges by 512 { tracker.add(key, value) }
      if layout.keys_shrink and id % 40 == 0 {
        for _ in 0..200 { tracker.add(key, id) }
      }
    }

    if layout.keys_shrink { key_bytes = max(8, key_bytes * 6 / 7) }
  }
}

pub fn fits_when_new(layout: Layout) -> Bool {
  // The caller's own memory is all taken before the measuring starts. The padding is larger than it
  // has to be, since a process starts with its parent's peak, which would hide some of the growth.
  edges = List.filled_by(layout.edges, edge => edge)
  padding = "x".repeat(layout.max_key_bytes + 4_000_000)
  var key = "k".repeat(layout.max_key_bytes)
  before = peak_bytes()

  var trackers = List.filled_by(layout.trackers, _ => new_tracker(layout, edges))
  for edit tracker in trackers { churn(edit tracker, layout, edit key, padding) }
  used = (peak_bytes() - before) / trackers.size

  buckets = trackers[0].remainder.buckets
  budget_bytes = budget_for(layout.max_keys, buckets, layout.max_key_bytes)

  // Using the edges here keeps them from being freed early, and lending the tracker their memory.
  if buckets.edges.value != edges { panic("the tracker has other edges") }
  fits(used, budget_bytes, "{layout}")
}

fn new_tracker(layout: Layout, edges: [Int]) -> Tracker {
  buckets = Buckets.of(edges)
  Tracker.new(
    budget_for(layout.max_keys, buckets, layout.max_key_bytes),
    buckets,
    layout.max_key_bytes,
  )
}

// Each tracker is loaded from bytes, takes in others that each have their own keys and their own
// copy of the edges, and then has its keys replaced. Beside the trackers, the process may hold the
// one that's being taken in, and one more budget.
pub fn fits_when_merged(layout: Layout) -> Bool {
  edges = List.filled_by(layout.edges, edge => edge)
  padding = "x".repeat(layout.max_key_bytes + 4_000_000)
  var key = "k".repeat(layout.max_key_bytes)
  brief = Layout { ..layout, rounds: 1 }

  // The original stays, so that it can't lend the others its memory.
  var original = new_tracker(layout, edges)
  churn(edit original, brief, edit key, padding)
  budget_bytes = budget_for(layout.max_keys, original.remainder.buckets, layout.max_key_bytes)
  bytes = original.save()
  before = peak_bytes()
  var trackers = List.filled_by(layout.trackers, _ => Tracker.load(bytes, budget_bytes))
  loaded = (peak_bytes() - before) / trackers.size

  for edit tracker in trackers {
    for round in 1..=3 {
      var other = new_tracker(layout, edges)
      churn(edit other, brief, edit key, padding, first_id: round * layout.max_keys)
      tracker.merge(other)
    }

    churn(edit tracker, brief, edit key, padding, first_id: 4 * layout.max_keys)
  }

  merged = (peak_bytes() - before) / (trackers.size + 2)
  if original.remainder.buckets.edges.value != edges or bytes.is_empty() {
    panic("they've changed")
  }

  // Pages that nothing has written yet take no memory, so `loaded` may be as low as it likes.
  fits(merged, budget_bytes, "{layout}, merged after {loaded} bytes to load")
    and loaded <= budget_bytes
}
