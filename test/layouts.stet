// Measures the peak memory of trackers of many layouts, while their keys are replaced many times
// over. A process has only one peak, so this runs itself once for each layout.

import busykeys { Buckets, Tracker, budget_for }
import exec
import unix { Process }

// Each layout spends most of its budget on one part, so that the others' slack can't hide an error.
// Sizes are mostly just past a power of two, where the map and the allocator round up the most.
table Layout            | max_keys: Size | edges: Size | max_key_bytes: Size | keys_shrink: Bool {
  usual                 | 8193           | 98          | 64                  | false
  many_entries          | 32_769         | 0           | 8                   | false
  full_index            | 32_768         | 0           | 8                   | false
  long_keys             | 8193           | 0           | 1025                | false
  huge_keys             | 257            | 0           | 65_537              | false
  one_huge_key          | 1              | 0           | 4_194_305           | false
  many_buckets          | 8193           | 128         | 8                   | false
  huge_histograms       | 257            | 8192        | 8                   | false
  one_huge_histogram    | 1              | 524_288     | 8                   | false
  shrinking_keys        | 16_385         | 0           | 64                  | true
  shrinking_medium_keys | 16_385         | 0           | 257                 | true
  shrinking_long_keys   | 8193           | 0           | 1025                | true
}

const rounds = 24

// Gives each place to a new key, round after round. If the keys shrink, a few of each length get so
// many readings that they stay, and keep the allocator from reusing the pages around them.
fn churn(edit tracker: Tracker, layout: Layout, edit key: Text, padding: Str) {
  var id = 0, key_bytes = layout.max_key_bytes
  for _ in 0..rounds {
    for _ in 0..layout.max_keys {
      id += 1
      key.clear()
      key.add_int(id)
      key.add(padding.first_bytes(key_bytes - key.size))
      while not tracker.summaries.has(key) { tracker.add(key, id) }

      // A page of counts takes no memory until it's written.
      for value in 0..layout.edges by 512 { tracker.add(key, value) }
      if layout.keys_shrink and id % 40 == 0 {
        for _ in 0..200 { tracker.add(key, id) }
      }
    }

    if layout.keys_shrink { key_bytes = max(8, key_bytes * 6 / 7) }
  }
}

fn peak_bytes() -> Int {
  :ok(_, _, peak) = Process.resource_usage() else panic("the peak memory can't be read")
  peak
}

fn is_within_budget(layout: Layout) -> Bool {
  // The caller's own memory is all taken before the measuring starts.
  edges = List.filled_by(layout.edges, edge => edge)
  padding = "x".repeat(layout.max_key_bytes)
  var key = "k".repeat(layout.max_key_bytes)
  before = peak_bytes()

  buckets = Buckets.of(edges)
  budget_bytes = budget_for(layout.max_keys, buckets, layout.max_key_bytes)
  var tracker = Tracker.new(budget_bytes, buckets, layout.max_key_bytes)
  churn(edit tracker, layout, edit key, padding)
  used = peak_bytes() - before
  Console.print("{layout.name}: {used * 100 / budget_bytes}% of {budget_bytes} bytes")

  // Using the edges here keeps them from being freed early, and lending the tracker their memory.
  if tracker.remainder.buckets.edges.value != edges { panic("the tracker has other edges") }

  // A very low figure would mean that the budget is wasted, or that this measured nothing.
  budget_bytes / 3 < used <= budget_bytes
}

fn main() -> u8 {
  if Env.args() is [argument] {
    at = argument.to_int() else panic("the argument is a layout's position")
    return if is_within_budget(Layout.all[at]) { 0 } else { 1 }
  }

  :ok(program) = Process.program_path() else panic("this script can't find itself")
  var failures = 0
  for at, layout in Layout.all {
    command = exec.any_command([program, "{at}"])
    if exec.run(command, exec.Start { output: :inherit, error: :inherit }).code() != 0 {
      Console.print("{layout.name} FAILED")
      failures += 1
    }
  }

  if failures == 0 { 0 } else { 1 }
}
