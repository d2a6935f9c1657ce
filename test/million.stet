// Sends ten million readings from a million customers through a tracker, measures its memory, and
// then replays them to compare its answers with exact ones.

import busykeys { Buckets, Percentile, Tracker }
import random
import ../measure/peak { peak_bytes }
import ./checking { ensure, true_percentile }

const customers = 1_000_000
const readings = 10_000_000
const budget_bytes = 20_000_000
const limit = 500

// Calls `visit` with the same readings each time. Half of them come evenly from all the customers,
// and the rest mostly from a few, who give way to others halfway through.
fn replay<E>(visit: fn(Size, Int) fails E) fails E {
  var rng = random.new(7)
  for at in 0..readings {
    popular = F64(customers).pow(rng.float()).to_int_clamped(1, customers)
    offset = if at < readings / 2 { 0 } else { 1000 }
    id = if rng.chance(0.5) { rng.below(customers) } else { (popular + offset) % customers }
    visit(id, rng.between(1, 300 + 50 * (id % 7)))
  }
}

// Every key is as long as the default allows, which takes the most memory.
fn key_of(id: Size) -> Text { id.zero_pad(64) }

fn main() {
  before = peak_bytes()
  var tracker = Tracker.new(budget_bytes, Buckets.growing(1, 60_000).with_edge(limit))
  replay((id, value) => tracker.add(key_of(id), value))
  used = peak_bytes() - before
  Console.print("{tracker.max_keys} keys took {used} of {budget_bytes} bytes")
  ensure(used <= budget_bytes, "the tracker is within its budget")

  counted = tracker.busiest(50).sum(row => row.counted)
  ensure(counted + tracker.remainder.count == readings, "every reading is counted once")

  var values_by_id = List.filled(customers, List<Int>())
  replay((id, value) => values_by_id[id].push(value))

  over = tracker.over(99, limit)
  certainly = Set.of(over.certainly.map(row => row.key))
  possibly = Set.of(over.possibly.map(row => row.key))
  for id, unsorted in values_by_id {
    if unsorted.is_empty() { continue }
    key = key_of(id)
    values = unsorted.sorted()
    ensure(
      values.size * tracker.max_keys <= readings or tracker.summaries.has(key),
      "a busy key is tracked",
    )

    for percent in [1, 50, 99, 100] {
      truth = true_percentile(values, percent)
      range = tracker.percentile(key, Percentile(percent))
      ensure(range is some(found) and found.low <= truth <= found.high, "{key} is in its range")
    }

    is_over = true_percentile(values, 99) > limit
    is_admitted = certainly.has(key)
      or possibly.has(key)
      or (over.others is :possibly_over(most)
        and values.size <= most
        and not tracker.summaries.has(key))
    ensure(if is_over { is_admitted } else { not certainly.has(key) }, "{key} is listed rightly")
  }

  // Answers that were all as wide as possible would pass the checks above.
  ensure(
    over.others is :possibly_over(most) and most * tracker.max_keys <= readings,
    "`others` rules out every busy key",
  )

  for rank in 1..=100 {
    for id in [rank, 1000 + rank] {
      ensure(certainly.has(key_of(id)) == (id % 7 >= 5), "large customer {id} is told apart")
    }
  }
}
