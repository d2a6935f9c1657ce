import sim
import ./samples { Burst, Room, add_bursts, drawn_tracker, empty_tracker, sample_buckets }

test "keys may have 64 bytes by default, in a tracker and in its budget" {
  buckets = Buckets.of([])
  expect budget_for(100, buckets) == budget_for(100, buckets, max_key_bytes: 64)

  var tracker = Tracker.new(10_000, buckets)
  tracker.add("k".repeat(64), 1)
  expect tracker.add("k".repeat(65), 1) fails KeyTooLong { key_bytes: 65, max_key_bytes: 64 }
}

test "README.md's example gives the answers that it shows, at about 2 KB a key" {
  buckets = Buckets.growing(from: 1, to: 60_000).with_edge(500)
  var tracker = Tracker.new(budget_bytes: 1_000_000, buckets)
  for ms in 1..=1000 {
    tracker.add("acme", ms)
    tracker.add("globex", ms / 10)
  }

  expect tracker.percentile("globex", 99.5) == Range { low: 93, high: 100 }
  acme = Row { key: "acme", range: Range { low: 962, high: 1000 }, counted: 1000, max_missed: 0 }
  expect tracker.over(99, limit: 500) == Over { certainly: [acme], possibly: [], others: :not_over }
  expect budget_for(2, buckets) - budget_for(1, buckets) == 1968
  expect tracker.max_keys >= 480
}

test "each refusal says which number was too large or too small" {
  expect "{KeyTooLong { key_bytes: 6, max_key_bytes: 4 }}"
    == "a key has 6 bytes, but max_key_bytes is 4"
  expect "{BudgetTooSmall { budget_bytes: 9, needed_bytes: 2000 }}"
    == "budget_bytes is 9, but one key with these buckets needs 2000"
  expect "{TooManyReadings {}}" == "that would be more readings than an Int can count"
}

test "a new tracker has the caller's buckets, and as many keys as its budget pays for" {
  buckets = Buckets.of([3, 70])
  max_key_bytes = each(0, 64, 300)
  needed_bytes = budget_for(1, buckets, max_key_bytes)
  expect Tracker.new(needed_bytes - 1, buckets, max_key_bytes) fails BudgetTooSmall {
    budget_bytes: needed_bytes - 1,
    needed_bytes,
  }

  keys = each(1, 2, 1000)
  least = budget_for(keys, buckets, max_key_bytes)
  most = budget_for(keys + 1, buckets, max_key_bytes) - 1
  tracker = Tracker.new(each(least, most), buckets, max_key_bytes)
  expect tracker.max_keys == keys and tracker.remainder.buckets.edges.value == [3, 70]
}

test "a full tracker has asked the heap for no more than its budget" {
  buckets = each(Buckets.of([]), Buckets.growing(1, 60_000))
  max_keys = each(1, 9, 129, 513)
  max_key_bytes = each(4, 500)
  keys = List.filled_by(max_keys, id => id.zero_pad(max_key_bytes))
  budget_bytes = budget_for(max_keys, buckets, max_key_bytes)

  used = sim.bytes_allocated(() => {
    var tracker = Tracker.new(budget_bytes, buckets, max_key_bytes)
    for key in keys { tracker.add(key, 1) }
    expect tracker.summaries.size == max_keys and tracker.max_keys == max_keys
  })

  expect budget_bytes / 4 < used <= budget_bytes
}

test "a duplicate that fills up asks the heap for no more than its budget, or than a new tracker" {
  (buckets, max_keys, max_key_bytes) = (Buckets.of([]), 513, 4)
  keys = List.filled_by(max_keys, id => id.zero_pad(max_key_bytes))
  budget_bytes = budget_for(max_keys, buckets, max_key_bytes)

  for_new = sim.bytes_allocated(() => {
    var tracker = Tracker.new(budget_bytes, buckets, max_key_bytes)
    for key in keys { tracker.add(key, 1) }
  })

  var original = Tracker.new(budget_bytes, buckets, max_key_bytes)
  for key in keys.first_items(each(0, 1, 300, max_keys)) { original.add(key, 1) }

  var second = empty_tracker(1)
  for_duplicate = sim.bytes_allocated(() => {
    second = original.duplicate()
    for key in keys { second.add(key, 1) }
  })

  expect second.summaries.size == max_keys and for_duplicate <= budget_bytes

  // A budget has slack, which could hide a map that grew by doubling. This comparison has none.
  expect for_duplicate <= for_new
}

test "a tracker stays within its budget while its keys are replaced again and again" {
  buckets = each(Buckets.of([]), Buckets.growing(1, 60_000))
  max_keys = each(1, 2, 9, 33)
  max_key_bytes = each(4, 64, 20_000)
  budget_bytes = budget_for(max_keys, buckets, max_key_bytes)
  var tracker = empty_tracker(1)
  var held =
    sim.bytes_allocated(() => { tracker = Tracker.new(budget_bytes, buckets, max_key_bytes) })

  // A test can't see memory being freed, so this takes it that a demoted key gives back what a key
  // takes alone. Anything else that a call asks for has to fit beside the full tracker.
  var alone = empty_tracker(1, buckets, max_key_bytes)
  key_cost = sim.bytes_allocated(() => alone.add("", 1))
  for id in 0..max_keys * 20 {
    key = id.zero_pad(max_key_bytes)
    while not tracker.summaries.has(key) {
      asked = sim.bytes_allocated(() => tracker.add(key, id))
      if id < max_keys {
        held += asked
      } else if tracker.summaries.has(key) {
        expect held - key_cost + asked <= budget_bytes
      } else {
        expect asked == 0
      }
    }

    expect sim.bytes_allocated(() => tracker.add(key, id)) == 0
  }
}

test "a duplicate, a loaded and a merged tracker fill up with long keys as their original does" {
  (buckets, max_key_bytes) = (sample_buckets(), 20_000)
  budget_bytes = budget_for(100, buckets, max_key_bytes)
  var original = Tracker.new(budget_bytes, buckets, max_key_bytes)
  for id in 0..3 { original.add("k{id}", id) }

  var merged = Tracker.new(budget_bytes, buckets, max_key_bytes)
  merged.merge(original)
  (duplicate, loaded) = (original.duplicate(), Tracker.load(original.save(), budget_bytes))
  var trackers: List<Tracker> = [original, duplicate, loaded, merged]

  rows = List.filled_by(100, id => {
    Row { key: "k{id}", range: Range { low: id, high: id }, counted: 1, max_missed: 0 }
  })

  for edit tracker in trackers {
    for id in 3..100 { tracker.add("k{id}", id) }
    expect tracker.busiest(99) == rows.sorted_by(row => row.key[..])
  }

  expect trackers.all(tracker => tracker.save() == trackers[0].save())
}

test "a duplicate carries on as its original would, and leaves the original alone" (
  max_keys: Room,
  earlier: List<Burst>,
  later: List<Burst>,
) {
  var original = drawn_tracker(max_keys, earlier)
  rows_before = original.busiest(50)

  var second = original.duplicate()
  add_bursts(edit second, later)
  expect original.busiest(50) == rows_before

  add_bursts(edit original, later)
  expect second.busiest(50) == original.busiest(50) and second.over(90, 20) == original.over(90, 20)
}
