// Tests of `percentile`, `busiest` and `over`. Those with own limits are in own_limits.tests.

import sim
import ./model { tally_of, true_percentile, values_of }
import ./samples {
  Burst, Name, Room, Sharing, Value, add_times, crowded, drawn_edges, drawn_tracker, empty_tracker,
  readings_in, tracker_with, with_every_tally_in_use,
}

test "readings from before a key's promotion still count toward its percentiles" {
  var tracker = empty_tracker(1)
  add_times(edit tracker, 10, "first", 5)
  add_times(edit tracker, 10, "late", 35)
  add_times(edit tracker, 90, "late", 8)

  // Its histogram only saw 8, but a tenth of its readings were 35.
  expect tracker.summaries["late"].histogram.percentile(95) == Range { low: 8, high: 8 }
  expect tracker.percentile("late", 95) == Range { low: 8, high: 35 }
  expect tracker.percentile("late", 50) == Range { low: 8, high: 8 }
}

test "a key without a histogram gets up to its tally's slowest, unless it's known to be unseen" {
  var tracker = empty_tracker(1)
  expect tracker.percentile("acme", 50) is none
  add_times(edit tracker, 5, "acme", 99)
  tracker.add("bolt", 12)
  tracker.add("cora", 17)
  expect tracker.percentile("bolt", 50) == Range { low: 12, high: 12 }
  expect tracker.percentile("cora", 50) == Range { low: 12, high: 17 }
  expect tracker.percentile("unseen", 50) is none
}

// It has room for one key, and none of the keys that these tests give it share a tally.
fn after_a_timeout() -> Tracker {
  tracker_with(1, [("slow", 30_000), ("fast", 10), ("fast", 20), ("fast", 30)])
}

test "one key's timeout doesn't make a suspect of a key that's promoted later" {
  tracker = after_a_timeout()
  expect tracker.busiest(99)
    == [Row { key: "fast", range: Range { low: 30, high: 30 }, counted: 2, max_missed: 1 }]
  expect tracker.over(99, 500) == Over { certainly: [], possibly: [], others: :possibly_over(1) }
}

test "a demoted key's timeout is in its own range, and not in a quiet key's" {
  var tracker = after_a_timeout()
  tracker.add("quiet", 40)
  expect tracker.percentile("quiet", 99) == Range { low: 10, high: 40 }
  expect tracker.percentile("slow", 99) == Range { low: 10, high: 30_000 }
}

test "a key that comes back is still suspected of the timeout in its old histogram" {
  var tracker = after_a_timeout()
  add_times(edit tracker, 3, "slow", 10)
  slow = Row { key: "slow", range: Range { low: 10, high: 30_000 }, counted: 1, max_missed: 3 }
  expect tracker.busiest(99) == [slow] and tracker.over(99, 500).possibly == [slow]
}

test "a key is suspected of a timeout that it had before its promotion" {
  tracker = tracker_with(1, [("x", 10), ("late", 30_000), ("late", 20), ("late", 30)])
  late = Row { key: "late", range: Range { low: 30, high: 30_000 }, counted: 2, max_missed: 1 }
  expect tracker.busiest(99) == [late] and tracker.over(99, 500).possibly == [late]
}

test "a timeout in a shared tally counts against a key only if it came by the key's promotion" {
  [slow, fast, gone, ..] = Sharing.all_six.keys() else panic("there are six keys")
  var before = tracker_with(1, [(slow, 30_000)])
  add_times(edit before, 3, fast, 10)
  expect before.percentile(fast, 99) == Range { low: 10, high: 30_000 }

  var after = tracker_with(1, [(gone, 10)])
  add_times(edit after, 3, fast, 10)
  after.add(slow, 30_000)
  expect after.percentile(fast, 99) == Range { low: 10, high: 10 }
  expect after.percentile(slow, 99) == Range { low: 10, high: 30_000 }
}

test "the busiest key comes first, and ties are in key order" {
  var tracker = empty_tracker(3)
  expect tracker.busiest(50) == []
  tracker.add("c", 1)
  tracker.add("a", 2)
  add_times(edit tracker, 2, "b", 3)
  expect tracker.busiest(50).map(row => row.key) == ["b", "a", "c"]
}

test "readings that a key may have missed count toward its place" {
  var tracker = empty_tracker(2)
  add_times(edit tracker, 5, "steady", 5)
  add_times(edit tracker, 3, "gone", 5)
  add_times(edit tracker, 6, "surging", 5)
  expect tracker.busiest(50).map(row => (row.key, row.counted, row.max_missed))
    == [("surging", 3, 3), ("steady", 5, 0)]
}

test "both lists of keys over a limit have the busiest first, and ties in key order" {
  var tracker = empty_tracker(4)
  for (key, times) in [("d", 2), ("a", 1), ("c", 3), ("b", 2)] {
    for value in [11, 15, 19] { add_times(edit tracker, times, key, value) }
  }

  expect tracker.over(50, limit: 10).certainly.map(row => row.key) == ["c", "b", "d", "a"]
  expect tracker.over(50, limit: 15).possibly.map(row => row.key) == ["c", "b", "d", "a"]
}

test "keys are sorted into certainly over, possibly over and the rest" {
  var tracker = empty_tracker(3)
  add_times(edit tracker, 50, "slow", 31)
  add_times(edit tracker, 50, "on the limit", 20)
  add_times(edit tracker, 4, "gone", 1)
  expect tracker.over(95, limit: 20).others == :not_over

  // Four slow readings arrive before its promotion.
  add_times(edit tracker, 4, "late", 25)
  add_times(edit tracker, 20, "late", 5)
  expect tracker.over(95, limit: 20) == Over {
    certainly: [
      Row { key: "slow", range: Range { low: 31, high: 31 }, counted: 50, max_missed: 0 },
    ],
    possibly: [Row { key: "late", range: Range { low: 5, high: 25 }, counted: 20, max_missed: 4 }],
    others: :possibly_over(4),
  }

  // With enough fast readings, those four can't reach its 95th percentile.
  add_times(edit tracker, 56, "late", 5)
  expect tracker.over(95, limit: 20).possibly == []
  expect tracker.over(95, limit: 25).others == :not_over
}

test "with one key left out, the number in `others` is exactly its readings" {
  most = each(1, 101, 5000)
  var tracker = empty_tracker(2)
  add_times(edit tracker, 3 * most, "large", 5)
  add_times(edit tracker, 2 * most, "medium", 5)
  add_times(edit tracker, most, "small", 25)
  expect tracker.over(99, limit: 20).others == :possibly_over(most)
}

test "the ends of Int can be counted, missed and used as limits" {
  (least, most) = (Int.min_value(), Int.max_value())
  var tracker = empty_tracker(1)
  tracker.add("gone", least)
  add_times(edit tracker, 2, "late", most)
  late = Row { key: "late", range: Range { low: least, high: most }, counted: 1, max_missed: 1 }
  expect tracker.over(50, least)
    == Over { certainly: [], possibly: [late], others: :possibly_over(1) }
  expect tracker.over(50, most) == Over { certainly: [], possibly: [], others: :not_over }
}

test "with no edges, only a key's lowest and highest ranks are exact" {
  var tracker = empty_tracker(1, Buckets.of([]))
  for value in [5, -3, 9, 7] { tracker.add("acme", value) }
  expect tracker.percentile("acme", 0) == Range { low: -3, high: -3 }
  expect tracker.percentile("acme", 25) == Range { low: -3, high: -3 }
  expect tracker.percentile("acme", 25.0001) == Range { low: -3, high: 9 }
  expect tracker.percentile("acme", 75) == Range { low: -3, high: 9 }
  expect tracker.percentile("acme", 75.0001) == Range { low: 9, high: 9 }
}

test "the percentile 99.9999 passes over one slow reading in a million, but not two" {
  var tracker = empty_tracker(1)
  add_times(edit tracker, 999_999, "acme", 10)
  tracker.add("acme", 600)
  expect tracker.over(99.9999, 500) == Over { certainly: [], possibly: [], others: :not_over }

  tracker.add("acme", 600)
  range = Range { low: 501, high: 600 }
  acme = Row { key: "acme", range, counted: 1_000_001, max_missed: 0 }
  expect tracker.over(99.9999, 500) == Over { certainly: [acme], possibly: [], others: :not_over }
}

test "a key that's too long has no range, even when every tally is in use" {
  var tracker = with_every_tally_in_use()
  expect tracker.tallies.items.all(tally => tally.count > 0)
  too_long = "k".repeat(65)
  expect tracker.add(too_long, 5000) fails KeyTooLong { .. }
  expect tracker.percentile(too_long, 99) is none
}

test "a full tracker stays within its budget while `over` finds that no key is slow" {
  (buckets, max_keys, max_key_bytes) = (Buckets.of([100, 500]), 100, 1000)
  keys = List.filled_by(max_keys, id => id.zero_pad(max_key_bytes))
  budget_bytes = budget_for(max_keys, buckets, max_key_bytes)

  used = sim.bytes_allocated(() => {
    var tracker = Tracker.new(budget_bytes, buckets, max_key_bytes)
    for key in keys { tracker.add(key, 1) }
    expect tracker.over(99, limit: 500) == Over { certainly: [], possibly: [], others: :not_over }
  })

  expect used <= budget_bytes
}

test "a query takes memory only for the rows that it returns" (bursts: List<Burst>, limit: Value) {
  // Keys are long, so that one more copy of any key is more than the lists could account for.
  (key_bytes, list_bytes_per_row) = (10_000, 500)
  row_bytes = key_bytes + list_bytes_per_row
  var tracker = empty_tracker(4, Buckets.of(drawn_edges), key_bytes)
  keys = Map.of(Name.all, name => (name, name.name.repeat(key_bytes)))
  for burst in bursts {
    for value in burst.values { tracker.add(keys[burst.name], value) }
  }

  var rows = 0
  for_busiest = sim.bytes_allocated(() => { rows = tracker.busiest(50).size })
  expect for_busiest <= rows * row_bytes

  for_over = sim.bytes_allocated(() => {
    over = tracker.over(50, limit)
    rows = over.certainly.size + over.possibly.size
  })

  expect for_over <= rows * row_bytes
}

test "making one reading slower never moves the top of the range of a key with another tally" (
  max_keys: Room,
  sharing: Sharing,
  earlier: List<Burst>,
  name: Name,
  value: Value,
  later: List<Burst>,
) {
  key = sharing.key(name)
  var usual = drawn_tracker(max_keys, earlier, sharing)
  var slower = usual.duplicate()
  usual.add(key, value)
  slower.add(key, each(Int(value) + 1, 30_000))

  others = sharing.keys().filter(other => tally_of(other, max_keys) != tally_of(key, max_keys))
  for reading in readings_in(later, sharing) {
    usual.add(reading.key, reading.value)
    slower.add(reading.key, reading.value)
    for other in others {
      for percent in [0, 50, 99, 100] {
        expect slower.percentile(other, Percentile(percent))?.high
          == usual.percentile(other, Percentile(percent))?.high
      }
    }
  }
}

test "other keys' readings don't change a key's range while it keeps its histogram" (
  max_keys: Room,
  sharing: Sharing,
  bursts: List<Burst>,
) {
  var tracker = drawn_tracker(max_keys)
  for reading in readings_in(bursts, sharing) {
    rows = tracker.busiest(99)
    tracker.add(reading.key, reading.value)
    for row in rows {
      if row.key != reading.key and tracker.summaries.has(row.key) {
        expect tracker.percentile(row.key, 99) == row.range
      }
    }
  }
}

test "every key's true percentile is in its range" (
  max_keys: Room,
  sharing: Sharing,
  bursts: List<Burst>,
) {
  var tracker = drawn_tracker(max_keys), readings = List<Reading>()
  for burst in bursts {
    for reading in readings_in([burst], sharing) {
      tracker.add(reading.key, reading.value)
      readings.push(reading)
    }

    for key in sharing.keys() {
      for per_mille in [0, 100, 500, 667, 900, 999, 1000] {
        truth = true_percentile(values_of(readings, key), per_mille) else continue
        range = try tracker.percentile(key, Percentile.units(per_mille * 1000))
        expect range.low <= truth <= range.high
      }
    }
  }
}

test "no key is accused wrongly, and no slow key is passed off as fine" (
  max_keys: Room,
  bursts: List<Burst>,
  limit: Value,
) {
  tracker = drawn_tracker(max_keys, bursts)
  readings = readings_in(bursts)

  per_mille = each(0, 500, 900, 1000)
  over = tracker.over(Percentile.units(per_mille * 1000), limit)
  for key in crowded.keys() {
    values = values_of(readings, key)
    is_over = true_percentile(values, per_mille) is some(truth) and truth > limit
    listings = (over.certainly + over.possibly).count(row => row.key == key)
    expect listings <= 1
    expect is_over or not over.certainly.any(row => row.key == key)
    if is_over and listings == 0 {
      expect not tracker.summaries.has(key)
      expect over.others is :possibly_over(most) and values.size <= most
    }
  }
}
