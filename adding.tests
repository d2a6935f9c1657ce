import ./model { counts_of, span_for, span_of }
import ./samples {
  Burst, Room, Sharing, add_times, drawn_edges, drawn_tracker, empty_tracker, readings_in,
  sample_buckets, tracker_with,
}

test "while there is room, a key gets a histogram at once and misses nothing" {
  var tracker = empty_tracker(2)
  tracker.add("a", 5)
  tracker.add("", 15)
  expect tracker.summaries.keys() == ["a", ""]
  expect tracker.summaries.all((_, summary) => summary.max_missed == 0)
  expect tracker.remainder.count == 0
}

test "a key is promoted when it overtakes the quietest, which goes to the remainder" {
  var tracker = empty_tracker(2)
  add_times(edit tracker, 9, "steady", 5)
  add_times(edit tracker, 3, "fading", 15)
  add_times(edit tracker, 3, "rising", 25)
  expect not tracker.summaries.has("rising")
  expect tracker.remainder.counts == [0, 0, 3, 0, 0, 0]

  tracker.add("rising", 35)
  expect tracker.summaries.keys() == ["steady", "rising"]
  expect tracker.summaries["rising"].max_missed == 3
  expect tracker.summaries["rising"].histogram.counts == [0, 0, 0, 1, 0, 0]
  expect tracker.remainder.counts == [0, 3, 3, 0, 0, 0]
}

test "a key that comes back has missed what its old histogram held" {
  var tracker = empty_tracker(1)
  add_times(edit tracker, 3, "acme", 5)
  add_times(edit tracker, 6, "bolt", 15)
  expect tracker.summaries.keys() == ["bolt"]
  add_times(edit tracker, 4, "acme", 25)
  expect tracker.summaries["acme"].max_missed == 6
    and tracker.summaries["acme"].histogram.count == 1
}

test "a tally's slowest has what the remainder took, directly or with a demoted histogram" {
  var tracker = empty_tracker(1)
  tracker.add("acme", 25)
  tracker.add("acme", 5)
  tracker.add("bolt", 17)
  tracker.add("bolt", 12)
  expect tracker.tallies.get("acme").count == 0 and tracker.tallies.get("bolt").slowest == 17

  tracker.add("bolt", 35)
  expect tracker.summaries.keys() == ["bolt"]
  expect tracker.tallies.get("acme").slowest == 25 and tracker.tallies.get("bolt").slowest == 17
}

test "keys are compared byte for byte" {
  keys = ["a", "A", "a ", " a", "a\u{0}", "\u{e9}", "e\u{301}", ""]
  var tracker = empty_tracker(keys.size)
  for at, key in keys { tracker.add(key, at) }
  for at, key in keys {
    expect tracker.percentile(key, 50) == Range { low: at, high: at }
  }
}

test "a key that's too long is refused, and changes nothing" {
  var tracker = Tracker.new(10_000, Buckets.of([]), max_key_bytes: 4)
  tracker.add("four", 1)
  expect tracker.add("fouré", 2) fails KeyTooLong { key_bytes: 6, max_key_bytes: 4 }
  expect tracker.count == 1 and tracker.summaries.size == 1 and tracker.remainder.count == 0
}

test "a reading past the largest count is refused, and changes nothing" {
  var tracker = tracker_with(1, [("acme", 10)])
  for _ in 0..62 {
    tracker.merge(tracker.duplicate())
    tracker.add("acme", 10)
  }

  bytes = tracker.save()
  if each(false, true) {
    tracker = Tracker.load(bytes, budget_for(1, sample_buckets()))
  }

  expect tracker.add("acme", 10) fails TooManyReadings {}
  expect tracker.add("bolt", 20) fails TooManyReadings {}
  expect tracker.add("k".repeat(65), 10) fails KeyTooLong { key_bytes: 65, max_key_bytes: 64 }
  expect tracker.save() == bytes

  range = Range { low: 10, high: 10 }
  expect tracker.busiest(99)
    == [Row { key: "acme", range, counted: Int.max_value(), max_missed: 0 }]
}

fn add_and_pass_on(edit tracker: Tracker, key: Str) { tracker.add(key, 1) }

test "a caller can pass on a refused reading, and print it" {
  var tracker = empty_tracker(1), printed = ""
  add_and_pass_on(edit tracker, "k".repeat(65)) catch e { printed = "{e}" }
  expect printed == "a key has 65 bytes, but max_key_bytes is 64"
}

test "keys come and go alike in large blocks and small, and no block is made that has no place" {
  max_keys = each(1, 2, 64, 65, 66, 130)
  (edges, max_key_bytes) = each((4, 20_000), (300, 16))
  buckets = Buckets.of(List.filled_by(edges, edge => edge * 10))
  var small = empty_tracker(max_keys)
  var large = empty_tracker(max_keys, buckets, max_key_bytes)
  for id in 0..max_keys * 3 {
    while not small.summaries.has("{id}") {
      small.add("{id}", id % 30)
      large.add("{id}", id % 30)
      expect large.spares.size + large.summaries.size <= max_keys
    }
  }

  expect large.busiest(50) == small.busiest(50) and large.spares.is_empty()
}

test "the histograms and the remainder count every reading once" (
  max_keys: Room,
  sharing: Sharing,
  bursts: List<Burst>,
) {
  var tracker = drawn_tracker(max_keys), values = List<Int>()
  for reading in readings_in(bursts, sharing) {
    tracker.add(reading.key, reading.value)
    values.push(reading.value)

    for bucket, count in counts_of(values, drawn_edges) {
      own = tracker.summaries.values().sum(summary => summary.histogram.counts[bucket])
      expect own + tracker.remainder.counts[bucket] == count
    }

    expect tracker.count == values.size
  }
}

test "busy keys have histograms, and none missed more than is recorded" (
  max_keys: Room,
  sharing: Sharing,
  bursts: List<Burst>,
) {
  var tracker = drawn_tracker(max_keys), totals = Map<Text, Int>()
  for reading in readings_in(bursts, sharing) {
    tracker.add(reading.key, reading.value)
    totals.increment(reading.key)

    expect tracker.summaries.size <= max_keys
    for key, total in totals {
      if tracker.summaries.get(key) is some(summary) {
        expect 0 <= total - summary.histogram.count <= summary.max_missed
        expect summary.max_missed * max_keys <= tracker.count
      } else {
        expect total * max_keys <= tracker.count
      }
    }
  }
}

test "when no tally is shared, keys come and go as their exact counts say" (
  max_keys: Room,
  bursts: List<Burst>,
) {
  var tracker = drawn_tracker(max_keys)

  // The model has each key's total, the values in each histogram, and the remainder's readings.
  var totals = Map<Text, Int>(), own = Map<Text, List<Int>>(), rest = List<Reading>()
  for reading in readings_in(bursts, :unshared) {
    key = reading.key
    tracker.add(key, reading.value)
    totals.increment(key)

    fewest = own.map((other, _) => totals[other]).min() else 0
    if own.has(key) or own.size < max_keys {
      own.get_or_insert(key, []).push(reading.value)
    } else if totals[key] > fewest {
      // The tracker may choose among keys that tie for the fewest.
      gone = try own.keys().first_where(other => not tracker.summaries.has(other))
      expect totals[gone] == fewest
      for value in try own.swap_remove(gone) { rest.push(Reading { key: gone, value }) }
      own[key] = [reading.value]
      expect tracker.summaries[key].missed_within == span_for(key, rest, max_keys)
    } else {
      rest.push(reading)
    }

    ranked = own.keys().sorted().sorted_by(other => -totals[other])
    expect tracker.busiest(50).map(row => (row.key, row.counted, row.max_missed))
      == ranked.map(other => (other, own[other].size, totals[other] - own[other].size))

    expect tracker.remainder.extremes() == span_of(rest.map(taken => taken.value))
    most = totals.filter((other, _) => not own.has(other)).values().max() else 0
    expect tracker.over(50, limit: 20).others
      == if rest.any(taken => taken.value > 20) { :possibly_over(most) } else { :not_over }
  }
}

test "with shared tallies too, what isn't in a key's histogram ends at its tally's slowest" (
  max_keys: Room,
  sharing: Sharing,
  bursts: List<Burst>,
) {
  var tracker = drawn_tracker(max_keys)

  // The model follows the tracker in who has a histogram, and works out the spans for itself.
  var own = List<Reading>(), rest = List<Reading>(), at_promotion = Map<Text, Range?>()
  for reading in readings_in(bursts, sharing) {
    was_tracked = tracker.summaries.has(reading.key)
    tracker.add(reading.key, reading.value)
    own.push(reading)
    rest.append(own.filter(held => not tracker.summaries.has(held.key)))
    own.retain(held => tracker.summaries.has(held.key))
    if not was_tracked {
      at_promotion[reading.key] = span_for(reading.key, rest, max_keys)
    }

    for key in sharing.keys() {
      if tracker.summaries.get(key) is some(summary) {
        expect summary.missed_within == at_promotion[key]
      } else {
        expect tracker.percentile(key, 99) == span_for(key, rest, max_keys)
      }
    }
  }
}

test "the same readings give the same answers" (max_keys: Room, bursts: List<Burst>) {
  var first = drawn_tracker(max_keys), second = drawn_tracker(max_keys)
  for reading in readings_in(bursts) {
    first.add(reading.key, reading.value)
    second.add(reading.key, reading.value)
    expect first.busiest(50) == second.busiest(50) and first.over(90, 20) == second.over(90, 20)
  }
}
