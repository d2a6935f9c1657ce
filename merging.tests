import sim
import ./model { Model, counts_of, true_percentile, values_of }
import ./samples {
  Burst, Room, add_bursts, answers, crowded, drawn_edges, drawn_tracker, empty_tracker,
  full_tracker, readings_in, sample_buckets, tracker_with, with_a_missed_timeout,
}

// Has the test run twice, once with each tracker taking in the other, which has to stay as it was.
fn merged_either_way(take first: Tracker, take second: Tracker) -> Tracker {
  var (one, other) = (first, second)
  if each(false, true) { swap(edit one, edit other) }
  before = answers(other)
  one.merge(other)
  expect answers(other) == before
  one
}

test "a key's histograms are added together" {
  tracker = merged_either_way(
    tracker_with(2, [("acme", 10), ("acme", 20)]),
    tracker_with(2, [("acme", 600), ("acme", 700), ("bolt", 30)]),
  )

  acme = Row { key: "acme", range: Range { low: 700, high: 700 }, counted: 4, max_missed: 0 }
  bolt = Row { key: "bolt", range: Range { low: 30, high: 30 }, counted: 1, max_missed: 0 }
  expect tracker.busiest(99) == [acme, bolt]
  expect tracker.percentile("acme", 50) == Range { low: 11, high: 20 }
  expect tracker.over(99, 500) == Over { certainly: [acme], possibly: [], others: :not_over }
}

test "a key may have missed its tally on the side where it has no histogram" {
  tracker = merged_either_way(
    tracker_with(1, List.filled(5, ("acme", 10))),
    tracker_with(1, [("bolt", 20), ("bolt", 20), ("acme", 30_000)]),
  )

  acme = Row { key: "acme", range: Range { low: 10, high: 30_000 }, counted: 5, max_missed: 1 }
  expect tracker.busiest(99) == [acme] and tracker.remainder.count == 3
  expect tracker.percentile("bolt", 99) == Range { low: 20, high: 20 }
  expect tracker.percentile("quiet", 99) is none
  expect tracker.over(99, 500)
    == Over { certainly: [], possibly: [acme], others: :possibly_over(2) }
}

test "a tie goes by key order, and the key that lost can come back" {
  var tracker = merged_either_way(
    tracker_with(1, [("bolt", 10), ("bolt", 10)]),
    tracker_with(1, [("acme", 600), ("acme", 600)]),
  )

  acme = Row { key: "acme", range: Range { low: 600, high: 600 }, counted: 2, max_missed: 0 }
  expect tracker.over(99, 500) == Over { certainly: [acme], possibly: [], others: :not_over }
  expect tracker.percentile("bolt", 99) == Range { low: 10, high: 10 }

  tracker.add("bolt", 20)
  expect tracker.busiest(99).map(row => (row.key, row.counted, row.max_missed)) == [("bolt", 1, 2)]
  expect tracker.percentile("acme", 99) == Range { low: 10, high: 600 }
  expect tracker.over(99, 500).others == :possibly_over(2)
}

test "a row is raised to the highest tally, which doesn't widen its range" {
  quiet = [("quiet", 600), ("quiet", 600)]
  tracker = merged_either_way(
    tracker_with(1, List.filled(3, ("acme", 10)) + quiet),
    tracker_with(1, List.filled(3, ("bolt", 20)) + quiet),
  )

  expect tracker.busiest(99)
    == [Row { key: "acme", range: Range { low: 10, high: 10 }, counted: 3, max_missed: 1 }]
  expect tracker.percentile("quiet", 99) == Range { low: 20, high: 600 }
  expect tracker.over(99, 500) == Over { certainly: [], possibly: [], others: :possibly_over(4) }
}

fn expect_mismatch(keys: Size, buckets: Buckets, max_key_bytes: Size, expected: [Difference]) {
  var tracker = with_a_missed_timeout()
  var other = empty_tracker(keys, buckets, max_key_bytes)
  if each(false, true) { other.add("bolt", 40) }
  before = answers(other)

  var differences = List<Difference>()
  tracker.merge(other) catch Mismatch(mismatch) { differences = mismatch.differences }
  expect differences == expected
  expect answers(tracker) == answers(with_a_missed_timeout()) and answers(other) == before
}

test "a merge of unlike trackers names what differs, and changes neither" {
  match each(0..5) {
    0 => expect_mismatch(2, sample_buckets(), 64, [:max_keys(1, 2)])
    1 => expect_mismatch(1, sample_buckets().with_edge(50), 64, [:edges])
    2 => expect_mismatch(1, Buckets.of([10, 20, 30, 40, 501]), 64, [:edges])
    3 => expect_mismatch(1, sample_buckets(), 32, [:max_key_bytes(64, 32)])
    else => expect_mismatch(3, Buckets.of([]), 8, [:edges, :max_keys(1, 3), :max_key_bytes(64, 8)])
  }
}

test "trackers with the same room can be merged, though their budgets differ" {
  var tracker = with_a_missed_timeout()
  var other = Tracker.new(budget_for(1, sample_buckets()) + 1, sample_buckets())
  other.add("acme", 10)
  tracker.merge(other)
  expect tracker.count == 9
}

test "trackers with the same edges can be merged, in whatever order those were given" {
  var first = empty_tracker(2, Buckets.of([20, 10, 20]))
  var second = empty_tracker(2, Buckets.of([10, 20]))
  first.add("acme", 15)
  second.add("acme", 5)
  second.merge(first)
  expect second.busiest(0)
    == [Row { key: "acme", range: Range { low: 5, high: 5 }, counted: 2, max_missed: 0 }]
  expect second.percentile("acme", 100) == Range { low: 15, high: 15 }
}

test "a refused merge says why in words" {
  expect "{Mismatch { differences: [:edges, :max_keys(1, 2), :max_key_bytes(64, 32)] }}"
    == "the trackers differ in their buckets' edges, max_keys (1 and 2), max_key_bytes (64 and 32)"
}

test "a tracker that's taken in twice counts twice" {
  var tracker = tracker_with(2, [("acme", 10)])
  other = tracker_with(2, [("acme", 20), ("bolt", 30)])
  tracker.merge(other)
  tracker.merge(other)
  expect tracker.busiest(99).map(row => (row.key, row.counted)) == [("acme", 3), ("bolt", 2)]
}

test "a merge that would have too many readings to count fails, and changes nothing" {
  var tracker = with_a_missed_timeout()
  while tracker.count < 1 << 62 { tracker.merge(tracker.duplicate()) }
  before = answers(tracker)
  expect tracker.merge(tracker.duplicate()) fails TooManyReadings {}
  expect answers(tracker) == before
}

test "merges can reach the largest count exactly, and a mismatch is then still named first" {
  one_reading = tracker_with(1, [("acme", 10)])
  var tracker = one_reading.duplicate()
  for _ in 0..61 {
    tracker.merge(tracker.duplicate())
    tracker.add("acme", 10)
  }

  tracker.merge(tracker.duplicate())
  expect tracker.count == 9_223_372_036_854_775_806
  tracker.merge(one_reading)
  expect tracker.count == 9_223_372_036_854_775_807

  bytes = tracker.save()
  tracker.merge(tracker_with(1, []))
  expect tracker.merge(one_reading) fails TooManyReadings {}

  var refusal = ""
  tracker.merge(tracker_with(2, [("acme", 10)])) catch Mismatch(e) { refusal = "{e}" }
  expect refusal == "the trackers differ in max_keys (1 and 2)"
  expect tracker.save() == bytes
}

test "a merge asks the heap for no more than one budget" {
  buckets = each(Buckets.of([]), Buckets.growing(1, 60_000))
  max_keys = each(1, 9, 129, 513)
  max_key_bytes = each(4, 500)
  var tracker = full_tracker(max_keys, buckets, max_key_bytes, first_id: max_keys)
  other = full_tracker(max_keys, buckets, max_key_bytes, first_id: 0)

  asked = sim.bytes_allocated(() => tracker.merge(other))
  expect asked <= budget_for(max_keys, buckets, max_key_bytes)
}

test "a merged tracker's short keys take whole blocks, which any later key can reuse" {
  var tracker = Tracker.new(2_000_000, sample_buckets(), max_key_bytes: 400_000)
  tracker.add("acme", 10)
  other = tracker.duplicate()
  expect sim.bytes_allocated(() => tracker.merge(other)) >= 400_000
}

test "a merged tracker with room to spare fills up without growing its map" {
  var tracker = tracker_with(513, [("acme", 10)]), unmerged = tracker_with(513, [("acme", 10)])
  tracker.merge(tracker_with(513, [("acme", 20)]))
  expect sim.bytes_allocated(() => {
    for id in 0..512 { tracker.add("{id}", 1) }
  })
    == sim.bytes_allocated(() => {
      for id in 0..512 { unmerged.add("{id}", 1) }
    })
}

test "a merge gives the same answers whichever tracker takes in the other" (
  max_keys: Room,
  parts: (List<Burst>, List<Burst>, List<Burst>),
) {
  // One side has been merged before, so that its rows may have been raised.
  var first = drawn_tracker(max_keys, parts.0), second = drawn_tracker(max_keys, parts.1)
  second.merge(drawn_tracker(max_keys, parts.2))

  var other_way = second.duplicate()
  other_way.merge(first)
  first.merge(second)
  expect answers(first) == answers(other_way)
}

test "merging with an empty tracker changes no answer, then or later" (
  max_keys: Room,
  earlier: List<Burst>,
  later: List<Burst>,
) {
  var alone = drawn_tracker(max_keys, earlier)
  var merged = merged_either_way(alone.duplicate(), drawn_tracker(max_keys))
  expect answers(merged) == answers(alone)

  add_bursts(edit alone, later)
  add_bursts(edit merged, later)
  expect answers(merged) == answers(alone)
}

test "merging with an empty tracker doesn't change which of two tied keys is demoted next" {
  var alone = tracker_with(2, [("bolt", 10), ("acme", 20), ("quiet", 30)])
  var merged = merged_either_way(alone.duplicate(), tracker_with(2, []))
  alone.add("quiet", 30)
  merged.add("quiet", 30)
  expect answers(merged) == answers(alone)
}

// A server takes some readings, and is then merged with the running total, which takes some more.
// The two can each have been merged before, since a server may take in the total first.
data Round { on_server: List<Burst>, takes_total: Bool, on_total: List<Burst> }

// A tracker, beside a model of it and every reading that it has had.
type Checked { tracker: Tracker, model: Model, readings: List<Reading> = [] }

fn Checked.new(max_keys: Size) -> Checked {
  Checked { tracker: drawn_tracker(max_keys), model: Model { max_keys } }
}

fn Checked.add(edit self, bursts: [Burst]) {
  for reading in readings_in(bursts) {
    @tracker.add(reading.key, reading.value)
    @model.add(reading.key, reading.value, keys_after: @tracker.summaries.keys())
    @readings.push(reading)
  }
}

fn Checked.merge(edit self, other: Checked) {
  @tracker.merge(other.tracker)
  @model.merge(other.model)
  @readings.extend(other.readings)
}

// Calls `check` after each merge, and after the readings that follow it.
fn play(max_keys: Size, rounds: [Round], check: fn(Checked)) {
  var total = Checked.new(max_keys)
  for at, round in rounds {
    var server = Checked.new(max_keys)
    server.add(round.on_server)

    // This doubles the readings, so only the first few rounds do it.
    if round.takes_total and at < 4 { server.merge(total) }
    total.merge(server)
    check(total)
    total.add(round.on_total)
    check(total)
  }
}

test "merged trackers match a slow model that keeps every reading" (
  max_keys: Room,
  rounds: List<Round>,
) {
  play(max_keys, rounds, checked => {
    Checked { tracker, model, .. } = checked
    for key in crowded.keys() {
      if model.own.get(key) is some(own) {
        summary = tracker.summaries[key]
        expect summary.histogram.counts == counts_of(own.values, drawn_edges)
        expect summary.max_missed == own.max_missed
        expect summary.missed_within == own.within
      } else {
        expect not tracker.summaries.has(key)
        expect tracker.percentile(key, 99) == model.span(key)
      }
    }

    expect tracker.remainder.counts == counts_of(model.rest.map(taken => taken.value), drawn_edges)
    expect tracker.over(50, limit: Int.min_value()).others
      == if model.rest.is_empty() { :not_over } else { :possibly_over(model.highest_tally()) }
  })
}

test "however trackers are merged, no reading is lost, and no answer is false" (
  max_keys: Room,
  rounds: List<Round>,
) {
  play(max_keys, rounds, checked => {
    Checked { tracker, readings, .. } = checked
    expect tracker.count == readings.size and tracker.summaries.size <= max_keys
    for bucket, count in counts_of(readings.map(reading => reading.value), drawn_edges) {
      own = tracker.summaries.values().sum(summary => summary.histogram.counts[bucket])
      expect own + tracker.remainder.counts[bucket] == count
    }

    for key in crowded.keys() {
      values = values_of(readings, key)
      if tracker.summaries.get(key) is some(summary) {
        expect 0 <= values.size - summary.histogram.count <= summary.max_missed
        expect summary.max_missed * max_keys <= readings.size
      } else if not values.is_empty() {
        expect tracker.over(50, limit: Int.min_value()).others is :possibly_over(most)
          and values.size <= most
          and most * max_keys <= readings.size
      }

      for per_mille in [0, 500, 900, 1000] {
        truth = true_percentile(values, per_mille) else continue
        expect tracker.percentile(key, Percentile.units(per_mille * 1000)) is some(range)
          and range.low <= truth <= range.high
      }
    }
  })
}

test "a slower reading in one tracker never moves the merged top of a key with another tally" (
  max_keys: Room,
  first: List<Burst>,
  second: List<Burst>,
  later: List<Burst>,
) {
  var usual = drawn_tracker(max_keys, first), slower = drawn_tracker(max_keys, first)
  usual.add(crowded.key(:a), 5)
  slower.add(crowded.key(:a), 30_000)
  usual.merge(drawn_tracker(max_keys, second))
  slower.merge(drawn_tracker(max_keys, second))
  add_bursts(edit usual, later)
  add_bursts(edit slower, later)

  for key in crowded.keys()[3..] {
    for percent in [0, 50, 99, 100] {
      expect slower.percentile(key, Percentile(percent))?.high
        == usual.percentile(key, Percentile(percent))?.high
    }
  }
}
