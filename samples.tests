// The trackers, drawn readings and comparisons that the tests share.

import xxh
import ./busykeys {
  Buckets, Over, Percentile, Range, Reading, Row, Tracker, budget_for, default_max_key_bytes,
}

// The buckets of the examples that are written by hand.
pub fn sample_buckets() -> Buckets { Buckets.of([10, 20, 30, 40, 500]) }

pub fn buckets_with(edges: Size) -> Buckets { Buckets.of(List.filled_by(edges, edge => edge)) }

pub fn empty_tracker(
  max_keys: Size,
  buckets: Buckets = sample_buckets(),
  max_key_bytes: Size = default_max_key_bytes,
) -> Tracker {
  Tracker.new(budget_for(max_keys, buckets, max_key_bytes), buckets, max_key_bytes)
}

pub fn tracker_with(max_keys: Size, readings: [(Str, Int)]) -> Tracker {
  var tracker = empty_tracker(max_keys)
  for (key, value) in readings { tracker.add(key, value) }
  tracker
}

pub fn add_times(edit tracker: Tracker, times: Int, key: Str, value: Int) {
  for _ in 0..times { tracker.add(key, value) }
}

// A tracker whose keys are the next `max_keys` ids, each as long as it may be.
pub fn full_tracker(
  max_keys: Size,
  buckets: Buckets,
  max_key_bytes: Size,
  first_id: Int,
) -> Tracker {
  var tracker = empty_tracker(max_keys, buckets, max_key_bytes)
  for id in first_id..first_id + max_keys { tracker.add(id.zero_pad(max_key_bytes), id) }
  tracker
}

// A merged tracker in which acme has the only histogram, and may have missed a reading of 30,000.
pub fn with_a_missed_timeout() -> Tracker {
  var tracker = tracker_with(1, List.filled(5, ("acme", 10)))
  tracker.merge(tracker_with(1, [("bolt", 20), ("bolt", 20), ("acme", 30_000)]))
  tracker
}

pub fn with_every_tally_in_use() -> Tracker {
  var tracker = empty_tracker(1)
  for id in 0..1000 { tracker.add("{id}", 40) }
  tracker
}

pub type Room = Int where 1 <= it <= 4
pub type Value = Int where -5 <= it <= 50
pub type Name = a | b | c | d | e | f

// Drawn Values fall in every one of these buckets, including the two that have no end.
pub const drawn_edges: List<Int> = [0, 10, 20, 30, 40]

// The ways in which the six Names' keys may share tallies, with the tally of each.
pub table Sharing   | tallies: [Size; 6] {
  all_six           | [0, 0, 0, 0, 0, 0]
  four_and_two      | [0, 0, 0, 0, 1, 1]
  three_two_and_one | [0, 0, 0, 1, 1, 2]
  pairs             | [0, 0, 1, 1, 2, 2]
  unshared          | [0, 1, 2, 3, 4, 5]
}

// A test that doesn't draw a Sharing gets this one.
pub const crowded: Sharing = :three_two_and_one

pub fn Sharing.key(self, name: Name) -> Text { keys_by_tally[@tallies[Int(name)]][Int(name)] }

pub fn Sharing.keys(self) -> List<Text> { Name.all.map(name => @key(name)) }

const keys_by_tally: List<List<Text>> = List.filled_by(Name.all.size, tally => keys_in(u64(tally)))

// A key for each Name, all in one tally.
fn keys_in(tally: u64) -> List<Text> {
  Name.all.map(name => {
    // Every Room gives 32, 64, 96 or 128 tallies, and each of those divides 384.
    var id = 0
    while xxh.xxh64("{name}{id}") % 384 != tally { id += 1 }
    "{name}{id}"
  })
}

// Some readings of one key in a row.
pub data Burst { name: Name, values: List<Value> }

pub fn readings_in(bursts: [Burst], sharing: Sharing = crowded) -> List<Reading> {
  bursts.flat_map(burst => {
    burst.values.map(value => Reading { key: sharing.key(burst.name), value })
  })
}

pub fn add_bursts(edit tracker: Tracker, bursts: [Burst], sharing: Sharing = crowded) {
  for reading in readings_in(bursts, sharing) { tracker.add(reading.key, reading.value) }
}

pub fn drawn_tracker(max_keys: Size, bursts: [Burst] = [], sharing: Sharing = crowded) -> Tracker {
  var tracker = empty_tracker(max_keys, Buckets.of(drawn_edges))
  add_bursts(edit tracker, bursts, sharing)
  tracker
}

const keys: List<Text> = crowded.keys() + ["acme", "bolt", "quiet"]

// All that a caller can ask a tracker, for a few percentiles.
pub data Answers {
  limits: (Int, Int, List<Int>),
  count: Int,
  remainder: (List<Int>, Range?),
  summaries: Map<Text, (List<Int>, Range?, Range?)>,
  rows: List<List<Row>>,
  over: List<Over>,
  ranges: List<List<Range?>>,
}

pub fn answers(tracker: Tracker) -> Answers {
  percentiles = [0, 50, 99, 100].map(percent => Percentile(percent))
  Answers {
    limits: (tracker.max_keys, tracker.max_key_bytes, tracker.remainder.buckets.edges.value),
    count: tracker.count,
    remainder: (tracker.remainder.counts, tracker.remainder.extremes()),
    summaries: Map.of_pairs(
      tracker.summaries.map(
        (key, summary) => (
          key,
          (summary.histogram.counts, summary.histogram.extremes(), summary.missed_within),
        )
      )
    ),
    rows: percentiles.map(percentile => tracker.busiest(percentile)),
    over: percentiles.map(percentile => tracker.over(percentile, limit: 20)),
    ranges: percentiles.map(percentile => keys.map(key => tracker.percentile(key, percentile))),
  }
}
