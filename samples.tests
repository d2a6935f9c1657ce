// Trackers and comparisons that the tests of merging and saving share.

import xxh
import ./busykeys { Buckets, Over, Percentile, Range, Row, Tracker, budget_for }

pub const sample_edges: List<Int> = [10, 20, 30, 40, 500]

pub fn sample_buckets() -> Buckets { Buckets.of(sample_edges) }

pub fn tracker_with(max_keys: Size, readings: [(Str, Int)]) -> Tracker {
  var tracker = Tracker.new(budget_for(max_keys, sample_buckets()), sample_buckets())
  for (key, value) in readings { tracker.add(key, value) }
  tracker
}

// A merged tracker in which acme has the only histogram, and may have missed a reading of 30,000.
pub fn with_a_missed_timeout() -> Tracker {
  var tracker = tracker_with(1, List.filled(5, ("acme", 10)))
  tracker.merge(tracker_with(1, [("bolt", 20), ("bolt", 20), ("acme", 30_000)]))
  tracker
}

pub type Room = Int where 1 <= it <= 4
pub type Value = Int where 0 <= it <= 50
pub type Name = a | b | c | d | e | f

// A key for each Name. With room for up to four keys, three of them share one tally, two share
// another, and the last has its own.
pub const crowded_keys: List<Text> = keys_in_tally(0, 3) + keys_in_tally(1, 2) + keys_in_tally(2, 1)

fn keys_in_tally(tally: u64, wanted: Size) -> List<Text> {
  var found = List<Text>(), id = 0
  while found.size < wanted {
    // Trackers with 32, 64, 96 or 128 tallies all divide this one's keys alike.
    if xxh.xxh64("k{id}") % 384 == tally { found.push("k{id}") }
    id += 1
  }

  found
}

// Some readings of one key in a row.
pub data Burst { name: Name, values: List<Value> }

pub fn Burst.key(self) -> Text { crowded_keys[Int(@name)] }

pub fn add_bursts(edit tracker: Tracker, bursts: [Burst]) {
  for burst in bursts {
    for value in burst.values { tracker.add(burst.key(), value) }
  }
}

pub fn tracker_of(max_keys: Size, bursts: [Burst]) -> Tracker {
  var tracker = tracker_with(max_keys, [])
  add_bursts(edit tracker, bursts)
  tracker
}

// A tracker whose keys are the next `max_keys` ids, each as long as it may be.
pub fn full_tracker(
  max_keys: Size,
  buckets: Buckets,
  max_key_bytes: Size,
  first_id: Int,
) -> Tracker {
  var tracker = Tracker.new(budget_for(max_keys, buckets, max_key_bytes), buckets, max_key_bytes)
  for id in first_id..first_id + max_keys { tracker.add(id.zero_pad(max_key_bytes), id) }
  tracker
}

const keys: List<Text> = crowded_keys + ["acme", "bolt", "quiet"]

// All that a caller can ask a tracker, for a few percentiles.
pub data Answers {
  limits: (Int, Int, List<Int>),
  count: Int,
  remainder: (List<Int>, Range?),
  summaries: Map<Text, (List<Int>, Range?, Range?)>,
  rows: List<List<Row>>,
  over: List<Over>,
  ranges: List<List<Range?>>,
}

pub fn answers(tracker: Tracker) -> Answers {
  percentiles = [0, 50, 99, 100].map(percent => Percentile(percent))
  Answers {
    limits: (tracker.max_keys, tracker.max_key_bytes, tracker.remainder.buckets.edges.value),
    count: tracker.count,
    remainder: (tracker.remainder.counts, tracker.remainder.extremes()),
    summaries: Map.of_pairs(
      tracker.summaries.map(
        (key, summary) => (
          key,
          (summary.histogram.counts, summary.histogram.extremes(), summary.missed_within),
        )
      )
    ),
    rows: percentiles.map(percentile => tracker.busiest(percentile)),
    over: percentiles.map(percentile => tracker.over(percentile, limit: 20)),
    ranges: percentiles.map(percentile => keys.map(key => tracker.percentile(key, percentile))),
  }
}
