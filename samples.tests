// Trackers and comparisons that the tests of merging and saving share.

import ./busykeys { Buckets, Over, Percentile, Range, Row, Tracker, budget_for }

pub fn ticket_buckets() -> Buckets { Buckets.of([10, 20, 30, 40, 500]) }

pub fn tracker_with(max_keys: Size, readings: [(Str, Int)]) -> Tracker {
  var tracker = Tracker.new(budget_for(max_keys, ticket_buckets()), ticket_buckets())
  for (key, value) in readings { tracker.add(key, value) }
  tracker
}

// The merged tracker of the ticket's case 2.
pub fn case_2() -> Tracker {
  var tracker = tracker_with(1, List.filled(5, ("acme", 10)))
  tracker.merge(tracker_with(1, [("bolt", 20), ("bolt", 20), ("acme", 30_000)]))
  tracker
}

const keys: List<Text> = ["acme", "bolt", "quiet"]

// All that a caller can ask a tracker, for a few percentiles.
pub data Answers {
  limits: (Int, Int, List<Int>),
  count: Int,
  remainder: (List<Int>, Range?),
  summaries: Map<Text, (List<Int>, Range?, Range?)>,
  rows: List<List<Row>>,
  over: List<Over>,
  ranges: List<List<Range?>>,
}

pub fn answers(tracker: Tracker) -> Answers {
  percentiles = [0, 50, 99, 100].map(percent => Percentile(percent))
  Answers {
    limits: (tracker.max_keys, tracker.max_key_bytes, tracker.remainder.buckets.edges.value),
    count: tracker.count,
    remainder: (tracker.remainder.counts, tracker.remainder.extremes()),
    summaries: Map.of_pairs(
      tracker.summaries.map(
        (key, summary) => (
          key,
          (summary.histogram.counts, summary.histogram.extremes(), summary.missed_within),
        )
      )
    ),
    rows: percentiles.map(percentile => tracker.busiest(percentile)),
    over: percentiles.map(percentile => tracker.over(percentile, limit: 20)),
    ranges: percentiles.map(percentile => keys.map(key => tracker.percentile(key, percentile))),
  }
}
