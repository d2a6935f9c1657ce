// Tests of `over` when some keys have limits of their own.

import sim
import ./busykeys { Buckets, Over, Percentile, Range, Row, Tracker, budget_for }
import ./model { true_percentile, values_of }
import ./samples {
  Burst, Name, Room, Value, crowded, drawn_tracker, readings_in, sample_buckets, tracker_with,
  with_every_tally_in_use,
}

fn ask(tracker: Tracker, own_limits: List<(Text, Int)>, percentile: Percentile = 99) -> Over {
  tracker.over(percentile, limit: 500, own_limits: Map.of_pairs(own_limits))
}

fn expect_listed(over: Over, certainly: [Text] = [], possibly: [Text] = []) {
  expect over.certainly.map(row => row.key) == certainly
  expect over.possibly.map(row => row.key) == possibly
  expect over.others == :not_over
}

// Every key has had a histogram from its first reading, so each range at p99 is exact.
fn with_nothing_missed() -> Tracker {
  tracker_with(4, [("acme", 600), ("bolt", 40), ("cora", 700), ("cora", 700)])
}

test "a key's own limit replaces the usual one, whether it's higher or lower" {
  expect_listed(ask(with_nothing_missed(), []), certainly: ["cora", "acme"])
  expect_listed(ask(with_nothing_missed(), [("acme", 1000), ("bolt", 30)]), certainly: [
    "cora", "bolt",
  ])
}

test "a value that equals a key's own limit isn't over it" {
  expect_listed(ask(with_nothing_missed(), [("acme", 600), ("bolt", 40)]), certainly: ["cora"])
  expect_listed(ask(with_nothing_missed(), [("acme", 599), ("bolt", 39)]), certainly: [
    "cora", "acme", "bolt",
  ])
}

test "a key is certainly over only when its whole range is over its own limit" {
  tracker = tracker_with(4, [("acme", 100), ("acme", 200), ("acme", 300)])
  expect tracker.percentile("acme", 50) == Range { low: 100, high: 300 }
  expect_listed(ask(tracker, [("acme", 99)], 50), certainly: ["acme"])
  expect_listed(ask(tracker, [("acme", each(100, 299))], 50), possibly: ["acme"])
  expect_listed(ask(tracker, [("acme", 300)], 50))
}

// Acme has the histogram, and bolt's 10 and acme's 30 are in the remainder.
fn with_acme_promoted_late() -> Tracker {
  tracker_with(1, [("bolt", 10), ("acme", 30), ("acme", 20)])
}

test "readings that a key may have missed count against its own limit" {
  expect with_acme_promoted_late().busiest(99)
    == [Row { key: "acme", range: Range { low: 20, high: 30 }, counted: 1, max_missed: 1 }]
  expect_listed(ask(with_acme_promoted_late(), [("acme", 19)]), certainly: ["acme"])
  expect_listed(ask(with_acme_promoted_late(), [("acme", 25)]), possibly: ["acme"])
}

test "limits for keys that were never seen, or are too long, change nothing" {
  tracker = with_nothing_missed()
  before = tracker.save()
  over = ask(tracker, [("BOLT", 0), ("", 0), ("k".repeat(65), 0)])
  expect_listed(over, certainly: ["cora", "acme"])
  expect over == tracker.over(99, 500) and tracker.save() == before
}

test "a merged and loaded tracker takes own limits too" {
  var merged = tracker_with(2, [("acme", 10), ("acme", 20)])
  merged.merge(tracker_with(2, [("acme", 600), ("acme", 700), ("bolt", 30)]))
  loaded = Tracker.load(merged.save(), budget_for(2, sample_buckets()))
  expect_listed(ask(loaded, [("acme", 700), ("bolt", -1)]), certainly: ["bolt"])
}

test "a key without a histogram that may be over its own limit is owned up to in `others`" {
  expect ask(with_acme_promoted_late(), [("bolt", 9)])
    == Over { certainly: [], possibly: [], others: :possibly_over(1) }

  // The remainder's 30 is in another tally, and a key whose tally is empty has had no readings.
  expect_listed(ask(with_acme_promoted_late(), [("bolt", 10), ("unseen", Int.min_value())]))
}

test "a key that's too long is never suspected, even when every tally is in use" {
  tracker = with_every_tally_in_use()
  expect_listed(ask(tracker, [("k".repeat(65), 0)]))
  expect ask(tracker, [("k".repeat(64), 0)]).others is :possibly_over(_)
}

test "a higher own limit doesn't clear the keys that may share its key's slow reading" {
  tracker = tracker_with(1, [("acme", 10), ("bolt", 600)])
  expect ask(tracker, [("bolt", 1000)]).others == :possibly_over(1)
}

test "an own limit can be either end of Int" {
  (least, most) = (Int.min_value(), Int.max_value())
  tracker = tracker_with(3, [("acme", most), ("bolt", least), ("", least + 1)])
  expect_listed(ask(tracker, [("acme", most), ("bolt", least), ("", least)]), certainly: [""])
}

test "a question with one limit takes no memory for own limits" {
  tracker = with_nothing_missed()
  expect sim.bytes_allocated(() => { _ = tracker.over(99, 700) }) == 0
}

test "README.md's customers with their own limits give the answer that it shows" {
  buckets = Buckets.growing(from: 1, to: 60_000).with_edge(500).with_edge(50).with_edge(2000)
  var tracker = Tracker.new(budget_bytes: 1_000_000, buckets)
  for ms in 1..=1000 {
    tracker.add("acme", ms)
    tracker.add("globex", ms / 10)
  }

  over = ask(tracker, [("acme", 2000), ("globex", 50)])
  expect_listed(over, certainly: ["globex"])
  expect "{over.certainly[0].range}" == "93 to 100"
}

fn by_key(limits: [(Name, Value)]) -> Map<Text, Int> {
  Map.of(limits, ((name, limit)) => (crowded.key(name), Int(limit)))
}

test "the lists are those of asking once for each limit, and sorting them out by hand" (
  max_keys: Room,
  bursts: List<Burst>,
  usual: Value,
  limits: List<(Name, Value)>,
) {
  (tracker, own_limits) = (drawn_tracker(max_keys, bursts), by_key(limits))
  percentile = Percentile(each(0, 50, 99))
  var certainly = List<Row>(), possibly = List<Row>()
  for row in tracker.busiest(percentile) {
    alone = tracker.over(percentile, own_limits.get(row.key) else usual)
    if alone.certainly.has(row) { certainly.push(row) }
    if alone.possibly.has(row) { possibly.push(row) }
  }

  over = tracker.over(percentile, usual, own_limits)
  expect over.certainly == certainly and over.possibly == possibly
}

test "own limits that equal the usual one change no answer" (
  max_keys: Room,
  bursts: List<Burst>,
  usual: Value,
  names: List<Name>,
) {
  tracker = drawn_tracker(max_keys, bursts)
  expect tracker.over(90, usual, by_key(names.map(name => (name, usual))))
    == tracker.over(90, usual)
}

test "no key is wrongly said to be over its own limit, or passed off as within it" (
  max_keys: Room,
  parts: (List<Burst>, List<Burst>),
  limits: List<(Name, Value)>,
) {
  var tracker = drawn_tracker(max_keys, parts.0)
  tracker.merge(drawn_tracker(max_keys, parts.1))
  own_limits = by_key(limits)

  // No reading is over 50, so with that as the usual limit only own limits can raise a doubt.
  (usual, per_mille) = (each(25, 50), each(0, 500, 1000))
  over = tracker.over(Percentile.units(per_mille * 1000), usual, own_limits)
  for key in crowded.keys() {
    values = values_of(readings_in(parts.0 + parts.1), key)
    is_over =
      true_percentile(values, per_mille) is some(truth) and truth > (own_limits.get(key) else usual)
    expect is_over or not over.certainly.any(row => row.key == key)
    if is_over and not (over.certainly + over.possibly).any(row => row.key == key) {
      expect not tracker.summaries.has(key)
      expect over.others is :possibly_over(most) and values.size <= most
    }
  }
}
