import ./samples { answers, case_2, ticket_buckets, tracker_with }

// Each of the ticket's merges is tried both ways round.
fn merged_either_way(take first: Tracker, take second: Tracker) -> Tracker {
  var (one, other) = (first, second)
  if each(false, true) { swap(edit one, edit other) }
  before = answers(other)
  one.merge(other)
  expect answers(other) == before
  one
}

test "a key's histograms are added together (case 1)" {
  tracker = merged_either_way(
    tracker_with(2, [("acme", 10), ("acme", 20)]),
    tracker_with(2, [("acme", 600), ("acme", 700), ("bolt", 30)]),
  )

  acme = Row { key: "acme", range: Range { low: 700, high: 700 }, counted: 4, max_missed: 0 }
  bolt = Row { key: "bolt", range: Range { low: 30, high: 30 }, counted: 1, max_missed: 0 }
  expect tracker.busiest(99) == [acme, bolt]
  expect tracker.percentile("acme", 50) == Range { low: 11, high: 20 }
  expect tracker.over(99, 500) == Over { certainly: [acme], possibly: [], others: :not_over }
}

test "a key may have missed its tally on the side where it has no histogram (case 2)" {
  tracker = merged_either_way(
    tracker_with(1, List.filled(5, ("acme", 10))),
    tracker_with(1, [("bolt", 20), ("bolt", 20), ("acme", 30_000)]),
  )

  acme = Row { key: "acme", range: Range { low: 10, high: 30_000 }, counted: 5, max_missed: 1 }
  expect tracker.busiest(99) == [acme] and tracker.remainder.count == 3
  expect tracker.percentile("bolt", 99) == Range { low: 20, high: 20 }
  expect tracker.percentile("quiet", 99) is none
  expect tracker.over(99, 500)
    == Over { certainly: [], possibly: [acme], others: :possibly_over(2) }
}

test "a tie goes by key order, and the key that lost can come back (case 3)" {
  var tracker = merged_either_way(
    tracker_with(1, [("bolt", 10), ("bolt", 10)]),
    tracker_with(1, [("acme", 600), ("acme", 600)]),
  )

  acme = Row { key: "acme", range: Range { low: 600, high: 600 }, counted: 2, max_missed: 0 }
  expect tracker.over(99, 500) == Over { certainly: [acme], possibly: [], others: :not_over }
  expect tracker.percentile("bolt", 99) == Range { low: 10, high: 10 }

  tracker.add("bolt", 20)
  expect tracker.busiest(99).map(row => (row.key, row.counted, row.max_missed)) == [("bolt", 1, 2)]
  expect tracker.percentile("acme", 99) == Range { low: 10, high: 600 }
  expect tracker.over(99, 500).others == :possibly_over(2)
}

test "a row is raised to the highest tally, which doesn't widen its range (case 4)" {
  quiet = [("quiet", 600), ("quiet", 600)]
  tracker = merged_either_way(
    tracker_with(1, List.filled(3, ("acme", 10)) + quiet),
    tracker_with(1, List.filled(3, ("bolt", 20)) + quiet),
  )

  expect tracker.busiest(99)
    == [Row { key: "acme", range: Range { low: 10, high: 10 }, counted: 3, max_missed: 1 }]
  expect tracker.percentile("quiet", 99) == Range { low: 20, high: 600 }
  expect tracker.over(99, 500) == Over { certainly: [], possibly: [], others: :possibly_over(4) }
}

fn expect_mismatch(keys: Size, buckets: Buckets, max_key_bytes: Size, expected: [Difference]) {
  var tracker = case_2()
  var other = Tracker.new(budget_for(keys, buckets, max_key_bytes), buckets, max_key_bytes)
  if each(false, true) { other.add("bolt", 40) }
  before = answers(other)

  var differences = List<Difference>()
  tracker.merge(other) catch Mismatch(mismatch) { differences = mismatch.differences }
  expect differences == expected
  expect answers(tracker) == answers(case_2()) and answers(other) == before
}

test "a merge of unlike trackers names what differs, and changes neither (case 5)" {
  match each(0..5) {
    0 => expect_mismatch(2, ticket_buckets(), 64, [:max_keys(1, 2)])
    1 => expect_mismatch(1, ticket_buckets().with_edge(50), 64, [:edges])
    2 => expect_mismatch(1, Buckets.of([10, 20, 30, 40, 501]), 64, [:edges])
    3 => expect_mismatch(1, ticket_buckets(), 32, [:max_key_bytes(64, 32)])
    else => expect_mismatch(3, Buckets.of([]), 8, [:edges, :max_keys(1, 3), :max_key_bytes(64, 8)])
  }
}

test "trackers with the same room can be merged, though their budgets differ (case 5)" {
  var tracker = case_2()
  var other = Tracker.new(budget_for(1, ticket_buckets()) + 1, ticket_buckets())
  other.add("acme", 10)
  tracker.merge(other)
  expect tracker.count == 9
}

test "a refused merge says why in words" {
  expect "{Mismatch { differences: [:edges, :max_keys(1, 2), :max_key_bytes(64, 32)] }}"
    == "the trackers differ in their buckets' edges, max_keys (1 and 2), max_key_bytes (64 and 32)"
}

test "a tracker that's taken in twice counts twice" {
  var tracker = tracker_with(2, [("acme", 10)])
  other = tracker_with(2, [("acme", 20), ("bolt", 30)])
  tracker.merge(other)
  tracker.merge(other)
  expect tracker.busiest(99).map(row => (row.key, row.counted)) == [("acme", 3), ("bolt", 2)]
}

test "a merge that would have too many readings to count fails, and changes nothing" {
  var tracker = case_2()
  while tracker.count < 1 << 62 { tracker.merge(tracker.duplicate()) }
  before = answers(tracker)
  expect tracker.merge(tracker.duplicate()) fails TooManyReadings {}
  expect answers(tracker) == before
}
