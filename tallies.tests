test "keys that share a counter share its highest count and its slowest reading" {
  var tallies = Tallies.new(1)
  tallies.raise("a", count: 5, slowest: -20)
  tallies.raise("b", count: 3, slowest: -10)
  tallies.raise("c", count: 4, slowest: -30)
  expect tallies.get(each("a", "b", "c")) == Tally { count: 5, slowest: -10 }
}

test "a slow reading leaves the other counters alone" {
  var tallies = Tallies.new(1000)
  tallies.raise("fast", count: 1, slowest: 10)
  tallies.raise("slow", count: 2, slowest: 30_000)
  expect tallies.get("fast") == Tally { count: 1, slowest: 10 }
}

test "similar keys spread over the counters" {
  var tallies = Tallies.new(1000)
  for id in 0..1000 { tallies.raise("customer-{id}", count: 1, slowest: 0) }

  // A random choice would use about 632 of them.
  expect tallies.counters.sum(tally => tally.count) > 580
}

test "absorbing adds each tally's counts, and keeps its larger slowest" {
  var ours = Tallies.new(1000), theirs = Tallies.new(1000)
  expect ours.highest_count() == 0
  ours.raise("both", count: 2, slowest: -10)
  ours.raise("ours", count: 4, slowest: -20)
  theirs.raise("both", count: 3, slowest: -30)
  theirs.raise("theirs", count: 1, slowest: -40)

  ours.absorb(theirs)
  expect ours.get("both") == Tally { count: 5, slowest: -10 }
  expect ours.get("ours") == Tally { count: 4, slowest: -20 }
  expect ours.get("theirs") == Tally { count: 1, slowest: -40 }
  expect ours.get("neither") == Tally {}
  expect ours.highest_count() == 5
}
