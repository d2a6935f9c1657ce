test "keys that share a counter share its highest count and its slowest reading" {
  var tallies = Tallies.new(1)
  tallies.raise("a", count: 5, slowest: -20)
  tallies.raise("b", count: 3, slowest: -10)
  tallies.raise("c", count: 4, slowest: -30)
  expect tallies.get(each("a", "b", "c")) == Tally { count: 5, slowest: -10 }
}

test "a slow reading leaves the other counters alone" {
  var tallies = Tallies.new(1000)
  tallies.raise("fast", count: 1, slowest: 10)
  tallies.raise("slow", count: 2, slowest: 30_000)
  expect tallies.get("fast") == Tally { count: 1, slowest: 10 }
}

test "similar keys spread over the counters" {
  var tallies = Tallies.new(1000)
  for id in 0..1000 { tallies.raise("customer-{id}", count: 1, slowest: 0) }

  // A random choice would use about 632 of them.
  expect tallies.counters.sum(tally => tally.count) > 580
}
