test "keys that share a counter share its highest tally" {
  var tallies = Tallies.new(1)
  tallies.raise("a", 5)
  tallies.raise("b", 3)
  expect tallies.get("a") == 5 and tallies.get("b") == 5
}

test "similar keys spread over the counters" {
  var tallies = Tallies.new(1000)
  for id in 0..1000 { tallies.raise("customer-{id}", 1) }

  // A random choice would use about 632 of them.
  expect tallies.counters.sum() > 580
}
