import ./envelope

test "keys that share a tally share its highest count and its slowest reading" {
  var tallies = Tallies.new(1)
  tallies.raise("a", count: 5, slowest: -20)
  tallies.raise("b", count: 3, slowest: -10)
  tallies.raise("c", count: 4, slowest: -30)
  expect tallies.get(each("a", "b", "c")) == Tally { count: 5, slowest: -10 }
}

test "a slow reading leaves the other tallies alone" {
  var tallies = Tallies.new(1000)
  tallies.raise("fast", count: 1, slowest: 10)
  tallies.raise("slow", count: 2, slowest: 30_000)
  expect tallies.get("fast") == Tally { count: 1, slowest: 10 }
}

test "similar keys spread over the tallies" {
  var tallies = Tallies.new(1000)
  for id in 0..1000 { tallies.raise("customer-{id}", count: 1, slowest: 0) }

  // A random choice would use about 632 of them.
  expect tallies.items.sum(tally => tally.count) > 580
}

test "absorbing adds each tally's counts, and keeps its larger slowest" {
  var ours = Tallies.new(1000), theirs = Tallies.new(1000)
  expect ours.highest_count() == 0
  ours.raise("both", count: 2, slowest: -10)
  ours.raise("ours", count: 4, slowest: -20)
  theirs.raise("both", count: 3, slowest: -30)
  theirs.raise("theirs", count: 1, slowest: -40)

  ours.absorb(theirs)
  expect ours.get("both") == Tally { count: 5, slowest: -10 }
  expect ours.get("ours") == Tally { count: 4, slowest: -20 }
  expect ours.get("theirs") == Tally { count: 1, slowest: -40 }
  expect ours.get("neither") == Tally {}
  expect ours.highest_count() == 5
}

test "tallies read back as they were written, if their slowest is among the remainder's readings" {
  var written = Tallies.new(10)
  written.raise("a", count: 300, slowest: -20)
  bytes = envelope.seal((edit writer) => written.write(edit writer))

  var reader = envelope.open(bytes)
  expect Tallies.read(edit reader, 10, Range { low: -20, high: -20 }).items == written.items

  reader = envelope.open(bytes)
  within: Range? = each(none, Range { low: -19, high: 0 }, Range { low: -30, high: -21 })
  expect Tallies.read(edit reader, 10, within) fails :damaged
}
