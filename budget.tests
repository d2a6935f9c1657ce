import ./samples { buckets_with }

test "a budget gets as many keys as fit, and no more" (
  keys: u16,
  max_key_bytes: u8,
  edges: List<Int>,
) {
  buckets = Buckets.of(edges)
  budget = bytes_for(Int(keys) + 2, buckets, max_key_bytes)
  expect keys_for(budget, buckets, max_key_bytes) == Int(keys) + 2
  expect keys_for(budget - 1, buckets, max_key_bytes) == Int(keys) + 1
}

test "a budget without room for one key says what it needs" {
  buckets = Buckets.of([1, 2, 3])
  needed = bytes_for(1, buckets, 64)
  expect keys_for(needed, buckets, 64) == 1

  budget_bytes = each(needed - 1, 0, Int.min_value())
  expect keys_for(budget_bytes, buckets, 64) fails BudgetTooSmall {
    budget_bytes,
    needed_bytes: needed,
  }
}

test "a described tracker needs the same budget as a real one, unless no budget is enough" (
  keys: u16,
  max_key_bytes: u8,
  edges: List<Int>,
) {
  buckets = Buckets.of(edges)
  expect checked_bytes_for(keys, buckets.edges.size, max_key_bytes)
    == bytes_for(keys, buckets, max_key_bytes)
  expect checked_bytes_for(1000, buckets.edges.size, max_key_bytes: 1 << 56) is none
}

fn room_with(edges: Size, max_key_bytes: Size, budget_bytes: Int) -> Size {
  keys_for(budget_bytes, buckets_with(edges), max_key_bytes)
}

test "budgets have exactly this much room, with small blocks and large" {
  expect room_with(1792, 65_537, 200_000_000) == 1859
  expect room_with(8192, 16_385, 100_000_000) == 901
  expect keys_for(1_000_000, Buckets.growing(from: 1, to: 60_000).with_edge(500), 64) == 506
  expect room_with(1536, 64, 100_000_000) == 5763
  expect room_with(2047, 16_384, 100_000_000) == 2387
}

fn budget_for_one_key(max_key_bytes: Size) -> Int { bytes_for(1, Buckets.of([]), max_key_bytes) }

// These key lengths lie on either side of the sizes at which a block is priced differently.
test budget_for_one_key {
  1024      => 4560
  1025      => 5650
  4096      => 12_240
  4097      => 12_866
  12_288    => 34_654
  12_289    => 34_736
  16_384    => 42_960
  16_385    => 44_208
  65_537    => 179_376
  131_073   => 358_832
  1_048_577 => 2_623_442
}
