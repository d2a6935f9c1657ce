test "a budget gets as many keys as fit, and no more" (
  keys: u16,
  max_key_bytes: u8,
  edges: List<Int>,
) {
  buckets = Buckets.of(edges)
  budget = bytes_for(Int(keys) + 2, buckets, max_key_bytes)
  expect keys_for(budget, buckets, max_key_bytes) == Int(keys) + 2
  expect keys_for(budget - 1, buckets, max_key_bytes) == Int(keys) + 1
}

test "a budget without room for one key says what it needs" {
  buckets = Buckets.of([1, 2, 3])
  needed = bytes_for(1, buckets, 64)
  expect keys_for(needed, buckets, 64) == 1

  budget_bytes = each(needed - 1, 0, Int.min_value())
  expect keys_for(budget_bytes, buckets, 64) fails BudgetTooSmall {
    budget_bytes,
    needed_bytes: needed,
  }
}

test "a described tracker needs the same budget as a real one, unless no budget is enough" (
  keys: u16,
  max_key_bytes: u8,
  edges: List<Int>,
) {
  buckets = Buckets.of(edges)
  expect checked_bytes_for(keys, buckets.edges.size, max_key_bytes)
    == bytes_for(keys, buckets, max_key_bytes)
  expect checked_bytes_for(1000, buckets.edges.size, max_key_bytes: 1 << 56) is none
}
