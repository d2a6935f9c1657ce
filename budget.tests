test "a budget gets as many keys as fit, and no more" (
  keys: u16,
  max_key_bytes: u8,
  edges: List<Int>,
) {
  buckets = Buckets.of(edges)
  budget = bytes_for(Int(keys) + 2, buckets, max_key_bytes)
  expect keys_for(budget, buckets, max_key_bytes) == Int(keys) + 2
  expect keys_for(budget - 1, buckets, max_key_bytes) == Int(keys) + 1
}

test "a budget without room for one key says what it needs" {
  buckets = Buckets.of([1, 2, 3])
  needed = bytes_for(1, buckets, 64)
  expect keys_for(needed, buckets, 64) == 1

  budget_bytes = each(needed - 1, 0, Int.min_value())
  expect keys_for(budget_bytes, buckets, 64) fails BudgetTooSmall {
    budget_bytes,
    needed_bytes: needed,
  }
}

test "a described tracker needs the same budget as a real one, unless no budget is enough" (
  keys: u16,
  max_key_bytes: u8,
  edges: List<Int>,
) {
  buckets = Buckets.of(edges)
  expect checked_bytes_for(keys, buckets.edges.size, max_key_bytes)
    == bytes_for(keys, buckets, max_key_bytes)
  expect checked_bytes_for(1000, buckets.edges.size, max_key_bytes: 1 << 56) is none
}

// What a budget held before it paid for the loose packing of blocks of 4 to 16 KB.
fn earlier_keys(budget_bytes: Int, edges: Size, max_key_bytes: Size) -> Int {
  (histogram, key) = (earlier_block(8 * (edges + 1)), earlier_block(max_key_bytes))
  (budget_bytes - 1024 - 2 * histogram - key) / (histogram + key + 866)
}

fn earlier_block(size: Int) -> Int {
  size + 16 + if size <= 1024 { size / 4 } else { max(size / 4, 800) }
}

test "only histograms or keys of 4 to 16 KB cost a budget any keys, and at most 6% of them" {
  edges = each(0, 98, 511, 512, 1032, 1535, 1536, 1637, 2047, 2048, 9000)
  buckets = Buckets.of(List.filled_by(edges, edge => edge))
  budget_bytes = each(1_000_000, 100_000_000, 1_000_000_000_000)

  // Keys come whole, and the remainder and the edges cost more too. With a few dozen keys, that
  // shows as up to 1.1 keys beyond the 6%.
  rounding_hundredths = if budget_bytes == 1_000_000 { 110 } else { 0 }
  for max_key_bytes in 0..=20_000 {
    keys = keys_for(budget_bytes, buckets, max_key_bytes)
    earlier = earlier_keys(budget_bytes, edges, max_key_bytes)
    if 512 <= edges <= 2047 or 4096 < max_key_bytes <= 16_384 {
      expect keys <= earlier and keys * 100 >= earlier * 94 - rounding_hundredths
    } else {
      expect keys == earlier
    }
  }
}
