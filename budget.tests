test "a budget gets as many keys as fit, and no more" (
  keys: u16,
  max_key_bytes: u8,
  edges: List<Int>,
) {
  buckets = Buckets.of(edges)
  budget = bytes_for(Int(keys) + 2, buckets, max_key_bytes)
  expect keys_for(budget, buckets, max_key_bytes) == Int(keys) + 2
  expect keys_for(budget - 1, buckets, max_key_bytes) == Int(keys) + 1
}

test "a budget without room for one key says what it needs" {
  buckets = Buckets.of([1, 2, 3])
  needed = bytes_for(1, buckets, 64)
  expect keys_for(needed, buckets, 64) == 1

  budget_bytes = each(needed - 1, 0, Int.min_value())
  expect keys_for(budget_bytes, buckets, 64) fails BudgetTooSmall {
    budget_bytes,
    needed_bytes: needed,
  }
}

test "a described tracker needs the same budget as a real one, unless no budget is enough" (
  keys: u16,
  max_key_bytes: u8,
  edges: List<Int>,
) {
  buckets = Buckets.of(edges)
  expect checked_bytes_for(keys, buckets.edges.size, max_key_bytes)
    == bytes_for(keys, buckets, max_key_bytes)
  expect checked_bytes_for(1000, buckets.edges.size, max_key_bytes: 1 << 56) is none
}

// What a budget held before it paid for the loose packing of blocks of 4 to 16 KB.
fn earlier_keys(budget_bytes: Int, edges: Size, max_key_bytes: Size) -> Int {
  (histogram, key) = (earlier_block(8 * (edges + 1)), earlier_block(max_key_bytes))
  (budget_bytes - 1024 - 2 * histogram - key) / (histogram + key + 866)
}

fn earlier_block(size: Int) -> Int {
  size + 16 + if size <= 1024 { size / 4 } else { max(size / 4, 800) }
}

test "up to 16 KB, only histograms or keys over 4 KB cost a budget any keys, and at most 6%" {
  edges = each(0, 98, 511, 512, 1032, 1535, 1536, 1637, 2047)
  buckets = Buckets.of(List.filled_by(edges, edge => edge))
  budget_bytes = each(1_000_000, 100_000_000, 1_000_000_000_000)

  // Keys come whole, and the remainder and the edges cost more too. With a few dozen keys, that
  // shows as up to 1.1 keys beyond the 6%.
  rounding_hundredths = if budget_bytes == 1_000_000 { 110 } else { 0 }
  for max_key_bytes in 0..=16_384 {
    keys = keys_for(budget_bytes, buckets, max_key_bytes)
    earlier = earlier_keys(budget_bytes, edges, max_key_bytes)
    if edges >= 512 or max_key_bytes > 4096 {
      expect keys <= earlier and keys * 100 >= earlier * 94 - rounding_hundredths
    } else {
      expect keys == earlier
    }
  }
}

// What some keys cost before a budget paid for the whole runs of pages that larger blocks take.
fn bytes_before_runs(keys: Int, edges: Size, max_key_bytes: Size) -> Int {
  (histogram, key) = (block_before_runs(8 * (edges + 1)), block_before_runs(max_key_bytes))
  1024 + 2 * histogram + key + keys * (histogram + key + 866)
}

fn block_before_runs(size: Int) -> Int {
  packed = if 4096 < size <= 12_288 { size * 133 / 100 } else { 0 }
  max(earlier_block(size), if 12_288 < size <= 16_384 { 16_384 } else { packed })
}

test "only histograms or keys over 16 KB pay for runs, with at most a twelfth of a budget's keys" {
  edges = each(0, 98, 512, 1536, 2047, 2048, 4096, 7168, 8192, 9000, 65_536, 131_072)
  buckets = Buckets.of(List.filled_by(edges, edge => edge))
  keys = each(1, 2, 3, 4, 10, 1_000_000)
  for kilobytes in 0..=1100 {
    for max_key_bytes in [kilobytes * 1024, kilobytes * 1024 + 1] {
      before = bytes_before_runs(keys, edges, max_key_bytes)
      if edges < 2048 and max_key_bytes <= 16_384 {
        expect bytes_for(keys, buckets, max_key_bytes) == before
      } else {
        room = keys_for(before, buckets, max_key_bytes) catch _ { 0 }
        expect 0 <= keys - room <= min(keys.ceil_div(3), keys.ceil_div(12) + 1)
      }
    }
  }
}

fn room_with(edges: Size, max_key_bytes: Size, budget_bytes: Int) -> Size {
  keys_for(budget_bytes, Buckets.of(List.filled_by(edges, edge => edge)), max_key_bytes)
}

test "budgets have exactly this much room, with small blocks and large" {
  expect room_with(1792, 65_537, 200_000_000) == 1859
  expect room_with(8192, 16_385, 100_000_000) == 901
  expect keys_for(1_000_000, Buckets.growing(from: 1, to: 60_000).with_edge(500), 64) == 506
  expect room_with(1536, 64, 100_000_000) == 5763
  expect room_with(2047, 16_384, 100_000_000) == 2387
}

fn budget_for_one_key(max_key_bytes: Size) -> Int { bytes_for(1, Buckets.of([]), max_key_bytes) }

// These key lengths lie on either side of the sizes at which a block is priced differently.
test budget_for_one_key {
  1024      => 4560
  1025      => 5650
  4096      => 12_240
  4097      => 12_866
  12_288    => 34_654
  12_289    => 34_736
  16_384    => 42_960
  16_385    => 44_208
  65_537    => 179_376
  131_073   => 358_832
  1_048_577 => 2_623_442
}

test "README.md's upgrade needs the budget that it gives" {
  expect earlier_keys(1_000_000, edges: 1536, max_key_bytes: 64) == 59
  expect bytes_for(59, Buckets.of(List.filled_by(1536, edge => edge)), 64) == 1_057_302
}
