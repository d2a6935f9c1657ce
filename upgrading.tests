// Tests of README.md's "Upgrading": how many keys a budget has lost since earlier releases, and how
// a tracker that one of those saved is taken in.

import codec
import ./budget { keys_for }
import ./busykeys { Buckets, Mismatch, TooLargeToLoad, Tracker, budget_for }
import ./samples { answers, buckets_with, empty_tracker }

// The price lists of earlier releases, oldest first. The first only paid for a block to be rounded
// up. The second also paid for the loose packing of blocks of 4 to 16 KB. Today's, in budget.stet,
// also pays for the run of pages that a larger block takes.
type Prices = first | second

fn Prices.block_bytes(self, size: Int) -> Int {
  rounded = size + 16 + if size <= 1024 { size / 4 } else { max(size / 4, 800) }
  packed = if 4096 < size <= 12_288 { size * 133 / 100 } else { 0 }
  match self {
    :first => rounded
    :second => max(rounded, if 12_288 < size <= 16_384 { 16_384 } else { packed })
  }
}

// What a tracker cost without any keys, and what each key added.
fn Prices.costs(self, edges: Size, max_key_bytes: Size) -> (Int, Int) {
  (histogram, key) = (@block_bytes(8 * (edges + 1)), @block_bytes(max_key_bytes))
  (1024 + 2 * histogram + key, histogram + key + 866)
}

fn Prices.bytes_for(self, keys: Int, edges: Size, max_key_bytes: Size) -> Int {
  (fixed, per_key) = @costs(edges, max_key_bytes)
  fixed + keys * per_key
}

fn Prices.keys_for(self, budget_bytes: Int, edges: Size, max_key_bytes: Size) -> Int {
  (fixed, per_key) = @costs(edges, max_key_bytes)
  (budget_bytes - fixed) / per_key
}

test "up to 16 KB, only blocks over 4 KB cost keys since the first prices, and at most 6%" {
  edges = each(0, 98, 511, 512, 1032, 1535, 1536, 1637, 2047)
  buckets = buckets_with(edges)
  budget_bytes = each(1_000_000, 100_000_000, 1_000_000_000_000)

  // Keys come whole, and the remainder and the edges cost more too. With a few dozen keys, that
  // shows as up to 1.1 keys beyond the 6%.
  rounding_hundredths = if budget_bytes == 1_000_000 { 110 } else { 0 }
  for max_key_bytes in 0..=16_384 {
    keys = keys_for(budget_bytes, buckets, max_key_bytes)
    earlier = Prices.first.keys_for(budget_bytes, edges, max_key_bytes)
    if edges >= 512 or max_key_bytes > 4096 {
      expect keys <= earlier and keys * 100 >= earlier * 94 - rounding_hundredths
    } else {
      expect keys == earlier
    }
  }
}

test "only blocks over 16 KB cost keys since the second prices, and at most a twelfth" {
  edges = each(0, 98, 512, 1536, 2047, 2048, 4096, 7168, 8192, 9000, 65_536, 131_072)
  buckets = buckets_with(edges)
  keys = each(1, 2, 3, 4, 10, 1_000_000)
  for kilobytes in 0..=1100 {
    for max_key_bytes in [kilobytes * 1024, kilobytes * 1024 + 1] {
      before = Prices.second.bytes_for(keys, edges, max_key_bytes)
      if edges < 2048 and max_key_bytes <= 16_384 {
        expect budget_for(keys, buckets, max_key_bytes) == before
      } else {
        room = keys_for(before, buckets, max_key_bytes) catch _ { 0 }
        expect 0 <= keys - room <= min(keys.ceil_div(3), keys.ceil_div(12) + 1)
      }
    }
  }
}

test "README.md's upgrade needs the budget that it gives" {
  expect Prices.first.keys_for(1_000_000, edges: 1536, max_key_bytes: 64) == 59
  buckets = buckets_with(edges: 1536)
  bytes = empty_tracker(59, buckets).save()
  needed_bytes = budget_for(59, buckets)
  expect needed_bytes == 1_057_302
  expect Tracker.load(bytes, 1_000_000) fails TooLargeToLoad {
    budget_bytes: 1_000_000,
    needed_bytes,
  }

  var service = Tracker.new(needed_bytes, buckets)
  expect service.merge(Tracker.load(bytes, needed_bytes)) succeeds
}

test "a tracker that was saved when its budget held more keys says what it needs now" {
  // At the first prices, a budget of 100,000,000 had room for 6,115 keys with these edges.
  buckets = buckets_with(edges: 1536)
  needed_bytes = budget_for(6115, buckets)
  var earlier = Tracker.new(needed_bytes, buckets)
  earlier.add("acme", 700)
  bytes = earlier.save()

  budget_bytes = 100_000_000
  expect Tracker.load(bytes, budget_bytes) fails TooLargeToLoad { budget_bytes, needed_bytes }
  expect answers(Tracker.load(bytes, needed_bytes)) == answers(earlier)
}

test "a tracker that's made as README.md says takes in an older one" {
  // At the second prices, 1,000,000 bytes had room for 44 keys, and saved with this checksum.
  buckets = buckets_with(edges: 2048)
  var earlier = empty_tracker(44, buckets)
  earlier.add("acme", 10)
  bytes = earlier.save()
  expect codec.hex(bytes.last_items(8)) == "3d79202d164695f0"

  needed_bytes = 1_014_968
  expect Tracker.load(bytes, 1_000_000) fails TooLargeToLoad {
    budget_bytes: 1_000_000,
    needed_bytes,
  }

  older = Tracker.load(bytes, needed_bytes)
  var same_budget = Tracker.new(1_000_000, buckets)
  expect same_budget.merge(older) fails Mismatch { differences: [:max_keys(43, 44)] }

  budget_bytes = budget_for(older.max_keys, buckets, older.max_key_bytes)
  expect budget_bytes == needed_bytes
  var service = Tracker.new(budget_bytes, buckets, older.max_key_bytes)
  service.merge(older)
  expect service.busiest(99).map(row => (row.key, row.counted, row.max_missed)) == [("acme", 1, 0)]
}
