// Turns a memory budget in bytes into a number of keys, and back.

import ./buckets { Buckets }

// More tallies mean that fewer quiet keys share one and are mistaken for a busy key, but leave
// less for histograms. Changing this changes which keys share a tally, and so the answers.
pub const tallies_per_key = 32

// The tracker's own fields, and what its lists and its map take however short they are.
const tracker_bytes = 1024

// A key's entry in the map of summaries, which is 136 bytes, and up to 32 of that map's index.
const entry_bytes = 168

const int_bytes = 8

// A tally holds a count and a slowest reading.
const tally_bytes = 2 * int_bytes

pub data BudgetTooSmall { budget_bytes: Int, needed_bytes: Int }

BudgetTooSmall is Shown {
  fn text(self) -> Text {
    "budget_bytes is {@budget_bytes}, but one key with these buckets needs {@needed_bytes}"
  }
}

// Returns the smallest budget that has room for this many keys.
pub fn bytes_for(keys: Size, buckets: Buckets, max_key_bytes: Size) -> Int {
  shared_bytes(buckets.count(), max_key_bytes)
    + keys * bytes_per_key(buckets.count(), max_key_bytes)
}

// The same for a tracker that's only been described, before its buckets take any memory. It's none
// if no budget could be that large.
pub fn checked_bytes_for(keys: Size, edges: Size, max_key_bytes: Size) -> Int? {
  for_keys = try keys.checked_mul(bytes_per_key(edges + 1, max_key_bytes))
  for_keys.checked_add(shared_bytes(edges + 1, max_key_bytes))
}

// Returns the most keys that fit in a budget.
pub fn keys_for(budget_bytes: Int, buckets: Buckets, max_key_bytes: Size) -> Size
    fails BudgetTooSmall {
  claim fails == (budget_bytes < bytes_for(1, buckets, max_key_bytes))
  claim if succeeds {
    result >= 1 and bytes_for(result, buckets, max_key_bytes) <= budget_bytes
  }

  needed_bytes = bytes_for(1, buckets, max_key_bytes)
  if budget_bytes < needed_bytes { fail BudgetTooSmall { budget_bytes, needed_bytes } }
  (budget_bytes - shared_bytes(buckets.count(), max_key_bytes))
    / bytes_per_key(buckets.count(), max_key_bytes)
}

// The remainder is a histogram, and the edges take as much as one. There's also room for a spare
// key, since removing one from the map takes a copy of it.
fn shared_bytes(bucket_count: Int, max_key_bytes: Size) -> Int {
  tracker_bytes + 2 * block_bytes(histogram_bytes(bucket_count)) + block_bytes(max_key_bytes)
}

fn bytes_per_key(bucket_count: Int, max_key_bytes: Size) -> Int {
  block_bytes(histogram_bytes(bucket_count))
    + block_bytes(max_key_bytes)
    + block_bytes(entry_bytes + tallies_per_key * tally_bytes)
}

// The size of a histogram's block, which has a count for each bucket.
pub fn histogram_bytes(bucket_count: Int) -> Int { bucket_count * int_bytes }

// The price of a block of `size` bytes, which covers the most that it was seen to take. A program
// gets one allocator if it runs tasks and another if it doesn't, and a budget pays for the worse.
// Raising a price costs some budgets keys, which README.md's "Upgrading" then has to say.
fn block_bytes(size: Int) -> Int {
  // Either allocator may round a block up by a quarter, or to a multiple of 16. That's the price
  // unless a row below has a higher one.
  usual = size + size / 4 + 16

  match size {
    // Most blocks are this small, and they pack well.
    0..=1024 => usual

    // Without tasks, there are only two sizes between 1 KB and 2 KB, which adds up to 730 bytes.
    // This allows 800 until a quarter is more.
    1025..=3200 => size + 800 + 16

    // With tasks, so few of these fit in a 64 KB page that each pays a share of what's left over.
    4097..=12_288 => size * 133 / 100

    // No more than four of these fit, so each pays for at least a quarter of the page.
    12_289..=16_384 => max(usual, 16_384)

    // With tasks, these take a run of 4 KB pages, in one of four sizes for each doubling, with a
    // page more for a header from 64 KB up. All of that counts, since an earlier tracker may have
    // written where this one doesn't. The gaps between runs add a little, and more for long ones.
    16_385..=1_048_576 => {
      rounded = size.round_up(1 << ((size - 1).bit_width() - 3))
      run = rounded + if rounded >= 65_536 { 4096 } else { 0 }
      gap = if rounded > 131_072 { run / 16 } else { run / 32 }
      max(usual, run + gap)
    }

    // Those just under 4 KB pack well too, and past 1 MB a block has a mapping to itself.
    else => usual
  }
}
