// Takes the memory for keys and their histograms, in ways that leave no gaps between the blocks.

import ./buckets { Buckets }
import ./histograms { Histogram }

// Neither allocator leaves gaps between blocks of up to this size.
const small_block_bytes = 2048

const places_per_batch = 64

// The two blocks that a key needs when it's promoted.
pub data Place { key: Text, histogram: Histogram }

fn Place.new(buckets: Buckets, max_key_bytes: Size) -> Place {
  Place { histogram: Histogram.new(buckets), key: copy_with_room("", max_key_bytes) }
}

pub spec fn Place.is_unused(self, buckets: Buckets) -> Bool {
  @key.size == 0 and @histogram.values.size == 0 and identical(@histogram.buckets, buckets)
}

// Returns one of a tracker's free places. Large ones are made in batches, which wait in `spares`.
// Made one at a time, they'd lie between the caller's own blocks, such as its copies of the keys,
// and those would leave gaps that are too small to reuse.
pub fn next(
  edit spares: List<Place>,
  free_places: Int,
  buckets: Buckets,
  max_key_bytes: Size,
) -> Place {
  is_large = max(max_key_bytes, buckets.count() * 8) > small_block_bytes
  if is_large and spares.is_empty() and free_places > 1 {
    spares =
      List.filled_by(min(free_places, places_per_batch), _ => Place.new(buckets, max_key_bytes))
  }

  spares.pop() else Place.new(buckets, max_key_bytes)
}

// Every key is kept in a block of the same size, so that any key can reuse a demoted one's. With
// blocks of many sizes, a few keys that stay would hold on to pages that the others had left.
pub fn copy_with_room(key: Str, max_key_bytes: Size) -> Text {
  claim result == key

  var text = ""
  text.reserve(max_key_bytes)
  text.add(key)
  text
}
