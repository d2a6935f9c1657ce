// Takes the memory for a tracker's map, keys and histograms, in ways that cost no more than
// budget.stet pays for them.

import ./buckets { Buckets }
import ./budget { histogram_bytes }
import ./histograms { Histogram }
import ./summaries { Summary }

// Neither allocator leaves gaps between blocks of up to this size.
const small_block_bytes = 2048

const places_per_batch = 64

// The two blocks that a key needs when it's promoted.
pub data Place { key: Text, histogram: Histogram }

fn Place.new(buckets: Buckets, max_key_bytes: Size) -> Place {
  Place { histogram: Histogram.new(buckets), key: copy_with_room("", max_key_bytes) }
}

pub spec fn Place.is_unused(self, buckets: Buckets) -> Bool {
  @key.size == 0 and @histogram.values.size == 0 and identical(@histogram.buckets, buckets)
}

// Returns one of a tracker's free places. Large ones are made in batches, which wait in `spares`.
// Made one at a time, they'd lie between the caller's own blocks, such as its copies of the keys,
// and those would leave gaps that are too small to reuse.
//
// Only promoting needs batches, since it takes one place for each call of `add`. Duplicating,
// merging and loading each make all of their blocks in one call, with none of the caller's between.
pub fn next(
  edit spares: List<Place>,
  free_places: Int,
  buckets: Buckets,
  max_key_bytes: Size,
) -> Place {
  is_large = max(max_key_bytes, histogram_bytes(buckets.count())) > small_block_bytes
  if is_large and spares.is_empty() and free_places > 1 {
    spares =
      List.filled_by(min(free_places, places_per_batch), _ => Place.new(buckets, max_key_bytes))
  }

  spares.pop() else Place.new(buckets, max_key_bytes)
}

// Every key is kept in a block of the same size, so that any key can reuse a demoted one's. With
// blocks of many sizes, a few keys that stay would hold on to pages that the others had left.
pub fn copy_with_room(key: Str, max_key_bytes: Size) -> Text {
  claim result == key

  var text = ""
  text.reserve(max_key_bytes)
  text.add(key)
  text
}

// Every tracker's map has all of its room from the start. One that grew by doubling could end up
// with twice the room that was budgeted.
pub fn map_with_room(max_keys: Size) -> Map<Text, Summary> {
  claim result.size == 0

  var map = Map<Text, Summary>()
  map.reserve(max_keys)
  map
}
