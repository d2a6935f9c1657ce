// Upper limits on how many readings each key has, for any number of keys in a fixed space. Keys
// share counters by their hash, so a key's tally may be too high, but is never too low.

import xxh

pub type Tallies { counters: List<Int> } where counters.size >= 1

pub fn Tallies.new(size: Size) -> Tallies {
  require size >= 1
  claim result.size() == size
  claim every key: Text { result.get(key) == 0 }

  Tallies { counters: List.filled(size, 0) }
}

pub spec fn Tallies.size(self) -> Int { @counters.size }

pub fn Tallies.get(self, key: Str) -> Int { @counters[counter_for(key, @counters.size)] }

// Makes the key's tally at least `tally`.
pub fn Tallies.raise(edit self, key: Str, tally: Int) {
  claim @get(key) >= tally and @size() == (old self).size()
  claim every other: Text {
    (old self).get(other) <= @get(other) <= max((old self).get(other), tally)
  }

  edit counter = @counters[counter_for(key, @counters.size)]
  counter = max(counter, tally)
}

// Keys that were chosen to collide can widen other keys' ranges, but can't make one wrong.
fn counter_for(key: Str, size: Size) -> Size {
  require size >= 1
  claim result < size

  Size(xxh.xxh64(key) % u64(size))
}
