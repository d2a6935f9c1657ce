// Upper limits on how many readings each key has, and on how slow they were, for any number of keys
// in a fixed space. Keys share tallies by their hash, so a key's tally may be too high, but is
// never too low.

import xxh
import ./envelope { BadBytes, Reader, Writer }
import ./percentiles { Range }

pub data Tally { count: Int = 0, slowest: Int = Int.min_value() }

pub type Tallies { pub readonly items: List<Tally> } where items.size >= 1

pub fn Tallies.new(size: Size) -> Tallies {
  require size >= 1
  claim result.size() == size
  claim every key: Text { result.get(key) == Tally {} }

  Tallies { items: List.filled(size, Tally {}) }
}

pub spec fn Tallies.size(self) -> Int { @items.size }

pub fn Tallies.get(self, key: Str) -> Tally { @items[position_for(key, @items.size)] }

// Makes the key's tally have at least this count, and at least this slowest reading.
pub fn Tallies.raise(edit self, key: Str, count: Int, slowest: Int) {
  claim @size() == (old self).size()
  claim @get(key).count == max((old self).get(key).count, count)
  claim @get(key).slowest == max((old self).get(key).slowest, slowest)
  claim every other: Text {
    @get(other) == if @are_shared(key, other) { @get(key) } else { (old self).get(other) }
  }

  edit tally = @items[position_for(key, @items.size)]
  tally.count = max(tally.count, count)
  tally.slowest = max(tally.slowest, slowest)
}

// Adds each of `other`'s tallies to the one here, which keeps the larger slowest.
pub fn Tallies.absorb(edit self, other: Tallies) {
  require other.items.size == @items.size
  claim @items.size == old @items.size
  claim every at, tally in @items { is_sum(tally, (old @items)[at], other.items[at]) }
  claim every key: Text { is_sum(@get(key), (old self).get(key), other.get(key)) }

  for at, theirs in other.items {
    ours = @items[at]
    @items[at] = Tally {
      count: ours.count + theirs.count,
      slowest: max(ours.slowest, theirs.slowest),
    }
  }
}

pub spec fn is_sum(sum: Tally, one: Tally, other: Tally) -> Bool {
  sum.count == one.count + other.count and sum.slowest == max(one.slowest, other.slowest)
}

pub fn Tallies.highest_count(self) -> Int {
  claim result >= 0 and @are_up_to(result)
  claim result == 0 or any tally in @items { tally.count == result }

  var highest = 0
  for tally in @items { highest = max(highest, tally.count) }
  highest
}

pub fn Tallies.write(self, edit writer: Writer) {
  for tally in @items {
    writer.put_int(tally.count)
    if tally.count > 0 { writer.put_int(tally.slowest) }
  }
}

// Reads the tallies of a remainder whose readings are all `within` a range, or that has none.
pub fn Tallies.read(edit reader: Reader, size: Size, within: Range?) -> Tallies fails BadBytes {
  require size >= 1
  claim if succeeds { result.size() == size }
  claim if succeeds {
    every key: Text {
      result.get(key) == Tally {}
        or (result.get(key).count > 0
          and within is some(span)
          and span.low <= result.get(key).slowest <= span.high)
    }
  }

  var items = List.filled(size, Tally {})
  for at in 0..size {
    count = reader.int_within(0, Int.max_value())
    if count == 0 { continue }
    span = within else fail :damaged
    items[at] = Tally { count, slowest: reader.int_within(span.low, span.high) }
  }

  Tallies { items }
}

// Whether no tally has a higher count than this, even one that no key has.
pub spec fn Tallies.are_up_to(self, count: Int) -> Bool {
  every tally in @items { tally.count <= count }
}

pub spec fn Tallies.are_shared(self, key: Str, other: Str) -> Bool {
  position_for(key, @items.size) == position_for(other, @items.size)
}

// Keys that were chosen to collide can widen other keys' ranges, but can't make one wrong.
fn position_for(key: Str, size: Size) -> Size {
  require size >= 1
  claim result < size

  Size(xxh.xxh64(key) % u64(size))
}
