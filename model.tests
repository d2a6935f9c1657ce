// Slow and obvious answers for the tests to compare with, written from the rules in README.md and
// NOTES.md. They use two of the package's records, and call none of its code.

import xxh
import ./busykeys { Range, Reading }

// The smallest value that at least `per_mille` thousandths of the values are at or below.
pub fn true_percentile(values: [Int], per_mille: Int) -> Int? {
  for at, value in values.sorted() {
    if (at + 1) * 1000 >= per_mille * values.size { return value }
  }

  none
}

pub fn values_of(readings: [Reading], key: Str) -> List<Int> {
  readings.filter(reading => reading.key == key).map(reading => reading.value)
}

// How many of the values are in each bucket.
pub fn counts_of(values: [Int], edges: [Int]) -> List<Int> {
  var counts = List.filled(edges.size + 1, 0)
  for value in values { counts[edges.count(edge => edge < value)] += 1 }
  counts
}

pub fn span_of(values: [Int]) -> Range? { Range { low: try values.min(), high: try values.max() } }

// Which tally a key has. This also pins the hash, which has to stay fixed.
pub fn tally_of(key: Str, max_keys: Int) -> u64 { xxh.xxh64(key) % u64(32 * max_keys) }

// From the smallest of the remainder's readings to the slowest of those that share the key's tally.
pub fn span_for(key: Str, remainder: [Reading], max_keys: Int) -> Range? {
  sharing = remainder.filter(reading => tally_of(reading.key, max_keys) == tally_of(key, max_keys))
  high = try sharing.map(reading => reading.value).max()
  Range { low: try remainder.map(reading => reading.value).min(), high }
}

pub data Own { values: List<Int> = [], max_missed: Int = 0, within: Range? = none }

fn Own.possible(self) -> Int { @values.size + @max_missed }

// A tracker that keeps every reading. `own` has the keys with a histogram, and `rest` has the
// remainder's readings.
pub data Model {
  max_keys: Int,
  own: Map<Text, Own> = Map(),
  rest: List<Reading> = [],
  tallies: Map<u64, Int> = Map(),
}

fn Model.slot(self, key: Str) -> u64 { tally_of(key, @max_keys) }

fn Model.tally(self, key: Str) -> Int { @tallies.get(@slot(key)) else 0 }

pub fn Model.highest_tally(self) -> Int { @tallies.values().max() else 0 }

pub fn Model.span(self, key: Str) -> Range? { span_for(key, @rest, @max_keys) }

// A tracker may choose among the keys that tie for the fewest, so `keys_after` says which it kept.
pub fn Model.add(edit self, key: Str, value: Int, keys_after: [Text]) {
  fewest = @own.values().map(own => own.possible()).min() else 0
  if not @own.has(key) and @own.size == @max_keys {
    if @tally(key) + 1 <= fewest {
      @tallies[@slot(key)] = @tally(key) + 1
      return @rest.push(Reading { key, value })
    }

    gone = @own.keys().first_where(other => not keys_after.has(other)) else panic("none has gone")
    expect @own[gone].possible() == fewest
    @demote(gone)
  }

  @own[key] = @side(key)
  @own[key].values.push(value)
}

fn Model.demote(edit self, key: Str) {
  own = @own.swap_remove(key) else panic("it has no histogram")
  @tallies[@slot(key)] = max(@tally(key), own.possible())
  for value in own.values { @rest.push(Reading { key, value }) }
}

fn Model.side(self, key: Str) -> Own {
  @own.get(key) else Own { max_missed: @tally(key), within: @span(key) }
}

pub fn Model.merge(edit self, other: Model) {
  @own = Map.of_pairs(Set.of(@own.keys() + other.own.keys()).keys().map(key => {
    sides = [@side(key), other.side(key)]
    ends = sides.filter_map(side => side.within).flat_map(range => [range.low, range.high])
    own = Own {
      values: sides[0].values + sides[1].values,
      max_missed: sides[0].max_missed + sides[1].max_missed,
      within: span_of(ends),
    }

    (key, own)
  }))

  @rest.extend(other.rest)
  for slot, count in other.tallies { @tallies.get_or_insert(slot, 0) += count }

  for place, key in @own.keys().sorted().sorted_by(key => -@own[key].possible()) {
    if place >= @max_keys { @demote(key) }
  }

  highest = @highest_tally()
  for key in @own.keys() {
    @own[key].max_missed += max(0, highest - @own[key].possible())
  }
}
