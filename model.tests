// A slow and obvious tracker, written from the rules in NOTES.md. It keeps every reading, and
// nothing here calls the package.

import xxh

pub data Own { values: List<Int> = [], max_missed: Int = 0, within: (Int, Int)? = none }

fn Own.possible(self) -> Int { @values.size + @max_missed }

// `own` has the keys with a histogram, and `rest` has the remainder's readings.
pub data Model {
  max_keys: Int,
  own: Map<Text, Own> = Map(),
  rest: List<(Text, Int)> = [],
  tallies: Map<u64, Int> = Map(),
}

fn Model.slot(self, key: Str) -> u64 { xxh.xxh64(key) % u64(32 * @max_keys) }

fn Model.tally(self, key: Str) -> Int { @tallies.get(@slot(key)) else 0 }

pub fn Model.highest_tally(self) -> Int { @tallies.values().max() else 0 }

// From the remainder's smallest reading to the slowest of those that share the key's tally.
pub fn Model.span(self, key: Str) -> (Int, Int)? {
  sharing = @rest.filter(taken => @slot(taken.0) == @slot(key))
  (try @rest.map(taken => taken.1).min(), try sharing.map(taken => taken.1).max())
}

// A tracker may choose among the keys that tie for the fewest, so `keys_after` says which it kept.
pub fn Model.add(edit self, key: Str, value: Int, keys_after: [Text]) {
  fewest = @own.values().map(own => own.possible()).min() else 0
  if not @own.has(key) and @own.size == @max_keys {
    if @tally(key) + 1 <= fewest {
      @tallies[@slot(key)] = @tally(key) + 1
      return @rest.push((key, value))
    }

    gone = @own.keys().first_where(other => not keys_after.has(other)) else panic("none has gone")
    expect @own[gone].possible() == fewest
    @demote(gone)
  }

  @own[key] = @side(key)
  @own[key].values.push(value)
}

fn Model.demote(edit self, key: Str) {
  own = @own.swap_remove(key) else panic("it has no histogram")
  @tallies[@slot(key)] = max(@tally(key), own.possible())
  for value in own.values { @rest.push((key, value)) }
}

fn Model.side(self, key: Str) -> Own {
  @own.get(key) else Own { max_missed: @tally(key), within: @span(key) }
}

pub fn Model.merge(edit self, other: Model) {
  @own = Map.of_pairs(Set.of(@own.keys() + other.own.keys()).keys().map(key => {
    sides = [@side(key), other.side(key)]
    ends = sides.filter_map(side => side.within).flat_map(range => [range.0, range.1])
    own = Own {
      values: sides[0].values + sides[1].values,
      max_missed: sides[0].max_missed + sides[1].max_missed,
      within: if ends.min() is some(low) and ends.max() is some(high) { (low, high) } else { none },
    }

    (key, own)
  }))

  @rest.extend(other.rest)
  for slot, count in other.tallies { @tallies.get_or_insert(slot, 0) += count }

  for place, key in @own.keys().sorted().sorted_by(key => -@own[key].possible()) {
    if place >= @max_keys { @demote(key) }
  }

  highest = @highest_tally()
  for key in @own.keys() {
    @own[key].max_missed += max(0, highest - @own[key].possible())
  }
}
