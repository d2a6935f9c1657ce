// Counts a reading, which may promote its key and demote another.

part of busykeys

pub data KeyTooLong { key_bytes: Size, max_key_bytes: Size }

KeyTooLong is Shown {
  fn text(self) -> Text {
    "a key has {@key_bytes} bytes, but max_key_bytes is {@max_key_bytes}"
  }
}

// Counts one reading of a key. It's refused, and nothing changes, if the key is too long for the
// budget, or else if the tracker has as many readings as an Int can count.
pub fn Tracker.add(edit self, key: Str, value: Int) fails KeyTooLong | TooManyReadings {
  claim never panics
  claim terminates
  claim fails == (key.size > old @max_key_bytes or old @count == Int.max_value())
  claim (fails KeyTooLong) == (key.size > old @max_key_bytes)
  claim if succeeds {
    @count == old @count + 1 and @history == old @history + [Reading { key, value }]
  } else {
    identical(self, old self)
  }

  if key.size > @max_key_bytes {
    fail KeyTooLong { key_bytes: key.size, max_key_bytes: @max_key_bytes }
  }

  if @count == Int.max_value() { fail TooManyReadings {} }

  if @summaries.position(key) is some(position) { return @add_to_summary(position, value) }

  tally = @tallies.get(key).count
  if tally == @bar and @make_room() {
    @promote(key, value)
  } else {
    @add_to_remainder(key, value, tally)
  }
}

fn Tracker.add_to_summary(edit self, position: Size, value: Int) {
  proved require position < @summaries.size and @count < Int.max_value()
  claim never panics

  proof summary_is_part_of_count(self, position)
  spec key = @summaries.key_at(position)
  @summaries.value_at(position).add(value)
  @count += 1
  @history = proof_only(@history + [Reading { key, value }])
}

fn Tracker.add_to_remainder(edit self, key: Str, value: Int, tally: Int) {
  proved require not @summaries.has(key) and tally == @tallies.get(key).count and tally < @bar
  proved require key.size <= @max_key_bytes and @count < Int.max_value()

  @tallies.raise(key, count: tally + 1, slowest: value)
  @remainder.add(value)
  @count += 1
  @history = proof_only(@history + [Reading { key, value }])
}

// Gives a key that's on the bar a histogram, and counts its first reading there.
fn Tracker.promote(edit self, key: Str, value: Int) {
  proved require not @summaries.has(key)
    and @summaries.size < @max_keys
    and key.size <= @max_key_bytes
    and @count < Int.max_value()

  proof bar_is_low(self)
  spec missed = @known_readings(key)
  missed_within = @span_in_remainder(key)
  free_places = @max_keys - @summaries.size
  var place = places.next(edit @spares, free_places, @remainder.buckets, @max_key_bytes)
  place.key.add(key)
  var summary = Summary.new(take place.histogram, @bar, missed_within, proof_only(missed))
  summary.add(value)
  @summaries.put(take place.key, summary)
  @count += 1
  @history = proof_only(@history + [Reading { key, value }])
}

// Makes room for a key that's passing the bar, and returns true. If every place has a key that has
// passed it already, this raises the bar and returns false.
fn Tracker.make_room(edit self) -> Bool {
  proved require @count < Int.max_value()
  claim never panics
  claim @count == old @count
  claim if result {
    @summaries.size < @max_keys and @bar == old @bar
  } else {
    @bar == old @bar + 1 and identical(@tallies, old @tallies)
  }

  claim identical(@history, old @history) and @max_key_bytes == old @max_key_bytes
  claim every key, _ in @summaries { (old @summaries).has(key) }

  if @summaries.size < @max_keys { return true }

  while @swept < @summaries.size {
    proof summary_is_part_of_count(self, @swept)
    if @summaries.value_at(@swept).max_readings() == @bar {
      @demote(@swept)
      return true
    }

    @swept += 1
  }

  proof bar_is_low(self)
  @bar += 1
  @swept = 0
  false
}

// Moves a key's readings to the remainder. The last key takes its position.
fn Tracker.demote(edit self, position: Size) {
  proved require @swept <= position < @summaries.size
  proved require @summaries.value_at(position).max_readings() == @bar
  claim @summaries.size == old @summaries.size - 1
  claim @max_keys == old @max_keys and @max_key_bytes == old @max_key_bytes
  claim @bar == old @bar and identical(@history, old @history)
  claim every key, _ in @summaries { (old @summaries).has(key) }

  key: Text = @summaries.key_at(position)
  summary = @summaries.swap_remove(key) else never

  // The readings that it missed went to the remainder earlier, so its tally has those already.
  counted = summary.histogram.extremes() else never
  proof readings_are_in_history(@history, key)
  @tallies.raise(key, count: summary.max_readings(), slowest: counted.high)
  @remainder.absorb(summary.histogram)
}
