// The terms that Tracker's claims are stated in. Some look like the code that they check, and are
// kept apart from it so that one slip can't change both.

part of busykeys

// The values of one key's readings, in the order that they came.
pub spec fn readings_of(history: [Reading], key: Str) -> [Int] {
  last = history.last() else return []
  earlier = readings_of(history[..history.size - 1], key)
  if last.key == key { earlier + [last.value] } else { earlier }
}

spec fn Tracker.known_readings(self, key: Str) -> [Int] {
  if @has_history { readings_of(@history, key) } else { [] }
}

// Whether `value` is known to be this percentile of all the readings that the key has ever had.
pub spec fn Tracker.is_true_percentile(self, key: Str, percentile: Percentile, value: Int) -> Bool {
  @has_history and is_percentile(readings_of(@history, key), percentile, value)
}

// Whether a row's range has its key's true percentile, and its counts have the true count between
// them.
pub spec fn Tracker.is_truthful(self, row: Row, percentile: Percentile) -> Bool {
  (not @has_history
      or row.counted <= readings_of(@history, row.key).size <= row.counted + row.max_missed)
    and every truth: Int {
      if @is_true_percentile(row.key, percentile, truth) {
        row.range.low <= truth <= row.range.high
      }
    }
}

// Whether this key, or one that shares its tally, has had a reading at least this slow.
pub spec fn Tracker.tally_has_had(self, key: Str, at_least: Int) -> Bool {
  any reading in @history {
    @tallies.are_shared(key, reading.key) and reading.value >= at_least
  }
}

// How many tallies the keys without a histogram share. Callers' claims may use this name, so it's
// the one place where a tally is called a counter.
pub spec fn Tracker.counters(self) -> Int { @tallies.size() }

// The limit that applies to a key.
pub spec fn limit_of(key: Str, usual: Int, own_limits: Map<Text, Int>) -> Int {
  if own_limits.has(key) { own_limits[key] } else { usual }
}

// Whether the rows go from the most possible readings to the fewest, with ties in key order.
pub spec fn is_busiest_first(rows: [Row]) -> Bool {
  every j in 0..rows.size {
    every i in 0..j { is_busier(rows[i], rows[j]) }
  }
}

pub spec fn is_busier(first: Row, second: Row) -> Bool {
  lead = (first.counted + first.max_missed) - (second.counted + second.max_missed)
  lead > 0 or (lead == 0 and first.key < second.key)
}
