// Answers questions about a tracker: one key's percentile, the busiest keys, and those over a
// limit.

part of busykeys

// Returns a range that has this percentile of all the key's readings, or none if the key certainly
// has no readings. A key without a histogram gets from the remainder's smallest reading to its
// tally's slowest. So may a key that was never seen, since the two can't always be told apart.
pub fn Tracker.percentile(self, key: Str, percentile: Percentile) -> Range? {
  claim never panics
  claim never allocates
  claim terminates
  claim every truth: Int {
    if @is_true_percentile(key, percentile, truth) {
      result is some(range) and range.low <= truth <= range.high
    }
  }

  claim if @summaries.get(key) is some(summary) { result == summary.percentile(percentile) }
  claim if not @summaries.has(key) and result is some(range) {
    @remainder.extremes() is some(everyone)
      and range.low == everyone.low
      and range.high <= everyone.high
      and (not @has_history or @remainder.values.has(range.high))
  }

  // A key with no readings only gets a range if it could be one of those in the remainder.
  claim if @has_history and readings_of(@history, key).size == 0 and result is not none {
    @remainder.count > 0 and key.size <= @max_key_bytes
  }

  if @summaries.get(key) is some(summary) {
    prove if @has_history { summary.readings() == readings_of(@history, key) }
    return summary.percentile(percentile)
  }

  if key.size > @max_key_bytes { none } else { @span_in_remainder(key) }
}

// Returns a range that has all of the key's readings that are in the remainder, or none if its
// tally shows that there are none.
fn Tracker.span_in_remainder(self, key: Str) -> Range? {
  tally = @tallies.get(key)
  if tally.count == 0 { return none }
  everyone = @remainder.extremes() else never
  Range { low: everyone.low, high: tally.slowest }
}

// A key that has a histogram, with the range of one of its percentiles. It has had `counted`
// readings for certain, and up to `max_missed` before those.
pub data Row { key: Text, range: Range, counted: Int, max_missed: Int }

// Returns a row for each key that has a histogram, with the busiest first, and ties in key order.
pub fn Tracker.busiest(self, percentile: Percentile) -> List<Row> {
  claim never panics
  claim terminates
  claim result.size == @summaries.size
  claim every key, _ in @summaries {
    any row in result { row.key == key }
  }

  claim every row in result { @is_truthful(row, percentile) }
  claim every row in result {
    @summaries.get(row.key) is some(summary)
      and row.counted == summary.histogram.count
      and row.max_missed == summary.max_missed
      and row.range == @percentile(row.key, percentile)
  }

  claim is_busiest_first(result)

  @rows_where(percentile, (_, _) => true)
}

// Returns the rows whose key and range are wanted, busiest first. A row has a copy of its key, so
// no others are made.
fn Tracker.rows_where(
  self,
  percentile: Percentile,
  is_wanted: pure fn(Str, Range) -> Bool,
) -> List<Row> {
  claim every row in result {
    @summaries.get(row.key) is some(summary)
      and row.counted == summary.histogram.count
      and row.max_missed == summary.max_missed
      and row.range == @percentile(row.key, percentile)
      and is_wanted(row.key, row.range)
  }

  claim every key, _ in @summaries {
    if @percentile(key, percentile) is some(range) and is_wanted(key, range) {
      any row in result { row.key == key }
    }
  }

  claim is_busiest_first(result)

  var rows = List<Row>()
  for key, summary in @summaries {
    invariant every row in rows { 0 <= row.counted + row.max_missed <= @count }
    invariant every row in rows { not _rest.has(row.key) }
    invariant every j in 0..rows.size {
      every i in 0..j { rows[i].key != rows[j].key }
    }

    invariant every done, _ in @summaries {
      if not _rest.has(done)
          and @percentile(done, percentile) is some(found)
          and is_wanted(done, found) {
        any row in rows { row.key == done }
      }
    }

    range = @percentile(key, percentile) else never
    if not is_wanted(key, range) { continue }
    prove 0 <= summary.possible() <= @count
    rows.push(Row { key, range, counted: summary.histogram.count, max_missed: summary.max_missed })
  }

  rows.sort_by(row => (-(row.counted + row.max_missed), row.key[..]))
  rows
}

// The keys whose percentile is, or may be, over their limit. Each list has the busiest key first,
// and no key is in both.
pub data Over { certainly: List<Row>, possibly: List<Row>, others: Others }

// The keys without a histogram can't be named. Either none of them is over its limit, or some may
// be, and each of those has at most this many readings.
pub type Others = not_over | possibly_over(Int)

// Lists the keys whose percentile is over their limit, which is `limit` unless the key is in
// `own_limits`. One that equals its limit isn't over it.
pub fn Tracker.over(
  self,
  percentile: Percentile,
  limit: Int,
  own_limits: Map<Text, Int> = Map(),
) -> Over {
  claim never panics
  claim terminates
  claim every row in result.certainly {
    row.range.low > limit_of(row.key, limit, own_limits) and @is_truthful(row, percentile)
  }

  claim every row in result.possibly {
    row.range.low <= limit_of(row.key, limit, own_limits) < row.range.high
      and @is_truthful(row, percentile)
  }

  claim every row in result.certainly + result.possibly { @busiest(percentile).has(row) }
  claim every row in @busiest(percentile) {
    row.range.high <= limit_of(row.key, limit, own_limits)
      or result.certainly.has(row)
      or result.possibly.has(row)
  }

  claim is_busiest_first(result.certainly) and is_busiest_first(result.possibly)

  // No key is accused wrongly.
  claim every row in result.certainly {
    every truth: Int {
      if @is_true_percentile(row.key, percentile, truth) {
        truth > limit_of(row.key, limit, own_limits)
      }
    }
  }

  // No key that's over its limit is passed off as fine.
  claim every key: Text {
    every truth: Int {
      if @is_true_percentile(key, percentile, truth) and truth > limit_of(key, limit, own_limits) {
        if @summaries.has(key) {
          (any row in result.certainly { row.key == key })
            or any row in result.possibly { row.key == key }
        } else {
          result.others is :possibly_over(most) and readings_of(@history, key).size <= most
        }
      }
    }
  }

  // Other keys are only suspected if the remainder has a reading over the usual limit, or one of
  // them may be over its own. A busy key is never among them.
  claim (result.others is :possibly_over(_))
    == ((any value in @remainder.values { value > limit }) or any key, own in own_limits {
      not @summaries.has(key) and @percentile(key, percentile) is some(range) and range.high > own
    })

  claim if result.others is :possibly_over(most) {
    most * @max_keys <= @count
      and every _, summary in @summaries { most <= summary.histogram.count + summary.max_missed }
  }

  certainly = @rows_where(percentile, (key, range) => {
    range.verdict(own_limits.get(key) else limit) == :certainly_over
  })

  possibly = @rows_where(percentile, (key, range) => {
    range.verdict(own_limits.get(key) else limit) == :possibly_over
  })

  prove every row in @busiest(percentile) {
    row.range.high <= limit_of(row.key, limit, own_limits)
      or any listed in certainly + possibly { listed.key == row.key }
  }

  prove every key: Text {
    every truth: Int {
      if @summaries.has(key)
          and @is_true_percentile(key, percentile, truth)
          and truth > limit_of(key, limit, own_limits) {
        (any row in certainly { row.key == key }) or any row in possibly { row.key == key }
      }
    }
  }

  proof bar_is_low(self)
  has_slow_reading = @remainder.extremes() is some(range) and range.high > limit

  // A key without a histogram can be over a low limit of its own when no reading is over the usual.
  may_be_over = has_slow_reading or own_limits.any((key, own) => {
    not @summaries.has(key) and @percentile(key, percentile) is some(range) and range.high > own
  })

  Over { certainly, possibly, others: if may_be_over { :possibly_over(@bar) } else { :not_over } }
}
