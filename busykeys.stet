// Separate percentiles for the busiest keys in a stream, under one memory budget.

pub module

import ./buckets
import ./histograms
import ./percentiles { is_percentile }
import ./summaries
import ./tallies { Tallies }

pub type Buckets = buckets.Buckets
pub type Histogram = histograms.Histogram
pub type Percentile = percentiles.Percentile
pub type Range = percentiles.Range
pub type Summary = summaries.Summary
pub type Verdict = percentiles.Verdict

// A key without a histogram has its readings counted in `remainder`, and `tallies` limits how many
// those are. No tally is above `bar`, and no key with a histogram has a `max_readings` below it. A
// key that passes the bar takes the place of one that's still on it, and when there's no such key,
// the bar goes up by one. This is Homem and Carvalho's Filtered Space-Saving.
//
// The keys before position `swept` are known to be above the bar, so each key is looked at once for
// each height of the bar. `history` is every reading, which only the proofs can see.
pub type Tracker {
  pub readonly max_keys: Size,
  pub readonly summaries: Map<Text, Summary> = Map(),
  pub readonly remainder: Histogram,
  pub readonly count: Int = 0,
  pub readonly history: ProofOnly<List<Reading>> = proof_only([]),
  tallies: Tallies,
  bar: Int = 0,
  swept: Size = 0,
}
  claim every _, summary in @summaries { identical(summary.histogram.buckets, @remainder.buckets) }

  // A key's summary accounts for all of its readings, and those that it missed are in the
  // remainder.
  claim every key, summary in @summaries { summary.readings() == readings_of(@history, key) }
  claim every _, summary in @summaries { @remainder.has_all(summary.missed) }

  // Any other key's readings are all in the remainder, and are no more than its tally.
  claim every key: Text {
    @summaries.has(key)
      or (readings_of(@history, key).size <= @tallies.get(key)
        and @remainder.has_all(readings_of(@history, key)))
  }

pub data Reading { key: Text, value: Int }

fn Tracker.with_room(max_keys: Size, counters: Size, buckets: Buckets) -> Tracker {
  require max_keys >= 1, counters >= 1

  Tracker { max_keys, remainder: Histogram.new(buckets), tallies: Tallies.new(counters) }
}

// Counts one reading of a key.
pub fn Tracker.add(edit self, key: Str, value: Int) {
  claim @history == old @history + [Reading { key, value }]

  if edit @summaries.get(key) is some(summary) {
    summary.add(value)
  } else {
    tally = @tallies.get(key)
    if tally == @bar and @make_room() {
      spec missed = readings_of(@history, key)
      var promoted =
        Summary.new(@remainder.buckets, tally, @remainder.extremes(), proof_only(missed))
      promoted.add(value)
      @summaries[key] = promoted
    } else {
      @tallies.raise(key, tally + 1)
      @remainder.add(value)
    }
  }

  @count += 1
  @history = proof_only(@history + [Reading { key, value }])
}

// Makes room for a key that's passing the bar, and returns true. If every place has a key that has
// passed it already, this raises the bar and returns false.
fn Tracker.make_room(edit self) -> Bool {
  if @summaries.size < @max_keys { return true }

  while @swept < @summaries.size {
    if @summaries.value_at(@swept).max_readings() == @bar {
      @demote(@swept)
      return true
    }

    @swept += 1
  }

  @bar += 1
  @swept = 0
  false
}

// Moves a key's readings to the remainder. The last key takes its position.
fn Tracker.demote(edit self, position: Size) {
  key: Text = @summaries.key_at(position)
  summary = @summaries.swap_remove(key) else never
  @tallies.raise(key, summary.max_readings())
  @remainder.absorb(summary.histogram)
}

// Returns a range that has this percentile of all the key's readings, or none if the key certainly
// has no readings. A key without a histogram gets the whole span of the remainder, and so may a key
// that was never seen, since the two can't always be told apart.
pub fn Tracker.percentile(self, key: Str, percentile: Percentile) -> Range? {
  claim every truth: Int {
    if @is_true_percentile(key, percentile, truth) {
      result is some(range) and range.low <= truth <= range.high
    }
  }

  claim if @summaries.get(key) is some(summary) { result == summary.percentile(percentile) }

  if @summaries.get(key) is some(summary) { return summary.percentile(percentile) }
  if @tallies.get(key) == 0 { none } else { @remainder.extremes() }
}

// Whether `value` is this percentile of all the readings that the key has ever had.
pub spec fn Tracker.is_true_percentile(self, key: Str, percentile: Percentile, value: Int) -> Bool {
  is_percentile(readings_of(@history, key), percentile, value)
}

// The values of one key's readings, in the order that they came.
pub spec fn readings_of(history: [Reading], key: Str) -> [Int] {
  last = history.last() else return []
  earlier = readings_of(history[..history.size - 1], key)
  if last.key == key { earlier + [last.value] } else { earlier }
}
