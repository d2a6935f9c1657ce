// Separate percentiles for the busiest keys in a stream, under one memory budget. This file has the
// tracker, the rules that it always keeps, and how one is made. Each other job is in one of its
// parts.

pub module

part adding, queries, merging, saving, proofs/terms, proofs/tracked, proofs/merged

import ./buckets
import ./budget
import ./envelope { Reader, Writer }
import ./histograms
import ./percentiles { is_percentile }
import ./places { Place, copy_with_room, map_with_room }
import ./summaries
import ./tallies { Tallies, Tally }

pub type BadBytes = envelope.BadBytes
pub type Buckets = buckets.Buckets
pub type BudgetTooSmall = budget.BudgetTooSmall
pub type Histogram = histograms.Histogram
pub type Percentile = percentiles.Percentile
pub type Range = percentiles.Range
pub type Summary = summaries.Summary
pub type Verdict = percentiles.Verdict

pub const default_max_key_bytes = 64

// A key without a histogram has its readings counted in `remainder`, and `tallies` limits how many
// and how slow those are. No tally's count is above `bar`, and no key with a histogram has a
// `max_readings` below it. A key that passes the bar takes the place of one that's still on it, and
// when there's no such key, the bar goes up by one. This is Homem and Carvalho's Filtered
// Space-Saving.
//
// The keys before position `swept` are known to be above the bar, so each key is looked at once for
// each height of the bar.
//
// `spares` is the memory that has been taken for keys that are still to come.
//
// Only the proofs can see `history`, which is every reading so long as `has_history` is true. Bytes
// don't hold the readings, so it's false for a loaded tracker, and for any that has taken one in.
//
// It's unique because a plain copy would drop the spare room in its keys and its map, and could
// then outgrow the budget. `duplicate` keeps that room.
pub unique type Tracker {
  pub readonly max_keys: Size,
  pub readonly max_key_bytes: Size,
  pub readonly summaries: Map<Text, Summary>,
  pub readonly remainder: Histogram,
  pub readonly count: Int = 0,
  pub readonly history: ProofOnly<List<Reading>> = proof_only([]),
  pub readonly has_history: ProofOnly<Bool> = proof_only(true),
  tallies: Tallies,
  bar: Int = 0,
  swept: Size = 0,
  spares: List<Place> = [],
}
  // It holds no more than its budget paid for, and no method changes those limits.
  claim @max_keys >= 1
  claim @counters() == @max_keys * budget.tallies_per_key
  claim @summaries.size + @spares.size <= @max_keys
  claim every place in @spares { place.is_unused(@remainder.buckets) }
  claim every key, _ in @summaries { key.size <= @max_key_bytes }
  claim every key: Text {
    key.size <= @max_key_bytes or readings_of(@history, key).size == 0
  }
  claim every _, summary in @summaries { identical(summary.histogram.buckets, @remainder.buckets) }
  claim every method {
    @max_keys == old @max_keys
      and @max_key_bytes == old @max_key_bytes
      and identical(@remainder.buckets, old @remainder.buckets)
  }

  claim every method except [merge] { @has_history == old @has_history }

  // A key is promoted along with a reading, so it always has a range to report.
  claim every _, summary in @summaries { summary.histogram.count >= 1 }

  // The histograms and the remainder together count every reading exactly once.
  claim @count == @remainder.count + @summaries.values().sum(summary => summary.histogram.count)
  claim if @has_history { @count == @history.size }
  claim if @has_history {
    every bucket in 0..@remainder.counts.size {
      @remainder.counts[bucket]
          + @summaries.values().sum(summary => summary.histogram.count_in(bucket))
        == @history.count(reading => @remainder.buckets.holds(bucket, reading.value))
    }
  }

  // A key's summary accounts for all of its readings, and those that it missed are in the
  // remainder.
  claim if @has_history {
    every key, summary in @summaries { summary.readings() == readings_of(@history, key) }
  }

  claim if @has_history {
    every _, summary in @summaries { @remainder.has_all(summary.missed) }
  }

  // Any other key's readings are all in the remainder, and are no more than its tally.
  claim if @has_history {
    every key: Text {
      @summaries.has(key)
        or (readings_of(@history, key).size <= @tallies.get(key).count
          and @remainder.has_all(readings_of(@history, key)))
    }
  }

  // None of a key's readings in the remainder is above its tally's slowest, which is there too.
  claim if @has_history {
    every key, summary in @summaries {
      every value in summary.missed { value <= @tallies.get(key).slowest }
    }
  }

  claim if @has_history {
    every key: Text {
      @summaries.has(key)
        or every value in readings_of(@history, key) { value <= @tallies.get(key).slowest }
    }
  }

  claim every key: Text {
    @tallies.get(key) == Tally {}
      or (@tallies.get(key).count > 0 and @remainder.spans(@tallies.get(key).slowest))
  }

  claim if @has_history {
    every key: Text {
      @tallies.get(key).count == 0 or @remainder.values.has(@tallies.get(key).slowest)
    }
  }

  // What limits a key's uncounted readings came from a key that shares its tally.
  claim if @has_history {
    every key: Text {
      @tallies.get(key).count == 0 or @tally_has_had(key, @tallies.get(key).slowest)
    }
  }

  claim if @has_history {
    every key, summary in @summaries {
      if summary.missed_within is some(span) { @tally_has_had(key, span.high) }
    }
  }

  // The bar separates the two kinds of key.
  claim @tallies.are_up_to(@bar)
  claim every _, summary in @summaries { @bar <= summary.possible() }
  claim @swept <= @summaries.size
  claim every position in 0..@swept { @summaries.value_at(position).possible() > @bar }

  // No key is said to have missed more than one in `max_keys` of the readings.
  claim every _, summary in @summaries { summary.max_missed * @max_keys <= @count }

  // It takes a reading for each place to raise the bar by one, so it stays low.
  claim @bar >= 0
  claim @summaries.values().sum(summary => summary.histogram.count + summary.max_missed)
      + (@max_keys - @summaries.size) * @bar
    <= @count

pub data Reading { key: Text, value: Int }

// Each merge can double a count, and forged bytes can start from any, so this isn't out of reach.
pub data TooManyReadings {}

TooManyReadings is Shown {
  fn text(self) -> Text { "that would be more readings than an Int can count" }
}

// Makes a tracker with room for as many keys as fit in `budget_bytes`. It allocates part of that at
// once, and the rest as keys arrive.
pub fn Tracker.new(
  budget_bytes: Int,
  buckets: Buckets,
  max_key_bytes: Size = default_max_key_bytes,
) -> Tracker fails BudgetTooSmall {
  claim fails == (budget_bytes < budget_for(1, buckets, max_key_bytes))
  claim if succeeds {
    result.has_history
      and result.history.size == 0
      and result.max_key_bytes == max_key_bytes
      and identical(result.remainder.buckets, buckets)
  }

  // Its keys and their tallies fit in the budget, and no more keys would.
  claim if succeeds {
    result.max_keys >= 1
      and budget_for(result.max_keys, buckets, max_key_bytes) <= budget_bytes
      and every keys: Size {
        keys <= result.max_keys or budget_for(keys, buckets, max_key_bytes) > budget_bytes
      }
  }

  max_keys = budget.keys_for(budget_bytes, buckets, max_key_bytes)
  Tracker {
    max_keys,
    max_key_bytes,
    summaries: map_with_room(max_keys),
    remainder: Histogram.new(buckets),
    tallies: Tallies.new(max_keys * budget.tallies_per_key),
  }
}

// Returns the smallest budget that gives a tracker room for this many keys.
pub fn budget_for(
  keys: Size,
  buckets: Buckets,
  max_key_bytes: Size = default_max_key_bytes,
) -> Int {
  budget.bytes_for(keys, buckets, max_key_bytes)
}

// Returns a separate tracker in the same state, which takes as much memory again.
pub fn Tracker.duplicate(self) -> Tracker {
  claim result.history == @history and result.has_history == @has_history
  claim identical(result.remainder, @remainder)
  claim identical(result.summaries.entry_list(), @summaries.entry_list())
  claim result.max_keys == @max_keys and result.max_key_bytes == @max_key_bytes

  var summaries = map_with_room(@max_keys)
  for position in 0..@summaries.size {
    invariant identical(summaries.entry_list(), @summaries.entry_list()[..position])

    key = copy_with_room(@summaries.key_at(position), @max_key_bytes)
    summaries.put(key, @summaries.value_at(position))
  }

  Tracker {
    max_keys: @max_keys,
    max_key_bytes: @max_key_bytes,
    summaries,
    remainder: @remainder,
    count: @count,
    history: @history,
    has_history: @has_history,
    tallies: @tallies,
    bar: @bar,
    swept: @swept,
  }
}
