// Why a merged tracker keeps all of Tracker's claims. First comes what each step of a merge gives,
// and then why that's enough.

part of busykeys

// What one tracker knows of a key, with or without a histogram.
spec fn Tracker.counted_values(self, key: Str) -> [Int] {
  if @summaries.get(key) is some(summary) { summary.histogram.values } else { [] }
}

spec fn Tracker.counted(self, key: Str) -> Int {
  if @summaries.get(key) is some(summary) { summary.histogram.count } else { 0 }
}

spec fn Tracker.counted_in(self, key: Str, bucket: Int) -> Int {
  if @summaries.get(key) is some(summary) { summary.histogram.count_in(bucket) } else { 0 }
}

spec fn Tracker.max_missed(self, key: Str) -> Int {
  if @summaries.get(key) is some(summary) { summary.max_missed } else { @tallies.get(key).count }
}

spec fn Tracker.missed(self, key: Str) -> [Int] {
  if @summaries.get(key) is some(summary) { summary.missed } else { @known_readings(key) }
}

spec fn Tracker.above_bar(self, key: Str) -> Int {
  if @summaries.get(key) is some(summary) {
    summary.histogram.count + summary.max_missed - @bar
  } else {
    0
  }
}

spec fn is_among(key: Str, candidates: [Candidate]) -> Bool {
  any candidate in candidates { candidate.key == key }
}

spec fn are_distinct(candidates: [Candidate]) -> Bool {
  every j in 0..candidates.size {
    every i in 0..j { candidates[i].key != candidates[j].key }
  }
}

spec fn is_candidate(first: Tracker, second: Tracker, candidate: Candidate) -> Bool {
  key = candidate.key
  (first.summaries.has(key) or second.summaries.has(key))
    and candidate.max_readings
      == first.counted(key) + first.max_missed(key) + second.counted(key) + second.max_missed(key)
}

spec fn are_candidates(first: Tracker, second: Tracker, candidates: [Candidate]) -> Bool {
  are_distinct(candidates)
    and every candidate in candidates { is_candidate(first, second, candidate) }
}

spec fn is_ranking(first: Tracker, second: Tracker, ranked: [Candidate]) -> Bool {
  are_candidates(first, second, ranked)
    and (every key, _ in first.summaries { is_among(key, ranked) })
    and (every key, _ in second.summaries { is_among(key, ranked) })
    and every j in 0..ranked.size {
      every i in 0..j { ranked[i].max_readings >= ranked[j].max_readings }
    }
}

// Whether these readings of a key are in the remainder, and none is above its tally's slowest.
spec fn Rest.has(self, key: Str, values: [Int]) -> Bool {
  every value in values {
    @remainder.values.has(value) and value <= @tallies.get(key).slowest
  }
}

spec fn is_demotion(before: Rest, after: Rest, candidate: Candidate, side: Tracker) -> Bool {
  summary = side.summaries.get(candidate.key) else return identical(after, before)
  identical(after.remainder.buckets, before.remainder.buckets)
    and after.remainder.values == before.remainder.values + summary.histogram.values
    and after.tallies.size() == before.tallies.size()
    and after.has(candidate.key, summary.histogram.values)
    and (every tally in after.tallies.items {
      tally.count == candidate.max_readings
        or any earlier in before.tallies.items { earlier.count == tally.count }
    })
    and every key: Text {
      (was, now) = (before.tallies.get(key), after.tallies.get(key))
      if side.tallies.are_shared(key, candidate.key) {
        now.count == max(was.count, candidate.max_readings)
          and now.slowest >= was.slowest
          and ((now.slowest == was.slowest and was != Tally {})
            or summary.histogram.values.has(now.slowest))
      } else {
        now == was
      }
    }
}

spec fn is_rest(first: Tracker, second: Tracker, gone: [Candidate], rest: Rest) -> Bool {
  rest_counts(first, second, gone, rest)
    and rest_covers(first, second, gone, rest)
    and rest_is_low(first, second, gone, rest)
    and rest_is_real(first, second, rest)
}

// It has counted both remainders, and the histograms of the keys that have gone.
spec fn rest_counts(first: Tracker, second: Tracker, gone: [Candidate], rest: Rest) -> Bool {
  identical(rest.remainder.buckets, first.remainder.buckets)
    and rest.tallies.size() == first.tallies.size()
    and rest.remainder.count
      == first.remainder.count
        + second.remainder.count
        + gone.sum(one => first.counted(one.key) + second.counted(one.key))
    and every bucket in 0..first.remainder.counts.size {
      rest.remainder.count_in(bucket)
        == first.remainder.count_in(bucket)
          + second.remainder.count_in(bucket)
          + gone.sum(one => first.counted_in(one.key, bucket) + second.counted_in(one.key, bucket))
    }
}

// Its tallies allow for all of those.
spec fn rest_covers(first: Tracker, second: Tracker, gone: [Candidate], rest: Rest) -> Bool {
  rest.remainder.has_all(first.remainder.values)
    and rest.remainder.has_all(second.remainder.values)
    and (every key: Text {
      rest.tallies.get(key).count >= first.tallies.get(key).count + second.tallies.get(key).count
        and rest.tallies.get(key).slowest >= first.tallies.get(key).slowest
        and rest.tallies.get(key).slowest >= second.tallies.get(key).slowest
    })
    and every one in gone {
      rest.tallies.get(one.key).count >= one.max_readings
        and rest.has(one.key, first.counted_values(one.key))
        and rest.has(one.key, second.counted_values(one.key))
    }
}

// No count is higher than it has to be.
spec fn rest_is_low(first: Tracker, second: Tracker, gone: [Candidate], rest: Rest) -> Bool {
  every tally in rest.tallies.items {
    tally.count <= first.bar + second.bar or any one in gone { tally.count == one.max_readings }
  }
}

// Each slowest is a real reading of a key that shares that tally.
spec fn rest_is_real(first: Tracker, second: Tracker, rest: Rest) -> Bool {
  (every key: Text {
    rest.tallies.get(key) == Tally {}
      or (rest.tallies.get(key).count > 0 and rest.remainder.spans(rest.tallies.get(key).slowest))
  })
    and (not (first.has_history and second.has_history) or every key: Text {
      tally = rest.tallies.get(key)
      tally.count == 0
        or (rest.remainder.values.has(tally.slowest)
          and either_has_had(first, second, key, tally.slowest))
    })
}

spec fn either_has_had(first: Tracker, second: Tracker, key: Str, at_least: Int) -> Bool {
  first.tally_has_had(key, at_least) or second.tally_has_had(key, at_least)
}

spec fn is_combined(first: Tracker, second: Tracker, key: Str, bar: Int, summary: Summary) -> Bool {
  counted = first.counted(key) + second.counted(key)
  identical(summary.histogram.buckets, first.remainder.buckets)
    and summary.histogram.count == counted
    and (every bucket in 0..first.remainder.counts.size {
      summary.histogram.count_in(bucket)
        == first.counted_in(key, bucket) + second.counted_in(key, bucket)
    })
    and summary.max_missed == max(first.max_missed(key) + second.max_missed(key), bar - counted)
    and summary.missed == first.missed(key) + second.missed(key)
    and (not (first.has_history and second.has_history)
      or (summary.readings() == readings_of(first.history, key) + readings_of(second.history, key)
        and (summary.missed_within is not some(span)
          or either_has_had(first, second, key, span.high))))
}

spec fn are_summaries(
  first: Tracker,
  second: Tracker,
  staying: [Candidate],
  bar: Int,
  summaries: Map<Text, Summary>,
) -> Bool {
  summaries.size == staying.size and every at, one in staying {
    summaries.entry_list()[at].key == one.key
      and is_combined(first, second, one.key, bar, summaries.entry_list()[at].value)
  }
}

proof fn rest_after_demoting(
  first: Tracker,
  second: Tracker,
  gone: [Candidate],
  candidate: Candidate,
  before: Rest,
  between: Rest,
  after: Rest,
) {
  require are_alike(first, second) and is_candidate(first, second, candidate)
  require is_rest(first, second, gone, before)
  require is_demotion(before, between, candidate, first)
  require is_demotion(between, after, candidate, second)
  claim rest_counts(first, second, gone + [candidate], after)
  claim rest_covers(first, second, gone + [candidate], after)
  claim rest_is_low(first, second, gone + [candidate], after)
  claim rest_is_real(first, second, after)

  readings_are_in_history(first.history, candidate.key)
  readings_are_in_history(second.history, candidate.key)
}

// Every reading is counted once, in total and in each bucket.
proof fn counts_are_kept(
  first: Tracker,
  second: Tracker,
  ranked: [Candidate],
  cut: Int,
  rest: Rest,
  summaries: Map<Text, Summary>,
  bar: Int,
) {
  require are_alike(first, second) and is_ranking(first, second, ranked) and 0 <= cut <= ranked.size
  require rest_counts(first, second, ranked[cut..], rest)
  require are_summaries(first, second, ranked[..cut], bar, summaries)
  claim first.count + second.count
      == rest.remainder.count + summaries.values().sum(summary => summary.histogram.count) by {
    sum_of_both(first, second, ranked, cut, summaries, summary => summary.histogram.count)
  }

  claim every bucket in 0..rest.remainder.counts.size {
    in_bucket(rest.remainder, summaries, bucket)
      == in_bucket(first.remainder, first.summaries, bucket)
        + in_bucket(second.remainder, second.summaries, bucket)
  } by {
    sum_of_both(
      first,
      second,
      ranked,
      cut,
      summaries,
      summary => summary.histogram.count_in(bucket),
    )
  }
}

spec fn in_bucket(remainder: Histogram, summaries: Map<Text, Summary>, bucket: Int) -> Int {
  remainder.count_in(bucket) + summaries.values().sum(summary => summary.histogram.count_in(bucket))
}

spec fn weight_of(summaries: Map<Text, Summary>, key: Str, weight: fn(Summary) -> Int) -> Int {
  if summaries.get(key) is some(summary) { weight(summary) } else { 0 }
}

// Whatever the two sides' summaries add up to is in the merged ones, or in the keys that have gone.
proof fn sum_of_both(
  first: Tracker,
  second: Tracker,
  ranked: [Candidate],
  cut: Int,
  merged: Map<Text, Summary>,
  weight: fn(Summary) -> Int,
) {
  require is_ranking(first, second, ranked) and 0 <= cut <= ranked.size and merged.size == cut
  require every at in 0..cut {
    weight(merged.values()[at])
      == weight_of(first.summaries, ranked[at].key, weight)
        + weight_of(second.summaries, ranked[at].key, weight)
  }

  claim first.summaries.values().sum(weight) + second.summaries.values().sum(weight)
    == merged.values().sum(weight) + ranked[cut..].sum(
      one => weight_of(first.summaries, one.key, weight)
        + weight_of(second.summaries, one.key, weight)
    )

  sum_by_key(first.summaries, ranked, weight)
  sum_by_key(second.summaries, ranked, weight)
  prove ranked.sum(one => weight_of(first.summaries, one.key, weight))
    == first.summaries.values().sum(weight)
  prove ranked.sum(one => weight_of(second.summaries, one.key, weight))
    == second.summaries.values().sum(weight)
  prove merged.values().sum(weight) == ranked[..cut].sum(
    one => weight_of(first.summaries, one.key, weight)
      + weight_of(second.summaries, one.key, weight)
  )
}

// Looking up each key once adds up the same as going through the map.
proof fn sum_by_key(summaries: Map<Text, Summary>, keys: [Candidate], weight: fn(Summary) -> Int) {
  require are_distinct(keys)
  claim keys.sum(one => weight_of(summaries, one.key, weight))
    == summaries.entry_list()
      .sum(entry => if is_among(entry.key, keys) { weight(entry.value) } else { 0 })

  last = keys.last() else return
  earlier = keys[..keys.size - 1]
  sum_by_key(summaries, earlier, weight)
  if summaries.position(last.key) is some(at) {
    sum_differs_at(
      summaries.entry_list(),
      at,
      entry => if is_among(entry.key, keys) { weight(entry.value) } else { 0 },
      entry => if is_among(entry.key, earlier) { weight(entry.value) } else { 0 },
    )
  }
}

// No row has more possible readings than the two bars, and what it was above each of them.
proof fn bar_stays_low(
  first: Tracker,
  second: Tracker,
  ranked: [Candidate],
  cut: Int,
  rest: Rest,
  summaries: Map<Text, Summary>,
  bar: Int,
) {
  require are_alike(first, second) and is_ranking(first, second, ranked)
  require cut == min(ranked.size, first.max_keys)
  require rest_is_low(first, second, ranked[cut..], rest)
  require are_summaries(first, second, ranked[..cut], bar, summaries)
  require bar == 0 or any tally in rest.tallies.items { tally.count == bar }
  claim summaries.values().sum(summary => summary.histogram.count + summary.max_missed)
      + (first.max_keys - summaries.size) * bar
    <= first.count + second.count
  claim every _, summary in summaries {
    summary.max_missed * first.max_keys <= first.count + second.count
  }

  bars = first.bar + second.bar
  staying = ranked[..cut]
  prove bar <= bars or (cut == first.max_keys and every one in staying { bar <= one.max_readings })
  prove every one in staying {
    max(one.max_readings, bar) <= bars + first.above_bar(one.key) + second.above_bar(one.key)
  }

  prove summaries.values().sum(summary => summary.histogram.count + summary.max_missed)
    == staying.sum(one => max(one.max_readings, bar))
  prove staying.sum(one => max(one.max_readings, bar))
    <= cut * bars
      + staying.sum(one => first.above_bar(one.key))
      + staying.sum(one => second.above_bar(one.key))
  little_is_above_bar(first, staying)
  little_is_above_bar(second, staying)
  prove (first.max_keys - cut) * bar <= (first.max_keys - cut) * bars
  prove every one in staying {
    (first.max_missed(one.key) + second.max_missed(one.key)) * first.max_keys
      <= first.count + second.count
  } by {
    missed_is_low(first, one.key)
    missed_is_low(second, one.key)
  }

  prove summaries.values().sum(summary => summary.histogram.count + summary.max_missed) >= cut * bar
  prove bar * first.max_keys <= first.count + second.count
}

proof fn missed_is_low(tracker: Tracker, key: Str) {
  claim tracker.max_missed(key) * tracker.max_keys <= tracker.count

  bar_is_low(tracker)
}

proof fn little_is_above_bar(tracker: Tracker, keys: [Candidate]) {
  require are_distinct(keys)
  claim keys.sum(one => tracker.above_bar(one.key)) + tracker.max_keys * tracker.bar
    <= tracker.count

  sum_by_key(
    tracker.summaries,
    keys,
    summary => summary.histogram.count + summary.max_missed - tracker.bar,
  )
  prove keys.sum(one => tracker.above_bar(one.key)) <= tracker.summaries.values()
    .sum(summary => summary.histogram.count + summary.max_missed - tracker.bar)
  prove tracker.summaries.values()
      .sum(summary => summary.histogram.count + summary.max_missed - tracker.bar)
    == tracker.summaries.values().sum(summary => summary.histogram.count + summary.max_missed)
      - tracker.summaries.size * tracker.bar
}

// Each key's readings are in its summary, or else in the remainder and within its tally.
proof fn readings_are_kept(
  first: Tracker,
  second: Tracker,
  ranked: [Candidate],
  cut: Int,
  rest: Rest,
  summaries: Map<Text, Summary>,
  bar: Int,
) {
  spec history = first.history + second.history
  spec has_history = first.has_history and second.has_history

  require are_alike(first, second) and is_ranking(first, second, ranked) and 0 <= cut <= ranked.size
  require rest_covers(first, second, ranked[cut..], rest)
  require are_summaries(first, second, ranked[..cut], bar, summaries)

  claim every key: Text {
    readings_of(history, key) == readings_of(first.history, key) + readings_of(second.history, key)
  } by {
    readings_join(first.history, second.history, key)
  }

  claim every key, summary in summaries {
    is_combined(first, second, key, bar, summary)
      and (first.summaries.has(key) or second.summaries.has(key))
  }

  claim if has_history {
    every key, summary in summaries { rest.has(key, summary.missed) }
  }

  claim every key: Text {
    if has_history and not summaries.has(key) {
      readings_of(history, key).size <= rest.tallies.get(key).count
        and rest.has(key, readings_of(history, key))
    }
  } by {
    missed_are_kept(first, rest, key)
    missed_are_kept(second, rest, key)
    prove is_among(key, ranked[cut..])
      or (not first.summaries.has(key) and not second.summaries.has(key))
    prove rest.has(key, first.counted_values(key)) and rest.has(key, second.counted_values(key))
    prove first.counted(key) + first.max_missed(key) + second.counted(key) + second.max_missed(key)
      <= rest.tallies.get(key).count
    readings_are_counted_or_missed(first, key)
    readings_are_counted_or_missed(second, key)
  }
}

proof fn missed_are_kept(side: Tracker, rest: Rest, key: Str) {
  require side.has_history and rest.remainder.has_all(side.remainder.values)
  require rest.tallies.get(key).slowest >= side.tallies.get(key).slowest
  claim rest.has(key, side.missed(key))
}

proof fn readings_are_counted_or_missed(side: Tracker, key: Str) {
  require side.has_history
  claim readings_of(side.history, key).size <= side.counted(key) + side.max_missed(key)
  claim every value in readings_of(side.history, key) {
    side.counted_values(key).has(value) or side.missed(key).has(value)
  }
}

proof fn readings_join(first: [Reading], second: [Reading], key: Str) {
  claim readings_of(first + second, key) == readings_of(first, key) + readings_of(second, key)
}
