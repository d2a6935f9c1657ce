// What follows from Tracker's claims: two rules for callers, and the steps that other proofs use.

part of busykeys

// With room for k keys, a key that has more than one in k of the readings has a histogram, and no
// key is said to have missed more than that share.
pub proof fn busy_keys_are_tracked(tracker: Tracker, key: Str) {
  claim if tracker.has_history
      and readings_of(tracker.history, key).size * tracker.max_keys > tracker.history.size {
    tracker.summaries.has(key)
  }

  claim if tracker.summaries.get(key) is some(summary) {
    summary.max_missed * tracker.max_keys <= tracker.count
  }

  bar_is_low(tracker)
}

// A slow reading only casts doubt on keys that share its key's tally. A row has this same range, so
// no key is listed as possibly over a limit unless one of those keys has had a reading over it.
pub proof fn doubt_stays_in_its_tally(tracker: Tracker, key: Str, percentile: Percentile) {
  claim if tracker.has_history and tracker.percentile(key, percentile) is some(range) {
    tracker.tally_has_had(key, range.high)
  }

  readings_are_in_history(tracker.history, key)
}

proof fn readings_are_in_history(history: [Reading], key: Str) {
  claim every value in readings_of(history, key) {
    any reading in history { reading.key == key and reading.value == value }
  }
}

proof fn bar_is_low(tracker: Tracker) {
  claim tracker.bar * tracker.max_keys <= tracker.count

  prove tracker.summaries.values().sum(summary => summary.histogram.count + summary.max_missed)
    >= tracker.summaries.size * tracker.bar
}

proof fn summary_is_part_of_count(tracker: Tracker, position: Size) {
  require position < tracker.summaries.size
  claim tracker.summaries.value_at(position).possible() <= tracker.count
}
