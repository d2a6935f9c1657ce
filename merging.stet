// Makes one tracker answer for the readings of two.

part of busykeys

// Everything that keeps two trackers from being merged.
pub data Mismatch { differences: List<Difference> }

// Each pair has the number of the tracker that would take in the other, and then the other's.
pub type Difference = edges | max_keys(Size, Size) | max_key_bytes(Size, Size)

Mismatch is Shown {
  fn text(self) -> Text {
    parts = @differences.map(difference => "{difference}")
    "the trackers differ in {parts.join(", ")}"
  }
}

Difference is Shown {
  fn text(self) -> Text {
    match self {
      :edges => "their buckets' edges"
      :max_keys(ours, theirs) => "max_keys ({ours} and {theirs})"
      :max_key_bytes(ours, theirs) => "max_key_bytes ({ours} and {theirs})"
    }
  }
}

// Each merge can double a count, and forged bytes can start from any, so this isn't out of reach.
pub data TooManyReadings {}

TooManyReadings is Shown {
  fn text(self) -> Text {
    "the trackers together have more readings than an Int can count"
  }
}

// Takes in all of `other`'s readings, and leaves `other` as it was. While it runs, it takes up to
// one more budget. If it fails, nothing changes.
pub fn Tracker.merge(edit self, other: Tracker) fails Mismatch | TooManyReadings {
  differences = @differences_from(other)
  if not differences.is_empty() { fail Mismatch { differences } }
  if @count.checked_add(other.count) is none { fail TooManyReadings {} }

  // Combining reorders the keys, and their order settles ties when one is demoted. An empty tracker
  // shouldn't change even that.
  if other.count == 0 { return }
  self = if @count == 0 { other.duplicate() } else { combine(self, other) }
}

fn Tracker.differences_from(self, other: Tracker) -> List<Difference> {
  var differences = List<Difference>()
  if @remainder.buckets.edges.value != other.remainder.buckets.edges.value {
    differences.push(:edges)
  }

  if @max_keys != other.max_keys { differences.push(:max_keys(@max_keys, other.max_keys)) }
  if @max_key_bytes != other.max_key_bytes {
    differences.push(:max_key_bytes(@max_key_bytes, other.max_key_bytes))
  }

  differences
}

// Returns a new tracker with the readings of both. It decides which keys stay before it makes any
// histogram, so it never has more of them than there's room for.
fn combine(first: Tracker, second: Tracker) -> Tracker {
  ranked = rank_keys(first, second)
  staying = min(ranked.size, first.max_keys)

  var remainder = copy first.remainder, tallies = copy first.tallies
  remainder.absorb(second.remainder)
  tallies.absorb(second.tallies)
  for leaving in ranked[staying..] {
    first.demote_into(leaving, edit remainder, edit tallies)
    second.demote_into(leaving, edit remainder, edit tallies)
  }

  bar = tallies.highest_count()
  var summaries = Map<Text, Summary>()
  summaries.reserve(first.max_keys)
  for candidate in ranked[..staying] {
    summary = combined_summary(first, second, candidate.key, bar)
    summaries.put(copy_with_room(candidate.key, first.max_key_bytes), summary)
  }

  Tracker {
    max_keys: first.max_keys,
    max_key_bytes: first.max_key_bytes,
    summaries,
    remainder,
    count: first.count + second.count,
    history: proof_only(first.history + second.history),
    tallies,
    bar,
  }
}

// A key that has a histogram in either tracker, with its possible readings in both together.
data Candidate { key: Str, max_readings: Int }

// Returns each candidate once, with the most possible readings first, and ties in key order.
fn rank_keys(first: Tracker, second: Tracker) -> List<Candidate> {
  var ranked = List<Candidate>()
  ranked.reserve(first.summaries.size + second.summaries.size)
  for key, _ in first.summaries {
    ranked.push(Candidate { key, max_readings: first.max_readings(key) + second.max_readings(key) })
  }

  for key, _ in second.summaries {
    if first.summaries.has(key) { continue }
    ranked.push(Candidate { key, max_readings: first.max_readings(key) + second.max_readings(key) })
  }

  ranked.sort_by(candidate => (-candidate.max_readings, candidate.key))
  ranked
}

// The most readings that a key may have had here, with or without a histogram.
fn Tracker.max_readings(self, key: Str) -> Int {
  if @summaries.get(key) is some(summary) {
    summary.max_readings()
  } else {
    @tallies.get(key).count
  }
}

// Adds the candidate's histogram, if it has one here, to a merged remainder and its tallies.
fn Tracker.demote_into(self, leaving: Candidate, edit remainder: Histogram, edit tallies: Tallies) {
  summary = @summaries.get(leaving.key) else return
  counted = summary.histogram.extremes() else never
  tallies.raise(leaving.key, count: leaving.max_readings, slowest: counted.high)
  remainder.absorb(summary.histogram)
}

// Returns what the two know of a key, with at least `bar` possible readings.
fn combined_summary(first: Tracker, second: Tracker, key: Str, bar: Int) -> Summary {
  // A copy of one of `second`'s histograms would keep its edges alive, which no budget pays for.
  var summary = Summary.new(first.remainder.buckets, 0, none, proof_only([]))
  first.add_share(key, edit summary)
  second.add_share(key, edit summary)
  if summary.max_readings() < bar {
    summary.add_missed(bar - summary.max_readings(), none, proof_only([]))
  }

  summary
}

// Makes `summary` account for all of the key's readings in this tracker too.
fn Tracker.add_share(self, key: Str, edit summary: Summary) {
  if @summaries.get(key) is some(own) { return summary.absorb(own) }

  spec missed = readings_of(@history, key)
  summary.add_missed(@tallies.get(key).count, @span_in_remainder(key), proof_only(missed))
}
