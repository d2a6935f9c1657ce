// Makes one tracker answer for the readings of two.

part of busykeys

// Everything that keeps two trackers from being merged.
pub data Mismatch { differences: List<Difference> }

// Each pair has the number of the tracker that would take in the other, and then the other's.
pub type Difference = edges | max_keys(Size, Size) | max_key_bytes(Size, Size)

Mismatch is Shown {
  fn text(self) -> Text {
    parts = @differences.map(difference => "{difference}")
    "the trackers differ in {parts.join(", ")}"
  }
}

Difference is Shown {
  fn text(self) -> Text {
    match self {
      :edges => "their buckets' edges"
      :max_keys(ours, theirs) => "max_keys ({ours} and {theirs})"
      :max_key_bytes(ours, theirs) => "max_key_bytes ({ours} and {theirs})"
    }
  }
}

// Takes in all of `other`'s readings, and leaves `other` as it was. While it runs, it takes up to
// one more budget. If it fails, nothing changes.
pub fn Tracker.merge(edit self, other: Tracker) fails Mismatch | TooManyReadings {
  claim terminates
  claim succeeds == (are_alike(old self, other) and old @count + other.count <= Int.max_value())
  claim if fails { identical(self, old self) } else { @count == old @count + other.count }
  claim if succeeds and old @has_history and other.has_history {
    @has_history and @history == old @history + other.history
  }

  differences = @differences_from(other)
  if not differences.is_empty() { fail Mismatch { differences } }
  if @count.checked_add(other.count) is none { fail TooManyReadings {} }

  // Combining reorders the keys, and their order settles ties when one is demoted. An empty tracker
  // shouldn't change even that.
  if other.count == 0 { return }
  self = if @count == 0 { other.duplicate() } else { combine(self, other) }
}

fn Tracker.differences_from(self, other: Tracker) -> List<Difference> {
  claim result.is_empty() == are_alike(self, other)

  var differences = List<Difference>()
  if @remainder.buckets.edges.value != other.remainder.buckets.edges.value {
    differences.push(:edges)
  }

  if @max_keys != other.max_keys { differences.push(:max_keys(@max_keys, other.max_keys)) }
  if @max_key_bytes != other.max_key_bytes {
    differences.push(:max_key_bytes(@max_key_bytes, other.max_key_bytes))
  }

  differences
}

pub spec fn are_alike(first: Tracker, second: Tracker) -> Bool {
  identical(first.remainder.buckets, second.remainder.buckets)
    and first.max_keys == second.max_keys
    and first.max_key_bytes == second.max_key_bytes
}

// Returns a new tracker with the readings of both. It decides which keys stay before it makes any
// histogram, so it never has more of them than there's room for.
fn combine(first: Tracker, second: Tracker) -> Tracker {
  proved require are_alike(first, second)
  claim are_alike(first, result) and result.count == first.count + second.count
  claim result.history == first.history + second.history
  claim result.has_history == (first.has_history and second.has_history)

  ranked = rank_keys(first, second)
  cut = min(ranked.size, first.max_keys)
  rest = Rest.of(first, second, leaving: ranked[cut..])
  bar = rest.tallies.highest_count()
  summaries = summaries_of(first, second, staying: ranked[..cut], bar)

  proof counts_are_kept(first, second, ranked, cut, rest, summaries, bar)
  proof bar_stays_low(first, second, ranked, cut, rest, summaries, bar)
  proof readings_are_kept(first, second, ranked, cut, rest, summaries, bar)
  Tracker {
    max_keys: first.max_keys,
    max_key_bytes: first.max_key_bytes,
    summaries,
    remainder: take rest.remainder,
    count: first.count + second.count,
    history: proof_only(first.history + second.history),
    has_history: proof_only(first.has_history and second.has_history),
    tallies: take rest.tallies,
    bar,
  }
}

// A key that has a histogram in either tracker, with its possible readings in both together.
data Candidate { key: Str, max_readings: Int }

// Returns each candidate once, with the most possible readings first, and ties in key order.
fn rank_keys(first: Tracker, second: Tracker) -> List<Candidate> {
  claim is_ranking(first, second, result)

  var ranked = List<Candidate>()
  ranked.reserve(first.summaries.size + second.summaries.size)
  for key, _ in first.summaries {
    invariant are_candidates(first, second, ranked)
    invariant every candidate in ranked {
      first.summaries.has(candidate.key) and not _rest.has(candidate.key)
    }

    invariant every done, _ in first.summaries { _rest.has(done) or is_among(done, ranked) }

    ranked.push(Candidate { key, max_readings: first.max_readings(key) + second.max_readings(key) })
  }

  for key, _ in second.summaries {
    invariant are_candidates(first, second, ranked)
    invariant every candidate in ranked {
      first.summaries.has(candidate.key) or not _rest.has(candidate.key)
    }

    invariant every done, _ in first.summaries { is_among(done, ranked) }
    invariant every done, _ in second.summaries { _rest.has(done) or is_among(done, ranked) }

    if first.summaries.has(key) { continue }
    ranked.push(Candidate { key, max_readings: first.max_readings(key) + second.max_readings(key) })
  }

  ranked.sort_by(candidate => (-candidate.max_readings, candidate.key))
  ranked
}

// The most readings that a key may have had here, with or without a histogram.
fn Tracker.max_readings(self, key: Str) -> Int {
  claim result == @counted(key) + @max_missed(key)

  if @summaries.get(key) is some(summary) {
    summary.max_readings()
  } else {
    @tallies.get(key).count
  }
}

// What a merged tracker has for its keys without a histogram.
type Rest { remainder: Histogram, tallies: Tallies }

// Adds up the remainders and the tallies, and demotes the candidates that are leaving.
fn Rest.of(first: Tracker, second: Tracker, leaving: [Candidate]) -> Rest {
  proved require are_alike(first, second) and are_candidates(first, second, leaving)
  claim is_rest(first, second, leaving, result)

  var rest = Rest { remainder: copy first.remainder, tallies: copy first.tallies }
  rest.remainder.absorb(second.remainder)
  rest.tallies.absorb(second.tallies)
  for at, candidate in leaving {
    invariant is_rest(first, second, leaving[..at], rest)

    spec before = rest
    rest.demote(candidate, first)
    spec between = rest
    rest.demote(candidate, second)
    proof rest_after_demoting(first, second, leaving[..at], candidate, before, between, rest)
  }

  rest
}

// Takes the candidate's histogram from one side, if it has one there.
fn Rest.demote(edit self, candidate: Candidate, side: Tracker) {
  proved require identical(@remainder.buckets, side.remainder.buckets)
  proved require @tallies.size() == side.tallies.size()
  claim is_demotion(old self, self, candidate, side)

  summary = side.summaries.get(candidate.key) else return
  counted = summary.histogram.extremes() else never
  @tallies.raise(candidate.key, count: candidate.max_readings, slowest: counted.high)
  @remainder.absorb(summary.histogram)
}

fn summaries_of(
  first: Tracker,
  second: Tracker,
  staying: [Candidate],
  bar: Int,
) -> Map<Text, Summary> {
  proved require are_alike(first, second) and are_candidates(first, second, staying)
  claim are_summaries(first, second, staying, bar, result)

  var summaries = map_with_room(first.max_keys)
  for at, candidate in staying {
    invariant are_summaries(first, second, staying[..at], bar, summaries)

    summary = combined_summary(first, second, candidate.key, bar)
    summaries.put(copy_with_room(candidate.key, first.max_key_bytes), summary)
  }

  summaries
}

// Returns what the two know of a key, with at least `bar` possible readings.
fn combined_summary(first: Tracker, second: Tracker, key: Str, bar: Int) -> Summary {
  proved require are_alike(first, second)
  claim is_combined(first, second, key, bar, result)

  // A copy of one of `second`'s histograms would keep its edges alive, which no budget pays for.
  var summary = Summary.new(Histogram.new(first.remainder.buckets), 0, none, proof_only([]))
  first.add_share(key, edit summary)
  second.add_share(key, edit summary)
  if summary.max_readings() < bar {
    summary.add_missed(bar - summary.max_readings(), none, proof_only([]))
  }

  summary
}

// Makes `summary` account for all of the key's readings in this tracker too.
fn Tracker.add_share(self, key: Str, edit summary: Summary) {
  proved require identical(summary.histogram.buckets, @remainder.buckets)
  claim identical(summary.histogram.buckets, @remainder.buckets)
  claim summary.histogram.values == old summary.histogram.values + @counted_values(key)
  claim summary.max_missed == old summary.max_missed + @max_missed(key)
  claim summary.missed == old summary.missed + @missed(key)
  claim if @has_history {
    summary.readings() == (old summary).readings() + readings_of(@history, key)
  }

  claim if @has_history and summary.missed_within is some(span) {
    @tally_has_had(key, span.high)
      or (old summary.missed_within is some(earlier) and earlier.high == span.high)
  }

  if @summaries.get(key) is some(own) { return summary.absorb(own) }

  spec missed = @known_readings(key)
  summary.add_missed(@tallies.get(key).count, @span_in_remainder(key), proof_only(missed))
}
