// What's known about one key: a histogram of its readings since it was promoted, and limits on the
// readings that came before.

import ./buckets { Buckets }
import ./envelope { BadBytes, Reader, Writer }
import ./histograms { Histogram }
import ./percentiles {
  Percentile, Range, bracket_has_percentile, count_up_to, is_percentile, is_rank, rank_of, reaches,
  read_range, write_range,
}

// The key may have had anything from 0 to `max_missed` readings before its histogram began. They
// were all within `missed_within`, which is none only if there were none. `missed` is those
// readings, and `in_order` is all of the key's, which only the proofs can see.
pub type Summary {
  pub readonly histogram: Histogram,
  pub readonly max_missed: Int,
  pub readonly missed_within: Range?,
  pub readonly missed: ProofOnly<List<Int>>,
  in_order: ProofOnly<List<Int>>,
}
  claim @missed.size <= @max_missed and all_within(@missed, @missed_within)
  claim is_permutation(@in_order, @missed + @histogram.values)

internal fn Summary.new(
  take histogram: Histogram,
  max_missed: Int,
  missed_within: Range?,
  missed: ProofOnly<List<Int>>,
) -> Summary {
  proved require missed.size <= max_missed and all_within(missed, missed_within)
  proved require histogram.values.size == 0

  Summary { histogram, max_missed, missed_within, missed, in_order: missed }
}

internal fn Summary.add(edit self, value: Int) {
  @histogram.add(value)
  @in_order = proof_only(@in_order + [value])
}

// Accounts for the readings of `other` here too.
internal fn Summary.absorb(edit self, other: Summary) {
  proved require identical(@histogram.buckets, other.histogram.buckets)

  @histogram.absorb(other.histogram)
  @max_missed += other.max_missed
  @missed_within = covering(@missed_within, other.missed_within)
  @missed = proof_only(@missed + other.missed)
  @in_order = proof_only(@in_order + other.in_order)
}

// Allows for up to `most` more missed readings, which were all `within` a range.
internal fn Summary.add_missed(edit self, most: Int, within: Range?, missed: ProofOnly<List<Int>>) {
  proved require missed.size <= most and all_within(missed, within)

  @max_missed += most
  @missed_within = covering(@missed_within, within)
  @missed = proof_only(@missed + missed)
  @in_order = proof_only(@in_order + missed)
}

// Returns the smallest range that covers both, or none if there's neither.
fn covering(first: Range?, second: Range?) -> Range? {
  one = first else return second
  other = second else return first
  Range { low: min(one.low, other.low), high: max(one.high, other.high) }
}

// The most readings that the key may have had in all.
pub fn Summary.max_readings(self) -> Int { @histogram.count + @max_missed }

// The same for claims, in which it can't overflow.
pub spec fn Summary.possible(self) -> Int { @histogram.count + @max_missed }

// Returns a range that has this percentile of all the key's readings, including the missed ones.
// It's none if the key certainly has no readings.
pub fn Summary.percentile(self, percentile: Percentile) -> Range? {
  claim every truth: Int {
    if is_percentile(@readings(), percentile, truth) {
      result is some(range) and range.low <= truth <= range.high
    }
  }

  claim if @max_missed == 0 { result == @histogram.percentile(percentile) }

  own = @histogram.percentile(percentile)
  if @max_missed == 0 { return own }
  within = @missed_within else return own
  counted = own else return within

  // A percentile of two groups of readings lies between that percentile of each.
  var low = min(counted.low, within.low), high = max(counted.high, within.high)

  // It's lowest if every missed reading came and was small, and highest if each was large.
  rank = rank_of(percentile, @max_readings())
  if rank > @max_missed { low = max(low, @histogram.at_rank(rank - @max_missed).low) }
  if rank <= @histogram.count { high = min(high, @histogram.at_rank(rank).high) }
  proof not_reached_below(self, percentile, rank, low - 1)
  proof reached_above(self, percentile, rank, high)
  proof bracket_has_percentile(@readings(), percentile, Range { low, high })
  Range { low, high }
}

internal fn Summary.write(self, edit writer: Writer) {
  @histogram.write(edit writer)
  writer.put_int(@max_missed)
  write_range(edit writer, @missed_within)
}

internal fn Summary.read(edit reader: Reader, buckets: Buckets) -> Summary fails BadBytes {
  claim if succeeds { identical(result.histogram.buckets, buckets) }

  histogram = Histogram.read(edit reader, buckets)
  max_missed = reader.int_within(0, Int.max_value() - histogram.count)
  missed_within = read_range(edit reader)
  Summary {
    histogram,
    max_missed,
    missed_within,
    missed: proof_only([]),
    in_order: histogram.values,
  }
}

// All of the key's readings, in the order that they came.
pub spec fn Summary.readings(self) -> [Int] {
  claim result.size == @missed.size + @histogram.values.size
  claim every value: Int {
    result.has(value) == (@missed.has(value) or @histogram.values.has(value))
  }

  @in_order
}

pub spec fn all_within(values: [Int], bounds: Range?) -> Bool {
  every value in values { bounds is some(range) and range.low <= value <= range.high }
}

// Missed readings can't pull the percentile down to `limit` if they were all above it and so is the
// percentile of the counted ones, or if too few were missed.
proof fn not_reached_below(summary: Summary, percentile: Percentile, rank: Int, limit: Int) {
  spec counted = summary.histogram.values

  require is_rank(percentile, counted.size + summary.max_missed, rank)
  require (not reaches(counted, percentile, limit)
      and counted.size > 0
      and every value in summary.missed { value > limit })
    or count_up_to(counted, limit) < rank - summary.max_missed

  claim not reaches(summary.readings(), percentile, limit)
}

// Missed readings can't push the percentile past `limit` if none was above it and nor is the
// percentile of the counted ones, or if too few were missed.
proof fn reached_above(summary: Summary, percentile: Percentile, rank: Int, limit: Int) {
  spec counted = summary.histogram.values

  require is_rank(percentile, counted.size + summary.max_missed, rank)
  require (reaches(counted, percentile, limit) and every value in summary.missed { value <= limit })
    or count_up_to(counted, limit) >= rank

  claim reaches(summary.readings(), percentile, limit)

  counts_split(summary, limit)
}

proof fn counts_split(summary: Summary, limit: Int) {
  claim count_up_to(summary.readings(), limit)
    == count_up_to(summary.missed, limit) + count_up_to(summary.histogram.values, limit)
}
