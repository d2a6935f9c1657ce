// A histogram of a fixed size, which can say between which values any rank lies.

import ./buckets { Buckets, counts_add_up }
import ./envelope { BadBytes, Reader, Writer }
import ./percentiles { Percentile, Range, brackets, count_up_to, rank_of, read_range, write_range }

// `counts` has a number for each bucket. `values` is every value that was counted, which only the
// proofs can see, so it takes no memory.
pub type Histogram {
  pub readonly buckets: Buckets,
  pub readonly counts: List<Int>,
  pub readonly count: Int = 0,
  pub readonly values: ProofOnly<List<Int>> = proof_only([]),
  lowest: Int = Int.max_value(),
  highest: Int = Int.min_value(),
}
  claim @counts.size == @buckets.edges.size + 1
  claim @count == @values.size
  claim every bucket in 0..@counts.size { @counts[bucket] == @buckets.count_in(bucket, @values) }
  claim every value in @values { @lowest <= value <= @highest }
  claim if @count == 0 {
    @lowest == Int.max_value() and @highest == Int.min_value()
  } else {
    @values.has(@lowest) and @values.has(@highest)
  }

internal fn Histogram.new(buckets: Buckets) -> Histogram {
  claim result.values.size == 0 and identical(result.buckets, buckets)

  Histogram { buckets, counts: List.filled(buckets.count(), 0) }
}

internal fn Histogram.add(edit self, value: Int) {
  claim @values == old @values + [value] and identical(@buckets, old @buckets)

  @counts[@buckets.find(value)] += 1
  @count += 1
  @lowest = min(@lowest, value)
  @highest = max(@highest, value)
  @values = proof_only(@values + [value])
}

// Counts all of `other`'s values here too.
internal fn Histogram.absorb(edit self, other: Histogram) {
  proved require identical(@buckets, other.buckets)
  claim @values == old @values + other.values and identical(@buckets, old @buckets)

  for bucket, count in other.counts { @counts[bucket] += count }
  @count += other.count
  @lowest = min(@lowest, other.lowest)
  @highest = max(@highest, other.highest)
  @values = proof_only(@values + other.values)
}

// Returns the smallest and the largest value, or none if there are no values.
pub fn Histogram.extremes(self) -> Range? {
  claim (result is none) == (@count == 0)
  claim if result is some(range) {
    @values.has(range.low)
      and @values.has(range.high)
      and every value in @values { range.low <= value <= range.high }
  }

  if @count == 0 { none } else { Range { low: @lowest, high: @highest } }
}

// Returns a range that has this percentile of the values, or none if there are no values.
pub fn Histogram.percentile(self, percentile: Percentile) -> Range? {
  claim (result is none) == (@count == 0)
  claim if result is some(range) { brackets(@values, percentile, range) }
  claim if result is some(range) { @buckets.find(range.low) == @buckets.find(range.high) }

  if @count == 0 { none } else { @at_rank(rank_of(percentile, @count)) }
}

// Returns a range that has the value at this rank, counting from 1 for the smallest.
internal fn Histogram.at_rank(self, rank: Int) -> Range {
  require 1 <= rank <= @count
  claim count_up_to(@values, result.low - 1) < rank <= count_up_to(@values, result.high)

  // The range is no wider than one bucket, and doesn't go past the largest value.
  claim @buckets.find(result.low) == @buckets.find(result.high)
  claim result.high <= @highest

  if rank == 1 { return Range { low: @lowest, high: @lowest } }
  if rank == @count { return Range { low: @highest, high: @highest } }

  var bucket = 0, below = 0
  while below + @counts[bucket] < rank {
    invariant below < rank and below == @buckets.count_before(bucket, @values)
    decreases @counts.size - bucket

    // The values before the next bucket are those before this one, and those in it.
    proof counts_add_up(@buckets, bucket, @values)
    below += @counts[bucket]
    bucket += 1
  }

  low = if bucket == 0 { @lowest } else { max(@buckets.edges[bucket - 1] + 1, @lowest) }
  high = if @buckets.edges.get(bucket) is some(edge) { min(edge, @highest) } else { @highest }
  Range { low, high }
}

// Writes the extremes, and the counts of the buckets from the lowest's to the highest's.
internal fn Histogram.write(self, edit writer: Writer) {
  write_range(edit writer, @extremes())
  span = @extremes() else return
  for bucket in @buckets.find(span.low)..=@buckets.find(span.high) {
    writer.put_int(@counts[bucket])
  }
}

// The values weren't saved, so this counts stand-ins: the lowest, and then the largest that each
// bucket could have had. Whatever the bytes say, the result is the histogram of some real values.
internal fn Histogram.read(edit reader: Reader, buckets: Buckets) -> Histogram fails BadBytes {
  claim if succeeds { identical(result.buckets, buckets) }

  var histogram = Histogram.new(buckets)
  span = read_range(edit reader) else return histogram
  (first, last) = (buckets.find(span.low), buckets.find(span.high))
  histogram.add(span.low)
  for bucket in first..=last {
    already = Int(bucket == first)
    times = reader.int_within(already, Int.max_value() - histogram.count + already) - already
    if times == 0 { continue }
    histogram.add_times(times, if bucket == last { span.high } else { buckets.edges[bucket] })
  }

  if histogram.extremes() != span { fail :damaged }
  histogram
}

fn Histogram.add_times(edit self, times: Int, value: Int) {
  proved require times >= 1

  @counts[@buckets.find(value)] += times
  @count += times
  @lowest = min(@lowest, value)
  @highest = max(@highest, value)
  @values = proof_only(@values + repeated(value, times))
}

spec fn repeated(value: Int, times: Int) -> [Int] {
  claim result.size == max(times, 0) and every other in result { other == value }

  if times <= 0 { [] } else { repeated(value, times - 1) + [value] }
}

pub spec fn Histogram.has_all(self, values: [Int]) -> Bool {
  every value in values { @values.has(value) }
}

// Whether `value` is from the smallest to the largest of the values.
pub spec fn Histogram.spans(self, value: Int) -> Bool {
  @count > 0 and @lowest <= value <= @highest
}

pub spec fn Histogram.count_in(self, bucket: Int) -> Int { @counts.get(bucket) else 0 }
