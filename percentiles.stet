// What a percentile is, and what a range around one says about a limit.

import ./envelope { BadBytes, Reader, Writer }

// A percentile from 0 to 100, such as 99 or 99.9. It's exact, since as a float 99.9% of 1,000
// readings would round up to all of them.
pub type Percentile = Decimal(4) where 0 <= it <= 100

// How many of a Percentile's units make 100%.
const whole = 1_000_000

// The values from `low` to `high`, including both.
pub data Range { low: Int, high: Int } where low <= high

Range is Shown {
  fn text(self) -> Text {
    if @low == @high { "{@low}" } else { "{@low} to {@high}" }
  }
}

internal fn write_range(edit writer: Writer, range: Range?) {
  present = range else return writer.put_int(0)
  writer.put_int(1)
  writer.put_int(present.low)
  writer.put_int(present.high)
}

internal fn read_range(edit reader: Reader) -> Range? fails BadBytes {
  if reader.int_within(0, 1) == 0 { return none }
  low = reader.int()
  Range { low, high: reader.int_within(low, Int.max_value()) }
}

pub type Verdict = certainly_over | possibly_over | not_over

// Says whether a value in this range is over `limit`. One that equals the limit isn't over it.
pub fn Range.verdict(self, limit: Int) -> Verdict {
  claim (result == :certainly_over) == every value in @low..=@high { value > limit }
  claim (result == :not_over) == every value in @low..=@high { value <= limit }

  if @low > limit { :certainly_over } else if @high > limit { :possibly_over } else { :not_over }
}

// Where a percentile is among `count` sorted readings, counting from 1.
pub fn rank_of(percentile: Percentile, count: Int) -> Int {
  require count >= 1
  claim 1 <= result <= count
  claim is_rank(percentile, count, result)

  rank = count.mul_div(percentile.units, whole, :ceiling) else never
  max(rank, 1)
}

// Whether `rank` readings are the fewest, and at least one, that make up this share of `count`.
pub spec fn is_rank(percentile: Percentile, count: Int, rank: Int) -> Bool {
  is_enough(percentile, count, rank) and not is_enough(percentile, count, rank - 1)
}

// Whether `part` readings are at least one, and at least this share of `count`.
pub spec fn is_enough(percentile: Percentile, count: Int, part: Int) -> Bool {
  part >= 1 and part * 1_000_000 >= percentile.units * count
}

// Whether `value` is the true percentile of `values`: enough of them are at or below it, and not
// enough are below it.
pub spec fn is_percentile(values: [Int], percentile: Percentile, value: Int) -> Bool {
  reaches(values, percentile, value) and not reaches(values, percentile, value - 1)
}

// Whether enough of `values` are at or below `limit` to make up this percentile.
pub spec fn reaches(values: [Int], percentile: Percentile, limit: Int) -> Bool {
  is_enough(percentile, values.size, count_up_to(values, limit))
}

pub spec fn count_up_to(values: [Int], limit: Int) -> Int { values.count(value => value <= limit) }

// Whether the percentile is reached at the range's top, and not before its bottom.
pub spec fn brackets(values: [Int], percentile: Percentile, range: Range) -> Bool {
  reaches(values, percentile, range.high) and not reaches(values, percentile, range.low - 1)
}

pub proof fn bracket_has_percentile(values: [Int], percentile: Percentile, range: Range) {
  require brackets(values, percentile, range)
  claim every truth: Int {
    if is_percentile(values, percentile, truth) { range.low <= truth <= range.high }
  }
}

// The definition agrees with the usual recipe, which is to sort the values and take the one at the
// rank. So every list but the empty one has a true percentile.
pub proof fn sorting_finds_percentile(values: [Int], percentile: Percentile, rank: Int) {
  require values.size >= 1, is_rank(percentile, values.size, rank)
  claim rank <= values.size and is_percentile(values, percentile, values.sorted()[rank - 1])
}
