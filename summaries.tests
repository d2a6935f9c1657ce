import ./envelope
import ./model { true_percentile }

// Each value from 0 to 100 has its own bucket, so only missed readings widen a range.
fn summary_of(values: [Int], max_missed: Int, within: Range?) -> Summary {
  histogram = Histogram.new(Buckets.growing(0, 100, percent: 0))
  var summary = Summary.new(histogram, max_missed, within, proof_only([]))
  for value in values { summary.add(value) }
  summary
}

test "missed readings widen the range by as many ranks as they could shift it" {
  values = List.filled_by(100, at => at + 1)
  within = Range { low: 0, high: 900 }
  expect summary_of(values, 0, within).percentile(50) == Range { low: 50, high: 50 }
  expect summary_of(values, 10, within).percentile(50) == Range { low: 45, high: 55 }
  expect summary_of(values, 10, within).percentile(99) == Range { low: 99, high: 900 }
  expect summary_of(values, 10, within).percentile(1) == Range { low: 0, high: 2 }
}

test "with nothing counted, the range is that of the missed readings" {
  within = Range { low: 3, high: 9 }
  expect summary_of([], 2, within).percentile(50) == within
  expect summary_of([], 0, within).percentile(50) is none
}

test "absorbing adds the counted and the missed readings, within a range that covers both" {
  var summary = summary_of([1, 2], 3, Range { low: 10, high: 20 })
  summary.absorb(summary_of([5], 4, Range { low: 30, high: 40 }))
  expect summary.histogram.count == 3 and summary.max_missed == 7
  expect summary.missed_within == Range { low: 10, high: 40 }

  summary.absorb(summary_of([], 1, none))
  expect summary.max_missed == 8 and summary.missed_within == Range { low: 10, high: 40 }
}

test "missed readings with no range don't widen a percentile" {
  var summary = summary_of([1, 2, 3], 0, none)
  summary.add_missed(50, none, proof_only([]))
  expect summary.max_missed == 50 and summary.percentile(50) == Range { low: 2, high: 2 }
}

test "a summary reads back as it was written" {
  written = summary_of([1, 2, 90], 4, each(none, Range { low: -7, high: 900 }))
  bytes = envelope.seal((edit writer) => written.write(edit writer))
  var reader = envelope.open(bytes)
  found = Summary.read(edit reader, written.histogram.buckets)
  expect found.histogram.counts == written.histogram.counts and reader.rest.is_empty()
  expect found.max_missed == 4 and found.missed_within == written.missed_within
}

// A value that has a bucket to itself.
type ExactValue = Int where 0 <= it <= 100
type PerMille = Int where 0 <= it <= 1000

test "the range ends at the lowest and highest percentile that missed readings could give" (
  first: ExactValue,
  rest: List<ExactValue>,
  ends: (ExactValue, ExactValue),
  per_mille: PerMille,
) {
  values: List<Int> = [Int(first)] + rest.map(value => Int(value))
  within = Range { low: min(ends.0, ends.1), high: max(ends.0, ends.1) }
  max_missed = each(0, 1, 2, 5, 30)

  var possible = List<Int>()
  for count in 0..=max_missed {
    for value in [within.low, within.high] {
      possible.push(try true_percentile(values + List.filled(count, value), per_mille))
    }
  }

  expect summary_of(values, max_missed, within).percentile(Percentile.units(per_mille * 1000))
    == Range { low: try possible.min(), high: try possible.max() }
}
