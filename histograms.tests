import ./envelope

fn histogram_of(edges: [Int], values: [Int]) -> Histogram {
  var histogram = Histogram.new(Buckets.of(edges))
  for value in values { histogram.add(value) }
  histogram
}

test "an empty histogram has no percentiles" {
  expect histogram_of([10], []).percentile(50) is none
  expect histogram_of([10], []).extremes() is none
}

test "a percentile's range is its bucket, cut to the values that were seen" {
  histogram = histogram_of([10, 20, 30], [3, 5, 12, 14, 18, 41, 45, 47, 48, 50])
  expect histogram.counts == [2, 3, 0, 5]
  expect histogram.percentile(0) == Range { low: 3, high: 3 }
  expect histogram.percentile(20) == Range { low: 3, high: 10 }
  expect histogram.percentile(50) == Range { low: 11, high: 20 }
  expect histogram.percentile(51) == Range { low: 31, high: 50 }
  expect histogram.percentile(100) == Range { low: 50, high: 50 }
}

test "the ends of Int can be edges and values" {
  (least, most) = (Int.min_value(), Int.max_value())
  histogram = histogram_of([least, most], [least, least, most, most])
  expect histogram.at_rank(2) == Range { low: least, high: least }
  expect histogram.at_rank(3) == Range { low: least + 1, high: most }
}

test "each rank's range has the value that sorting finds" (edges: List<Int>, values: List<Int>) {
  histogram = histogram_of(edges, values)
  for at, value in values.sorted() {
    range = histogram.at_rank(at + 1)
    expect range.low <= value <= range.high
  }
}

test "absorbing is like adding each value" (edges: List<Int>, first: List<Int>, second: List<Int>) {
  var merged = histogram_of(edges, first)
  merged.absorb(histogram_of(edges, second))
  direct = histogram_of(edges, first + second)
  expect merged.counts == direct.counts and merged.count == direct.count
  expect merged.extremes() == direct.extremes()
}

fn read_from(numbers: [Int], edges: [Int]) -> Histogram {
  bytes = envelope.seal((edit writer) => {
    for number in numbers { writer.put_int(number) }
  })

  var reader = envelope.open(bytes)
  Histogram.read(edit reader, Buckets.of(edges))
}

test "a histogram reads back as it was written" (edges: List<Int>, values: List<Int>) {
  written = histogram_of(edges, values)
  bytes = envelope.seal((edit writer) => written.write(edit writer))
  var reader = envelope.open(bytes)
  found = Histogram.read(edit reader, written.buckets)
  expect found.counts == written.counts and found.count == written.count
  expect found.extremes() == written.extremes() and reader.rest.is_empty()
}

test "counts that no values could give are refused" {
  expect read_from([1, 5, 25, 1, 0, 2], [10, 20]).counts == [1, 0, 2]

  most = Int.max_value()
  numbers: List<Int> = each(
    [1, 25, 5, 1, 0, 2],  // The lowest is above the highest.
    [1, 5, 25, 0, 1, 2],  // The lowest's bucket is empty.
    [1, 5, 25, 1, 2, 0],  // So is the highest's.
    [1, 5, 6, 1],         // One value is both 5 and 6.
    [1, 5, 25, 1, -1, 2],
    [1, 5, 25, most, 0, 1],
  )

  expect read_from(numbers, [10, 20]) fails :damaged
}
