// How values are divided into buckets. Every histogram of a tracker has the same ones.

import ./envelope { BadBytes, Reader, Writer }
import ./percentiles { count_up_to }

// Each edge is the largest value of a bucket, and one more bucket has everything above the last
// edge, so every Int has a bucket. Copies share their edges.
pub type Buckets { pub readonly edges: Frozen<List<Int>> }
  claim every j in 0..@edges.size {
    every i in 0..j { @edges[i] < @edges[j] }
  }

// Makes buckets with these edges, which may be in any order and may repeat.
pub fn Buckets.of(edges: [Int]) -> Buckets {
  claim every edge: Int { result.edges.has(edge) == edges.has(edge) }
  claim if edges.strictly_sorted((a, b) => a < b) { result.edges.value == edges } by {
    same_members_sorted(result.edges.value, edges, (a, b) => a < b)
  }

  var rising = edges.sorted()
  rising.dedup()
  rising.shrink_to_fit()  // A budget only pays for the edges that are left.
  Buckets { edges: Frozen.of(rising) }
}

// Makes buckets for values from `from` to `to`, in each of which the largest value is at most
// `percent` above the smallest. Values outside that span are counted too, but less exactly.
pub fn Buckets.growing(from: Int, to: Int, percent: Int = 10) -> Buckets {
  require 0 <= from <= to, percent >= 0
  claim result.edges.first() == from - 1 and result.edges.last() == to
  claim grow_by_at_most(result.edges.value, percent)

  var edges: List<Int> = [from - 1], edge = from - 1
  while edge < to {
    invariant edges.first() == from - 1 and edges.last() == edge and -1 <= edge <= to
    invariant every j in 0..edges.size {
      every i in 0..j { edges[i] < edges[j] }
    }

    invariant grow_by_at_most(edges, percent)
    decreases i128(to) - edge

    smallest = i128(edge) + 1
    edge = Int(min(smallest + smallest * percent / 100, to))
    edges.push(edge)
  }

  Buckets.of(edges)
}

// Whether each edge is at most `percent` above the smallest value of its bucket.
pub spec fn grow_by_at_most(edges: [Int], percent: Int) -> Bool {
  every at in 1..edges.size { edges[at] * 100 <= (edges[at - 1] + 1) * (100 + percent) }
}

// Returns these buckets with one more edge. Give it a limit that you'll ask about, so that no
// bucket has values on both sides of that limit.
pub fn Buckets.with_edge(self, edge: Int) -> Buckets {
  claim every other: Int {
    result.edges.has(other) == (other == edge or @edges.has(other))
  }

  Buckets.of(@edges.value + [edge])
}

pub fn Buckets.count(self) -> Int { @edges.size + 1 }

// Returns the position of the bucket that has `value`.
pub fn Buckets.find(self, value: Int) -> Size {
  claim result <= @edges.size
  claim every bucket in 0..=@edges.size { @holds(bucket, value) == (bucket == result) }

  @edges.partition_point(edge => edge < value)
}

internal fn Buckets.write_edges(self, edit writer: Writer) {
  for edge in @edges.value { writer.put_int(edge) }
}

internal fn Buckets.read_edges(edit reader: Reader, count: Size) -> Buckets fails BadBytes {
  claim if succeeds { result.edges.size == count }

  var edges = List<Int>()
  edges.reserve(count)
  for _ in 0..count {
    edge = reader.int()
    if edges.last() is some(previous) and edge <= previous { fail :damaged }
    edges.push(edge)
  }

  Buckets { edges: Frozen.of(edges) }
}

pub spec fn Buckets.holds(self, bucket: Int, value: Int) -> Bool {
  0 <= bucket <= @edges.size
    and (bucket == 0 or @edges[bucket - 1] < value)
    and (bucket == @edges.size or value <= @edges[bucket])
}

pub spec fn Buckets.count_in(self, bucket: Int, values: [Int]) -> Int {
  values.count(value => @holds(bucket, value))
}

// How many of `values` are in the buckets before this one.
pub spec fn Buckets.count_before(self, bucket: Int, values: [Int]) -> Int {
  if bucket <= 0 { return 0 }
  if bucket > @edges.size { return values.size }
  count_up_to(values, @edges[bucket - 1])
}

pub proof fn counts_add_up(buckets: Buckets, bucket: Int, values: [Int]) {
  require 0 <= bucket <= buckets.edges.size
  claim buckets.count_before(bucket + 1, values)
    == buckets.count_before(bucket, values) + buckets.count_in(bucket, values)
}
