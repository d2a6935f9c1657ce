import sim
import ./envelope

test "an edge is the largest value of its bucket" {
  buckets = Buckets.of([10, 20])
  expect buckets.count() == 3
  expect [Int.min_value(), 10, 11, 20, 21, Int.max_value()].map(value => buckets.find(value))
    == [0, 0, 1, 1, 2, 2]
}

test "edges may be unsorted, repeated or missing" {
  expect Buckets.of([20, -5, 20, 10]).edges.value == [-5, 10, 20]
  expect Buckets.of([]).find(7) == 0
  expect Buckets.of([10, 20]).with_edge(15).with_edge(10).edges.value == [10, 15, 20]
}

test "repeated edges leave no spare room, which a tracker would keep and its budget not count" {
  var edges = Buckets.of(List.filled_by(1000, at => at % 8)).edges

  // A list with no spare room has to allocate in order to grow.
  for_the_edit = sim.bytes_allocated(() => edges.edit_value(list => list.reserve(0)))
  expect sim.bytes_allocated(() => edges.edit_value(list => list.reserve(1))) > for_the_edit
}

test "growing buckets start at `from` and end at `to`" {
  expect Buckets.growing(1, 20, percent: 50).edges.value == [0, 1, 3, 6, 10, 16, 20]
  expect Buckets.growing(0, 3, percent: 0).edges.value == [-1, 0, 1, 2, 3]
  expect Buckets.growing(0, Int.max_value(), Int.max_value()).edges.last() == Int.max_value()
}

test "growing buckets are 10% wide by default" {
  expect Buckets.growing(1000, 1400).edges.value == [999, 1100, 1211, 1333, 1400]
}

test "no growing bucket is wider than its percent" (from: u16, span: u32, extra: u8) {
  percent = Int(extra) + 1
  edges = Buckets.growing(from, Int(from) + span, percent).edges
  expect edges.first() == Int(from) - 1 and edges.last() == Int(from) + span
  for at in 1..edges.size {
    expect edges[at] * 100 <= (edges[at - 1] + 1) * (100 + percent)
  }
}

test "edges read back as they were written, and are refused unless they rise" (edges: List<Int>) {
  bytes = envelope.seal((edit writer) => Buckets.of(edges).write_edges(edit writer))
  var reader = envelope.open(bytes)
  expect Buckets.read_edges(edit reader, Set.of(edges).size).edges == Buckets.of(edges).edges

  second = each(6, 7)
  unsorted = envelope.seal((edit writer) => {
    writer.put_int(7)
    writer.put_int(second)
  })

  reader = envelope.open(unsorted)
  expect Buckets.read_edges(edit reader, 2) fails :damaged
}
