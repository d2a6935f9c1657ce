import codec
import sim
import ./samples {
  Burst, Room, add_bursts, answers, drawn_edges, drawn_tracker, full_tracker, sample_buckets,
  tracker_with, with_a_missed_timeout,
}

fn least_budget() -> Int { budget_for(1, sample_buckets()) }

test "a loaded tracker answers, saves and carries on as its original does" {
  var original = with_a_missed_timeout()
  bytes = original.save()
  var loaded = Tracker.load(bytes, each(least_budget(), 1_000_000))
  expect answers(loaded) == answers(original) and loaded.save() == bytes

  for _ in 0..5 {
    original.add("bolt", 20)
    loaded.add("bolt", 20)
    expect answers(loaded) == answers(original)
  }
}

test "a budget that's too small for a saved tracker says what it needs" {
  keys = each(1, 3)
  bytes = if keys == 1 { with_a_missed_timeout().save() } else { tracker_with(keys, []).save() }
  needed_bytes = budget_for(keys, sample_buckets())
  budget_bytes = each(needed_bytes - 1, 0, Int.min_value())
  expect Tracker.load(bytes, budget_bytes) fails TooLargeToLoad { budget_bytes, needed_bytes }
  expect "{TooLargeToLoad { budget_bytes: 9, needed_bytes: 2000 }}"
    == "budget_bytes is 9, but the saved tracker needs 2000"
}

test "README.md's two servers give the answer that it shows" {
  saved = [1000, 400].map(slowest_ms => {
    var tracker = Tracker.new(1_000_000, Buckets.growing(from: 1, to: 60_000).with_edge(500))
    for ms in 1..=slowest_ms { tracker.add("acme", ms) }
    tracker.save()
  })

  var service = Tracker.load(saved[0], 1_000_000)
  service.merge(Tracker.load(saved[1], 1_000_000))
  expect service.busiest(50).map(row => (row.key, "{row.range}", row.counted))
    == [("acme", "333 to 366", 1400)]
}

// Damage is never blamed on the budget, even if that's too small as well.
fn expect_bad(bytes: [u8]) {
  expect Tracker.load(bytes, least_budget()) fails BadBytes(_)
  expect Tracker.load(bytes, 0) fails BadBytes(_)
}

test "bytes that are cut short, have more at the end or have a byte changed are refused" {
  var bytes = with_a_missed_timeout().save()
  for size in 0..bytes.size { expect_bad(bytes[..size]) }
  expect_bad(bytes + [0])

  for at in 0..bytes.size {
    for flipped in 1..=255 {
      bytes[at] ^= u8(flipped)
      expect_bad(bytes)
      bytes[at] ^= u8(flipped)
    }
  }
}

// What `with_a_missed_timeout` saves. Other servers may hold these bytes, so they have to load for
// as long as version 1 does.
const version_1_hex: Text = "627573796b657973014a00000000000000"
  + "0280010a14283c50e8070228e0d403040000000200000000000000000000000002e0d4030428000000"
  + "000000000000000000000000000000020861636d650214140a0202e0d403e0d403e9037e5951905040"

test "version 1 of the bytes stays as it is" {
  expect codec.hex(with_a_missed_timeout().save()) == version_1_hex
  bytes = try codec.from_hex(version_1_hex)
  expect answers(Tracker.load(bytes, least_budget())) == answers(with_a_missed_timeout())
}

test "a tracker that has been through bytes is the same in every later reading and merge" (
  max_keys: Room,
  rounds: List<(List<Burst>, List<Burst>)>,
) {
  budget_bytes = budget_for(max_keys, Buckets.of(drawn_edges))
  var kept = drawn_tracker(max_keys), sent = drawn_tracker(max_keys)
  for (added, merged) in rounds {
    sent = Tracker.load(sent.save(), budget_bytes)
    expect answers(sent) == answers(kept)
    add_bursts(edit kept, added)
    add_bursts(edit sent, added)
    expect answers(sent) == answers(kept) and sent.save() == kept.save()

    other = drawn_tracker(max_keys, merged)
    kept.merge(other)
    sent.merge(Tracker.load(other.save(), budget_bytes))
  }

  expect Tracker.load(sent.save(), budget_bytes).save() == kept.save()
}

test "any edges, keys and values can be saved" (edges: List<Int>, readings: List<(Text, Int)>) {
  max_key_bytes = readings.map(reading => reading.0.size).max() else 0
  budget_bytes = budget_for(2, Buckets.of(edges), max_key_bytes)
  var tracker = Tracker.new(budget_bytes, Buckets.of(edges), max_key_bytes)
  for (key, value) in readings { tracker.add(key, value) }
  expect answers(Tracker.load(tracker.save(), budget_bytes)) == answers(tracker)
}

test "a tracker whose key length is 0 counts just the empty key, and can be saved" {
  budget_bytes = budget_for(2, sample_buckets(), max_key_bytes: 0)
  var tracker = Tracker.new(budget_bytes, sample_buckets(), max_key_bytes: 0)
  tracker.add("", 600)
  expect tracker.add("ab", 10) fails KeyTooLong { key_bytes: 2, max_key_bytes: 0 }

  loaded = Tracker.load(tracker.save(), budget_bytes)
  empty = Row { key: "", range: Range { low: 600, high: 600 }, counted: 1, max_missed: 0 }
  expect loaded.over(99, 500) == Over { certainly: [empty], possibly: [], others: :not_over }
  expect loaded.percentile("ab", 99) is none
}

test "a tracker with as many readings as an Int can count can be saved" {
  var tracker = tracker_with(1, [("acme", 10)])
  while tracker.count < Int.max_value() {
    tracker.merge(tracker.duplicate())
    tracker.add("bolt", 20)
  }

  expect answers(Tracker.load(tracker.save(), least_budget())) == answers(tracker)
}

test "saving asks the heap for its bytes, and loading for a budget, or nothing if it can't fit" {
  buckets = each(Buckets.of([]), Buckets.growing(1, 60_000))
  max_keys = each(1, 9, 129, 513)
  max_key_bytes = each(4, 500)
  budget_bytes = budget_for(max_keys, buckets, max_key_bytes)
  tracker = full_tracker(max_keys, buckets, max_key_bytes, first_id: 0)

  var bytes = List<u8>()
  for_saving = sim.bytes_allocated(() => { bytes = tracker.save() })
  expect for_saving <= bytes.size + 16
  expect sim.bytes_allocated(() => { _ = Tracker.load(bytes, budget_bytes) }) <= budget_bytes

  var needed_bytes = 0
  for_refusal = sim.bytes_allocated(() => {
    _ = Tracker.load(bytes, budget_bytes - 1) catch TooLargeToLoad(refusal) {
      needed_bytes = refusal.needed_bytes
    }
  })

  expect needed_bytes == budget_bytes and for_refusal == 0
}

test "a loaded tracker's short keys take whole blocks, which any later key can reuse" {
  var tracker = Tracker.new(2_000_000, sample_buckets(), max_key_bytes: 400_000)
  tracker.add("acme", 10)
  bytes = tracker.save()
  expect sim.bytes_allocated(() => { _ = Tracker.load(bytes, 2_000_000) }) >= 400_000
}

test "a loaded tracker with room to spare fills up without growing its map" {
  var original = tracker_with(513, [("acme", 10)])
  var loaded = Tracker.load(original.save(), 1_000_000)
  expect sim.bytes_allocated(() => {
    for id in 0..512 { loaded.add("{id}", 1) }
  })
    == sim.bytes_allocated(() => {
      for id in 0..512 { original.add("{id}", 1) }
    })
}

// A body as the numbers that it's made of. Each byte of an ASCII key reads as one number too.
fn numbers_in(bytes: [u8]) -> List<Int> {
  var reader = envelope.open(bytes), numbers = List<Int>()
  while not reader.rest.is_empty() { numbers.push(reader.int()) }
  numbers
}

fn forge(numbers: [Int]) -> List<u8> {
  envelope.seal((edit writer) => {
    for number in numbers { writer.put_int(number) }
  })
}

// Whatever loads has to fit its budget, and to stand every query, a merge and more readings.
fn try_forgery(numbers: [Int]) {
  bytes = forge(numbers)
  budget_bytes = budget_for(4, sample_buckets())
  var tracker = Tracker.load(bytes, budget_bytes) catch _ { return }
  expect budget_for(tracker.max_keys, tracker.remainder.buckets, tracker.max_key_bytes)
    <= budget_bytes
  expect tracker.summaries.size <= tracker.max_keys
  expect tracker.summaries.all((key, _) => key.size <= tracker.max_key_bytes)
  expect answers(Tracker.load(tracker.save(), budget_bytes)) == answers(tracker)

  var added_to = tracker.duplicate()
  for key in ["", "acme", "", ""] { expect_counted_or_unchanged(edit added_to, key) }

  tracker.merge(tracker.duplicate()) catch TooManyReadings(_) { return }
  expect_counted_or_unchanged(edit tracker, "")
  _ = answers(tracker)
}

fn expect_counted_or_unchanged(edit tracker: Tracker, key: Str) {
  (count, bytes) = (tracker.count, tracker.save())
  tracker.add(key, 1) catch _ {
    expect count == Int.max_value() or key.size > tracker.max_key_bytes
    expect tracker.save() == bytes
    return
  }

  expect tracker.count == count + 1
}

const awkward: List<Int> = [
  0,
  1,
  2,
  3,
  -1,
  64,
  1 << 32,
  1 << 56,
  1 << 62,
  Int.max_value(),
  Int.min_value(),
]

test "no one forged number makes loading or a query panic" {
  var tracker = tracker_with(2, [("acme", 10), ("acme", 35), ("bolt", 20), ("quiet", 600)])
  tracker.merge(tracker_with(2, [("quiet", 15), ("acme", 5), ("bolt", 40), ("bolt", 40)]))
  numbers = numbers_in(tracker.save())
  expect forge(numbers) == tracker.save()

  for at in 0..numbers.size {
    try_forgery(numbers[..at])
    try_forgery(numbers[..at] + numbers[at + 1..])
    for number in awkward + [Int.max_value() - 7, numbers[at] + 1, numbers[at] - 1] {
      try_forgery(numbers[..at] + [number] + numbers[at + 1..])
    }
  }
}

test "no run of forged numbers makes loading or a query panic" (
  max_keys: Room,
  bursts: List<Burst>,
  changes: List<(u16, u8)>,
) {
  var numbers = numbers_in(drawn_tracker(max_keys, bursts).save())
  for (at, choice) in changes {
    was = copy numbers
    numbers[Int(at) % numbers.size] = awkward[Int(choice) % awkward.size]
    try_forgery(numbers)

    // Only a change that's accepted is kept, so that the forgery gets stranger and still loads.
    _ = Tracker.load(forge(numbers), 100_000) catch _ { numbers = was }
  }
}

// A tracker with room for two keys of one byte, no edges, and only readings of 5. Each row is a key
// with its counted and its possibly missed readings.
fn forged_with(in_remainder: Int, first_tally: Int, rows: [(Int, Int, Int)]) -> List<u8> {
  var numbers: List<Int> = [2, 1, 0, 1, 5, 5, in_remainder, first_tally, 5]
  numbers.grow_by(63, 0)
  numbers.push(rows.size)
  for (key, counted, max_missed) in rows {
    numbers.extend([1, key])
    if counted == 0 { numbers.push(0) } else { numbers.extend([1, 5, 5, counted]) }
    numbers.extend([max_missed, 0])
  }

  forge(numbers)
}

test "forged rows that no readings could give are refused" {
  expect Tracker.load(forged_with(4, 2, [(1, 1, 1), (2, 5, 2)]), 100_000).count == 10

  bytes = match each(0..8) {
    0 => forged_with(4, 2, [(1, 2, 0), (1, 2, 0)])  // A key comes twice.
    1 => forged_with(4, 2, [(1, 2, 0), (2, 2, 0), (3, 2, 0)])  // There's no room for the last.
    2 => forged_with(4, 2, [(1, 0, 2), (2, 2, 0)])  // A histogram is empty.
    3 => forged_with(4, 2, [(1, 1, 0), (2, 2, 0)])  // A row is below a tally.
    4 => forged_with(4, 2, [(1, 9, 3), (2, 9, 2)])  // More were missed than the remainder has.
    5 => forged_with(4, 1, [(1, 1, 4), (2, 1, 0)])  // A key missed over half of the readings.
    6 => forged_with(4, 3, [])  // A tally has over half of them.
    else => forged_with(4, 2, [(1, Int.max_value() - 5, 0), (2, 2, 0)])
  }

  expect Tracker.load(bytes, 100_000) fails BadBytes.damaged
}

test "a body with more at its end is refused, even with a good checksum" {
  expect Tracker.load(
    forge(numbers_in(with_a_missed_timeout().save()) + [0]),
    100_000,
  ) fails BadBytes.damaged
}

test "a few forged bytes can't ask for a huge tracker, even from a huge budget" {
  numbers: List<Int> = each([1 << 40, 64, 0], [1, 64, 1 << 40])
  expect Tracker.load(forge(numbers + List.filled(100, 0)), Int.max_value()) fails BadBytes.damaged
}
