import codec
import ./samples {
  Burst, Room, add_bursts, answers, case_2, ticket_buckets, tracker_of, tracker_with,
}

fn least_budget() -> Int { budget_for(1, ticket_buckets()) }

test "a loaded tracker answers, saves and carries on as its original does (case 6)" {
  var original = case_2()
  bytes = original.save()
  var loaded = Tracker.load(bytes, each(least_budget(), 1_000_000))
  expect answers(loaded) == answers(original) and loaded.save() == bytes

  for _ in 0..5 {
    original.add("bolt", 20)
    loaded.add("bolt", 20)
    expect answers(loaded) == answers(original)
  }
}

test "a budget that's too small for a saved tracker says what it needs (case 6)" {
  keys = each(1, 3)
  bytes = if keys == 1 { case_2().save() } else { tracker_with(keys, []).save() }
  needed_bytes = budget_for(keys, ticket_buckets())
  budget_bytes = each(needed_bytes - 1, 0, Int.min_value())
  expect Tracker.load(bytes, budget_bytes) fails TooLargeToLoad { budget_bytes, needed_bytes }
  expect "{TooLargeToLoad { budget_bytes: 9, needed_bytes: 2000 }}"
    == "budget_bytes is 9, but the saved tracker needs 2000"
}

// Damage is never blamed on the budget, even if that's too small as well.
fn expect_bad(bytes: [u8]) {
  expect Tracker.load(bytes, least_budget()) fails BadBytes(_)
  expect Tracker.load(bytes, 0) fails BadBytes(_)
}

test "bytes that are cut short, have more at the end or have a byte changed are refused (case 6)" {
  var bytes = case_2().save()
  for size in 0..bytes.size { expect_bad(bytes[..size]) }
  expect_bad(bytes + [0])

  for at in 0..bytes.size {
    for flipped in 1..=255 {
      bytes[at] ^= u8(flipped)
      expect_bad(bytes)
      bytes[at] ^= u8(flipped)
    }
  }
}

// Other servers may hold these bytes, so they have to load for as long as version 1 does.
const case_2_in_version_1: Text = "627573796b657973014a00000000000000"
  + "0280010a14283c50e8070228e0d403040000000200000000000000000000000002e0d4030428000000"
  + "000000000000000000000000000000020861636d650214140a0202e0d403e0d403e9037e5951905040"

test "version 1 of the bytes stays as it is" {
  expect codec.hex(case_2().save()) == case_2_in_version_1
  bytes = try codec.from_hex(case_2_in_version_1)
  expect answers(Tracker.load(bytes, least_budget())) == answers(case_2())
}

test "a tracker that has been through bytes is the same in every later reading and merge" (
  max_keys: Room,
  rounds: List<(List<Burst>, List<Burst>)>,
) {
  budget_bytes = budget_for(max_keys, ticket_buckets())
  var kept = tracker_of(max_keys, []), sent = tracker_of(max_keys, [])
  for (added, merged) in rounds {
    sent = Tracker.load(sent.save(), budget_bytes)
    expect answers(sent) == answers(kept)
    add_bursts(edit kept, added)
    add_bursts(edit sent, added)
    expect answers(sent) == answers(kept) and sent.save() == kept.save()

    other = tracker_of(max_keys, merged)
    kept.merge(other)
    sent.merge(Tracker.load(other.save(), budget_bytes))
  }

  expect Tracker.load(sent.save(), budget_bytes).save() == kept.save()
}

test "any edges, keys and values can be saved" (edges: List<Int>, readings: List<(Text, Int)>) {
  max_key_bytes = readings.map(reading => reading.0.size).max() else 0
  budget_bytes = budget_for(2, Buckets.of(edges), max_key_bytes)
  var tracker = Tracker.new(budget_bytes, Buckets.of(edges), max_key_bytes)
  for (key, value) in readings { tracker.add(key, value) }
  expect answers(Tracker.load(tracker.save(), budget_bytes)) == answers(tracker)
}

test "a tracker with as many readings as an Int can count can be saved" {
  var tracker = tracker_with(1, [("acme", 10)])
  while tracker.count < Int.max_value() {
    tracker.merge(tracker.duplicate())
    tracker.add("bolt", 20)
  }

  expect answers(Tracker.load(tracker.save(), least_budget())) == answers(tracker)
}
