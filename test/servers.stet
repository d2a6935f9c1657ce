// Saves, loads and merges trackers with README.md's buckets at their real size.

import busykeys { Buckets, Tracker }

const limit = 500

fn new_tracker(budget_bytes: Int) -> Tracker {
  Tracker.new(budget_bytes, Buckets.growing(from: 1, to: 60_000).with_edge(limit))
}

fn ensure(is_true: Bool, what: Str) {
  if not is_true { panic("not true: {what}") }
}

// Seven servers share the readings, and are then saved, loaded and merged. `server_for` is given a
// reading's number and its customer's. `expected` is how many keys are certainly over, how many
// possibly, and the number for other keys.
fn check_seven_servers(server_for: fn(Int, Int) -> Int, expected: (Int, Int, Int)) {
  var servers = List.filled_by(7, _ => new_tracker(1_000_000))
  var values_by_key = Map<Text, List<Int>>(), x = 1
  for n in 1..=2_000_000 {
    x = x * 48_271 % 2_147_483_647
    id = x % (1 << (1 + n % 20))
    usual = (20 + n % 101) * if id % 50 == 7 { 10 } else { 1 }
    value = if n % 2003 == 0 { 30_000 } else { usual }
    servers[server_for(n, id)].add("c{id}", value)
    values_by_key.get_or_insert("c{id}", []).push(value)
  }

  saved = servers.map(server => server.save())
  Console.print("seven servers saved to {saved.map(bytes => bytes.size)} bytes")
  ensure(saved.all(bytes => bytes.size <= 250_000), "each saves to at most 250,000 bytes")

  var service = Tracker.load(saved[0], 1_000_000)
  for bytes in saved[1..] { service.merge(Tracker.load(bytes, 1_000_000)) }
  rows = service.busiest(99)
  ensure(service.count == 2_000_000, "it has every reading")
  ensure(rows.sum(row => row.counted) + service.remainder.count == 2_000_000, "each counts once")
  ensure(rows.size == service.max_keys, "it's full")

  for key, values in values_by_key {
    truth = values.sorted()[(values.size * 99).ceil_div(100) - 1]
    range = service.percentile(key, 99)
    ensure(range is some(found) and found.low <= truth <= found.high, "{key} is in its range")
  }

  ensure(rows.all(row => service.percentile(row.key, 99) == row.range), "rows have those ranges")

  over = service.over(99, limit)
  :possibly_over(most) = over.others else panic("other keys are not over")
  found = (over.certainly.size, over.possibly.size, most)
  ensure(found == expected, "{found} is {expected}")
}

// Two full trackers with no key in common merge quickly, and the first keys in order stay.
fn check_two_large_trackers() {
  budget_bytes = 100_000_000
  var even = new_tracker(budget_bytes), odd = new_tracker(budget_bytes)
  ensure(even.max_keys == 50_811, "there's room for 50,811 keys")
  for id in 0..=101_621 {
    if id % 2 == 0 { even.add(id.zero_pad(6), 100) } else { odd.add(id.zero_pad(6), 100) }
  }

  start = Clock.monotonic()
  even.merge(odd)
  merged_at = Clock.monotonic()
  loaded = Tracker.load(even.save(), budget_bytes)
  (merging, reloading) = (merged_at - start, Clock.monotonic() - merged_at)
  Console.print("100 MB: merging took {merging}, and saving and loading {reloading}")
  ensure(merging < 2s and reloading < 2s, "each takes under two seconds")

  rows = even.busiest(99)
  expected = List.filled_by(50_811, id => id.zero_pad(6))
  ensure(rows.map(row => row.key) == expected, "the rows are 000000 to 050810")
  ensure(loaded.busiest(99) == rows, "the loaded tracker has the same rows")
}

fn main() {
  check_seven_servers((n, _) => n % 7, expected: (11, 60, 360))
  check_seven_servers((_, id) => id % 7, expected: (12, 104, 383))
  check_two_large_trackers()
}
