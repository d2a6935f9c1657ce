// Saves, loads and merges trackers with README.md's buckets at their real size.

import busykeys { Tracker }
import ./checking { ensure, true_percentile }
import ./traffic { Request, figures, limit, new_tracker, ordinary_traffic, requests }

// Seven servers share the requests, and are then saved, loaded and merged.
fn check_seven_servers(server_for: fn(Request) -> Int, expected_figures: (Int, Int, Int)) {
  var servers = List.filled_by(7, _ => new_tracker(1_000_000))
  var values_by_key = Map<Text, List<Int>>()
  ordinary_traffic(request => {
    servers[server_for(request)].add(request.key, request.ms)
    values_by_key.get_or_insert(request.key, []).push(request.ms)
  })

  saved = servers.map(server => server.save())
  Console.print("seven servers saved to {saved.map(bytes => bytes.size)} bytes")
  ensure(saved.all(bytes => bytes.size <= 250_000), "each saves to at most 250,000 bytes")

  var service = Tracker.load(saved[0], 1_000_000)
  for bytes in saved[1..] { service.merge(Tracker.load(bytes, 1_000_000)) }
  rows = service.busiest(99)
  ensure(service.count == requests, "it has every reading")
  ensure(rows.sum(row => row.counted) + service.remainder.count == requests, "each counts once")
  ensure(rows.size == service.max_keys, "it's full")

  for key, values in values_by_key {
    truth = true_percentile(values.sorted(), 99)
    range = service.percentile(key, 99)
    ensure(range is some(found) and found.low <= truth <= found.high, "{key} is in its range")
  }

  ensure(rows.all(row => service.percentile(row.key, 99) == row.range), "rows have those ranges")

  found = figures(service.over(99, limit))
  ensure(found == expected_figures, "{found} is {expected_figures}")
}

// Two full trackers with no key in common merge quickly, and the first keys in order stay.
fn check_two_large_trackers() {
  budget_bytes = 100_000_000
  var even = new_tracker(budget_bytes), odd = new_tracker(budget_bytes)
  ensure(even.max_keys == 50_811, "there's room for 50,811 keys")
  for id in 0..=101_621 {
    if id % 2 == 0 { even.add(id.zero_pad(6), 100) } else { odd.add(id.zero_pad(6), 100) }
  }

  start = Clock.monotonic()
  even.merge(odd)
  merged_at = Clock.monotonic()
  loaded = Tracker.load(even.save(), budget_bytes)
  (merging, reloading) = (merged_at - start, Clock.monotonic() - merged_at)
  Console.print("100 MB: merging took {merging}, and saving and loading {reloading}")
  ensure(merging < 2s and reloading < 2s, "each takes under two seconds")

  rows = even.busiest(99)
  expected = List.filled_by(50_811, id => id.zero_pad(6))
  ensure(rows.map(row => row.key) == expected, "the rows are 000000 to 050810")
  ensure(loaded.busiest(99) == rows, "the loaded tracker has the same rows")
}

fn main() {
  check_seven_servers(request => request.number % 7, expected_figures: (11, 60, 360))
  check_seven_servers(request => request.customer % 7, expected_figures: (12, 104, 383))
  check_two_large_trackers()
}
