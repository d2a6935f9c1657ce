// Sends long streams with a few timeouts through trackers with README.md's buckets, and checks that
// the list of keys that are possibly over stays short enough to act on.

import ./checking { ensure, true_percentile }
import ./traffic { figures, limit, new_tracker, ordinary_traffic, requests, timeout }

// Five thousand keys are equally busy, and one reading in a million is a timeout.
fn check_one_timeout() {
  var tracker = new_tracker(1_000_000)
  for n in 0..1_000_000 {
    tracker.add("k{n % 5000}", if n == 700 { timeout } else { 20 + n % 101 })
  }

  over = tracker.over(99, limit)
  Console.print("one timeout: {over.possibly.size} of {tracker.max_keys} keys are possibly over")
  ensure(over.certainly.is_empty(), "no key is certainly over")
  ensure(over.possibly.size <= 3, "at most 3 keys are possibly over")
  ensure(over.others is :possibly_over(_), "other keys may be over")
}

fn check_ordinary_traffic(budget_bytes: Int, max_possibly: Size) {
  var tracker = new_tracker(budget_bytes), values_by_key = Map<Text, List<Int>>()
  ordinary_traffic(request => {
    tracker.add(request.key, request.ms)
    values_by_key.get_or_insert(request.key, []).push(request.ms)
  })

  possibly = tracker.over(99, limit).possibly.size
  Console.print("ordinary traffic: {possibly} of {tracker.max_keys} keys are possibly over")
  ensure(possibly <= max_possibly, "at most {max_possibly} keys are possibly over")

  rows = tracker.busiest(99)
  ensure(rows.size == tracker.max_keys, "the tracker is full")
  for row in rows {
    truth = true_percentile(values_by_key[row.key].sorted(), 99)
    ensure(row.range.low <= truth <= row.range.high, "{row.key} is in its range")
  }
}

// The slow keys are all given a higher limit.
fn check_own_limits() {
  var tracker = new_tracker(1_000_000)
  ensure(tracker.max_keys == 506, "there's room for 506 keys")
  ordinary_traffic(request => tracker.add(request.key, request.ms))
  ensure(figures(tracker.over(99, limit)) == (11, 32, 365), "one limit gives 11, 32 and 365")

  var own_limits = Map<Text, Int>()
  for id in 7..1 << 20 by 50 { own_limits["c{id}"] = 1500 }
  ensure(own_limits.size == 20_972, "20,972 keys have their own limit")

  start = Clock.monotonic()
  over = tracker.over(99, limit, own_limits)
  taken = Clock.monotonic() - start
  Console.print("own limits: {figures(over)} in {taken}")
  ensure(figures(over) == (0, 32, 365), "own limits give 0, 32 and 365")
  ensure(taken < 1s, "that takes under a second")
}

// The readings are cut in order into equal parts, whose trackers are merged one by one.
fn check_doubt_from_merging(parts: Int, possibly: Size) {
  var trackers = List.filled_by(parts, _ => new_tracker(1_000_000))
  ordinary_traffic(request => {
    trackers[(request.number - 1) * parts / requests].add(request.key, request.ms)
  })

  var total = new_tracker(1_000_000)
  for tracker in trackers { total.merge(tracker) }
  found = total.over(99, limit).possibly.size
  ensure(found == possibly, "{parts} parts leave {possibly} keys possibly over, and not {found}")
}

fn main() {
  check_one_timeout()
  check_ordinary_traffic(1_000_000, max_possibly: 70)
  check_ordinary_traffic(10_000_000, max_possibly: 150)
  check_own_limits()
  check_doubt_from_merging(parts: 1, possibly: 32)
  check_doubt_from_merging(parts: 12, possibly: 61)
  check_doubt_from_merging(parts: 100, possibly: 112)
}
