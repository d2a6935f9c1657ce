// Sends long streams with a few timeouts through trackers with README.md's buckets, and checks that
// the list of keys that are possibly over stays short enough to act on.

import busykeys { Buckets, Over, Tracker }

const limit = 500
const timeout = 30_000

fn new_tracker(budget_bytes: Int) -> Tracker {
  Tracker.new(budget_bytes, Buckets.growing(from: 1, to: 60_000).with_edge(limit))
}

fn ensure(is_true: Bool, what: Str) {
  if not is_true { panic("not true: {what}") }
}

// Five thousand keys are equally busy, and one reading in a million is a timeout.
fn check_one_timeout() {
  var tracker = new_tracker(1_000_000)
  for n in 0..1_000_000 {
    tracker.add("k{n % 5000}", if n == 700 { timeout } else { 20 + n % 101 })
  }

  over = tracker.over(99, limit)
  Console.print("one timeout: {over.possibly.size} of {tracker.max_keys} keys are possibly over")
  ensure(over.certainly.is_empty(), "no key is certainly over")
  ensure(over.possibly.size <= 3, "at most 3 keys are possibly over")
  ensure(over.others is :possibly_over(_), "other keys may be over")
}

// A few keys are busy and most are quiet. One key in 50 is slow, and any key may have a timeout.
fn ordinary_traffic<E>(visit: fn(Str, Int) fails E) fails E {
  var x = 1
  for n in 1..=2_000_000 {
    x = x * 48_271 % 2_147_483_647
    id = x % (1 << (1 + n % 20))
    usual = (20 + n % 101) * if id % 50 == 7 { 10 } else { 1 }
    visit("c{id}", if n % 2003 == 0 { timeout } else { usual })
  }
}

fn check_ordinary_traffic(budget_bytes: Int, max_possibly: Size) {
  var tracker = new_tracker(budget_bytes), values_by_key = Map<Text, List<Int>>()
  ordinary_traffic((key, value) => {
    tracker.add(key, value)
    values_by_key.get_or_insert(key, []).push(value)
  })

  possibly = tracker.over(99, limit).possibly.size
  Console.print("ordinary traffic: {possibly} of {tracker.max_keys} keys are possibly over")
  ensure(possibly <= max_possibly, "at most {max_possibly} keys are possibly over")

  rows = tracker.busiest(99)
  ensure(rows.size == tracker.max_keys, "the tracker is full")
  for row in rows {
    values = values_by_key[row.key].sorted()
    truth = values[(values.size * 99).ceil_div(100) - 1]
    ensure(row.range.low <= truth <= row.range.high, "{row.key} is in its range")
  }
}

fn figures(over: Over) -> (Int, Int, Int) {
  :possibly_over(most) = over.others else panic("other keys are not over")
  (over.certainly.size, over.possibly.size, most)
}

// The slow keys are all given a higher limit.
fn check_own_limits() {
  var tracker = new_tracker(1_000_000)
  ensure(tracker.max_keys == 506, "there's room for 506 keys")
  ordinary_traffic((key, value) => tracker.add(key, value))
  ensure(figures(tracker.over(99, limit)) == (11, 32, 365), "one limit gives 11, 32 and 365")

  var own_limits = Map<Text, Int>()
  for id in 7..1 << 20 by 50 { own_limits["c{id}"] = 1500 }
  ensure(own_limits.size == 20_972, "20,972 keys have their own limit")

  start = Clock.monotonic()
  over = tracker.over(99, limit, own_limits)
  taken = Clock.monotonic() - start
  Console.print("own limits: {figures(over)} in {taken}")
  ensure(figures(over) == (0, 32, 365), "own limits give 0, 32 and 365")
  ensure(taken < 1s, "that takes under a second")
}

// The readings are cut in order into equal parts, whose trackers are merged one by one.
fn check_doubt_from_merging(parts: Int, possibly: Size) {
  var trackers = List.filled_by(parts, _ => new_tracker(1_000_000)), n = 0
  ordinary_traffic((key, value) => {
    trackers[n * parts / 2_000_000].add(key, value)
    n += 1
  })

  var total = new_tracker(1_000_000)
  for tracker in trackers { total.merge(tracker) }
  found = total.over(99, limit).possibly.size
  ensure(found == possibly, "{parts} parts leave {possibly} keys possibly over, and not {found}")
}

fn main() {
  check_one_timeout()
  check_ordinary_traffic(1_000_000, max_possibly: 70)
  check_ordinary_traffic(10_000_000, max_possibly: 150)
  check_own_limits()
  check_doubt_from_merging(parts: 1, possibly: 32)
  check_doubt_from_merging(parts: 12, possibly: 61)
  check_doubt_from_merging(parts: 100, possibly: 112)
}
