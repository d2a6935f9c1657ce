// README.md's tracker, and the stream of requests that its figures come from.

import busykeys { Buckets, Over, Tracker }

pub const limit = 500
pub const timeout = 30_000
pub const requests = 2_000_000

pub fn new_tracker(budget_bytes: Int) -> Tracker {
  Tracker.new(budget_bytes, Buckets.growing(from: 1, to: 60_000).with_edge(limit))
}

// `number` counts from 1.
pub data Request { number: Int, customer: Int, key: Text, ms: Int }

// Calls `visit` with the same requests each time. A few customers are busy and most are quiet. One
// in 50 is slow, and any may have a timeout.
pub fn ordinary_traffic<E>(visit: fn(Request) fails E) fails E {
  var x = 1
  for number in 1..=requests {
    x = x * 48_271 % 2_147_483_647
    customer = x % (1 << (1 + number % 20))
    usual = (20 + number % 101) * if customer % 50 == 7 { 10 } else { 1 }
    ms = if number % 2003 == 0 { timeout } else { usual }
    visit(Request { number, customer, key: "c{customer}", ms })
  }
}

// How many keys are certainly over, how many possibly, and the number for other keys.
pub fn figures(over: Over) -> (Int, Int, Int) {
  :possibly_over(most) = over.others else panic("other keys are not over")
  (over.certainly.size, over.possibly.size, most)
}
