// Finds which large customers, out of a million, are getting slow responses.

import busykeys { Buckets, Row, Tracker }
import random

const customers = 1_000_000
const requests = 2_000_000
const limit_ms = 500

// Makes up a request. The nth customer sends about 1/n as many as the first. Customer 3 is always
// slow, customer 40 often is, and a slow newcomer arrives halfway through.
fn next_request(edit rng: random.Rng, is_second_half: Bool) -> (Text, Int) {
  ms = rng.between(20, 120) + if rng.chance(0.0005) { 2000 } else { 0 }
  if is_second_half and rng.chance(0.01) { return ("newcomer", ms * 8) }

  id = F64(customers).pow(rng.float()).to_int_clamped(1, customers)
  is_slow = id == 3 or (id == 40 and rng.chance(0.05))
  ("customer-{id}", if is_slow { ms + 600 } else { ms })
}

fn print_rows(title: Str, rows: [Row]) {
  Console.print("{title}: {rows.size}")
  for row in rows.first_items(3) {
    Console.print(
      "  {row.key}: {row.range} ms ({row.counted} counted, up to {row.max_missed} missed)"
    )
  }
}

fn main() {
  buckets = Buckets.growing(from: 1, to: 60_000).with_edge(limit_ms)
  var tracker = Tracker.new(budget_bytes: 500_000, buckets), rng = random.new(1)
  for at in 0..requests {
    (customer, ms) = next_request(edit rng, at >= requests / 2)
    tracker.add(customer, ms)
  }

  Console.print("p99 of {tracker.count} requests, with histograms for {tracker.max_keys} customers")
  print_rows("Busiest", tracker.busiest(99))

  over = tracker.over(99, limit_ms)
  print_rows("Certainly over {limit_ms} ms", over.certainly)
  print_rows("Possibly over {limit_ms} ms", over.possibly)
  match over.others {
    :not_over => Console.print("No other customer is over.")
    :possibly_over(most) => Console.print("Others may be over, with up to {most} requests each.")
  }
}
