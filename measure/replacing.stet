// Measures the peak memory of a process whose trackers are dropped and replaced, again and again.

import busykeys { Buckets, Tracker }
import ./peak { peak_bytes }

// A process gets memory in large steps, so its peak may pass its trackers' budgets by this much.
const allowance_bytes = 2_097_152

// The ways to use trackers, with how many budgets each may take at once.
table Use       | budgets: Int {
  one_at_a_time | 1
  last_hour     | 14
}

data Trial { use: Use, edges: Size, max_key_bytes: Size, budget_bytes: Int, rounds: Size }

// The ticket's cases 1 to 3.
const cases: List<Trial> = [
  Trial {
    use: :one_at_a_time,
    edges: 1792,
    max_key_bytes: 65_537,
    budget_bytes: 200_000_000,
    rounds: 80,
  },
  Trial {
    use: :one_at_a_time,
    edges: 8192,
    max_key_bytes: 16_385,
    budget_bytes: 100_000_000,
    rounds: 20,
  },
  Trial {
    use: :last_hour,
    edges: 1792,
    max_key_bytes: 65_537,
    budget_bytes: 20_000_000,
    rounds: 100,
  },
]

fn Trial.empty(self, buckets: Buckets) -> Tracker {
  Tracker.new(@budget_bytes, buckets, @max_key_bytes)
}

// Half of its keys are those of the round before.
fn Trial.full(self, buckets: Buckets, round: Int) -> Tracker {
  var tracker = @empty(buckets)
  first_id = round * (tracker.max_keys / 2)
  for id in first_id..first_id + tracker.max_keys {
    key = id.zero_pad(@max_key_bytes)
    for value in 0..@edges by 100 { tracker.add(key, value) }
    tracker.add(key, 1_000_000)
  }

  if tracker.summaries.size != tracker.max_keys { panic("the tracker isn't full") }
  tracker
}

fn Trial.play(self, buckets: Buckets) {
  match @use {
    :one_at_a_time => {
      for _ in 0..@rounds { _ = @full(buckets, round: 0) }
    }
    :last_hour => {
      var kept = List<Tracker>()
      for round in 0..@rounds {
        kept.push(@full(buckets, round))
        if kept.size > 12 { _ = kept.remove(0) }
        var hour = @empty(buckets)
        for tracker in kept { hour.merge(tracker) }
      }
    }
  }
}

fn Trial.is_within_budgets(self) -> Bool {
  buckets = Buckets.of(List.filled_by(@edges, edge => edge))
  before = peak_bytes()
  @play(buckets)
  used = peak_bytes() - before
  allowed = @use.budgets * @budget_bytes + allowance_bytes
  Console.print("{used} of {allowed} bytes: {self}")

  // A very low figure would mean that the budget is wasted, or that this measured nothing.
  allowed / 3 < used <= allowed
}

// Measures one trial, since a process has only one peak.
pub fn run() -> u8 {
  [argument] = Env.args() else panic("the argument is a case's number")
  number = argument.to_int() else panic("that isn't a number")
  if cases[number - 1].is_within_budgets() { 0 } else { 1 }
}
