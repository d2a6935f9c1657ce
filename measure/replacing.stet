// Measures the peak memory of a process whose trackers are dropped and replaced, again and again.

import busykeys { Buckets, Tracker }
import random
import ./layouts { buckets_with }
import ./peak { fits, peak_bytes }

// A process gets memory in large steps, so its peak may pass its trackers' budgets by this much.
// No other measurement gets it.
const allowance_bytes = 2_097_152

// The ways to use trackers, with how many budgets each may take at once.
table Use       | budgets: Int {
  one_at_a_time | 1
  last_hour     | 14
  collector     | 3
}

// The ways to make a key. Each leaves different gaps in the process's memory.
type Making = padded | joined | any_length

pub data Trial {
  use: Use,
  edges: Size,
  max_key_bytes: Size,
  budget_bytes: Int,
  rounds: Size,
  making: Making = :padded,
  value_step: Size = 100,
}

// Long runs with blocks over 16 KB, which outgrow their budgets if those blocks leave gaps.
pub const long_trials: List<Trial> = [
  Trial {
    use: :one_at_a_time,
    edges: 1792,
    max_key_bytes: 65_537,
    budget_bytes: 200_000_000,
    rounds: 80,
  },
  Trial {
    use: :one_at_a_time,
    edges: 8192,
    max_key_bytes: 16_385,
    budget_bytes: 100_000_000,
    rounds: 20,
  },
  Trial {
    use: :last_hour,
    edges: 1792,
    max_key_bytes: 65_537,
    budget_bytes: 20_000_000,
    rounds: 100,
  },
]

// Draws keys of 1 to 512 KB. Blocks fit worst beside others of nearly their size, so that's what
// most of the histograms have.
pub fn drawn(seed: Int) -> Trial {
  var rng = random.new(u64(seed))
  use: Use = if rng.chance(0.5) { :one_at_a_time } else { Use.all[rng.below(Use.all.size)] }
  key_step = rng.between(40, 76)
  steps_smaller = if rng.chance(0.7) { rng.below(3) } else { rng.between(-8, 16) }
  Trial {
    use,
    edges: awkward_size(key_step - steps_smaller) / 8,
    max_key_bytes: awkward_size(key_step),
    budget_bytes: 70_000_000 / use.budgets,
    rounds: 20,
    making: Making.all[rng.below(Making.all.size)],

    // This writes to each page of a histogram's counts, unless hashing the key would take too long.
    value_step: max(512, awkward_size(key_step) / 64),
  }
}

// Allocators round up the most just past a power of two, or each quarter of the way to the next.
// Those are the steps, so step 40 is 1,025 bytes, and step 44 is 2,049.
fn awkward_size(step: Int) -> Size { ((4 + step % 4) << (step / 4 - 2)) + 1 }

fn Trial.key(self, id: Int) -> Text {
  match @making {
    :padded => id.zero_pad(@max_key_bytes)
    :joined => "0".repeat(@max_key_bytes - 8) + id.zero_pad(8)
    :any_length => id.zero_pad(@max_key_bytes - id * id * 7919 % (@max_key_bytes * 3 / 4))
  }
}

fn Trial.empty(self, buckets: Buckets) -> Tracker {
  Tracker.new(@budget_bytes, buckets, @max_key_bytes)
}

// Half of its keys are those of the round before.
fn Trial.full(self, buckets: Buckets, round: Int) -> Tracker {
  var tracker = @empty(buckets)
  first_id = round * (tracker.max_keys / 2)
  for id in first_id..first_id + tracker.max_keys {
    key = @key(id)
    for value in 0..@edges by @value_step { tracker.add(key, value) }
    tracker.add(key, 1_000_000)
  }

  if tracker.summaries.size != tracker.max_keys { panic("the tracker isn't full") }
  tracker
}

fn Trial.play(self, buckets: Buckets) {
  match @use {
    :one_at_a_time => {
      for _ in 0..@rounds { _ = @full(buckets, round: 0) }
    }
    :last_hour => {
      var kept = List<Tracker>()
      for round in 0..@rounds {
        kept.push(@full(buckets, round))
        if kept.size > 12 { _ = kept.remove(0) }
        var hour = @empty(buckets)
        for tracker in kept { hour.merge(tracker) }
      }
    }
    :collector => {
      var total = @empty(buckets)
      for round in 0..@rounds { total.merge(@full(buckets, round)) }
    }
  }
}

pub fn trial_fits(trial: Trial) -> Bool {
  buckets = buckets_with(trial.edges)
  before = peak_bytes()
  trial.play(buckets)
  fits(peak_bytes() - before, trial.use.budgets * trial.budget_bytes + allowance_bytes, "{trial}")
}
