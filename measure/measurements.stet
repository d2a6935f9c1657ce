// The list of all that's measured, and the command line that run.sh uses.

import ./layouts
import ./one_offs
import ./replacing

pub type Allocator = without_tasks | with_tasks

// Each suite is run by the script of that name in test/.
type Suite = memory | replacing

// A kind of measurement, with its suite and the allocators that it's taken with. Kinds are started
// in this order, so a suite's slowest comes first.
table Kind         | suite: Suite | without_tasks: Bool | with_tasks: Bool {
  merged_layout    | :memory      | true                | true
  layout           | :memory      | true                | true
  duplicate        | :memory      | true                | false
  fine_buckets     | :memory      | true                | false
  large_histograms | :memory      | false               | true
  long_trial       | :replacing   | false               | true
  drawn_trial      | :replacing   | true                | true
}

const default_draws = 60

// How many measurements there are of this kind. They're numbered from 1.
fn Kind.count(self, draws: Int) -> Int {
  match self {
    :merged_layout | :layout => layouts.all().size
    :duplicate | :fine_buckets | :large_histograms => 1
    :long_trial => replacing.long_trials.size
    :drawn_trial => draws
  }
}

// Takes one measurement, and returns whether it passed.
fn Kind.measure(self, number: Int) -> Bool {
  match self {
    :merged_layout => layouts.fits_when_merged(layouts.all()[number - 1])
    :layout => layouts.fits_when_new(layouts.all()[number - 1])
    :duplicate => one_offs.duplicate_fits()
    :fine_buckets => one_offs.fine_buckets_fit()
    :large_histograms => one_offs.large_histograms_fit()
    :long_trial => replacing.trial_fits(replacing.long_trials[number - 1])
    :drawn_trial => replacing.trial_fits(replacing.drawn(seed: number))
  }
}

// Prints the arguments for each of a suite's measurements that this allocator takes.
fn list(suite: Suite, allocator: Allocator, draws: Int) {
  for kind in Kind.all {
    is_taken = match allocator {
      :without_tasks => kind.without_tasks
      :with_tasks => kind.with_tasks
    }

    if kind.suite != suite or not is_taken { continue }
    for number in 1..=kind.count(draws) { Console.print("{kind} {number}") }
  }
}

const usage = "the arguments are KIND NUMBER, or `list` SUITE [DRAWS]"

// A process has only one peak, so each run takes just one measurement.
pub fn run(allocator: Allocator) -> u8 {
  words = Env.args().map(word => "{word}")
  [first, second, ..] = words else panic(usage)
  if first == "list" {
    suite = Suite.from_name(second) else panic(usage)
    draws = if words.get(2) is some(word) { word.to_int() else panic(usage) } else { default_draws }
    list(suite, allocator, draws)
    return 0
  }

  kind = Kind.from_name(first) else panic(usage)
  if kind.measure(second.to_int() else panic(usage)) { 0 } else { 1 }
}
