// What the programs in this folder check their answers with.

pub fn ensure(is_true: Bool, what: Str) {
  if not is_true { panic("not true: {what}") }
}

// The smallest of the sorted values that at least `percent` of them are at or below.
pub fn true_percentile(sorted: [Int], percent: Int) -> Int {
  sorted[(sorted.size * percent).ceil_div(100) - 1]
}
