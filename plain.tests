// Slow and obvious answers for the tests to compare with. Nothing here calls the package.

// The smallest value that at least `per_mille` thousandths of the values are at or below.
pub fn true_percentile(values: [Int], per_mille: Int) -> Int? {
  for at, value in values.sorted() {
    if (at + 1) * 1000 >= per_mille * values.size { return value }
  }

  none
}
