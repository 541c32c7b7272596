fn expect_same_as_sorting(errors: [F64]) {
  sorted = errors.sorted_by(error => -error)
  for at, error in sorted {
    bar = bar_for_largest(errors, at + 1, sorted[sorted.size - 1], sorted[0])
    expect errors.filter(other => other >= bar) == errors.filter(other => other >= error)
  }
}

test "the bar picks the errors that sorting would" (errors: List<F64>) {
  expect_same_as_sorting(errors.filter(error => error.is_finite()).map(error => error.abs()))
}

test "so it does with ties, zeros and neighboring floats" (steps: List<u8>) {
  first = each(0.0, 1.0).bits()
  expect_same_as_sorting(steps.map(step => F64.from_bits(first + u64(step % 5))))
}
