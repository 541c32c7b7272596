fn expect_same_as_sorting(errors: [F64]) {
  var rows = List.filled(errors.size.ceil_div(lanes), [no_error; lanes])
  for at, error in errors { rows[at / lanes][at % lanes] = error }

  sorted = errors.sorted_by(error => -error)
  for limit in 1..=errors.size {
    for least in [sorted[sorted.size - 1], sorted[sorted.size / 2]] {
      bar = max(least, sorted[limit - 1])
      reaching = List.filled_by(errors.size, at => at).filter(at => errors[at] >= bar)
      var places = List<Size>()
      pick_largest(rows, least, sorted[0], limit, edit places)
      expect places[..] == reaching.first_items(limit)
    }
  }
}

test "pick_largest picks the errors that sorting would" (errors: List<F64>) {
  expect_same_as_sorting(errors.filter(error => error.is_finite()).map(error => error.abs()))
}

test "pick_largest agrees with sorting on ties, zeros and neighboring floats" (steps: List<u8>) {
  first = each(0.0, 1.0).bits()
  expect_same_as_sorting(steps.map(step => F64.from_bits(first + u64(step % 5))))
}
