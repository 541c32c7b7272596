// Picks the largest few of many errors, without sorting them.

import ./blocks { Row, lanes }
import ./packing { lanes_where, take_first }

// Fills the places in a row of errors that must never be picked.
pub const no_error = -1.0

// Lists the places of the errors that reach `least`, in order, counting along the rows. If there
// are more than `limit`, lists the first `limit` of those that reach the `limit`th largest.
// `most` has to be the largest error, and neither it nor `least` may be negative or NaN.
pub simd fn pick_largest(
  errors: [Row],
  least: F64,
  most: F64,
  limit: Size,
  edit places: List<Size>,
) {
  require limit > 0

  claim places.size <= limit
  claim every i in 1..places.size { places[i - 1] < places[i] }

  is_short = count_reaching(errors, least) > limit
  bar = if is_short { bar_for(errors, least, most, limit) } else { least }
  places.clear()
  for at, row in errors {
    var left = lanes_where(k => row[k] >= bar)
    while left != 0 {
      invariant every i in 1..places.size { places[i - 1] < places[i] }
      invariant every place in places { place < at * lanes + left.trailing_zeros() }

      places.push(at * lanes + take_first(edit left))
    }
  }

  places.truncate(limit)
}

// Returns a bar that the same errors reach as reach the `rank`th largest.
//
// Positive floats are in the same order as their bits, so this halves a range of bits, in at most
// 63 passes. It stops once the bar falls in the right gap, which usually takes about a dozen.
inline fn bar_for(errors: [Row], least: F64, most: F64, rank: Size) -> F64 {
  // At least `rank` errors reach `low`, and fewer reach `high`.
  var low = least.abs().bits(), high = most.abs().bits() + 1
  while high - low > 1 {
    middle = low + (high - low) / 2
    count = count_reaching(errors, F64.from_bits(middle))
    if count == rank { return F64.from_bits(middle) }
    if count > rank { low = middle } else { high = middle }
  }

  F64.from_bits(low)
}

inline fn count_reaching(errors: [Row], bar: F64) -> Int {
  var counts = [0; lanes]
  for row in errors {
    for k in 0..lanes { counts[k] += Int(row[k] >= bar) }
  }

  var count = 0
  for k in 0..lanes { count += counts[k] }
  count
}
