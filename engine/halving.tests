import ./first_intervals { intervals_between }

const infinity = F64.infinity()

// Checks one lane against `Interval.halves`, and returns those halves.
fn checked_halves(interval: Interval, lane: Int) -> (Interval, Interval)? {
  var given = Intervals {}, low = Intervals {}, high = Intervals {}
  (given.from[lane], given.to[lane]) = (interval.from, interval.to)
  given.layout[lane] = layout_of(interval.shape, interval.is_flipped)
  with_room = halve(given, edit low, edit high)
  expected = interval.halves()
  expect with_room == if expected is none { 0 } else { u16(1) << lane }
  if expected is some((lower, upper)) {
    expect interval_of(low.from[lane], low.to[lane], low.layout[lane]) == lower
    expect interval_of(high.from[lane], high.to[lane], high.layout[lane]) == upper
  }

  expected
}

// Each bit of `turns` picks a half, and the last one is then repeated until there's no more room.
fn expect_same_splits(from: F64, to: F64, turns: u8) {
  for first in intervals_between(from, to) {
    var interval = first, depth = 0
    while checked_halves(interval, depth % lanes) is some((low, high)) {
      interval = if ((turns >> min(depth, 7)) & 1) == 0 { low } else { high }
      depth += 1
    }
  }
}

test "a lane splits an interval as `Interval.halves` does, until floats run out" {
  (from, to) = each(
    (0.0, 1.0),
    (-3.0, 1e-9),
    (1e9, 1e9 + 1.0),
    (1e299, infinity),
    (-infinity, -7.0),
    (-F64.max_value(), F64.max_value()),
  )

  expect_same_splits(from, to, each(0, 1, 0x5a, 0xa5, 0xfe, 0xff))
}

test "a lane splits an interval as `Interval.halves` does, from any limits" (
  from: F64,
  to: F64,
  turns: u8,
) {
  is_refused = [from, to].any(x => x.is_finite() and x.abs() > farthest_tail)
    and not (from.is_finite() and to.is_finite())
  if from < to and not is_refused { expect_same_splits(from, to, turns) }
}
