fn row(f: fn(Int) -> F64) -> Row {
  var values = [0.0; lanes]
  for k in 0..lanes { values[k] = f(k) }
  values
}

// Each lane integrates cos(rate * x) from 0 to 1, at its own rate.
fn refine_waves(level: Level, edit sums: Sums, rates: Row) -> Estimates {
  frames = Frames { origin: [0.0; lanes], span: [1.0; lanes], magnitude: [1.0; lanes] }
  var block = Block { x: [0.0; lanes], parameters: rates, used: lanes }
  refine(:inner, level, frames, edit sums, edit block, b => b.map((rate, x) => (rate * x).cos()))
}

test "each halving brings a lane closer to its own area, and the error says how close" {
  rates = row(k => 30.0 + F64(k))
  var sums = Sums.new(), last_truncation = [F64.infinity(); lanes]
  for level in Level.all {
    estimates = refine_waves(level, edit sums, rates)
    for k, rate in rates {
      error = estimates.truncation[k] + estimates.rounding[k]
      expect estimates.area[k].is_near(rate.sin() / rate, error)
      expect estimates.truncation[k] < last_truncation[k] / 8.0
    }

    last_truncation = estimates.truncation
  }

  expect last_truncation.all(error => error < 1e-14)
}

test "an interval can move to another lane between halvings" {
  var stayed = Sums.new(), moved = Sums.new()
  _ = refine_waves(:coarse, edit stayed, row(k => F64(k)))
  for k in 0..lanes { moved.copy_lane(lanes - 1 - k, stayed, k) }
  expected = refine_waves(:medium, edit stayed, row(k => F64(k)))
  found = refine_waves(:medium, edit moved, row(k => F64(lanes - 1 - k)))
  expect found.area.reversed() == expected.area[..]
  expect found.truncation.reversed() == expected.truncation[..]
  expect found.rounding.reversed() == expected.rounding[..]
}

test "a NaN stays in its lane" {
  var sums = Sums.new()
  estimates = refine_waves(:coarse, edit sums, row(k => if k == 3 { F64.nan() } else { 1.0 }))
  for k in 0..lanes { expect estimates.area[k].is_nan() == (k == 3) }
}
