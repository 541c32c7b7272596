import ./packing { Packing }
import ./rules { Shape }

fn row(f: fn(Int) -> F64) -> Row {
  var values = [0.0; lanes]
  for k in 0..lanes { values[k] = f(k) }
  values
}

fn unit_bundle() -> Bundle {
  var bundle = Bundle { shape: :inner, used: lanes }
  bundle.jobs.end = [1.0; lanes]
  bundle
}

// Each lane integrates cos(rate * x) from 0 to 1, at its own rate.
fn refine_waves(edit bundle: Bundle, level: Level, rates: Row) -> Findings {
  var found = Findings {}
  bundle.level = level
  refine(
    edit bundle,
    lane => rates[lane],
    _ => 1.0,
    b => b.map((rate, x) => (rate * x).cos()),
    edit found,
  )
  found
}

test "each halving brings a lane closer to its own area, and the error says how close" {
  rates = row(k => 30.0 + F64(k))
  var bundle = unit_bundle(), last_truncation = [F64.infinity(); lanes]
  for level in Level.all {
    found = refine_waves(edit bundle, level, rates)
    for k, rate in rates {
      expect found.area[k].is_near(rate.sin() / rate, found.error[k])
      expect bundle.sums.truncation[k] < last_truncation[k] / 8.0
    }

    last_truncation = bundle.sums.truncation
  }

  expect last_truncation.all(error => error < 1e-14)
}

test "an interval can move to another lane between halvings" {
  var stayed = unit_bundle(), moved = unit_bundle()
  _ = refine_waves(edit stayed, :coarse, row(k => F64(k)))
  moved.sums.take_lanes(stayed.sums, Packing.of(0xffff, 5).rest())
  expected = refine_waves(edit stayed, :medium, row(k => F64(k)))
  found = refine_waves(edit moved, :medium, row(k => F64((k + lanes - 5) % lanes)))
  for k in 0..lanes {
    to = (k + 5) % lanes
    expect found.area[to] == expected.area[k] and found.error[to] == expected.error[k]
    expect moved.sums.truncation[to] == stayed.sums.truncation[k]
  }
}

test "a NaN stays in its lane" {
  var bundle = unit_bundle()
  found = refine_waves(edit bundle, :coarse, row(k => if k == 3 { F64.nan() } else { 1.0 }))
  for k in 0..lanes { expect found.area[k].is_nan() == (k == 3) }
}

// Such an area is all guesswork, so no relative tolerance below 1 may be met by it.
test "an area that comes from one sample is within its error, however small that sample is" {
  shape = each(Shape.all)
  node = shape.added_nodes(:coarse)[each(0..8)]
  var bundle = Bundle { ..unit_bundle(), shape }, found = Findings {}
  if shape is :tail { bundle.jobs.start = [1.0; lanes] }
  heights = row(k => 5e-324 * 6.0.powi(k))
  refine(
    edit bundle,
    lane => heights[lane],
    _ => 1.0,
    block => block.map((height, x) => if x == node.position { height } else { 0.0 }),
    edit found,
  )

  expect found.area[lanes - 1] > 0.0
  for k in 0..lanes { expect found.error[k] >= found.area[k] }
}
