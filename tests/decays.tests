// Lone curves that are so narrow that the first samples see next to nothing of them.

import math { pi }
import quadrature { Problem, Tolerance, integrate }
import random
import ./helpers { any_size, bell, bell_area, between, infinity, is_right, solve, tight }

const usual = between(0.0, infinity)

// test/fine_sweeps.sh runs these two sweeps in full.
test "a decay has its area at each rate around 3.167e7" {
  problems = List.filled_by(200, i => Problem { ..usual, parameters: 1e4 * F64(3100 + i) })
  for i, integral in integrate(problems, block => block.map((rate, x) => (-rate * x).exp())) {
    expect is_right(integral, 1.0 / problems[i].parameters, tight)
  }
}

test "a decay has its area up to each limit around 1.597e7" {
  problems = List.filled_by(200, i => Problem { ..usual, to: 1e3 * F64(15_900 + i) })
  for integral in integrate(problems, block => block.map((_, x) => (-x).exp())) {
    expect is_right(integral, 1.0, tight)
  }
}

test "Planck's curve and a bell curve have their areas when the first samples barely see them" {
  energy = 3.302e-8
  planck = solve(usual, x => x.powi(3) / ((x / energy).exp() - 1.0))
  expect is_right(planck, (pi * energy).powi(4) / 15.0, tight)
  narrow = solve(Problem { ..usual, from: -infinity }, x => bell(x / 6.05e-7))
  expect is_right(narrow, 6.05e-7 * bell_area, tight)
}

// How near 0 the first `count` samples come, if they find nothing.
fn nearest_sample(problem: Problem<F64>, count: Size) -> F64 {
  var distances = List<F64>()
  _ = integrate([problem], block => {
    for k in 0..block.used { distances.push(block.x[k].abs()) }
    block.map((_, _) => 0.0)
  })

  distances[..count].min() else panic("the count is more than 0")
}

// The rate is chosen to give the nearest sample a tiny height, wherever the method puts that.
test "a decay has its area, however faintly the samples first see it" (seed: u64) {
  var rng = random.new(seed)
  far = any_size(edit rng, 0.0, 100.0)
  (from, to) = [(0.0, infinity), (-infinity, 0.0), (0.0, far), (-far, 0.0)][rng.below(4)]
  range = Problem { ..usual, from, to }
  nearest = nearest_sample(range, 30 + rng.below(300))
  problems = List.filled_by(12, _ => {
    rate = -any_size(edit rng, -323.5, -305.0).ln() / nearest
    tolerance = [tight, Tolerance { absolute: 1e-8 / rate }][rng.below(2)]
    Problem { ..range, parameters: rate, tolerance }
  })

  for i, integral in integrate(problems, block => block.map((rate, x) => (-rate * x.abs()).exp())) {
    expect is_right(integral, 1.0 / problems[i].parameters, problems[i].tolerance)
  }
}
