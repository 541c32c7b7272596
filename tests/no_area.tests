// Curves that have no area, and their neighbors that do.

import math { pi, tau }
import quadrature { Problem, Tolerance, integrate }
import ./areas { bell, is_right, solve }

const infinity = F64.infinity()
const tight = Tolerance { relative: 1e-10 }

fn between(from: F64, to: F64, tolerance: Tolerance = tight) -> Problem<F64> {
  Problem { parameters: 0.0, from, to, tolerance }
}

test "1 / x never converges, even if its formula overflows to 0 far out" {
  tolerance = Tolerance { relative: each(0.02, 1e-6, 1e-10) }
  for integral in [
    solve(between(0.0, infinity, tolerance), x => x / (1.0 + x * x)),
    solve(between(0.0, infinity, tolerance), x => 1.0 / (1.0 + x * x).sqrt()),
    solve(between(1.0, infinity, tolerance), x => 1.0 / x),
    solve(between(0.0, 1.0, tolerance), x => 1.0 / x),
  ] {
    expect integral.status == :limited_by_rounding and integral.error == infinity
  }
}

fn pareto_mean(shape: F64, x: F64) -> F64 { x * (shape / x.pow(shape + 1.0)) }

// The shapes run from `least` to `most` hundredths.
fn pareto_sweep(least: Int, most: Int, tolerance: Tolerance) -> List<Problem<F64>> {
  List.filled_by(most - least + 1, i => {
    Problem { ..between(1.0, infinity, tolerance), parameters: F64(least + i) / 100.0 }
  })
}

test "a Pareto's mean doesn't converge for shapes up to 1" {
  problems = pareto_sweep(10, 100, Tolerance { relative: each(0.02, 1e-6, 1e-10) })
  for integral in integrate(problems, block => block.map(pareto_mean)) {
    expect integral.status != :converged
  }
}

test "it does from 1.1 on" {
  problems = pareto_sweep(110, 300, tight)
  for i, integral in integrate(problems, block => block.map(pareto_mean)) {
    expect is_right(integral, problems[i].parameters / (problems[i].parameters - 1.0), tight)
  }
}

test "a Cauchy's mean doesn't converge, though its tails cancel" {
  tolerance =
    each(Tolerance { relative: 1e-8 }, Tolerance { absolute: 1e-8 }, Tolerance { relative: 0.02 })
  center = each(3.0, 1e4)
  mean =
    solve(between(-infinity, infinity, tolerance), x => x / (pi * (1.0 + (x - center).powi(2))))
  expect mean.status != :converged
}

test "curves that are nearly as steep, very wide or cancel to 0 keep their areas" {
  (loose, absolute) = (Tolerance { relative: 1e-6 }, Tolerance { absolute: 1e-8 })
  expect is_right(solve(between(0.0, 1.0, loose), x => x.pow(-0.9)), 10.0, loose)
  expect is_right(solve(between(1.0, 1e100), x => 1.0 / x), 230.25850929940458, tight)
  expect is_right(solve(between(0.0, infinity), x => (-x / 1e40).exp()), 1e40, tight)
  scaled = Problem { ..between(0.0, infinity), scale: 1e200 }
  expect is_right(solve(scaled, x => (-x / 1e200).exp()), 1e200, tight)
  expect is_right(solve(between(0.0, tau, absolute), x => x.sin()), 0.0, absolute)
  expect is_right(solve(between(-infinity, infinity, absolute), x => x * bell(x)), 0.0, absolute)
}
