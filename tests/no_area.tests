// Curves that have no area, and their neighbors that do.

import math { pi, tau }
import quadrature { Problem, Tolerance, integrate }
import random
import ./helpers { any_size, bell, between, infinity, is_right, solve, tight }

test "an area that doesn't exist never converges" {
  tolerance = Tolerance { relative: each(1e-2, 1e-8) }
  expect solve(between(0.0, 1.0, tolerance), x => 1.0 / x).status != :converged
  expect solve(between(1.0, 2.0, tolerance), x => 1.0 / (x - 1.0)).status != :converged
  expect solve(between(0.0, 1.0, tolerance), x => 1.0 / (x - 0.3)).status != :converged
  expect solve(between(1.0, infinity, tolerance), x => 1.0 / x).status != :converged
  expect solve(between(0.0, infinity, tolerance), x => x.sin()).status != :converged
  expect solve(between(-infinity, infinity, tolerance), x => x / (1.0 + x * x)).status != :converged
}

test "1 / x never converges, even if its formula overflows to 0 far out" {
  tolerance = Tolerance { relative: each(0.02, 1e-6, 1e-10) }
  for integral in [
    solve(between(0.0, infinity, tolerance), x => x / (1.0 + x * x)),
    solve(between(0.0, infinity, tolerance), x => 1.0 / (1.0 + x * x).sqrt()),
    solve(between(1.0, infinity, tolerance), x => 1.0 / x),
    solve(between(0.0, 1.0, tolerance), x => 1.0 / x),
  ] {
    expect integral.status == :limited_by_rounding and integral.error == infinity
  }
}

fn pareto_mean(shape: F64, x: F64) -> F64 { x * (shape / x.pow(shape + 1.0)) }

// The shapes run from `least` to `most` hundredths.
fn pareto_sweep(least: Int, most: Int, tolerance: Tolerance) -> List<Problem<F64>> {
  List.filled_by(most - least + 1, i => {
    Problem { ..between(1.0, infinity, tolerance), parameters: F64(least + i) / 100.0 }
  })
}

test "a Pareto's mean doesn't converge for shapes up to 1" {
  problems = pareto_sweep(10, 100, Tolerance { relative: each(0.02, 1e-6, 1e-10) })
  for integral in integrate(problems, block => block.map(pareto_mean)) {
    expect integral.status != :converged
  }
}

test "a Pareto's mean is right for shapes from 1.1 on" {
  problems = pareto_sweep(110, 300, tight)
  for i, integral in integrate(problems, block => block.map(pareto_mean)) {
    expect is_right(integral, problems[i].parameters / (problems[i].parameters - 1.0), tight)
  }
}

test "a Cauchy's mean doesn't converge, though its tails cancel" {
  tolerance =
    each(Tolerance { relative: 1e-8 }, Tolerance { absolute: 1e-8 }, Tolerance { relative: 0.02 })
  center = each(3.0, 1e4)
  mean =
    solve(between(-infinity, infinity, tolerance), x => x / (pi * (1.0 + (x - center).powi(2))))
  expect mean.status != :converged
}

test "curves that are nearly too steep, are very wide or cancel to 0 keep their areas" {
  (loose, absolute) = (Tolerance { relative: 1e-6 }, Tolerance { absolute: 1e-8 })
  expect is_right(solve(between(0.0, 1.0, loose), x => x.pow(-0.9)), 10.0, loose)
  expect is_right(solve(between(1.0, 1e100), x => 1.0 / x), 230.25850929940458, tight)
  expect is_right(solve(between(0.0, infinity), x => (-x / 1e40).exp()), 1e40, tight)
  scaled = Problem { ..between(0.0, infinity), scale: 1e200 }
  expect is_right(solve(scaled, x => (-x / 1e200).exp()), 1e200, tight)
  expect is_right(solve(between(0.0, tau, absolute), x => x.sin()), 0.0, absolute)
  expect is_right(solve(between(-infinity, infinity, absolute), x => x * bell(x)), 0.0, absolute)
}

test "a curve that's too steep gets no estimate, even if its area exists" {
  for integral in [
    solve(between(1.0, infinity), x => x.pow(-1.04)),
    solve(between(0.0, 1.0), x => x.pow(-0.96)),
  ] {
    expect integral.status == :limited_by_rounding and integral.error == infinity
  }
}

test "a curve that's 1e60 wide gets no estimate, unless that's its scale" {
  problem = between(0.0, infinity)
  integral = solve(problem, x => (-x / 1e60).exp())
  expect integral.status == :limited_by_rounding and integral.error == infinity
  expect is_right(solve(Problem { ..problem, scale: 1e60 }, x => (-x / 1e60).exp()), 1e60, tight)
}

test "a level curve of 100 doesn't hide 1 / x, even at a loose tolerance" {
  integral = solve(between(0.0, 1.0, Tolerance { relative: 0.02 }), x => 100.0 + 1.0 / x)
  expect integral.status == :limited_by_rounding and integral.error == infinity
}

// How a curve goes toward its end, where t is the distance in widths.
type Approach =
  | tail              // t^-power, toward infinity
  | overflowing_tail  // The same, by a formula that gives 0 far out
  | pole              // t^(power - 2), toward a limit or a break point

// It has an area only if its power is more than 1. A logarithm makes it only just fail to.
data Curve { approach: Approach, power: F64, has_logarithm: Bool, end: F64, width: F64, size: F64 }

fn Curve.height(self, x: F64) -> F64 {
  t = ((x - @end) / @width).abs()
  y = match @approach {
    :tail => (1.0 + t).pow(-@power)
    :overflowing_tail => (1.0 + t) / (1.0 + t).pow(@power + 1.0)
    :pole => t.pow(@power - 2.0)
  }

  @size * if @has_logarithm { y / (2.0 + t.ln().abs()) } else { y }
}

// It runs from its end in either direction, and its tolerance may be absolute or relative.
fn any_problem(edit rng: random.Rng, power: F64, bound: F64) -> Problem<Curve> {
  approach = Approach.all[rng.below(3)]
  (width, size) = (any_size(edit rng, -60.0, 60.0), any_size(edit rng, -30.0, 30.0))
  reach = [1.0, -1.0][rng.below(2)] * if approach is :pole { width } else { infinity }
  Problem {
    parameters: Curve { approach, power, has_logarithm: false, end: 0.0, width, size },
    from: min(reach, 0.0),
    to: max(reach, 0.0),
    tolerance: [
      Tolerance { relative: bound },
      Tolerance { absolute: bound * size * width },
    ][rng.below(2)],
    scale: width * any_size(edit rng, -1.0, 1.0),
  }
}

fn any_without_area(edit rng: random.Rng) -> Problem<Curve> {
  power = [1.0, rng.float()][rng.below(2)]
  bound = [0.02, any_size(edit rng, -12.0, -2.0)][rng.below(2)]
  var problem = any_problem(edit rng, power, bound)
  edit curve = problem.parameters
  curve.has_logarithm = rng.below(3) == 0
  curve.end = [0.0, curve.width * (rng.float() - 0.5)][rng.below(2)]
  (problem.from, problem.to) = (problem.from + curve.end, problem.to + curve.end)
  if rng.below(3) == 0 {
    problem.breaks = [curve.end]
    (problem.from, problem.to) = (problem.from - curve.width, problem.to + curve.width)
  }

  problem
}

test "no tail or pole that has no area converges, in any units" (seed: u64) {
  var rng = random.new(seed)
  problems = List.filled_by(8, _ => any_without_area(edit rng))
  for integral in integrate(problems, block => block.map((curve, x) => curve.height(x))) {
    expect integral.status != :converged
  }
}

// The error estimate of so steep a curve may be a little short, so this allows twice the tolerance.
test "tails of x^-1.1 and poles of x^-0.9 converge, up to 1e50 scales wide" (seed: u64) {
  var rng = random.new(seed)
  problems = List.filled_by(4, _ => {
    power = [1.1, 1.1 + rng.float()][rng.below(2)]
    problem = any_problem(edit rng, power, any_size(edit rng, -8.0, -2.0))
    scales = [1.0, 1e50, any_size(edit rng, 0.0, 50.0)][rng.below(3)]
    Problem { ..problem, scale: problem.parameters.width / scales }
  })

  for i, integral in integrate(problems, block => block.map((curve, x) => curve.height(x))) {
    Problem { parameters: curve, tolerance, .. } = problems[i]
    twice = Tolerance { absolute: 2.0 * tolerance.absolute, relative: 2.0 * tolerance.relative }
    expect is_right(integral, curve.size * curve.width / (curve.power - 1.0), twice)
  }
}
