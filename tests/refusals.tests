// Problems that are refused, before any of their batch is worked on.

import quadrature { InvalidProblem, Problem, Tolerance, integrate, integrate_in_parallel }
import ./helpers { between, infinity }

const usual = between(0.0, infinity)

test "an invalid problem is refused before any work is done" {
  var calls = 0
  expect integrate([between(0.0, 1.0), between(0.0, F64.nan())], block => {
    calls += 1
    block.x
  }) fails InvalidProblem { index: 1, flaw: :nan_limit }

  expect calls == 0
}

test "a parallel batch names the first invalid problem by its place in the whole batch" {
  problems = List.filled_by(600, i => between(0.0, if i is 500 | 599 { F64.nan() } else { 1.0 }))
  expect integrate_in_parallel(problems, block => block.x) fails InvalidProblem { index: 500, .. }
}

test "a bad period is refused before any curve is evaluated" {
  problems = [usual, usual, Problem { ..usual, period: each(0.0, -1.0, F64.nan()) }]
  refusal = InvalidProblem { index: 2, flaw: :bad_period }
  expect "{refusal}" == "problem 2: the period is 0, negative or NaN"
  expect integrate(problems, _ => panic("a curve was evaluated")) fails InvalidProblem {
    index: 2,
    flaw: :bad_period,
  }

  expect integrate_in_parallel(problems, _ => panic("a curve was evaluated")) fails InvalidProblem {
    index: 2,
    flaw: :bad_period,
  }
}

test "a bad scale is refused before any curve is evaluated" {
  problems = [usual, usual, Problem { ..usual, scale: each(0.0, -1.0, infinity, F64.nan()) }]
  refusal = InvalidProblem { index: 2, flaw: :bad_scale }
  expect "{refusal}" == "problem 2: the scale is 0, negative, infinite or NaN"
  expect integrate(problems, _ => panic("a curve was evaluated")) fails InvalidProblem {
    index: 2,
    flaw: :bad_scale,
  }

  expect integrate_in_parallel(problems, _ => panic("a curve was evaluated")) fails InvalidProblem {
    index: 2,
    flaw: :bad_scale,
  }
}

test "a bad tolerance is named before a bad period, and a bad period before a bad scale" {
  problem = Problem { ..usual, period: 0.0, scale: 0.0 }
  expect integrate([problem], block => block.x) fails InvalidProblem { flaw: :bad_period, .. }
  worse = Problem { ..problem, tolerance: Tolerance { relative: -1.0 } }
  expect integrate([worse], block => block.x) fails InvalidProblem { flaw: :bad_tolerance, .. }
}
