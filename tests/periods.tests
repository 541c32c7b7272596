// Tails that swing, as a caller sees them.

import math { pi, tau }
import quadrature { Integral, InvalidProblem, Problem, Tolerance, integrate, integrate_in_parallel }

const infinity = F64.infinity()

const usual = Problem {
  parameters: 1.0,
  from: 0.0,
  to: infinity,
  tolerance: Tolerance { absolute: 1e-8, relative: 1e-8 },
  period: tau,
}

fn solve(problem: Problem<F64>, curve: fn(F64) -> F64) -> Integral {
  integrate([problem], block => block.map((_, x) => curve(x)))[0]
}

// This is NaN beyond 2^53, as `sin` is.
fn sinc(x: F64) -> F64 { x.sin() / x }

// The areas and errors are compared by their bits, so that NaNs are equal.
fn are_same(a: Integral, b: Integral) -> Bool {
  (a.status, a.evaluations, a.area.bits(), a.error.bits())
    == (b.status, b.evaluations, b.area.bits(), b.error.bits())
}

test "a bad period is refused before any curve is evaluated" {
  problems = [usual, usual, Problem { ..usual, period: each(0.0, -1.0, F64.nan()) }]
  refusal = InvalidProblem { index: 2, flaw: :bad_period }
  expect "{refusal}" == "problem 2: the period is 0, negative or NaN"
  expect integrate(problems, _ => panic("a curve was evaluated")) fails InvalidProblem {
    index: 2,
    flaw: :bad_period,
  }

  expect integrate_in_parallel(problems, _ => panic("a curve was evaluated")) fails InvalidProblem {
    index: 2,
    flaw: :bad_period,
  }
}

test "between finite limits, a period changes nothing" {
  (from, to) = each((0.0, 100.0), (100.0, 0.0), (-F64.max_value(), F64.max_value()))
  problem = Problem { ..usual, from, to, budget: 20_000, period: each(tau, 1e-3, 1e9) }
  expect are_same(solve(problem, sinc), solve(Problem { ..problem, period: infinity }, sinc))
}
