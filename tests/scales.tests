// Curves that are far from 1 wide, as a caller sees them.

import quadrature { InvalidProblem, Problem, Tolerance, integrate, integrate_in_parallel }

const infinity = F64.infinity()

const usual = Problem {
  parameters: 1.0,
  from: 0.0,
  to: infinity,
  tolerance: Tolerance { relative: 1e-10 },
}

test "a bad scale is refused before any curve is evaluated" {
  problems = [usual, usual, Problem { ..usual, scale: each(0.0, -1.0, infinity, F64.nan()) }]
  refusal = InvalidProblem { index: 2, flaw: :bad_scale }
  expect "{refusal}" == "problem 2: the scale is 0, negative, infinite or NaN"
  expect integrate(problems, _ => panic("a curve was evaluated")) fails InvalidProblem {
    index: 2,
    flaw: :bad_scale,
  }

  expect integrate_in_parallel(problems, _ => panic("a curve was evaluated")) fails InvalidProblem {
    index: 2,
    flaw: :bad_scale,
  }
}
