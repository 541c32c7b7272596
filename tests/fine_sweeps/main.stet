// Sweeps a decay's rate, and then its limit, in steps so fine that its nearest sample takes heights
// of every size. It fails unless every answer is converged and right.

import quadrature { Problem, Tolerance, integrate_in_parallel }

const size = 100_000
const tolerance = Tolerance { relative: 1e-10 }

data WrongArea { rate: F64, to: F64, area: F64 }

fn main() {
  usual = Problem { parameters: 1.0, from: 0.0, to: F64.infinity(), tolerance }
  problems = List.filled_by(size, i => Problem { ..usual, parameters: 1e4 * F64(i + 1) })
    + List.filled_by(size, i => Problem { ..usual, to: 1e3 * F64(i + 1) })
  integrals = integrate_in_parallel(problems, block => block.map((rate, x) => (-rate * x).exp()))
  for i, integral in integrals {
    Problem { parameters: rate, to, .. } = problems[i]
    is_right = integral.status is :converged and (integral.area * rate - 1.0).abs() <= 1e-10
    if not is_right { fail WrongArea { rate, to, area: integral.area } }
  }
}
