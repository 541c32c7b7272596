// Chebyshev polynomials, whose swings line up with the points of a finite range's first piece.

import quadrature { Problem, Tolerance, integrate }
import ./areas { is_right }

const tight = Tolerance { relative: 1e-10 }

fn chebyshev(degree: Int, x: F64) -> F64 { (F64(degree) * x.acos()).cos() }

// From -1 to 1.
fn area_of(degree: Int) -> F64 {
  if degree % 2 == 0 { 2.0 / F64(1 - degree * degree) } else { 0.0 }
}

test "a square has its area, up to degree 1,000" {
  set_time_limit(120s)
  problems =
    List.filled_by(1000, i => Problem { parameters: i + 1, from: -1.0, to: 1.0, tolerance: tight })
  for i, integral in integrate(problems, block => block.map((n, x) => chebyshev(n, x).powi(2))) {
    expect is_right(integral, 1.0 - 1.0 / F64(4 * (i + 1) * (i + 1) - 1), tight)
  }
}

test "so does one that's mapped to another range" {
  problem = Problem { parameters: 32, from: 0.0, to: 1.0, tolerance: tight }
  integrals =
    integrate([problem], block => block.map((n, x) => chebyshev(n, 2.0 * x - 1.0).powi(2)))
  expect is_right(integrals[0], 0.4998778998778999, tight)
}

const absolute = Tolerance { absolute: 1e-10 }

test "so does each product in a mass matrix" {
  set_time_limit(120s)
  var problems = List<Problem<(Int, Int)>>()
  for n in 0..=100 {
    for m in 0..=n {
      problems.push(Problem { parameters: (m, n), from: -1.0, to: 1.0, tolerance: absolute })
    }
  }

  integrals =
    integrate(problems, block => block.map(((m, n), x) => chebyshev(m, x) * chebyshev(n, x)))
  for i, integral in integrals {
    (m, n) = problems[i].parameters
    expect is_right(integral, (area_of(m + n) + area_of(n - m)) / 2.0, absolute)
  }
}

test "so does a product with another curve" {
  problem = Problem { parameters: 60, from: -1.0, to: 1.0, tolerance: absolute }
  integrals = integrate([problem], block => block.map((n, x) => x.exp() * chebyshev(n, x)))
  expect is_right(integrals[0], -0.000858051043967, absolute)
}
