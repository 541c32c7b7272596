// Chebyshev polynomials, whose swings line up with the points of a finite range's first piece.

import quadrature { Problem, Tolerance, integrate }
import random
import ./helpers { any_size, is_right, tight }

fn chebyshev(degree: Int, x: F64) -> F64 { (F64(degree) * x.acos()).cos() }

// From -1 to 1.
fn area_of(degree: Int) -> F64 {
  if degree % 2 == 0 { 2.0 / F64(1 - degree * degree) } else { 0.0 }
}

test "a Chebyshev polynomial's square has its area, up to degree 1,000" {
  set_time_limit(120s)
  problems =
    List.filled_by(1000, i => Problem { parameters: i + 1, from: -1.0, to: 1.0, tolerance: tight })
  for i, integral in integrate(problems, block => block.map((n, x) => chebyshev(n, x).powi(2))) {
    expect is_right(integral, 1.0 - 1.0 / F64(4 * (i + 1) * (i + 1) - 1), tight)
  }
}

test "a Chebyshev polynomial's square has its area when it's mapped to another range" {
  problem = Problem { parameters: 32, from: 0.0, to: 1.0, tolerance: tight }
  integrals =
    integrate([problem], block => block.map((n, x) => chebyshev(n, 2.0 * x - 1.0).powi(2)))
  expect is_right(integrals[0], 0.4998778998778999, tight)
}

const absolute = Tolerance { absolute: 1e-10 }

test "each product of Chebyshev polynomials in a mass matrix has its area" {
  set_time_limit(120s)
  var problems = List<Problem<(Int, Int)>>()
  for n in 0..=100 {
    for m in 0..=n {
      problems.push(Problem { parameters: (m, n), from: -1.0, to: 1.0, tolerance: absolute })
    }
  }

  integrals =
    integrate(problems, block => block.map(((m, n), x) => chebyshev(m, x) * chebyshev(n, x)))
  for i, integral in integrals {
    (m, n) = problems[i].parameters
    expect is_right(integral, (area_of(m + n) + area_of(n - m)) / 2.0, absolute)
  }
}

test "a Chebyshev polynomial times another curve has its area" {
  problem = Problem { parameters: 60, from: -1.0, to: 1.0, tolerance: absolute }
  integrals = integrate([problem], block => block.map((n, x) => x.exp() * chebyshev(n, x)))
  expect is_right(integrals[0], -0.000858051043967, absolute)
}

data Product { degrees: [Int; 3], center: F64, radius: F64 }

fn Product.height(self, x: F64) -> F64 {
  t = ((x - @center) / @radius).clamp(-1.0, 1.0)
  chebyshev(@degrees[0], t) * chebyshev(@degrees[1], t) * chebyshev(@degrees[2], t)
}

fn Product.area(self) -> F64 {
  (a, b, c) = (@degrees[0], @degrees[1], @degrees[2])
  @radius * [a + b + c, a + b - c, a - b + c, a - b - c].sum(degree => area_of(degree)) / 4.0
}

fn any_product(edit rng: random.Rng) -> Problem<Product> {
  radius = any_size(edit rng, -50.0, 50.0)
  center = radius * [0.0, 1.0, 20.0 * rng.float() - 10.0][rng.below(3)]
  degrees = [rng.below(400), rng.below([1, 100][rng.below(2)]), rng.below([1, 9][rng.below(2)])]
  Problem {
    parameters: Product { degrees, center, radius },
    from: center - radius,
    to: center + radius,
    tolerance: Tolerance { absolute: radius * any_size(edit rng, -10.0, -2.0) },
  }
}

test "any product of Chebyshev polynomials has its area, on any range" (seed: u64) {
  var rng = random.new(seed)
  problems = List.filled_by(8, _ => any_product(edit rng))
  for i, integral in integrate(problems, block => block.map((product, x) => product.height(x))) {
    expect is_right(integral, problems[i].parameters.area(), problems[i].tolerance)
  }
}

// With these, the first look stops at each of its levels.
test "no budget is so small that a polynomial passes for one of lower degree" {
  (budget, tolerance) = (each(17, 33, 65), Tolerance { absolute: 0.02 })
  problems =
    List.filled_by(2000, n => Problem { parameters: n, from: -1.0, to: 1.0, tolerance, budget })
  for n, integral in integrate(problems, block => block.map(chebyshev)) {
    expect is_right(integral, area_of(n), tolerance) or integral.status is :out_of_budget
  }
}
