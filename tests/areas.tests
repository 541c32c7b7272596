// What the tests of `:converged` share. They hold an answer to its tolerance, as a caller does, and
// not to its own error estimate.

import quadrature { Integral, Problem, Tolerance, integrate }
import random

// Its area over the whole line is `bell_area`.
pub fn bell(x: F64) -> F64 { (-x * x / 2.0).exp() }

pub const bell_area = 2.5066282746310005

pub fn solve(problem: Problem<F64>, curve: fn(F64) -> F64) -> Integral {
  integrate([problem], block => block.map((_, x) => curve(x)))[0]
}

pub fn is_right(integral: Integral, area: F64, tolerance: Tolerance) -> Bool {
  margin = max(tolerance.absolute, tolerance.relative * area.abs())
  integral.status is :converged and integral.area.is_near(area, margin)
}

// A size from 10^least to 10^most.
pub fn any_size(edit rng: random.Rng, least: F64, most: F64) -> F64 {
  10.0.pow(least + (most - least) * rng.float())
}
