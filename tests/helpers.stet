// What the tests share: problems to start from, curves with known areas, and checks of an answer.

import math { pi }
import quadrature { Integral, Problem, Tolerance, integrate }
import random

pub const infinity = F64.infinity()
pub const tight = Tolerance { relative: 1e-10 }

pub fn between(from: F64, to: F64, tolerance: Tolerance = tight) -> Problem<F64> {
  Problem { parameters: 0.0, from, to, tolerance }
}

pub fn whole_line(tolerance: Tolerance = tight) -> Problem<F64> {
  between(-infinity, infinity, tolerance)
}

// Runs a batch of one.
pub fn solve(problem: Problem<F64>, curve: fn(F64) -> F64) -> Integral {
  integrate([problem], block => block.map((_, x) => curve(x)))[0]
}

// It's converged, and the true area is within the tolerance. Its own error estimate may be short.
pub fn is_right(integral: Integral, area: F64, tolerance: Tolerance) -> Bool {
  integral.status is :converged and integral.area.is_near(area, margin(area, tolerance))
}

// The true area is within its own error estimate, whatever its status. `slack` is for rounding in a
// curve's formula or in its true area, which the package can't see.
pub fn is_honest(integral: Integral, area: F64, slack: F64 = 0.0) -> Bool {
  integral.area.is_near(area, integral.error + slack)
}

// The strictest check. It's both of those, and its error estimate is within the tolerance too.
pub fn is_right_and_honest(integral: Integral, area: F64, tolerance: Tolerance) -> Bool {
  is_right(integral, area, tolerance)
    and is_honest(integral, area)
    and integral.error <= margin(area, tolerance)
}

// This isn't `Tolerance.allowed`, since a slip there would then loosen the tests too.
fn margin(area: F64, tolerance: Tolerance) -> F64 {
  max(tolerance.absolute, tolerance.relative * area.abs())
}

// Its area over the whole line is `bell_area`.
pub fn bell(x: F64) -> F64 { (-x * x / 2.0).exp() }

pub const bell_area = 2.5066282746310005

// Peaks at 0 that are about 1 wide, with their areas over the whole line.
pub table Profile | area: F64 {
  bell            | bell_area
  cusp            | 2.0
  resonance       | pi
  triangle        | 0.5
}

pub fn Profile.height(self, x: F64) -> F64 {
  match self {
    :bell => bell(x)
    :cusp => (-x.abs()).exp()
    :resonance => 1.0 / (1.0 + x * x)
    :triangle => max(0.0, 1.0 - 2.0 * x.abs())
  }
}

// The size that's this share of the way from 10^least to 10^most.
pub fn size_at(share: F64, least: F64, most: F64) -> F64 {
  10.0.pow(least + (most - least) * share)
}

pub fn any_size(edit rng: random.Rng, least: F64, most: F64) -> F64 {
  size_at(rng.float(), least, most)
}

// Its absolute bound is from 1e-10 to 0.01, and it may have a relative one too.
pub fn with_absolute_part(edit rng: random.Rng) -> Tolerance {
  Tolerance { absolute: 0.1.pow(2.0 + 8.0 * rng.float()), relative: [0.0, 1e-8][rng.below(2)] }
}

// Distances of every size, from 0.1 down to 1e-11, in no order.
pub const gaps: List<F64> = List.filled_by(97, i => 0.1.pow(1.0 + F64(i * 37 % 97) / 9.6))

// Ranges about 1 wide, whose lower or upper limit is on a break point at 0, or at any distance to
// either side of it.
pub fn ranges_near_break(parameters: F64, tolerance: Tolerance) -> List<Problem<F64>> {
  limits = [0.0] + gaps.flat_map(gap => [gap, -gap, gap * gap, -gap * gap])
  limits
    .flat_map(limit => [(limit, 1.0), (-1.0, limit)])
    .map(((from, to)) => { Problem { parameters, from, to, breaks: [0.0], tolerance } })
}
