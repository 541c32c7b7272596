// Swinging curves whose areas are known, to see that the estimates of their rests can be believed.

import math { pi, tau }
import quadrature { Integral, Problem, Tolerance, integrate }
import random

const infinity = F64.infinity()

// These two numbers are drawn from 0 to 1.
data Draw { s: F64, t: F64 }

// The size that's this share of the way from 10^least to 10^most.
fn scale(share: F64, least: F64, most: F64) -> F64 { 10.0.pow(least + (most - least) * share) }

fn problems_for(seed: u64, period_of: fn(Draw) -> F64) -> List<Problem<Draw>> {
  var rng = random.new(seed)
  List.filled_by(8, _ => {
    draw = Draw { s: rng.float(), t: rng.float() }
    bound = scale(rng.float(), -9.0, -3.0)
    Problem {
      parameters: draw,
      from: 0.0,
      to: infinity,
      tolerance: Tolerance { absolute: bound, relative: bound },
      budget: 10_000,
      period: period_of(draw),
    }
  })
}

// The extra 1e-14 is for rounding in the curve and its area, which the package can't see.
fn is_honest(integral: Integral, area: F64) -> Bool {
  integral.area.is_near(area, integral.error + 1e-14)
}

fn expect_areas(problems: [Problem<Draw>], curve: fn(Draw, F64) -> F64, area_of: fn(Draw) -> F64) {
  for i, integral in integrate(problems, block => block.map(curve)) {
    expect integral.status == :converged and is_honest(integral, area_of(problems[i].parameters))
  }
}

fn frequency(draw: Draw) -> F64 { scale(draw.s, -12.0, 8.0) }
fn bell(x: F64) -> F64 { (-x * x / 2.0).exp() }

test "a Fourier integral is right at any frequency" (seed: u64) {
  expect_areas(
    problems_for(seed, draw => tau / frequency(draw)),
    (draw, x) => (frequency(draw) * x).cos() / (1.0 + x * x),
    draw => pi / 2.0 * (-frequency(draw)).exp(),
  )
}

test "so are swings that fade as any power of x, in any phase" (seed: u64) {
  expect_areas(
    problems_for(seed, _ => tau),
    (draw, x) => (x + tau * draw.t).sin() * x.pow(-0.01 - 0.8 * draw.s),
    draw => (0.99 - 0.8 * draw.s).gamma() * (tau * draw.t + pi / 2.0 * (0.99 - 0.8 * draw.s)).sin(),
  )
}

test "so is a tail that starts far out, on either side" (seed: u64) {
  problems = problems_for(seed, _ => tau).map(problem => {
    side = if problem.parameters.t < 0.5 { -1.0 } else { 1.0 }
    Problem { ..problem, from: side * scale(problem.parameters.s, 1.0, 8.0), to: side * infinity }
  })

  integrals = integrate(problems, block => block.map((_, x) => (x.sin() + x.cos() / x) / x))
  for i, integral in integrals {
    from = problems[i].from
    expect integral.status == :converged and is_honest(integral, from.cos() / from)
  }
}

test "a long period doesn't hide a bell curve near 0, beside a curve that swings" (seed: u64) {
  expect_areas(
    problems_for(seed, draw => tau * scale(draw.s, 0.0, 12.0)),
    (draw, x) => (x / scale(draw.s, 0.0, 12.0)).sin() / x + bell(x - 9.0 - 30.0 * draw.t),
    _ => pi / 2.0 + tau.sqrt(),
  )
}

test "nor one at a far limit" {
  from = each(-1e6, 1e3, 1e6, 1e9)
  period = each(1e10, 1e14)
  problem = Problem {
    parameters: 0,
    from,
    to: infinity,
    tolerance: Tolerance { relative: 1e-5 },
    period,
  }

  integral = integrate([problem], block => block.map((_, x) => bell(x - from)))[0]
  expect integral.status == :converged and is_honest(integral, (pi / 2.0).sqrt())
}

test "the error allows for any wrong period" (seed: u64) {
  problems = problems_for(seed, draw => tau * scale(draw.s, -1.5, 0.3))
  for integral in integrate(problems, block => block.map((_, x) => x.sin() / x)) {
    expect is_honest(integral, pi / 2.0)
  }
}

test "it allows for a part that doesn't swing, however faint or slow" (seed: u64) {
  problems = problems_for(seed, _ => tau)
  integrals = integrate(problems, block => block.map((draw, x) => {
    x.sin() / x + scale(draw.s, -11.0, 0.0) * (1.0 + x).pow(-1.1 - 2.0 * draw.t)
  }))

  for i, integral in integrals {
    Draw { s, t } = problems[i].parameters
    expect is_honest(integral, pi / 2.0 + scale(s, -11.0, 0.0) / (0.1 + 2.0 * t))
  }
}

test "swings that keep their height get no estimate, however faint, whatever the period" (
  seed: u64,
) {
  problems = problems_for(seed, draw => tau * scale(draw.s, -1.0, 1.0))
  height = each(1.0, 1e-20)
  for integral in integrate(
    problems,
    block => block.map((draw, x) => height * (x + tau * draw.t).sin()),
  ) {
    expect integral.status == :out_of_budget and integral.error == infinity
  }
}

test "a bump among the swings is counted, even with no break point" {
  problems = List.filled_by(140, i => Problem {
    parameters: 10.0 + F64(i),
    from: 0.0,
    to: infinity,
    tolerance: Tolerance { absolute: 1e-8 },
    period: tau,
  })

  for integral in integrate(
    problems,
    block => block.map((at, x) => x.sin() / x + 1e-3 * bell(x - at)),
  ) {
    expect integral.status == :converged and is_honest(integral, pi / 2.0 + 1e-3 * tau.sqrt())
  }
}

// It's no larger than the absolute tolerance, and too fine for the first samples to follow.
test "a doubtful answer with a period gets its closer look" {
  problems = List.filled_by(60, i => Problem {
    parameters: 0,
    from: 0.0,
    to: infinity,
    tolerance: Tolerance { absolute: 1e-3 },
    budget: 1200 + 50 * i,
    period: tau,
  })

  integrals =
    integrate(problems, block => block.map((_, x) => 1e-12 * (1e7 * x).cos() * (-x).exp()))
  for integral in integrals {
    expect integral.error <= 1e-3 and integral.evaluations < 1120 + 2130
    expect (integral.status is :converged) == (integral.evaluations >= 1120 + 2000)
  }

  expect integrals[0].status == :out_of_budget and integrals.last()?.status == :converged
}
