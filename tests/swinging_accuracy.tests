// Swinging curves whose areas are known, to see that the estimates of their rests can be believed.

import math { pi, tau }
import quadrature { Problem, Tolerance, integrate }
import random
import ./helpers { any_size, bell, between, infinity, is_honest, size_at, solve }

// This is for rounding in a curve and its area.
const slack = 1e-14

// These two numbers are drawn from 0 to 1.
data Draw { s: F64, t: F64 }

fn problems_for(seed: u64, period_of: fn(Draw) -> F64) -> List<Problem<Draw>> {
  var rng = random.new(seed)
  List.filled_by(8, _ => {
    draw = Draw { s: rng.float(), t: rng.float() }
    bound = any_size(edit rng, -9.0, -3.0)
    Problem {
      parameters: draw,
      from: 0.0,
      to: infinity,
      tolerance: Tolerance { absolute: bound, relative: bound },
      budget: 10_000,
      period: period_of(draw),
    }
  })
}

fn expect_areas(problems: [Problem<Draw>], curve: fn(Draw, F64) -> F64, area_of: fn(Draw) -> F64) {
  for i, integral in integrate(problems, block => block.map(curve)) {
    expect integral.status == :converged
      and is_honest(integral, area_of(problems[i].parameters), slack)
  }
}

fn frequency(draw: Draw) -> F64 { size_at(draw.s, -12.0, 8.0) }

test "a Fourier integral is right at any frequency" (seed: u64) {
  expect_areas(
    problems_for(seed, draw => tau / frequency(draw)),
    (draw, x) => (frequency(draw) * x).cos() / (1.0 + x * x),
    draw => pi / 2.0 * (-frequency(draw)).exp(),
  )
}

test "swings that fade as any power of x are right, in any phase" (seed: u64) {
  expect_areas(
    problems_for(seed, _ => tau),
    (draw, x) => (x + tau * draw.t).sin() * x.pow(-0.01 - 0.8 * draw.s),
    draw => (0.99 - 0.8 * draw.s).gamma() * (tau * draw.t + pi / 2.0 * (0.99 - 0.8 * draw.s)).sin(),
  )
}

test "a swinging tail that starts far out is right, on either side" (seed: u64) {
  problems = problems_for(seed, _ => tau).map(problem => {
    side = if problem.parameters.t < 0.5 { -1.0 } else { 1.0 }
    Problem { ..problem, from: side * size_at(problem.parameters.s, 1.0, 8.0), to: side * infinity }
  })

  integrals = integrate(problems, block => block.map((_, x) => (x.sin() + x.cos() / x) / x))
  for i, integral in integrals {
    from = problems[i].from
    expect integral.status == :converged and is_honest(integral, from.cos() / from, slack)
  }
}

test "a long period doesn't hide a bell curve near 0, beside a curve that swings" (seed: u64) {
  expect_areas(
    problems_for(seed, draw => tau * size_at(draw.s, 0.0, 12.0)),
    (draw, x) => (x / size_at(draw.s, 0.0, 12.0)).sin() / x + bell(x - 9.0 - 30.0 * draw.t),
    _ => pi / 2.0 + tau.sqrt(),
  )
}

test "a long period doesn't hide a bell curve at a far limit" {
  from = each(-1e6, 1e3, 1e6, 1e9)
  period = each(1e10, 1e14)
  problem = Problem { ..between(from, infinity, Tolerance { relative: 1e-5 }), period }
  integral = solve(problem, x => bell(x - from))
  expect integral.status == :converged and is_honest(integral, (pi / 2.0).sqrt(), slack)
}

test "the error allows for any wrong period" (seed: u64) {
  problems = problems_for(seed, draw => tau * size_at(draw.s, -1.5, 0.3))
  for integral in integrate(problems, block => block.map((_, x) => x.sin() / x)) {
    expect is_honest(integral, pi / 2.0, slack)
  }
}

test "the error allows for a part that doesn't swing, however faint or slow" (seed: u64) {
  problems = problems_for(seed, _ => tau)
  integrals = integrate(problems, block => block.map((draw, x) => {
    x.sin() / x + size_at(draw.s, -11.0, 0.0) * (1.0 + x).pow(-1.1 - 2.0 * draw.t)
  }))

  for i, integral in integrals {
    Draw { s, t } = problems[i].parameters
    expect is_honest(integral, pi / 2.0 + size_at(s, -11.0, 0.0) / (0.1 + 2.0 * t), slack)
  }
}

test "swings that keep their height get no estimate, however faint, whatever the period" (
  seed: u64,
) {
  problems = problems_for(seed, draw => tau * size_at(draw.s, -1.0, 1.0))
  height = each(1.0, 1e-20)
  for integral in integrate(
    problems,
    block => block.map((draw, x) => height * (x + tau * draw.t).sin()),
  ) {
    expect integral.status == :out_of_budget and integral.error == infinity
  }
}

// This is a limit that README.md gives. The test above fails on it for about one seed in 1,500,
// such as 12845932521632530515.
test "level swings can get an estimate with a period that's far too short, but don't converge" {
  problem = between(0.0, infinity, Tolerance { absolute: 2.4e-5, relative: 2.4e-5 })
  integral = solve(
    Problem { ..problem, period: 0.7029893814723094, budget: 10_000 },
    x => (x + 3.254306884634712).sin(),
  )

  expect integral.status == :out_of_budget and integral.error.is_near(795.0, 0.1)
}

test "a bump among the swings is counted, even with no break point" {
  problems = List.filled_by(140, i => Problem {
    parameters: 10.0 + F64(i),
    from: 0.0,
    to: infinity,
    tolerance: Tolerance { absolute: 1e-8 },
    period: tau,
  })

  for integral in integrate(
    problems,
    block => block.map((at, x) => x.sin() / x + 1e-3 * bell(x - at)),
  ) {
    expect integral.status == :converged
      and is_honest(integral, pi / 2.0 + 1e-3 * tau.sqrt(), slack)
  }
}
