// Tails that swing, as a caller sees them.

import math { pi, tau }
import quadrature { Integral, Problem, Tolerance, integrate, integrate_in_parallel, lanes }
import ./helpers { bell, between, infinity, is_honest, is_right, solve, tight }

const eight_digits = Tolerance { absolute: 1e-8, relative: 1e-8 }
const usual = Problem { ..between(0.0, infinity, eight_digits), parameters: 1.0, period: tau }

// This is NaN beyond 2^53, as `sin` is.
fn sinc(x: F64) -> F64 { x.sin() / x }

// The areas and errors are compared by their bits, so that NaNs are equal.
fn are_same(a: Integral, b: Integral) -> Bool {
  (a.status, a.evaluations, a.area.bits(), a.error.bits())
    == (b.status, b.evaluations, b.area.bits(), b.error.bits())
}

test "between finite limits, a period changes nothing" {
  (from, to) = each((0.0, 100.0), (100.0, 0.0), (-F64.max_value(), F64.max_value()))
  problem = Problem { ..usual, from, to, budget: 20_000, period: each(tau, 1e-3, 1e9) }
  expect are_same(solve(problem, sinc), solve(Problem { ..problem, period: infinity }, sinc))
}

fn at_frequency(frequency: F64) -> Problem<F64> {
  Problem { ..usual, parameters: frequency, period: tau / frequency }
}

test "a sweep from a frequency of 0 is right, cheap and fills its blocks" {
  set_time_limit(120s)
  tolerance = Tolerance { absolute: 1e-10, relative: 1e-10 }
  problems = List.filled_by(10_001, i => Problem { ..at_frequency(F64(i) / 1000.0), tolerance })
  var blocks = 0
  integrals = integrate(problems, block => {
    blocks += 1
    block.map((a, x) => (a * x).cos() / (1.0 + x * x))
  })

  for i, integral in integrals {
    expect is_right(integral, pi / 2.0 * (-problems[i].parameters).exp(), tolerance)
    expect integral.evaluations < 5000
  }

  expect 100 * integrals.sum(integral => integral.evaluations) >= 95 * lanes * blocks
  with_no_period = Problem { parameters: 0.0, from: 0.0, to: infinity, tolerance }
  expect integrals[0] == solve(with_no_period, x => 1.0 / (1.0 + x * x))
}

test "sin(a x) / x is cheap at any frequency" {
  a = each(0.001, 1.0, 1000.0)
  integral = solve(at_frequency(a), x => (a * x).sin() / x)
  expect is_right(integral, pi / 2.0, eight_digits) and integral.evaluations < 5000
}

test "a tail may run toward either infinity or both, and be reversed" {
  (problem, area) = each(
    (Problem { ..usual, from: -infinity, breaks: [0.0] }, pi),
    (Problem { ..usual, from: -infinity, to: -1.0 }, 0.6247132564277136),
    (Problem { ..usual, from: infinity, to: 1.0 }, -0.6247132564277136),
  )

  expect is_right(solve(problem, sinc), area, eight_digits)
}

test "with any budget, sin(x) / x is right or out of budget" {
  problems = List.filled_by(5001, budget => Problem { ..usual, budget })
  for budget, integral in integrate(problems, block => block.map((_, x) => sinc(x))) {
    expect is_right(integral, pi / 2.0, eight_digits) or integral.status is :out_of_budget
    expect integral.evaluations <= budget
  }
}

test "a curve may be singular at its limit, or have its period only in the limit" {
  expect is_right(solve(usual, x => x.cos() / x.sqrt()), 1.2533141373155003, eight_digits)
  expect is_right(solve(usual, x => sinc((1.0 + x * x).sqrt())), 1.2019697153172066, eight_digits)
}

test "a long period doesn't hide a bell curve" {
  a = each(1e-9, 0.001, 1.0, 5.0)
  integral = solve(at_frequency(a), x => (a * x).cos() * bell(x))
  expect is_right(integral, (pi / 2.0).sqrt() * bell(a), eight_digits)
}

test "a break point still finds a far jump or bump" {
  jump =
    solve(Problem { ..usual, breaks: [100.0] }, x => sinc(x) * if x < 100.0 { 1.0 } else { 2.0 })
  bump = solve(Problem { ..usual, breaks: [300.0] }, x => sinc(x) + x.cos() * bell(x - 300.0))
  expect is_right(jump, 1.579367186700737, eight_digits)
    and is_right(bump, 1.537201800150508, eight_digits)
}

test "a break point at infinity, or a repeated one, changes nothing in a swinging tail" {
  problem = Problem { ..usual, tolerance: tight }
  integral = solve(problem, sinc)
  expect is_right(integral, pi / 2.0, tight)
  expect solve(Problem { ..problem, breaks: [infinity] }, sinc) == integral
  expect solve(Problem { ..problem, breaks: [infinity, 5.0, 5.0] }, sinc)
    == solve(Problem { ..problem, breaks: [5.0] }, sinc)
}

test "swings may grow before they fade, and those that are all 0 have faded" {
  both_ways = Problem { ..usual, from: -infinity }
  expect is_right(solve(both_ways, x => x.cos() * bell(x - 30.0)), 0.2345157138215691, eight_digits)
  far = solve(both_ways, x => x.cos() * bell(x - 300.0))
  expect is_right(far, -0.033594526644389, eight_digits) or far.status is :nothing_found
  expect solve(each(usual, both_ways), _ => 0.0).status == :nothing_found
}

test "swings that never fade use up the budget, and leave the rest unknown" {
  for integral in [
    solve(usual, x => x.sin()),
    solve(usual, x => x.cos()),
    solve(usual, x => x.sqrt() * x.cos()),
  ] {
    expect integral.status == :out_of_budget and integral.error == infinity
    rest = integral.pieces[integral.pieces.size - 1]
    expect rest.to == infinity and rest.area == 0.0 and rest.error == infinity
  }
}

test "a wrong period, or a part that doesn't swing, gives no wrong answer" {
  for (integral, area) in [
    (solve(Problem { ..usual, period: pi }, sinc), pi / 2.0),
    (solve(Problem { ..usual, period: 6.0 }, sinc), pi / 2.0),
    (solve(Problem { ..usual, period: 4.0 * pi }, sinc), pi / 2.0),
    (solve(Problem { ..usual, period: pi }, x => sinc(x).powi(2)), pi / 2.0),
    (solve(usual, x => sinc(x) + 1e-4 / (1.0 + x).powi(2)), pi / 2.0 + 1e-4),
  ] {
    expect integral.status is not :converged or integral.area.is_near(area, 1e-7)
  }
}

test "swings that floats can't tell apart, or that lie beyond 1e300, are limited by rounding" {
  (from, period) = each((1e17, tau), (0.0, 5e-324), (0.0, 1e299), (0.0, 1e305), (1e300, 1e295))
  integral = solve(Problem { ..usual, from, period }, x => x.sin_full_range() / x)
  expect integral.status == :limited_by_rounding and integral.error == infinity
  expect solve(Problem { ..usual, from, period }, sinc).status == :limited_by_rounding
}

test "a faint part that doesn't swing isn't cut short, even if it's wide or has no area" {
  loose = Problem { ..usual, tolerance: Tolerance { absolute: 1e-2 } }
  expect solve(loose, x => sinc(x) + 1e7 / (1e14 + x * x)).status == :out_of_budget
  power = each(0.0, 0.5, 1.0)
  expect solve(loose, x => sinc(x) + 1e-6 / (1.0 + x).pow(power)).status == :out_of_budget
}

test "the error allows for a part that doesn't swing, and is fainter than rough swings' errors" {
  problem = Problem { ..usual, tolerance: Tolerance { absolute: 1e-5 } }
  integral = solve(problem, x => sinc(x) + 2.5 * sinc(5.0 * x) + 2.4e-4 / (1.0 + x).pow(1.1))
  expect is_honest(integral, 0.75 * pi + 2.4e-3)
}

// The sum of b^n sin(n x) / (n! x), whose area is (pi / 2) (exp(b) - 1).
fn lopsided(b: F64, x: F64) -> F64 { (b * x.cos()).exp() * (b * x.sin()).sin() / x }

test "a strong eighth harmonic counts as a part that doesn't swing" {
  integral = solve(usual, x => lopsided(1.47, x))
  expect integral.status == :out_of_budget and integral.error < 1e-3
  expect is_honest(integral, pi / 2.0 * 1.47.expm1())
}

test "swings may be lopsided, or have jumps" {
  expect is_right(solve(usual, x => lopsided(0.5, x)), pi / 2.0 * 0.5.expm1(), eight_digits)
  problem = Problem { ..usual, tolerance: Tolerance { absolute: 1e-4 } }
  square = solve(problem, x => (-x / 100.0).exp().copysign(x.sin()))
  expect is_right(square, 100.0 * (pi / 200.0).tanh(), problem.tolerance)
}

test "a sweep of periods gives the same answers on all cores" {
  problems = List.filled_by(600, i => at_frequency(F64(i % 100) / 7.0))
  expect integrate_in_parallel(
    problems,
    block => block.map((a, x) => (a * x).cos() / (1.0 + x * x)),
  ) == integrate(problems, block => block.map((a, x) => (a * x).cos() / (1.0 + x * x)))
}

test "a value that isn't finite in a tail ends the problem, and leaves the rest unknown" {
  (at, value) = (each(5.0, 100.0, 150.0), each(F64.nan(), infinity))
  integral = solve(usual, x => if at < x < at + 1.0 { value } else { sinc(x) })
  rest = integral.pieces[integral.pieces.size - 1]
  expect integral.status == :not_finite and rest.area == 0.0 and rest.error == infinity
}

// The edge and the 64 strides are each split three times over.
test "a search covers the strides, and is out of budget exactly when it couldn't be finished" {
  problems = List.filled_by(50, i => Problem { ..usual, budget: 401 * i })
  integrals = integrate(problems, block => block.map((_, _) => 0.0))
  for integral in integrals {
    expect (integral.status is :out_of_budget) == (integral.pieces.size < 8 * 65 + 1)
  }

  expect solve(usual, _ => 0.0).pieces.size == 8 * 65 + 1
  expect integrals.last()?.status == :nothing_found
  expect is_right(solve(usual, x => max(0.0, 1.0 - (50.0 * (x - 100.0)).abs())), 0.02, eight_digits)
}

// Each new stride has to be split many times, so more of them than the rest needs would never end.
test "a sawtooth's tail is measured no further than the tolerance needs" {
  problem = Problem { ..usual, from: 1.0, period: 1.0, tolerance: Tolerance { absolute: 1e-3 } }
  integral = solve(problem, x => (x - x.floor() - 0.5) / x)
  expect is_right(integral, tau.ln() / 2.0 - 1.0, problem.tolerance)
}

// It's no larger than the absolute tolerance, and too fine for the first samples to follow.
test "a doubtful answer with a period gets its closer look" {
  problems = List.filled_by(60, i => Problem {
    parameters: 0,
    from: 0.0,
    to: infinity,
    tolerance: Tolerance { absolute: 1e-3 },
    budget: 1200 + 50 * i,
    period: tau,
  })

  integrals =
    integrate(problems, block => block.map((_, x) => 1e-12 * (1e7 * x).cos() * (-x).exp()))
  for integral in integrals {
    expect integral.error <= 1e-3 and integral.evaluations < 1120 + 2130
    expect (integral.status is :converged) == (integral.evaluations >= 1120 + 2000)
  }

  expect integrals[0].status == :out_of_budget and integrals.last()?.status == :converged
}
