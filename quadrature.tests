// The calls themselves: batches, limits, budgets, failures and cores. Each other subject has its
// own file in tests/.

import math { pi }
import ./tests/helpers {
  between, infinity, is_right, is_right_and_honest, solve, tight, whole_line,
}

test "each problem of a batch gets its own area" {
  rates = List.filled_by(40, i => 0.01 * 1.3.powi(i))
  problems = rates.map(rate => Problem { ..whole_line(), parameters: rate })
  integrals = integrate(problems, block => block.map((rate, x) => (-rate * x * x).exp()))
  for i, rate in rates {
    expect is_right_and_honest(integrals[i], (pi / rate).sqrt(), tight)
  }
}

test "an empty batch has no answers" {
  expect integrate(List<Problem<F64>>(), block => block.x).is_empty()
}

test "an easy curve takes one piece" {
  integral = solve(between(0.0, pi), x => x.sin())
  expect is_right_and_honest(integral, 2.0, tight)
    and integral.evaluations == 33
    and integral.pieces.size == 1
}

test "reversed limits change the sign, and equal ones give 0" {
  reversed = solve(between(infinity, 0.0), x => (-x).exp())
  expect is_right_and_honest(reversed, -1.0, tight)
    and reversed.pieces.all(piece => piece.area <= 0.0)
  empty = solve(between(2.0, 2.0), _ => F64.nan())
  expect empty.status == :converged and empty.area == 0.0 and empty.evaluations == 0
}

test "a break point makes a jump cheap" {
  blind = solve(between(0.0, 1.0), x => if x < 0.3 { 1.0 } else { 2.0 })
  told = solve(Problem { ..between(0.0, 1.0), breaks: [0.3] }, x => if x < 0.3 { 1.0 } else { 2.0 })
  expect is_right_and_honest(blind, 1.7, tight) and blind.evaluations > 1000
  expect is_right_and_honest(told, 1.7, tight) and told.evaluations == 128
}

test "a break point shows where a power's tail is cut off" {
  problem = Problem { ..between(1.0, infinity), breaks: [1e6] }
  expect is_right(solve(problem, x => if x < 1e6 { x.pow(-1.5) } else { 0.0 }), 1.998, tight)
}

test "a budget that only makes the first look coarser doesn't change the status" {
  integral = solve(Problem { ..between(0.0, 1.0), budget: 17 }, x => x * x)
  expect is_right_and_honest(integral, 1.0 / 3.0, tight) and integral.evaluations == 17
}

test "an area of 0 needs an absolute tolerance" {
  expect solve(between(-1.0, 1.0), x => x.sin()).status == :limited_by_rounding
  problem = between(-1.0, 1.0, Tolerance { absolute: 1e-12 })
  expect solve(problem, x => x.sin()).status == :converged
}

test "heights of 1e307 have their area, and those of 1e308 overflow the error" {
  expect is_right(solve(between(0.0, 1.0), _ => 1e307), 1e307, tight)
  integral = solve(between(0.0, 1.0), _ => 1e308)
  expect integral.status == :not_finite and integral.area.is_finite() and integral.error.is_nan()
}

test "a problem that runs out of budget has used nearly all of it" {
  integral = solve(Problem { ..between(0.0, 1.0), budget: 1000 }, x => (1e4 * x).cos())
  expect integral.status == :out_of_budget and 1000 - 34 < integral.evaluations <= 1000
}

test "the busiest pieces point to a kink that wasn't declared" {
  integral = solve(between(0.0, infinity), x => (-(x - 2.7).abs()).exp())
  expect integral.busiest(3).count(piece => 2.698 < piece.from and piece.to < 2.702) == 3
  all = integral.busiest(1000)
  expect all.size == integral.pieces.size and all.last()?.to == infinity
  expect all.sum(piece => piece.evaluations) == integral.evaluations
}

data OffTheTable { x: F64 }

test "the block function's failure ends the batch" {
  expect integrate([between(0.0, 1.0)], block => {
    if block.x[0] > 0.5 { fail OffTheTable { x: block.x[0] } }
    block.x
  }) fails OffTheTable { .. }
}

test "a parallel batch gives the same answers, in the same order" {
  problems =
    List.filled_by(each(0, 1, 600), i => Problem { ..between(0.0, 1.0), parameters: F64(i) / 7.0 })
  expect integrate_in_parallel(problems, block => block.map((rate, x) => (rate * x).cos()))
    == integrate(problems, block => block.map((rate, x) => (rate * x).cos()))
}

test "a failure in any core's share ends a parallel batch" {
  bad = each(0, 300, 599)
  problems = List.filled_by(600, i => Problem { ..between(0.0, 1.0), parameters: F64(i) })
  expect integrate_in_parallel(problems, block => {
    if block.parameters.has(F64(bad)) { fail OffTheTable { x: block.x[0] } }
    block.x
  }) fails OffTheTable { .. }
}
