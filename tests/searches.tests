// The search that follows when every sample is 0, and the curves that it has to find.

import math { pi }
import quadrature { Problem, Tolerance, integrate }
import random
import ./cases { Curve, height }
import ./helpers {
  bell, bell_area, between, infinity, is_honest, is_right_and_honest, solve, tight, whole_line,
  with_absolute_part,
}

test "nothing is found of a curve that really is 0, whatever the tolerance" {
  tolerance = each(tight, Tolerance { absolute: 1e-8 }, Tolerance {})
  integral = solve(between(0.0, 1.0, tolerance), _ => 0.0)
  expect integral.status == :nothing_found and integral.evaluations == 1077
  expect integral.area == 0.0 and integral.error == 0.0
  empty = solve(between(2.0, 2.0, tolerance), _ => 0.0)
  expect empty.status == :converged and empty.evaluations == 0
}

test "a curve that's too narrow to be seen says that nothing was found" {
  problem = between(0.0, infinity, Tolerance { relative: 1e-8 })
  integral = solve(problem, x => (-x / 4e-21).exp())
  expect integral.status == :nothing_found
  expect integral.area == 0.0 and integral.error == 0.0 and integral.evaluations == 1076
}

test "a search that the budget cuts short is out of budget" {
  integral = solve(Problem { ..between(0.0, 1.0), budget: each(17, 200) }, _ => 0.0)
  expect integral.status == :out_of_budget and integral.area == 0.0 and integral.error == 0.0
}

test "a search is over when floats leave no room for it" {
  integral = solve(between(1.0, 1.0 + 1e-14), _ => 0.0)
  expect integral.status == :nothing_found and integral.evaluations == 33
}

// The areas are so small that the errors are 0 too.
test "pieces whose areas merely cancel have converged, with any budget" {
  problem = Problem { ..between(-1e-12, 1e-12), breaks: [0.0], budget: each(140, 100_000) }
  integral = solve(problem, x => 1e-300.copysign(x))
  expect integral.status == :converged and integral.area == 0.0 and integral.error == 0.0
  expect integral.pieces.all(piece => piece.area != 0.0)
}

test "a budget that ends the search before a bell curve is found says so" {
  tolerance = Tolerance { relative: 1e-8 }
  short = solve(Problem { ..whole_line(tolerance), budget: 600 }, x => bell(x - 300.0))
  expect short.status == :out_of_budget and short.area == 0.0 and short.evaluations == 591
  enough = solve(Problem { ..whole_line(tolerance), budget: 1500 }, x => bell(x - 300.0))
  expect enough.status == :converged and enough.evaluations == 855
  expect enough.area.is_near(bell_area, 2.6e-8)
}

// The curve 0, on ranges that start as 1, 2, 4 and 6 pieces, at each of these budgets.
fn empty_searches(budgets: [Size]) -> List<Problem<Curve>> {
  (from, to) = each((0.0, 1.0), (infinity, 0.0), (-infinity, infinity))
  breaks: List<F64> = if from < 0.0 and each(false, true) { [3.0] } else { [] }
  tolerance = each(Tolerance { relative: 1e-8 }, Tolerance { absolute: 1e-8 })
  parameters = Curve { family: :flat, at: 0.0 }
  budgets.map(budget => Problem { parameters, from, to, breaks, tolerance, budget })
}

test "a search is out of budget exactly when it couldn't be finished" {
  problems = empty_searches(List.filled_by(140, i => 13 * i))
  integrals = integrate(problems, block => block.map(height))

  // With no budget, the first pieces are left as they are.
  full_size = max(32, 8 * integrals[0].pieces.size)
  for integral in integrals {
    expect (integral.status is :out_of_budget) == (integral.pieces.size < full_size)
  }

  expect integrals.last()?.pieces.size == full_size
}

test "a curve that the first points miss altogether is searched for" {
  expect is_right_and_honest(solve(between(0.0, 1e6), x => (-x).exp()), 1.0, tight)
  for center in 0..=400 by 5 {
    expect is_right_and_honest(solve(whole_line(), x => bell(x - F64(center))), bell_area, tight)
  }
}

fn unit_bell(x: F64) -> F64 { bell(x) / bell_area }

test "a far limit doesn't hide half of a bell curve at 0" {
  expect is_right_and_honest(solve(between(-infinity, 1e7), unit_bell), 1.0, tight)
}

test "break points on both sides of 0 don't hide a bell curve there" {
  problem = Problem { ..whole_line(), breaks: [-1000.0, 3000.0] }
  integral = solve(problem, x => unit_bell(x + 1000.0) + unit_bell(x) + unit_bell(x - 3000.0))
  expect is_right_and_honest(integral, 3.0, tight)
}

test "break points don't cut short the search for a bell curve" {
  problem = Problem { ..whole_line(), breaks: [1.0, 2.0, 3.0] }
  expect is_right_and_honest(solve(problem, x => unit_bell(x - 380.0)), 1.0, tight)
}

// A place on either side of 0, at any scale up to 1e4 or up to 1e40.
fn any_place(edit rng: random.Rng) -> F64 {
  size = 10.0.pow([4.0, 40.0][rng.below(2)] * rng.float()) - 1.0
  if rng.below(2) == 0 { size } else { -size }
}

// An infinite range that holds all of a bell curve, with break points that have nothing to do with
// it.
fn around_bell(edit rng: random.Rng) -> Problem<F64> {
  center = 800.0 * rng.float() - 400.0
  limit = any_place(edit rng)
  (from, to) = if rng.below(3) == 0 or (limit - center).abs() < 10.0 {
    (-infinity, infinity)
  } else if limit < center {
    (limit, infinity)
  } else {
    (-infinity, limit)
  }

  breaks = List.filled_by(rng.below([1, 4, 24][rng.below(3)]), _ => any_place(edit rng))
  tolerance = Tolerance { relative: [1e-2, 1e-6, 1e-10][rng.below(3)] }
  Problem { parameters: center, from, to, breaks, tolerance }
}

test "a bell curve within 400 of 0 is found in any infinite range" (seed: u64) {
  var rng = random.new(seed)
  problems = List.filled_by(20, _ => around_bell(edit rng))
  for integral in integrate(problems, block => block.map((center, x) => bell(x - center))) {
    expect is_honest(integral, (2.0 * pi).sqrt())
    expect integral.status == :converged
  }
}

test "a bell curve within 400 of 0 is found with an absolute tolerance" (seed: u64) {
  var rng = random.new(seed)
  problems = List.filled_by(20, _ => {
    Problem { ..around_bell(edit rng), tolerance: with_absolute_part(edit rng) }
  })

  for integral in integrate(problems, block => block.map((center, x) => bell(x - center))) {
    expect is_honest(integral, (2.0 * pi).sqrt())
    expect integral.status == :converged
  }
}

test "a bell curve is found within 400 widths of 0 with an exact scale, or 100 with a rough one" (
  seed: u64,
) {
  var rng = random.new(seed)
  width = 10.0.pow(200.0 * rng.float() - 100.0)
  (nearer, most_off) = each((1.0, 1.0), (4.0, 10.0))
  problems = List.filled_by(10, _ => {
    problem = around_bell(edit rng)
    Problem {
      parameters: problem.parameters / nearer,
      from: min(problem.from, problem.parameters / nearer - 10.0) * width,
      to: max(problem.to, problem.parameters / nearer + 10.0) * width,
      breaks: problem.breaks.map(x => x * width),
      tolerance: problem.tolerance,
      scale: width * most_off.pow(2.0 * rng.float() - 1.0),
    }
  })

  for integral in integrate(problems, block => block.map((center, x) => bell(x / width - center))) {
    expect is_honest(integral, (2.0 * pi).sqrt() * width)
    expect integral.status == :converged
  }
}

test "a bell curve that's far out or short of budget is right, or isn't converged" (seed: u64) {
  var rng = random.new(seed)
  problems = List.filled_by(20, _ => Problem {
    parameters: 1200.0 * (rng.float() - 0.5),
    from: -infinity,
    to: infinity,
    tolerance: with_absolute_part(edit rng),
    budget: rng.below(1500),
  })

  for integral in integrate(problems, block => block.map((center, x) => bell(x - center))) {
    if integral.status is :converged {
      expect is_honest(integral, (2.0 * pi).sqrt())
    } else {
      expect integral.status is :out_of_budget | :nothing_found
    }
  }
}
