// The rules in NOTES.md, checked from outside by watching the calls of the block function.

import math { tau }
import quadrature { Integral, Problem, Tolerance, lanes }
import ./cases {
  Case, Curve, Family, height, odd_batch, random_batch, scaled_batch, swinging_batch,
}
import ./watching { cuts, stray_point, watch }

fn expect_cover(problem: Problem<Curve>, integral: Integral) {
  var reached = min(problem.from, problem.to)
  for piece in integral.pieces {
    expect piece.from == reached and piece.from < piece.to
    expect not problem.breaks.any(x => piece.from < x < piece.to)
    reached = piece.to
  }

  expect reached == max(problem.from, problem.to)
}

fn expect_true_status(problem: Problem<Curve>, integral: Integral) {
  var area = 0.0, error = 0.0
  for piece in integral.pieces {
    expect not piece.error < 0.0
    area += piece.area
    error += piece.error
  }

  is_met = error <= problem.tolerance.absolute or error <= problem.tolerance.relative * area.abs()
  is_blank = integral.pieces.size > 0 and integral.pieces.all(p => p.area == 0.0 and p.error == 0.0)
  is_finite = area.is_finite() and error.is_finite()
  is_doubtful = problem.tolerance.relative * area.abs() < error <= problem.tolerance.absolute
    and error > integral.pieces.sum(piece => piece.area.abs()) / 10.0
  if (is_blank or is_doubtful) and integral.status is :out_of_budget {
    expect problem.budget - integral.evaluations < 34
  } else {
    expect (integral.status is :converged) == (is_met and is_finite and not is_blank)
    expect (integral.status is :nothing_found) == is_blank
  }

  if integral.status is :converged { expect integral.area == area and integral.error == error }
}

// The heights in the 3 periods that end 21 periods before a rest, and in the last 3 before it.
fn heights_before(end: F64, outward: F64, problem: Problem<Curve>, points: [F64]) -> (F64, F64) {
  var earlier = 0.0, later = 0.0
  for x in points {
    periods = (end - x) * outward / problem.period
    size = height(problem.parameters, x).abs()
    if 0.0 <= periods <= 3.0 { later = max(later, size) }
    if 21.0 <= periods <= 24.0 { earlier = max(earlier, size) }
  }

  (earlier, later)
}

// A rest is never sampled. It has an estimate only if 24 periods were measured beyond every cut,
// and they ended no higher than they began, but for what the samples may have missed of a crest.
fn expect_founded_rests(problem: Problem<Curve>, integral: Integral, points: [F64]) {
  if not problem.period.is_finite() { return }
  for rest in integral.pieces.filter(
    piece => not (piece.from.is_finite() and piece.to.is_finite())
  ) {
    (end, outward) = if rest.to.is_finite() { (rest.to, -1.0) } else { (rest.from, 1.0) }
    expect rest.evaluations == 0 and points.all(x => (x - end) * outward <= 1e-15 * end.abs())
    if rest.error == F64.infinity() {
      expect rest.area == 0.0 and integral.status is not :converged
    } else {
      expect cuts(problem)
        .all(x => not x.is_finite() or (end - x) * outward > 23.9 * problem.period)
      (earlier, later) = heights_before(end, outward, problem, points)
      expect later <= 1.1 * earlier
    }
  }
}

pub fn expect_promises(problems: [Problem<Curve>]) {
  watched = watch(problems)
  for i, integral in watched.integrals {
    expect_cover(problems[i], integral)
    expect integral.evaluations == watched.points[i].size <= problems[i].budget
    expect_true_status(problems[i], integral)
    expect stray_point(problems[i], watched.points[i]) is none
    expect_founded_rests(problems[i], integral, watched.points[i])
  }
}

test "the rules hold in a small batch" (cases: List<Case>) {
  expect_promises(cases.first_items(6).map(case => case.problem()))
}

test "the rules hold in a batch that fills its blocks" (seed: u64) {
  expect_promises(random_batch(seed, 60))
}

test "the rules hold in a batch of odd problems" (seed: u64) {
  expect_promises(odd_batch(seed, 30))
}

test "the rules hold with different periods, or none" (seed: u64) {
  expect_promises(swinging_batch(seed, 12))
}

test "the rules hold for any period and limit" (family: Family, from: F64, period: F64) {
  curve = Curve { family, at: 0.0, frequency: 1.0 }
  to = each(F64.infinity(), -F64.infinity())
  tolerance = Tolerance { relative: 1e-9 }
  problem = Problem { parameters: curve, from, to, tolerance, budget: 3000, period }
  expect_promises([problem]) catch _ { expect not (period > 0.0 and from.abs() <= 1e300) }
}

test "the rules hold with different scales, or none" (seed: u64) {
  expect_promises(scaled_batch(seed, 12))
}

test "the rules hold for any scale and limit" (family: Family, from: F64, scale: F64) {
  curve = Curve { family, at: 0.0 }
  (to, period) = each((F64.infinity(), F64.infinity()), (-F64.infinity(), tau))
  tolerance = Tolerance { relative: 1e-9 }
  problem = Problem { parameters: curve, from, to, tolerance, budget: 3000, period, scale }
  expect_promises([problem]) catch _ {
    expect not (0.0 < scale < F64.infinity() and from.abs() <= 1e300)
  }
}

test "the rules hold for the least and the greatest scales, beside the nearest and farthest limits" {
  scale = each(5e-324, 1e-305, 1e-300, 1e-295, 1e300, 1e302, F64.max_value())
  from = each(0.0, 5e-324, -1e-300, -2e-300, 1e-292, 1.0, 1e300, -1e300)
  (to, period) = (each(F64.infinity(), -F64.infinity()), each(F64.infinity(), 1e298))
  curve = Curve { family: :slow_tail, at: 0.0, width: scale }
  tolerance = Tolerance { relative: 1e-9 }
  expect_promises([
    Problem { parameters: curve, from, to, tolerance, budget: 30_000, period, scale },
  ])
}

test "the rules hold for budgets that end at any stage of two swinging tails" {
  family = each(Family.slow_tail, :flat, :far_bell)
  expect_promises(List.filled_by(120, i => Problem {
    parameters: Curve { family, at: 0.3, frequency: 1.0 },
    from: -F64.infinity(),
    to: F64.infinity(),
    tolerance: Tolerance { absolute: 1e-8 },
    budget: 37 * i,
    period: tau,
  }))
}

test "the rules hold for every small budget" {
  jump = Curve { family: :jump, at: 0.3 }
  to = each(1.0, F64.infinity())
  problem = Problem { parameters: jump, from: 0.0, to, tolerance: Tolerance {} }
  expect_promises(List.filled_by(400, budget => Problem { ..problem, budget }))
}

test "the rules hold for any floats" (family: Family, from: F64, to: F64, breaks: List<F64>) {
  tolerance = Tolerance { relative: 1e-9 }
  curve = Curve { family, at: 0.0 }
  problem = Problem { parameters: curve, from, to, breaks, tolerance, budget: 3000 }
  expect_promises([problem]) catch _ {
    expect ([from, to] + breaks).any(x => x.is_nan() or (x.is_finite() and x.abs() > 1e300))
  }
}

test "the rules hold when splits go on until floats run out" {
  family = each(Family.pole, :slow_tail, :root, :jump)
  (from, to) = each((0.0, 1.0), (1.0, F64.infinity()), (-F64.max_value(), F64.max_value()))
  curve = Curve { family, at: each(0.0, 1.0) }
  expect_promises([Problem { parameters: curve, from, to, tolerance: Tolerance {} }])
}

// Each of the five shapes may hold back less than a block of pieces that haven't been sampled.
test "no block is short until the batch has run out of problems to start" {
  watched = watch(random_batch(2, 2000))
  expect watched.problems_seen_in_full_blocks > watched.points.count(xs => xs.size > 0) - 5 * lanes
}

test "the cut at 0 doesn't leave a sliver beside a break point" {
  curve = Curve { family: :pole, at: 0.0 }
  problem = Problem { parameters: curve, from: -F64.infinity(), to: 1.0, tolerance: Tolerance {} }
  expect_promises([Problem { ..problem, breaks: [5e-324] }])
}
