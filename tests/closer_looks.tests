// The closer look at a doubtful answer, which may be noise, or the fringe of a larger curve.

import math { pi }
import quadrature { Problem, Status, Tolerance, integrate }
import random
import ./cases { Curve, height }
import ./helpers {
  Profile, any_size, bell, bell_area, between, infinity, is_honest, is_right, solve, whole_line,
  with_absolute_part,
}
import ./promises { expect_promises }

const both = Tolerance { absolute: 1e-8, relative: 1e-8 }
const absolute_only = Tolerance { absolute: 1e-8 }

test "an absolute tolerance doesn't lose a bell curve" {
  (tolerance, margin) = each((both, 2.6e-8), (Tolerance { absolute: 1e-3 }, 1e-3))
  problems = List.filled_by(801, i => Problem { ..whole_line(tolerance), parameters: F64(i - 400) })
  for integral in integrate(problems, block => block.map((center, x) => bell(x - center))) {
    expect integral.status == :converged and integral.area.is_near(bell_area, margin)
  }
}

test "an absolute tolerance doesn't lose a curve that's crowded at one limit" {
  (from, to, area) = each((1.0, 1e9, 0.5), (1e9, 1.0, -0.5))
  integral = solve(between(from, to, both), x => x.powi(-3))
  expect integral.status == :converged and integral.area.is_near(area, 1e-8)
}

test "an absolute tolerance finds a power of x at the near end of a long range" (seed: u64) {
  var rng = random.new(seed)
  problems = List.filled_by(20, _ => Problem {
    parameters: 1.5 + 6.0 * rng.float(),
    from: 1.0,
    to: 10.0.pow(1.0 + 29.0 * rng.float()),
    tolerance: with_absolute_part(edit rng),
  })

  for i, integral in integrate(problems, block => block.map((power, x) => x.pow(-power))) {
    Problem { parameters: power, to, .. } = problems[i]
    expect is_honest(integral, (1.0 - to.pow(1.0 - power)) / (power - 1.0))
    expect integral.status == :converged
  }
}

test "an absolute tolerance alone finds x^-3 from 1 to 1e70" {
  expect is_right(solve(between(1.0, 1e70, absolute_only), x => x.powi(-3)), 0.5, absolute_only)
}

test "a glimpse of a bell curve's fringe isn't taken for its area" {
  integral = solve(between(-20_000.0, 30_000.0, both), bell)
  expect integral.status == :nothing_found
    or (integral.status == :converged and integral.area.is_near(bell_area, 2.6e-8))
}

test "a closer look that the budget cuts short is out of budget" {
  problem = Problem { ..whole_line(both), budget: 170 }
  expect solve(problem, x => bell(x - 54.0)).status == :out_of_budget
}

test "a small area that's clear, or as clear as floats allow, gets no closer look" {
  for (integral, area, margin, evaluations) in [
    (solve(between(0.0, 1.0, absolute_only), x => 1e-20 * x), 5e-21, 1e-34, 33),
    (solve(between(10.0, infinity, absolute_only), bell), 1.91e-23, 1e-26, 64),
    (solve(whole_line(absolute_only), x => x * bell(x)), 0.0, 1e-8, 256),
    (solve(between(0.0, 2.0 * pi, absolute_only), x => x.sin()), 0.0, 1e-8, 33),
  ] {
    expect integral.status == :converged and integral.area.is_near(area, margin)
    expect integral.evaluations == evaluations
  }
}

fn noise(x: F64) -> F64 { 1e-12 * (1e7 * x).cos() }

test "faint noise converges after a closer look" {
  integral = solve(between(0.0, 1.0, absolute_only), noise)
  expect integral.status == :converged and integral.area.is_near(0.0, 1e-8)
  expect 2000 < integral.evaluations < 5000
}

// The first look takes 33 evaluations, or 32 for each of the 200 pieces that 99 break points make.
test "a closer look at noise takes about 2,000 evaluations, or else is out of budget" {
  (break_count, first_look) = each((0, 33), (99, 6400))
  problems = List.filled_by(60, i => Problem {
    parameters: Curve { family: :noise, at: 0.0 },
    from: 0.0,
    to: 1.0,
    breaks: List.filled_by(break_count, k => F64(k + 1) / 100.0),
    tolerance: Tolerance { absolute: 1e-6 },
    budget: first_look + 200 + 41 * i,
  })

  expect_promises(problems)
  integrals = integrate(problems, block => block.map(height))
  for integral in integrals {
    closer_look = integral.evaluations - first_look
    expect integral.error <= 1e-6 and closer_look < 2130
    expect integral.status == if closer_look < 2000 { Status.out_of_budget } else { :converged }
  }

  expect integrals[0].status == :out_of_budget and integrals.last()?.status == :converged
}

test "a curve that floats can't reach isn't converged" {
  wide = Problem { ..whole_line(Tolerance { absolute: 1e291 }), scale: 1e299 }
  narrow = Problem { ..between(0.0, infinity, Tolerance { absolute: 1e-309 }), scale: 1e-306 }
  for integral in [
    solve(wide, x => bell(x / 1e299 - 100.0)),
    solve(narrow, x => (-x / 1e-306).exp()),
  ] {
    expect integral.status == :limited_by_rounding and integral.error == infinity
  }
}

test "a far cusp is found in small units too" {
  width = each(1.0, 1e-30)
  tolerance = Tolerance { absolute: 1e-8 * width, relative: 1e-4 }
  problem = Problem { ..whole_line(tolerance), scale: width }
  integral = solve(problem, x => (-(x / width - 4500.0).abs()).exp())
  expect is_right(integral, 2.0 * width, tolerance)
}

test "a bell curve is right in any units that floats reach, and right or not converged beyond" {
  width = each(1e-303, 1e-298, 1e-290, 1e290, 1e298, 1e300)
  tolerance = Tolerance { absolute: 1e-6 * width, relative: 1e-6 }
  problems =
    List.filled_by(101, m => Problem { ..whole_line(tolerance), scale: width, parameters: F64(m) })
  for integral in integrate(problems, block => block.map((m, x) => bell(x / width - m))) {
    expect is_right(integral, bell_area * width, tolerance)
      or (not 1e-295 < width < 1e295 and integral.status is not :converged)
  }
}

data LoneCurve { profile: Profile, width: F64, widths_out: F64 }

fn LoneCurve.height(self, x: F64) -> F64 { @profile.height(x / @width - @widths_out) }

// Its width is from 10^least to 10^most, and it has no break point.
fn any_lone_curve(edit rng: random.Rng, least: F64, most: F64) -> Problem<LoneCurve> {
  // Each fringe fades in its own way, and may be seen up to 10^reach widths from its curve.
  (profile, reach) =
    [(Profile.bell, 3.0), (Profile.cusp, 4.0), (Profile.resonance, 30.0)][rng.below(3)]
  width = any_size(edit rng, least, most)
  widths = min(any_size(edit rng, 0.0, reach), 1e306 / width)
  Problem {
    parameters: LoneCurve { profile, width, widths_out: [widths, -widths][rng.below(2)] },
    from: -infinity,
    to: infinity,
    tolerance: Tolerance { absolute: width * any_size(edit rng, -9.0, -3.0) },
    scale: width * any_size(edit rng, -1.0, 1.0),
  }
}

test "a fringe never passes for a lone curve, however far off, in any units" (seed: u64) {
  var rng = random.new(seed)
  (least, most) = each((-309.0, -290.0), (-290.0, 290.0), (290.0, 305.0))
  problems = List.filled_by(6, _ => any_lone_curve(edit rng, least, most))
  for i, integral in integrate(problems, block => block.map((curve, x) => curve.height(x))) {
    Problem { parameters: curve, tolerance, .. } = problems[i]
    expect is_right(integral, curve.profile.area * curve.width, tolerance)
      or integral.status is not :converged
  }
}

// A piece that's open at both ends can't see a kink that's just inside either.
test "a cusp isn't cut short beside 0, in units that floats barely reach" {
  width = each(1.9e-296, 7.6e-296, 3e-295)
  tolerance = Tolerance { relative: 1e-8 }
  problems = List.filled_by(400, i => {
    Problem { ..whole_line(tolerance), scale: width, parameters: F64(i) / 397.0 }
  })

  for integral in integrate(
    problems,
    block => block.map((m, x) => (-(x / width - m).abs()).exp()),
  ) {
    expect is_right(integral, 2.0 * width, tolerance) or integral.status is not :converged
  }
}
