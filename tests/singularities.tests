// Curves that run off to infinity at a limit or a break point, or near one, and still have an area.

import math { pi }
import quadrature { Problem, Tolerance, integrate }
import ./helpers {
  between, gaps, infinity, is_honest, is_right, is_right_and_honest, ranges_near_break, solve,
  tight, whole_line,
}

test "a curve that isn't finite says so, and a break point steps around the place" {
  expect solve(between(-1.0, 1.0), x => x.sqrt()).status == :not_finite
  problem = Problem { ..between(-1.0, 1.0), breaks: [0.0] }
  expect is_right_and_honest(solve(problem, x => x.abs().ln()), -2.0, tight)
}

test "a break point right beside a singular limit doesn't change the area" {
  tolerance = Tolerance { relative: 1e-6 }
  problem = Problem { ..between(0.0, 1.0), breaks: [1e-10], tolerance }
  integral = solve(problem, x => 1.0 / x.sqrt())
  expect integral.status == :converged and is_honest(integral, 2.0)
}

test "an infinite range may start from a singular limit that's just below 0" {
  from = -1e-14
  integral = solve(between(from, infinity), x => (from - x).exp() / (x - from).sqrt())
  expect is_right_and_honest(integral, pi.sqrt(), tight)
}

test "a break point shows where a singularity is, even if it's just outside the range" {
  tolerance = Tolerance { relative: 1e-8 }
  problem = Problem { ..between(1e-12, 1.0), breaks: [0.0], tolerance }
  integral = solve(problem, x => 1.0 / x.sqrt())
  expect integral.status == :converged and is_honest(integral, 2.0 - 2e-6)
}

data Singularity { at: F64, power: F64 }

// Multiples of a quarter are the dangerous powers, which crowding the points makes look smooth.
test "a singularity at a limit or a break point has the same area wherever it is" {
  power = each(-0.75, -0.5, -0.25, 0.5)
  (has_left, has_right) = each((true, false), (false, true), (true, true))
  tolerance = Tolerance { relative: each(1e-2, 1e-5, 1e-8) }
  places = gaps.flat_map(gap => [gap * gap, -gap * gap])
  problems = places.map(at => Problem {
    parameters: Singularity { at, power },
    from: if has_left { -infinity } else { at },
    to: if has_right { infinity } else { at },
    breaks: [at],
    tolerance,
  })

  area = F64(Int(has_left) + Int(has_right)) * (power + 1.0).gamma()
  integrals = integrate(problems, block => block.map((curve, x) => {
    distance = (x - curve.at).abs()
    distance.pow(curve.power) * (-distance).exp()
  }))

  for integral in integrals {
    expect is_honest(integral, area)
    expect integral.status == :converged
  }
}

test "a singularity at a break point has the right area, wherever the limits fall" {
  power = each(-0.75, -0.5, -0.25)
  problems = ranges_near_break(power, Tolerance { relative: each(1e-3, 1e-8) })
  for i, integral in integrate(problems, block => block.map((p, x) => x.abs().pow(p))) {
    ends = [problems[i].from, problems[i].to].map(x => x.abs().pow(power + 1.0).copysign(x))
    expect is_honest(integral, (ends[1] - ends[0]) / (power + 1.0))
    expect integral.status == :converged
  }
}

test "area that's too close to a limit for floats to reach shows in the error" {
  integral = solve(between(0.0, 1.0, Tolerance { relative: 1e-8 }), x => (1.0 - x).pow(-0.9))
  expect integral.status == :limited_by_rounding and is_honest(integral, 10.0)
}

const far = 1e10

fn far_singularity(x: F64) -> F64 { (-(x - far).abs() / far).exp() / (x - far).abs().sqrt() }

test "a far singularity loses its last digits, and a scale of its distance gets them back" {
  (problem, area) = (Problem { ..whole_line(), breaks: [far] }, 354490.7701811032)
  integral = solve(problem, far_singularity)
  expect integral.status == :limited_by_rounding and is_honest(integral, area)
  expect is_right(solve(Problem { ..problem, scale: far }, far_singularity), area, tight)
  tolerance = Tolerance { relative: 1e-6 }
  expect is_right(solve(Problem { ..problem, tolerance }, far_singularity), area, tolerance)
}

test "a singular limit is sampled if a break point is one float from it" {
  limit = 0.1 + 0.2
  problem = between(0.0, limit)
  expect is_right(solve(problem, x => 1.0 / (limit - x).sqrt()), 1.0954451150103324, tight)
  crowded = Problem { ..problem, breaks: [0.3] }
  expect solve(crowded, x => 1.0 / (limit - x).sqrt()).status == :not_finite
}
