// Lone curves of which the samples see only a fringe that's within an absolute tolerance.

import quadrature { Problem, Tolerance, integrate }
import random
import ./helpers {
  Profile, any_size, bell, bell_area, between, infinity, is_right, solve, whole_line,
}

test "a curve that floats can't reach isn't converged" {
  wide = Problem { ..whole_line(Tolerance { absolute: 1e291 }), scale: 1e299 }
  narrow = Problem { ..between(0.0, infinity, Tolerance { absolute: 1e-309 }), scale: 1e-306 }
  for integral in [
    solve(wide, x => bell(x / 1e299 - 100.0)),
    solve(narrow, x => (-x / 1e-306).exp()),
  ] {
    expect integral.status == :limited_by_rounding and integral.error == infinity
  }
}

test "a far cusp is found in small units too" {
  width = each(1.0, 1e-30)
  tolerance = Tolerance { absolute: 1e-8 * width, relative: 1e-4 }
  problem = Problem { ..whole_line(tolerance), scale: width }
  integral = solve(problem, x => (-(x / width - 4500.0).abs()).exp())
  expect is_right(integral, 2.0 * width, tolerance)
}

test "a bell curve is right in any units that floats reach, and right or not converged beyond" {
  width = each(1e-303, 1e-298, 1e-290, 1e290, 1e298, 1e300)
  tolerance = Tolerance { absolute: 1e-6 * width, relative: 1e-6 }
  problems =
    List.filled_by(101, m => Problem { ..whole_line(tolerance), scale: width, parameters: F64(m) })
  for integral in integrate(problems, block => block.map((m, x) => bell(x / width - m))) {
    expect is_right(integral, bell_area * width, tolerance)
      or (not 1e-295 < width < 1e295 and integral.status is not :converged)
  }
}

data Curve { profile: Profile, width: F64, widths_out: F64 }

fn Curve.height(self, x: F64) -> F64 { @profile.height(x / @width - @widths_out) }

// Its width is from 10^least to 10^most, and it has no break point.
fn any_lone_curve(edit rng: random.Rng, least: F64, most: F64) -> Problem<Curve> {
  // Each fringe fades in its own way, and may be seen up to 10^reach widths from its curve.
  (profile, reach) =
    [(Profile.bell, 3.0), (Profile.cusp, 4.0), (Profile.resonance, 30.0)][rng.below(3)]
  width = any_size(edit rng, least, most)
  widths = min(any_size(edit rng, 0.0, reach), 1e306 / width)
  Problem {
    parameters: Curve { profile, width, widths_out: [widths, -widths][rng.below(2)] },
    from: -infinity,
    to: infinity,
    tolerance: Tolerance { absolute: width * any_size(edit rng, -9.0, -3.0) },
    scale: width * any_size(edit rng, -1.0, 1.0),
  }
}

test "a fringe never passes for a lone curve, however far off, in any units" (seed: u64) {
  var rng = random.new(seed)
  (least, most) = each((-309.0, -290.0), (-290.0, 290.0), (290.0, 305.0))
  problems = List.filled_by(6, _ => any_lone_curve(edit rng, least, most))
  for i, integral in integrate(problems, block => block.map((curve, x) => curve.height(x))) {
    Problem { parameters: curve, tolerance, .. } = problems[i]
    expect is_right(integral, curve.profile.area * curve.width, tolerance)
      or integral.status is not :converged
  }
}

// A piece that's open at both ends can't see a kink that's just inside either.
test "a cusp isn't cut short beside 0, in units that floats barely reach" {
  width = each(1.9e-296, 7.6e-296, 3e-295)
  tolerance = Tolerance { relative: 1e-8 }
  problems = List.filled_by(400, i => {
    Problem { ..whole_line(tolerance), scale: width, parameters: F64(i) / 397.0 }
  })

  for integral in integrate(
    problems,
    block => block.map((m, x) => (-(x / width - m).abs()).exp()),
  ) {
    expect is_right(integral, 2.0 * width, tolerance) or integral.status is not :converged
  }
}
