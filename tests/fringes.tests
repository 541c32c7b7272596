// Lone curves of which the samples see only a fringe that's within an absolute tolerance.

import quadrature { Problem, Tolerance, integrate }
import ./areas { bell, bell_area, is_right, solve }

const infinity = F64.infinity()

fn whole_line(scale: F64, tolerance: Tolerance) -> Problem<F64> {
  Problem { parameters: 0.0, from: -infinity, to: infinity, tolerance, scale }
}

test "a curve that floats can't reach isn't converged" {
  wide = solve(whole_line(1e299, Tolerance { absolute: 1e291 }), x => bell(x / 1e299 - 100.0))
  problem = Problem { ..whole_line(1e-306, Tolerance { absolute: 1e-309 }), from: 0.0 }
  for integral in [wide, solve(problem, x => (-x / 1e-306).exp())] {
    expect integral.status == :limited_by_rounding and integral.error == infinity
  }
}

test "a far cusp is found in small units too" {
  width = each(1.0, 1e-30)
  tolerance = Tolerance { absolute: 1e-8 * width, relative: 1e-4 }
  integral = solve(whole_line(width, tolerance), x => (-(x / width - 4500.0).abs()).exp())
  expect is_right(integral, 2.0 * width, tolerance)
}

test "a bell curve is right in any units that floats reach, and right or not converged beyond" {
  width = each(1e-303, 1e-298, 1e-290, 1e290, 1e298, 1e300)
  tolerance = Tolerance { absolute: 1e-6 * width, relative: 1e-6 }
  problems =
    List.filled_by(101, m => Problem { ..whole_line(width, tolerance), parameters: F64(m) })
  for integral in integrate(problems, block => block.map((m, x) => bell(x / width - m))) {
    expect is_right(integral, bell_area * width, tolerance)
      or (not 1e-295 < width < 1e295 and integral.status is not :converged)
  }
}
