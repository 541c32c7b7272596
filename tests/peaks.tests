// Peaks on an infinite range, whose places and widths the caller gives.

import quadrature { Problem, Tolerance, integrate }
import ./areas { bell, bell_area, is_right, solve }

const infinity = F64.infinity()

fn whole_line(place: F64, scale: F64, tolerance: Tolerance) -> Problem<F64> {
  Problem { parameters: place, from: -infinity, to: infinity, tolerance, breaks: [place], scale }
}

const six_digits = Tolerance { relative: 1e-6 }

test "a spectral line has its whole area" {
  (from, place) = each((0.0, 5e14), (-infinity, -5e14))
  problem = Problem { ..whole_line(place, each(5e7, 5e6, 5e8), six_digits), from }
  expect is_right(solve(problem, x => bell((x - place) / 5e7)), 125331413.73155, six_digits)
}

test "so has a far peak that's about 1 wide, with no scale" {
  expect is_right(
    solve(whole_line(1e7, 1.0, six_digits), x => bell(x - 1e7)),
    bell_area,
    six_digits,
  )
}

test "a peak is right up to 1e10 widths from 0, and is right or isn't converged beyond" {
  (width, digits) = (each(1e-20, 1.0, 1e20), each(3..=18))
  (widths, tolerance) = (10.0.powi(digits), Tolerance { relative: 1e-3 })
  integral = solve(whole_line(widths * width, width, tolerance), x => bell(x / width - widths))
  expect is_right(integral, bell_area * width, tolerance)
    or (digits > 10 and integral.status is not :converged)
}
