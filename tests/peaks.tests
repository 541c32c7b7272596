// Narrow peaks whose places the caller gives as break points, on infinite and then on finite
// ranges.

import math { pi }
import quadrature { Integral, Problem, Tolerance, integrate }
import random
import ./helpers {
  Profile, any_size, bell, bell_area, between, infinity, is_honest, is_right, is_right_and_honest,
  ranges_near_break, solve, tight, whole_line,
}

fn peak_at(place: F64, scale: F64, tolerance: Tolerance) -> Problem<F64> {
  Problem { ..whole_line(tolerance), breaks: [place], scale }
}

const six_digits = Tolerance { relative: 1e-6 }

test "a break point shows where a narrow peak is" {
  problem = Problem { ..whole_line(), breaks: [5000.0] }
  integral = solve(problem, x => (-(x - 5000.0) * (x - 5000.0)).exp())
  expect is_right_and_honest(integral, pi.sqrt(), tight)
}

test "a break point near a limit finds a peak there, on top of a wider curve" {
  problem = Problem { ..between(0.0, infinity), breaks: [1e-6] }
  expect is_right(solve(problem, x => (-x).exp() + 1e7 * (-1e7 * x).exp()), 2.0, tight)
}

test "a spectral line has its whole area" {
  (from, place) = each((0.0, 5e14), (-infinity, -5e14))
  problem = Problem { ..peak_at(place, each(5e7, 5e6, 5e8), six_digits), from }
  expect is_right(solve(problem, x => bell((x - place) / 5e7)), 125331413.73155, six_digits)
}

test "a far peak that's about 1 wide has its whole area, with no scale" {
  expect is_right(solve(peak_at(1e7, 1.0, six_digits), x => bell(x - 1e7)), bell_area, six_digits)
}

test "a peak is right up to 1e10 widths from 0, and is right or isn't converged beyond" {
  (width, digits) = (each(1e-20, 1.0, 1e20), each(3..=18))
  (widths, tolerance) = (10.0.powi(digits), Tolerance { relative: 1e-3 })
  integral = solve(peak_at(widths * width, width, tolerance), x => bell(x / width - widths))
  expect is_right(integral, bell_area * width, tolerance)
    or (digits > 10 and integral.status is not :converged)
}

// A peak may stand on a wider bell curve of the same area. With that under it, no search is made.
data Peak { profile: Profile, place: F64, width: F64, base_width: F64? }

fn Peak.height(self, x: F64) -> F64 {
  base = if @base_width is some(wide) { bell((x - @place) / wide) * (@width / wide) } else { 0.0 }
  @profile.height((x - @place) / @width) + base * @profile.area / bell_area
}

fn area_of(problem: Problem<Peak>) -> F64 {
  peak = problem.parameters
  sides = if problem.from.is_finite() { 0.5 } else { 1.0 }
  peak.profile.area * peak.width * sides * if peak.base_width is none { 1.0 } else { 2.0 }
}

// It's this many widths from 0. It may be on a limit, or have another break point nearby.
fn any_peak(edit rng: random.Rng, widths: F64, bound: F64, has_base: Bool) -> Problem<Peak> {
  width = [1.0, any_size(edit rng, -100.0, 100.0)][rng.below(2)]
  place = [1.0, -1.0][rng.below(2)] * widths * width
  other = place + [1.0, -1.0][rng.below(2)] * width * any_size(edit rng, -1.0, 6.0)
  base_width: F64? = if has_base { widths * width * any_size(edit rng, 0.0, 2.0) } else { none }
  Problem {
    parameters: Peak { profile: Profile.all[rng.below(4)], place, width, base_width },
    from: [-infinity, -infinity, place][rng.below(3)],
    to: infinity,
    tolerance: [Tolerance { relative: bound }, Tolerance { absolute: bound * width }][rng.below(2)],
    breaks: if rng.below(3) == 0 { [place, other] } else { [place] },
    scale: width * [1.0, 0.1, 10.0][rng.below(3)],
  }
}

test "a peak whose place and width are given has its area, where floats have the digits" (
  seed: u64,
) {
  var rng = random.new(seed)
  problems = List.filled_by(10, _ => {
    widths = any_size(edit rng, 0.0, 10.0)
    bound = max(1e-13 * widths, any_size(edit rng, -9.0, -3.0))
    any_peak(edit rng, widths, bound, has_base: rng.below(2) == 0)
  })

  for i, integral in integrate(problems, block => block.map((peak, x) => peak.height(x))) {
    expect is_right(integral, area_of(problems[i]), problems[i].tolerance)
  }
}

// The peak has faded to a thousandth of its height by the next float on each side.
fn Peak.falls_between_floats(self) -> Bool {
  [-infinity, infinity].all(side => @height(@place.nextafter(side)) < @height(@place) / 1000.0)
}

// This is a limit that README.md gives. The samples see only the fringe of a lone peak, which meets
// an absolute tolerance. Rounding ends the closer look, so the answer is still doubtful.
fn is_lost_between_floats(integral: Integral, problem: Problem<Peak>) -> Bool {
  Problem { parameters: peak, tolerance, .. } = problem
  peak.base_width is none
    and peak.falls_between_floats()
    and integral.area.abs() <= tolerance.absolute
    and integral.pieces.sum(piece => piece.area.abs()) / 10.0 < integral.error <= tolerance.absolute
}

// Beyond 1e13 widths, floats may leave no trace of a peak on its base.
fn expect_far_peaks(seed: u64) {
  var rng = random.new(seed)
  problems = List.filled_by(10, _ => {
    has_base = rng.below(2) == 0
    widths = any_size(edit rng, 9.0, if has_base { 13.0 } else { 22.0 })
    any_peak(edit rng, widths, any_size(edit rng, -9.0, -2.0), has_base)
  })

  for i, integral in integrate(problems, block => block.map((peak, x) => peak.height(x))) {
    expect is_right(integral, area_of(problems[i]), problems[i].tolerance)
      or integral.status is not :converged
      or is_lost_between_floats(integral, problems[i])
  }
}

test "a far peak has its area or isn't converged, unless it's lost between floats" (seed: u64) {
  expect_far_peaks(seed)
}

test "the far peaks pass on seeds that lose a cusp or a bell between floats" {
  expect_far_peaks(each(2258632768, 35741))
}

// Floats are 256 widths apart here.
fn lost_cusp() -> (Problem<Peak>, Integral) {
  place = -1528640821824140800.0
  problem = Problem {
    parameters: Peak { profile: :cusp, place, width: 1.0, base_width: none },
    from: place,
    to: infinity,
    tolerance: Tolerance { absolute: 6e-5 },
    breaks: [place, place + 67072.0],
  }

  (problem, integrate([problem], block => block.map((peak, x) => peak.height(x)))[0])
}

test "a cusp that's far narrower than the gap between floats is lost, but its answer is doubtful" {
  (problem, integral) = lost_cusp()
  expect integral.status == :converged and integral.area < 1e-100
  expect integral.error > integral.pieces.sum(piece => piece.area.abs()) / 10.0
  expect is_lost_between_floats(integral, problem)
}

test "a lost area isn't excused if floats can show the peak, or it's on a base" {
  (problem, integral) = lost_cusp()
  cusp = problem.parameters
  peak = each(
    Peak { ..cusp, profile: each(Profile.all), width: each(1000.0, 1e9) },
    Peak { ..cusp, width: 50.0 },
    Peak { ..cusp, base_width: 1e19 },
  )

  expect not is_lost_between_floats(integral, Problem { ..problem, parameters: peak })
}

test "a peak between floats isn't excused a relative tolerance, a made-up area or a sure answer" {
  (problem, integral) = lost_cusp()
  expect not is_lost_between_floats(integral, Problem { ..problem, tolerance: six_digits })
  expect not is_lost_between_floats(Integral { ..integral, area: 256.0 }, problem)
  expect not is_lost_between_floats(Integral { ..integral, error: 0.0 }, problem)
}

// This is another limit that README.md gives, and `expect_far_peaks` doesn't excuse it. It fails
// that on about one seed in 200,000, such as 204221. A piece ends just beyond the triangle's foot.
test "a far triangle can lose a sliver at its foot, unless that's a break point too" {
  (place, tolerance) = (1e9, Tolerance { absolute: 2e-6 })
  problem = Problem { ..whole_line(tolerance), breaks: [place, place + 2.015] }
  integral = solve(problem, x => Profile.triangle.height(x - place))
  expect integral.status == :converged and integral.area.is_near(0.5 - 1.4e-5, 1e-7)

  with_feet = Problem { ..problem, breaks: problem.breaks + [place - 0.5, place + 0.5] }
  expect is_right(solve(with_feet, x => Profile.triangle.height(x - place)), 0.5, tolerance)
}

test "a break point finds a peak that's a millionth as wide as its range" {
  tolerance = each(tight, Tolerance { relative: 1e-3 })
  problem = Problem { ..between(0.0, 1.0), breaks: [0.01], tolerance }
  integral = solve(problem, x => (-((x - 0.01) / 1e-6).powi(2) / 2.0).exp())
  expect integral.status == :converged
  expect is_honest(integral, 1e-6 * (2.0 * pi).sqrt())
}

test "a break point finds a peak that's on a limit" {
  problem = Problem { ..between(0.0, 1.0), breaks: [0.0] }
  expect is_right_and_honest(
    solve(problem, x => 1.0 + bell(x / 1e-4) / bell_area / 1e-4),
    1.5,
    tight,
  )
}

test "a peak at a break point is found, wherever the limits fall" {
  width = each(1e-3, 3e-5, 1.1e-6)
  tolerance = each(Tolerance { relative: 1e-3 }, Tolerance { absolute: 1e-8 })
  problems = ranges_near_break(width * 2.0.sqrt(), tolerance)
  integrals = integrate(problems, block => block.map((scale, x) => {
    1.0 + (-(x / scale).powi(2)).exp() / (scale * pi.sqrt())
  }))

  for i, integral in integrals {
    Problem { parameters: scale, from, to, .. } = problems[i]
    area = to - from + ((to / scale).erf() - (from / scale).erf()) / 2.0
    expect is_honest(integral, area)
    expect integral.status == :converged
  }
}

test "on a level curve in a finite range, a break point finds the widths that README.md gives" {
  (place, times) = each((0.0, 1.0), (30.0, 1.0), (1e6, 4.0))
  (profile, least) = each((Profile.bell, 1e-6), (Profile.triangle, 6e-6))
  (width, tolerance) = (times * least * each(1.0, 1.5, 4.0), Tolerance { relative: 1e-3 })
  problem = Problem { ..peak_at(place, 1.0, tolerance), from: place - 1.0, to: place + 1.0 }
  integral = solve(problem, x => 1.0 + profile.height((x - place) / width) / width)
  expect is_right(integral, 2.0 + profile.area, tolerance)
}
