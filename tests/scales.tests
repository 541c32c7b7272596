// Curves that are far from 1 wide, as a caller sees them.

import math { pi, tau }
import quadrature { Integral, Problem, Tolerance, integrate, integrate_in_parallel, lanes }
import random
import ./cases { Curve, Family, height }
import ./helpers {
  bell, bell_area, between, infinity, is_honest, is_right, solve, tight, whole_line,
}

const usual = Problem { ..between(0.0, infinity), parameters: 1.0 }

fn planck(energy: F64, x: F64) -> F64 { x.powi(3) / ((x / energy).exp() - 1.0) }

fn at_temperature(kelvins: Int) -> Problem<F64> {
  energy = 1.380649e-23 * F64(kelvins)
  Problem { ..usual, parameters: energy, scale: energy }
}

test "a sweep of Planck's curve in joules is right, cheap and fills its blocks" {
  problems = List.filled_by(10_000, i => at_temperature(i + 1))
  var blocks = 0
  integrals = integrate(problems, block => {
    blocks += 1
    block.map(planck)
  })

  for i, integral in integrals {
    expect is_right(integral, (pi * problems[i].parameters).powi(4) / 15.0, tight)
    expect integral.evaluations < 500
  }

  expect 100 * integrals.sum(integral => integral.evaluations) >= 95 * lanes * blocks
}

test "a scale may be off by a factor of 10, and the limits may be reversed" {
  energy = 4.14e-21
  scale = each(energy, energy / 10.0, 10.0 * energy)
  (from, to, sign) = each((0.0, infinity, 1.0), (infinity, 0.0, -1.0))
  integral = solve(Problem { ..usual, from, to, scale }, x => planck(energy, x))
  expect is_right(integral, sign * 1.9076978761641346e-81, tight)
}

test "a scale that's left out isn't guessed" {
  integral = solve(usual, x => planck(4.14e-21, x))
  expect integral.status == :nothing_found and integral.evaluations == 1076
}

const widths = [1e-30, 1e-9, 1e12, 1e30]

test "a bell curve of any width is cheap, toward either infinity or both" {
  scale = each(widths)
  (from, to, share) = each((-infinity, infinity, 1.0), (-infinity, 0.0, 0.5), (0.0, infinity, 0.5))
  integral = solve(Problem { ..usual, from, to, scale }, x => bell(x / scale))
  expect is_right(integral, share * bell_area * scale, tight) and integral.evaluations < 600
}

test "a bell curve that's 100 widths from 0 is found only with its scale" {
  scale = each(widths)
  found = solve(Problem { ..whole_line(), scale }, x => bell(x / scale - 100.0))
  expect is_right(found, bell_area * scale, tight)
  expect solve(whole_line(), x => bell(x / scale - 100.0)).status == :nothing_found
}

test "a far limit or break point doesn't hide a narrow curve at 0" {
  scale = each(1e-30, 1e-200)
  problem = each(
    Problem { ..usual, from: -1.0, scale },
    Problem { ..usual, from: -infinity, breaks: [-3.0, 1e9], scale },
  )

  expect is_right(solve(problem, x => bell(x / scale)), bell_area * scale, tight)
}

test "a narrow curve's swings are cheap, whether its period is short or long" {
  scale = 1e-30
  (to, sign) = each((infinity, 1.0), (-infinity, -1.0))
  short = solve(
    Problem { ..usual, to, scale, period: tau * scale },
    x => (x / scale).cos() / (1.0 + (x / scale).powi(2)),
  )

  long = solve(
    Problem { ..usual, to, scale, period: 1e9 * tau * scale },
    x => (1e-9 * x / scale).cos() * bell(x / scale),
  )

  expect is_right(short, sign * 0.5778636748954609 * scale, tight) and short.evaluations < 3000
  expect is_right(long, sign * 1.2533141373155003 * scale, tight) and long.evaluations < 3000
}

// The swings are measured only in the first thousandth of the curve's width.
test "a wide part that doesn't swing isn't cut short by fast swings" {
  scale = each(1e-30, 1.0, 1e30)
  tolerance = Tolerance { relative: 1e-4 }
  problem = Problem { ..usual, tolerance, scale, period: 1e-6 * tau * scale, budget: 3000 }
  integral = solve(problem, x => (1e6 * x / scale).sin() / x + 1e-3 * (-x / scale).exp() / scale)
  expect is_honest(integral, pi / 2.0 + 1e-3)
}

test "between finite limits, a scale changes nothing, even if their width overflows" {
  (from, to) = each((0.0, 3.0), (1e6, 0.0), (-F64.max_value(), F64.max_value()))
  breaks: List<F64> = if each(false, true) { [1.0] } else { [] }
  problem = Problem { ..usual, from, to, breaks }
  expect solve(Problem { ..problem, scale: each(1e-20, 1e20) }, x => (-x.abs()).exp())
    == solve(problem, x => (-x.abs()).exp())
}

test "a scale of 1 is the same as none" {
  expect solve(Problem { ..usual, scale: 1.0 }, x => (-x).exp()) == solve(usual, x => (-x).exp())
}

// No rule fixes these numbers. They show when a change moves ordinary answers or counts.
test "four Fourier integrals have exactly their recorded areas, errors and counts" {
  (from, period, area, error, evaluations) = each(
    (0.0, infinity, 1.570796326794897, 1.4901897691125735e-14, 96),
    (-1e6, infinity, 3.141591653589793, 1.4915058700593207e-12, 613),
    (0.0, tau, 0.5778636748954596, 1.1843467210170385e-11, 2223),
    (-infinity, 1e3 * tau, 3.138452631209068, 5.0796026890479906e-11, 2634),
  )

  problem = Problem { ..usual, from, period, scale: 1.0 }
  integral = solve(problem, x => (tau / period * x).cos() / (1.0 + x * x))
  expect (integral.area, integral.error, integral.evaluations) == (area, error, evaluations)
}

test "nothing is found of the curve 0, whatever its scale" {
  scale = each(1e-20, 5e-324, F64.max_value())
  expect solve(Problem { ..usual, scale }, _ => 0.0).status == :nothing_found
}

test "problems with different scales, or none, give the same answers on all cores" {
  problems = List.filled_by(600, i => if i % 3 == 0 { usual } else { at_temperature(i) })
  expect integrate_in_parallel(problems, block => block.map(planck))
    == integrate(problems, block => block.map(planck))
}

// Its curve is about 1 wide. It has no faint fringe, and its budget is too small to reach the ends
// of what floats can hold, since those don't move with the units.
fn standard_problem(edit rng: random.Rng) -> Problem<Curve> {
  families = [Family.wave, :spike, :jump, :root, :pole, :slow_tail, :flat, :noise]
  places = [0.0, 0.3, -1.0, 7.5, -40.0, 1e-9, 1e9, -1e9, infinity, -infinity]
  frequency = [0.0, 0.0, 0.0, 1.0, 1e3, 1e-6][rng.below(6)]
  Problem {
    parameters: Curve { family: families[rng.below(8)], at: places[rng.below(3)], frequency },
    from: places[rng.below(10)],
    to: places[8 + rng.below(2)],
    breaks: List.filled_by(rng.below(3), _ => places[rng.below(8)]),
    tolerance: Tolerance { absolute: [0.0, 1e-6][rng.below(2)], relative: 1e-8 },
    budget: rng.below(5000),
    period: tau / frequency,
  }
}

fn widened(problem: Problem<Curve>, width: F64) -> Problem<Curve> {
  Problem {
    parameters: Curve { ..problem.parameters, width },
    from: problem.from * width,
    to: problem.to * width,
    breaks: problem.breaks.map(x => x * width),
    tolerance: Tolerance { ..problem.tolerance, absolute: problem.tolerance.absolute * width },
    budget: problem.budget,
    period: problem.period * width,
    scale: width,
  }
}

// A power of 2 changes no rounding. So this finds any width that the method takes to be 1, which a
// comparison with the plain run wouldn't, if both had it.
test "a scale that's a power of 2 does just what a change of units would" (seed: u64) {
  var rng = random.new(seed)
  problems = List.filled_by(12, _ => standard_problem(edit rng))
  width = 2.0.powi(rng.below(201) - 100)
  standard = integrate(problems, block => block.map(height))
  scaled = integrate(problems.map(problem => widened(problem, width)), block => block.map(height))
  for i, integral in scaled {
    expect integral.status == standard[i].status and integral.evaluations == standard[i].evaluations
    expect integral.area.bits() == (standard[i].area * width).bits()
    expect integral.error.bits() == (standard[i].error * width).bits()
    expect integral.pieces.map(piece => piece.to / width)
      == standard[i].pieces.map(piece => piece.to)
  }
}

// Curves that are about 1 wide, with their areas from 0 to infinity.
table Standard | area: F64          | period: F64 {
  planck       | 6.493939402266829  | infinity
  singular     | 1.7724538509055159 | infinity
  cauchy       | pi / 2.0           | infinity
  far_bell     | bell_area          | infinity
  fourier      | 0.5778636748954609 | tau
  sinc         | pi / 2.0           | tau
}

fn Standard.height(self, x: F64) -> F64 {
  match self {
    :planck => planck(1.0, x)
    :singular => (-x).exp() / x.sqrt()
    :cauchy => 1.0 / (1.0 + x * x)
    :far_bell => bell(x - 100.0)
    :fourier => x.cos() / (1.0 + x * x)
    :sinc => x.sin() / x
  }
}

// Gives it this width, and scales that run from a tenth of that to 10 times it.
fn Standard.solve_with_rough_scales(self, width: F64) -> List<Integral> {
  problems = List.filled_by(21, i => Problem {
    ..usual,
    period: @period * width,
    scale: min(width * 10.0.pow(F64(i - 10) / 10.0), F64.max_value()),
  })

  integrate(problems, block => block.map((_, x) => @height(x / width)))
}

test "a scale that's about right gives the area, at any width from 1e-295 to 1e295" {
  curve = each(Standard.all)
  width = 10.0.pow(F64(59 * each(-5..=5)))
  for integral in curve.solve_with_rough_scales(width) {
    expect is_right(integral, curve.area * width, tight)
  }
}

test "a curve under 1e-295 or over 1e295 wide is right, or its status says that floats ran out" {
  curve = each(Standard.all)
  width = each(1e-315, 1e-305, 1e-300, 1e-298, 1e298, 1e300, 1e303, 1e307)
  for integral in curve.solve_with_rough_scales(width) {
    expect is_right(integral, curve.area * width, tight)
      or integral.status is :limited_by_rounding | :nothing_found
  }
}
