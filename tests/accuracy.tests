// Curves whose areas are known, to see that the error estimates can be believed.

import math { pi }
import quadrature { Integral, Problem, Tolerance, integrate }
import ./helpers { gaps, infinity, is_honest }

// Each family's parameter t runs from 0 to 1.
table Family | from: F64 | to: F64 {
  decay      | 0.0       | 1.0
  wave       | 0.0       | 1.0
  peak       | 0.0       | 1.0
  jump       | 0.0       | 1.0
  kink       | 0.0       | 1.0
  power      | 0.0       | 1.0
  logarithm  | 0.0       | 1.0
  beta       | 0.0       | 1.0
  arcsine    | -1.0      | 1.0
  gamma      | 0.0       | infinity
  planck     | 0.0       | infinity
  heavy_tail | -infinity | 0.0
  normal     | -infinity | infinity
  cauchy     | -infinity | infinity
}

fn height(family: Family, t: F64, x: F64) -> F64 {
  match family {
    :decay => (-50.0 * t * x).exp()
    :wave => 1.0 + (300.0 * t * x).cos()
    :peak => 1e-4 / (1e-8 + (x - t) * (x - t))
    :jump => if x > t { x.exp() } else { 0.0 }
    :kink => (-(x - t).abs()).exp()
    :power => x.pow(3.0 * t - 0.9)
    :logarithm => (t * x).ln()
    :beta => x.pow(4.0 * t - 0.7) * (1.0 - x).pow(1.0 - 1.2 * t)
    :arcsine => (1.0 + t * x) / ((1.0 - x) * (1.0 + x)).sqrt()
    :gamma => ((20.0 * t - 0.8) * x.ln() - x).exp()
    :planck => x * x * x / (x / t).expm1()
    :heavy_tail => (1.0 - x).pow(-1.1 - 3.0 * t)
    :normal => (-(x - 40.0 * t) * (x - 40.0 * t)).exp()
    :cauchy => t / (t * t + (x - 9.0) * (x - 9.0))
  }
}

fn true_area(family: Family, t: F64) -> F64 {
  match family {
    :decay => -(-50.0 * t).expm1() / (50.0 * t)
    :wave => 1.0 + (300.0 * t).sin() / (300.0 * t)
    :peak => ((1.0 - t) / 1e-4).atan() + (t / 1e-4).atan()
    :jump => t.exp() * (1.0 - t).expm1()
    :kink => 2.0 - (-t).exp() - (t - 1.0).exp()
    :power => 1.0 / (3.0 * t + 0.1)
    :logarithm => t.ln() - 1.0
    :beta => (4.0 * t + 0.3).gamma() * (2.0 - 1.2 * t).gamma() / (2.3 + 2.8 * t).gamma()
    :gamma => (20.0 * t + 0.2).gamma()
    :planck => (pi * t).powi(4) / 15.0
    :heavy_tail => 1.0 / (0.1 + 3.0 * t)
    :normal => pi.sqrt()
    :arcsine | :cauchy => pi
  }
}

const sweep: List<F64> = List.filled_by(97, i => (F64(i) + 0.7) / 97.3)

fn sweep_family(family: Family, relative: F64) -> List<Integral> {
  tolerance = Tolerance { relative }
  problems = sweep.map(t => Problem { parameters: t, from: family.from, to: family.to, tolerance })
  integrate(problems, block => block.map((t, x) => height(family, t, x)))
}

test "known areas converge, and are within their error estimates" {
  family = each(Family.all)
  for i, integral in sweep_family(family, each(1e-2, 1e-4, 1e-7, 1e-10)) {
    expect integral.status == :converged
    expect is_honest(integral, true_area(family, sweep[i]))
  }
}

test "a tolerance of 0 stops at what floats can do, and doesn't spoil the answer" {
  family = each(Family.all)
  for i, integral in sweep_family(family, 0.0) {
    area = true_area(family, sweep[i])
    expect integral.status == :limited_by_rounding and integral.error <= 1e-10 * area.abs()
    expect is_honest(integral, area, slack: 1e-14 * area.abs())
  }
}

test "break points that aren't needed never spoil a known area" {
  family = each(Family.all)
  tolerance = Tolerance { relative: each(1e-2, 1e-5, 1e-8) }
  problems = List.filled_by(sweep.size, i => Problem {
    parameters: sweep[i],
    from: family.from,
    to: family.to,
    breaks: [family.from + gaps[i], family.to - gaps[i]],
    tolerance,
  })

  for i, integral in integrate(problems, block => block.map((t, x) => height(family, t, x))) {
    expect is_honest(integral, true_area(family, sweep[i]))

    // Floats are too sparse just beside the arcsine's singular limits to give eight digits.
    may_stop_short = family is :arcsine and tolerance.relative < 1e-5 and gaps[i] < 1e-5
    expect integral.status == :converged
      or (may_stop_short and integral.status == :limited_by_rounding)
  }
}
