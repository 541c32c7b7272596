// Generated problems: easy, hard and hopeless curves, on ordinary and odd ranges.

import math { tau }
import quadrature { Problem, Tolerance }
import random

pub type Family =
  | bell
  | wave
  | spike
  | jump
  | root
  | pole
  | slow_tail
  | half_nan
  | huge
  | flat
  | far_bell
  | noise

// If it has a frequency, its family's height is multiplied by a wave, about a level of `offset`.
// The whole curve is then made `width` times as wide.
pub data Curve {
  family: Family,
  at: F64,
  frequency: F64 = 0.0,
  offset: F64 = 0.0,
  width: F64 = 1.0,
}

pub fn height(curve: Curve, x: F64) -> F64 {
  u = x / curve.width
  if curve.frequency == 0.0 { return family_height(curve, u) }
  family_height(curve, u) * (curve.offset + (curve.frequency * u + 1.0).sin())
}

fn family_height(curve: Curve, x: F64) -> F64 {
  d = x - curve.at
  match curve.family {
    :bell => (-d * d).exp()
    :wave => (40.0 * d).cos() / (1.0 + x * x)
    :spike => 1.0 / (1e-8 + d * d)
    :jump => (if d < 0.0 { -1.0 } else { 2.0 }) / (1.0 + x * x)
    :root => 1.0 / (d.abs().sqrt() * (1.0 + x * x))
    :pole => 1.0 / d
    :slow_tail => 1.0 / (1.0 + d.abs()).pow(1.2)
    :half_nan => d.sqrt()
    :huge => 1e307 * d
    :flat => 0.0
    :far_bell => (-(d - 54.0) * (d - 54.0)).exp()
    :noise => 1e-9 * (1e7 * d).cos()
  }
}

const places = [
  0.0,
  1.0,
  0.3,
  -1.0,
  F64.infinity(),
  -F64.infinity(),
  0.1 + 0.2,
  7.5,
  -40.0,
  1e9,
  1e-310,
  -1e300,
]

const bounds = [1e-6, 0.0, 1e-2, 1e-10, 1e-15]

// Few places are used, so that limits, break points and a curve's own trouble often coincide.
pub data Case {
  family: Family,
  at: u8,
  from: u8,
  to: u8,
  breaks: List<u8>,
  absolute: u8,
  relative: u8,
  budget: u16,
}

fn place(pick: u8) -> F64 { places[Int(pick) % places.size] }
fn bound(pick: u8) -> F64 { bounds[Int(pick) % bounds.size] }

pub fn Case.problem(self) -> Problem<Curve> {
  Problem {
    parameters: Curve { family: @family, at: places[Int(@at) % 4] },
    from: place(@from),
    to: place(@to),
    breaks: @breaks.first_items(4).map(pick => place(pick)),
    tolerance: Tolerance { absolute: bound(@absolute), relative: bound(@relative) },
    budget: Int(@budget) % 3000,
  }
}

// A batch that's large enough to fill blocks, with its cases spread evenly.
pub fn random_batch(seed: u64, size: Size) -> List<Problem<Curve>> {
  var rng = random.new(seed)
  List.filled_by(
    size,
    _ => Case {
      family: Family.all[rng.below(Family.all.size)],
      at: u8(rng.below(256)),
      from: u8(rng.below(256)),
      to: u8(rng.below(256)),
      breaks: List.filled_by(rng.below(3), _ => u8(rng.below(256))),
      absolute: u8(rng.below(256)),
      relative: u8(rng.below(256)),
      budget: u16(rng.below(3000)),
    }.problem(),
  )
}

// A batch that seeks out the corners: limits of any size, cuts that are a few floats apart, dozens
// of break points, and budgets that run out at any stage. None of its problems is invalid.
pub fn odd_batch(seed: u64, size: Size) -> List<Problem<Curve>> {
  var rng = random.new(seed)
  List.filled_by(size, _ => odd_problem(edit rng))
}

fn odd_problem(edit rng: random.Rng) -> Problem<Curve> {
  var cuts: List<F64> = [odd_place(edit rng)]
  for _ in 0..=rng.below([1, 1, 4, 40][rng.below(4)]) {
    other = cuts[rng.below(cuts.size)]
    cuts.push(if rng.below(3) == 0 { close_to(other, edit rng) } else { odd_place(edit rng) })
  }

  // A tail can't start beyond 1e300.
  if cuts[..2].any(x => not x.is_finite()) {
    for edit x in cuts {
      if x.is_finite() { x = x.clamp(-1e300, 1e300) }
    }
  }

  // The curve's trouble is at a cut, or somewhere in the middle.
  at = if rng.below(2) == 0 {
    cuts[rng.below(cuts.size)]
  } else {
    cuts[0].clamp(-9.0, 9.0) * 0.7 + cuts[1].clamp(-9.0, 9.0) * 0.3
  }

  Problem {
    parameters: Curve { family: Family.all[rng.below(Family.all.size)], at },
    from: cuts[0],
    to: cuts[1],
    breaks: copy cuts[2..],
    tolerance: Tolerance {
      absolute: bounds[rng.below(bounds.size)],
      relative: bounds[rng.below(bounds.size)],
    },
    budget: rng.below([100, 600, 3000, 3000, 9000, 9000, 30_000][rng.below(7)]),
  }
}

fn odd_place(edit rng: random.Rng) -> F64 {
  sign = if rng.below(2) == 0 { 1.0 } else { -1.0 }
  match rng.below(6) {
    0 | 1 => places[rng.below(places.size)]
    2 | 3 => sign * 10.0 * rng.float()
    4 => sign * [0.0, 5e-324, 1e-300, 2.0, 1e300, F64.max_value()][rng.below(6)]
    else => sign * F64.from_bits(u64(rng.below(0x7ff0_0000_0000_0000)))
  }
}

// The distances cover those at which each shape's points run out of room.
fn close_to(x: F64, edit rng: random.Rng) -> F64 {
  floats = u64(rng.below(1 << [2, 10, 12, 14, 18, 24, 28, 46][rng.below(8)]))
  bits = x.abs().bits()
  moved = if rng.below(2) == 0 and bits >= floats { bits - floats } else { bits + floats }
  F64.from_bits(min(moved, F64.max_value().bits())).copysign(x)
}

// Most of these have a period, which may be right, wrong or extreme, and a range with an infinity.
pub fn swinging_batch(seed: u64, size: Size) -> List<Problem<Curve>> {
  var rng = random.new(seed)
  List.filled_by(size, _ => swinging_problem(edit rng))
}

fn swinging_problem(edit rng: random.Rng) -> Problem<Curve> {
  var problem = odd_problem(edit rng)
  if rng.below(8) == 0 { return problem }
  if rng.below(3) > 0 {
    problem.parameters.at = places[rng.below(4)]
    problem.from = places[rng.below(9)]
    problem.breaks = List.filled_by(rng.below(3), _ => places[rng.below(9)])
  }

  // A tail can't start beyond 1e300.
  if problem.from.is_finite() { problem.from = problem.from.clamp(-1e300, 1e300) }
  for edit x in problem.breaks { x = x.clamp(-1e300, 1e300) }
  problem.to = if rng.below(2) == 0 { F64.infinity() } else { -F64.infinity() }

  frequency = [1.0, 1.0, 40.0, 1e-3, 1e-9][rng.below(5)] * (0.5 + rng.float())
  problem.parameters.frequency = frequency
  problem.parameters.offset = [0.0, 0.0, 1e-6, 1.0][rng.below(4)]
  problem.period = match rng.below(8) {
    0 => max(odd_place(edit rng).abs(), 5e-324)
    1 | 2 => tau / frequency * 8.0 * (rng.float() + 0.01)
    else => tau / frequency
  }

  // A search of a tail's strides takes a large budget.
  most = if problem.parameters.family is :flat { 80_000 } else { 9000 }
  problem.budget = rng.below([300, 3000, most, most, 40_000][rng.below(5)])
  problem
}

// These have curves of any width, with or without a period. Most have a scale that's about right,
// and the others have one that's far off or extreme, or none.
pub fn scaled_batch(seed: u64, size: Size) -> List<Problem<Curve>> {
  var rng = random.new(seed)
  List.filled_by(size, _ => scaled_problem(edit rng))
}

fn scaled_problem(edit rng: random.Rng) -> Problem<Curve> {
  var problem = swinging_problem(edit rng)
  if rng.below(2) == 0 {
    (problem.period, problem.parameters.frequency) = (F64.infinity(), 0.0)
  }

  if rng.below(4) == 0 { problem.from = -problem.to }

  // The limits and break points are either widened with the curve, or left where they are.
  width = 10.0.pow([30.0, 305.0][rng.below(2)] * (2.0 * rng.float() - 1.0))
  stretch = [width, width, 1.0][rng.below(3)]
  problem.from = stretched(problem.from, stretch)
  problem.to = stretched(problem.to, stretch)
  for edit x in problem.breaks { x = stretched(x, stretch) }
  problem.parameters.width = width
  problem.period = max(problem.period * width, 5e-324)
  problem.tolerance.absolute *= width
  problem.scale = match rng.below(8) {
    0 => 1.0
    1 | 2 => odd_place(edit rng).abs().clamp(5e-324, F64.max_value())
    else => width * 10.0.pow(2.0 * rng.float() - 1.0)
  }

  problem
}

// A tail can't start beyond 1e300.
fn stretched(x: F64, stretch: F64) -> F64 {
  if x.is_finite() { (x * stretch).clamp(-1e300, 1e300) } else { x }
}
