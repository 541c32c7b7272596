// Generated problems: easy, hard and hopeless curves, on ordinary and odd ranges.

import quadrature { Problem, Tolerance }
import random

pub type Family = bell | wave | spike | jump | root | pole | slow_tail | half_nan | huge | flat
pub data Curve { family: Family, at: F64 }

pub fn height(curve: Curve, x: F64) -> F64 {
  d = x - curve.at
  match curve.family {
    :bell => (-d * d).exp()
    :wave => (40.0 * d).cos() / (1.0 + x * x)
    :spike => 1.0 / (1e-8 + d * d)
    :jump => (if d < 0.0 { -1.0 } else { 2.0 }) / (1.0 + x * x)
    :root => 1.0 / (d.abs().sqrt() * (1.0 + x * x))
    :pole => 1.0 / d
    :slow_tail => 1.0 / (1.0 + d.abs()).pow(1.2)
    :half_nan => d.sqrt()
    :huge => 1e307 * d
    :flat => 0.0
  }
}

const places = [
  0.0,
  1.0,
  0.3,
  -1.0,
  F64.infinity(),
  -F64.infinity(),
  0.1 + 0.2,
  7.5,
  -40.0,
  1e9,
  1e-310,
  -1e300,
]

const bounds = [1e-6, 0.0, 1e-2, 1e-10, 1e-15]

// Few places are used, so that limits, break points and a curve's own trouble often coincide.
pub data Case {
  family: Family,
  at: u8,
  from: u8,
  to: u8,
  breaks: List<u8>,
  absolute: u8,
  relative: u8,
  budget: u16,
}

fn place(pick: u8) -> F64 { places[Int(pick) % places.size] }
fn bound(pick: u8) -> F64 { bounds[Int(pick) % bounds.size] }

pub fn Case.problem(self) -> Problem<Curve> {
  Problem {
    parameters: Curve { family: @family, at: places[Int(@at) % 4] },
    from: place(@from),
    to: place(@to),
    breaks: @breaks.first_items(4).map(pick => place(pick)),
    tolerance: Tolerance { absolute: bound(@absolute), relative: bound(@relative) },
    budget: Int(@budget) % 3000,
  }
}

// A batch that's large enough to fill blocks, with its cases spread evenly.
pub fn random_batch(seed: u64, size: Size) -> List<Problem<Curve>> {
  var rng = random.new(seed)
  List.filled_by(
    size,
    _ => Case {
      family: Family.all[rng.below(Family.all.size)],
      at: u8(rng.below(256)),
      from: u8(rng.below(256)),
      to: u8(rng.below(256)),
      breaks: List.filled_by(rng.below(3), _ => u8(rng.below(256))),
      absolute: u8(rng.below(256)),
      relative: u8(rng.below(256)),
      budget: u16(rng.below(3000)),
    }.problem(),
  )
}
