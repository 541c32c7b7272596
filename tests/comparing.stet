// Sets the package's answers beside a plain run's. This is the only module that knows both.

import quadrature { Integral, Problem }
import ./plain { Answer, Request }

pub fn request_for<P: Plain>(problem: Problem<P>) -> Request {
  Problem { from, to, breaks, budget, tolerance, period, scale, .. } = problem
  Request {
    from,
    to,
    breaks,
    budget,
    period,
    scale,
    absolute: tolerance.absolute,
    relative: tolerance.relative,
  }
}

// Names the first thing in which the two differ, or returns none if they agree bit for bit.
pub fn difference(integral: Integral, answer: Answer) -> Text? {
  if integral.evaluations != answer.evaluations { return "the count" }
  if integral.status.name != answer.ending.name { return "the status" }
  if not is_same(integral.area, answer.area) { return "the area" }
  if not is_same(integral.error, answer.error) { return "the error" }
  if integral.pieces.size != answer.parts.size { return "the number of pieces" }
  for at, piece in integral.pieces {
    part = answer.parts[at]
    agrees = (piece.from, piece.to, piece.evaluations) == (part.from, part.to, part.evaluations)
      and is_same(piece.area, part.area)
      and is_same(piece.error, part.error)
    if not agrees { return "piece {at}" }
  }

  none
}

// Every NaN has the same bits.
fn is_same(a: F64, b: F64) -> Bool { a.bits() == b.bits() }
