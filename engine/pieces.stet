// The pieces of a problem's range, and the answer that they add up to.

import ./problems { Terms, Tolerance }

// A piece's error is an estimate, or else one of these two. Either carries over into the sum of the
// errors, which is how `Status.of` hears of it.
//
// A piece has no estimate for one of four reasons:
// - It hasn't been measured, and then its area is NaN too (drafts.stet).
// - Its curve is too steep toward an open end, so its area may not exist (steepness.stet).
// - It's too narrow to split while the curve is unclear, so it may hide anything (drafts.stet, and
//   sheets.stet for a lane).
// - It's the rest of a tail whose swings haven't been seen to fade, or whose drift lingers
//   (tails.stet).
//
// Such a piece is worked on before any other. So an answer has one only if the budget ran out, if
// floats left no way to go on, or if some value wasn't finite.
pub const no_estimate = F64.infinity()

// One of its samples wasn't finite, or a sum of them overflowed. That ends its problem at once.
pub const broken_estimate = F64.nan()

// A part of a problem's range. `from` is always less than `to`, even if the limits were reversed.
pub type Piece {
  pub readonly from: F64,
  pub readonly to: F64,

  // Its error is infinite if it has no estimate, and NaN if a value or a sum wasn't finite. If it
  // was never measured, its area is NaN.
  pub readonly area: F64,
  pub readonly error: F64,

  // The points sampled for this piece, and its share of those for the pieces it was split from.
  pub readonly evaluations: Int,
}
  claim @from < @to

pub Piece is Equal

internal inline fn Piece.new(from: F64, to: F64, area: F64, error: F64, evaluations: Int) -> Piece {
  require from < to

  Piece { from, to, area, error, evaluations }
}

// The pieces run from `low` to `high`, and each starts where the one before it ends.
pub spec fn covers(pieces: [Piece], low: F64, high: F64) -> Bool {
  if pieces.size == 0 { return low == high }
  pieces[0].from == low
    and pieces[pieces.size - 1].to == high
    and every i in 1..pieces.size { pieces[i - 1].to == pieces[i].from }
}

// There are pieces, and each has an area and an error of 0.
pub spec fn are_blank(pieces: [Piece]) -> Bool {
  pieces.size > 0 and every piece in pieces { piece.area == 0.0 and piece.error == 0.0 }
}

// Why work on a problem stopped.
pub type Status =
  | converged            // The curve was found, and the summed error estimate meets the tolerance.
  | out_of_budget        // The next split would have cost too much, even to search or look closer.
  | limited_by_rounding  // Floats can't do better, or the area may not exist.
  | not_finite           // The curve gave an infinity or a NaN, or the area overflowed.
  | nothing_found        // A search ended with 0 in every piece, so the curve is 0 or was missed.

// The answer to a problem. Unless it has converged, the area is only the best that was found.
pub data Integral {
  status: Status,

  // These three are the sums over the pieces.
  area: F64,
  error: F64,
  evaluations: Int,

  // They cover the range from low to high, and are narrowest where the curve was hardest.
  pieces: List<Piece>,
}

// It meets only the absolute tolerance, and its error is over a tenth of its pieces' unsigned
// areas.
pub spec fn Integral.is_doubtful(self, tolerance: Tolerance) -> Bool {
  @error <= tolerance.absolute
    and not @error <= tolerance.relative * @area.abs()
    and @error > @pieces.sum(piece => piece.area.abs()) / 10.0
}

// The totals are those of the pieces. It's marked converged exactly if they meet the tolerance and
// the pieces aren't blank, except that a doubtful answer may be out of budget instead. If they are
// blank, it says that nothing was found or that the budget ran out.
pub spec fn Integral.is_judged_by(self, tolerance: Tolerance) -> Bool {
  is_within = @error <= tolerance.absolute or @error <= tolerance.relative * @area.abs()
  is_met = is_within and @area.is_finite() and @error.is_finite()
  is_cut_short = @is_doubtful(tolerance) and @status is :out_of_budget
  identical(@area, @pieces.sum(piece => piece.area))
    and identical(@error, @pieces.sum(piece => piece.error))
    and (@status is :converged) == (is_met and not are_blank(@pieces) and not is_cut_short)
    and (@status is :nothing_found) == (are_blank(@pieces) and @status is not :out_of_budget)
}

// It covers the problem's range, is judged by its tolerance, and is within its budget.
internal spec fn Integral.answers(self, terms: Terms) -> Bool {
  opaque

  covers(@pieces, terms.low, terms.high)
    and @is_judged_by(terms.tolerance)
    and @evaluations <= terms.budget
}

// Where the effort went: up to `count` pieces, with the most densely sampled first.
pub fn Integral.busiest(self, count: Size) -> List<Piece> {
  var ranked = @pieces.sorted_by(piece => (piece.to - piece.from) / F64(piece.evaluations))
  ranked.truncate(count)
  ranked
}

// Holds a problem's place in a batch's answers, until it has its own.
pub fn unanswered() -> Integral {
  Integral {
    status: :out_of_budget,
    area: F64.nan(),
    error: no_estimate,
    evaluations: 0,
    pieces: [],
  }
}

// Adds up a problem's last pieces, and judges them. Reversed limits change the sign of every area.
internal inline fn Integral.of(
  take pieces: List<Piece>,
  tolerance: Tolerance,
  is_reversed: Bool,
  is_out_of_budget: Bool,
  is_out_of_reach: Bool,
) -> Integral {
  claim if not tolerance.absolute.is_nan() { result.is_judged_by(tolerance) }
  claim if is_out_of_budget and (are_blank(result.pieces) or result.is_doubtful(tolerance)) {
    result.status is :out_of_budget
  }

  claim if result.status is :converged {
    every piece in old pieces { piece.error.is_finite() }
  }

  claim result.evaluations == (old pieces).sum(piece => piece.evaluations)
  claim result.pieces.size == old pieces.size and every i, piece in result.pieces {
    piece.from == (old pieces)[i].from and piece.to == (old pieces)[i].to
  }

  if is_reversed {
    for edit piece in pieces { piece.area = -piece.area }
  }

  var area = 0.0, error = 0.0, evaluations = 0
  for at, piece in pieces {
    invariant identical(area, pieces[..at].sum(each => each.area))
    invariant identical(error, pieces[..at].sum(each => each.error))
    invariant if error.is_finite() {
      every each in pieces[..at] { each.error.is_finite() }
    }

    area += piece.area
    error += piece.error
    evaluations += piece.evaluations
  }

  status = Status.of(pieces, area, error, tolerance, is_out_of_budget, is_out_of_reach)
  Integral { status, area, error, evaluations, pieces }
}

// Judges pieces whose sums are `area` and `error`. The first of these that applies is the status.
inline fn Status.of(
  pieces: [Piece],
  area: F64,
  error: F64,
  tolerance: Tolerance,
  is_out_of_budget: Bool,
  is_out_of_reach: Bool,
) -> Status {
  // An error that isn't finite meets no tolerance.
  is_met = area.is_finite() and error.is_finite() and error <= tolerance.allowed(area)
  is_blank = not pieces.is_empty() and pieces.all(piece => piece.area == 0.0 and piece.error == 0.0)
  is_cut_short =
    is_out_of_budget and tolerance.doubts(area, pieces.sum(piece => piece.area.abs()), error)
  if is_met and not is_blank and not is_cut_short { return :converged }

  // This covers pieces that were never measured, and any others that more work might have mended.
  if is_out_of_budget { return :out_of_budget }
  if is_blank { return :nothing_found }

  // A rest has no estimate, and its swings are too far out to measure. A formula is likely to give
  // NaN that far out, so this comes before the test for that.
  if is_out_of_reach { return :limited_by_rounding }
  if not area.is_finite() or error.is_nan() { return :not_finite }

  // The error is too large, or some piece has no estimate, and no split can help.
  :limited_by_rounding
}
