// The pieces of a problem's range, with what's known about each.

import ./intervals { Interval }
import ./rules { Shape }

type State =
  | waiting  // It hasn't been measured.
  | open     // Splitting it should reduce its error.
  | spent    // Its error is down to rounding, or it's too narrow to split.

// A part of a problem's range. `from` is always less than `to`, even if the limits were reversed.
pub type Piece {
  pub readonly from: F64,
  pub readonly to: F64,

  // Until a piece is measured, its area is NaN and its error is infinite.
  pub readonly area: F64 = F64.nan(),
  pub readonly error: F64 = F64.infinity(),

  // The points sampled for this piece, and its share of those for the pieces it was split from.
  pub readonly evaluations: Int,

  shape: Shape,
  is_flipped: Bool,
  state: State = :waiting,
}
  claim @from < @to

// The pieces run from `low` to `high`, and each starts where the one before it ends.
pub spec fn covers(pieces: [Piece], low: F64, high: F64) -> Bool {
  if pieces.size == 0 { return low == high }
  pieces[0].from == low
    and pieces[pieces.size - 1].to == high
    and every i in 1..pieces.size { pieces[i - 1].to == pieces[i].from }
}

pub Piece is Equal

// What a lane found out about a piece.
internal data Measurement { area: F64, error: F64, points: Size, is_spent: Bool }

internal fn Piece.new(interval: Interval, evaluations: Int = 0) -> Piece {
  Interval { from, to, shape, is_flipped } = interval
  Piece { from, to, evaluations, shape, is_flipped }
}

internal fn Piece.interval(self) -> Interval {
  Interval { from: @from, to: @to, shape: @shape, is_flipped: @is_flipped }
}

internal fn Piece.is_waiting(self) -> Bool { @state is :waiting }
internal fn Piece.is_open(self) -> Bool { @state is :open }

internal fn Piece.record(edit self, found: Measurement) {
  @area = found.area
  @error = found.error
  @evaluations += found.points
  @state = if found.is_spent { :spent } else { :open }
}

internal fn Piece.negate(edit self) { @area = -@area }

// Adds the piece's two halves to `pieces`. If it's too narrow, adds the piece itself, as spent.
internal fn Piece.add_halves(self, edit pieces: List<Piece>) {
  claim pieces.size > old pieces.size and identical(pieces[..old pieces.size], old pieces[..])
  claim pieces[old pieces.size].from == @from and pieces[pieces.size - 1].to == @to
  claim every i in old pieces.size + 1..pieces.size { pieces[i - 1].to == pieces[i].from }

  if @interval().halves() is some((low, high)) {
    pieces.push(Piece.new(low, @evaluations / 2))
    pieces.push(Piece.new(high, @evaluations - @evaluations / 2))
  } else {
    pieces.push(Piece { ..self, state: :spent })
  }
}

// The sums over a problem's pieces. They're always added from low to high, so they don't depend on
// the order in which the lanes finished.
internal data Totals {
  area: F64 = 0.0,
  error: F64 = 0.0,
  spent_error: F64 = 0.0,
  open_error: F64 = 0.0,
  worst_open_error: F64 = 0.0,
  open_count: Int = 0,
}

internal fn Totals.of(pieces: [Piece]) -> Totals {
  claim identical(result.area, pieces.sum(piece => piece.area))
  claim identical(result.error, pieces.sum(piece => piece.error))

  var totals = Totals {}
  for piece in pieces {
    totals.area += piece.area
    totals.error += piece.error
    if piece.is_open() {
      totals.open_error += piece.error
      if piece.error > totals.worst_open_error { totals.worst_open_error = piece.error }
      totals.open_count += 1
    } else {
      totals.spent_error += piece.error
    }
  }

  totals
}
