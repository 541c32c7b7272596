// The pieces of a problem that's still being worked on, with what's known about each.

import ./intervals { Interval }
import ./pieces { Piece }
import ./rules { Shape }

type State =
  | waiting  // It hasn't been measured.
  | open     // Splitting it should reduce its error.
  | spent    // Its error is down to rounding, or it's too narrow to split.

// A piece, with what's needed to measure it and to split it. An answer keeps only the piece.
internal type Draft {
  internal readonly from: F64,
  internal readonly to: F64,

  // Until a piece is measured, its area is NaN and its error is infinite.
  internal readonly area: F64 = F64.nan(),
  internal readonly error: F64 = F64.infinity(),

  // The points sampled for this piece, and its share of those for the pieces it was split from.
  internal readonly evaluations: Int,

  shape: Shape,
  is_flipped: Bool,
  state: State = :waiting,
}
  claim @from < @to

// The pieces run from `low` to `high`, and each starts where the one before it ends.
internal spec fn drafts_cover(pieces: [Draft], low: F64, high: F64) -> Bool {
  if pieces.size == 0 { return low == high }
  pieces[0].from == low
    and pieces[pieces.size - 1].to == high
    and every i in 1..pieces.size { pieces[i - 1].to == pieces[i].from }
}

// What a lane found out about a piece.
internal data Measurement { area: F64, error: F64, points: Size, is_spent: Bool }

internal fn Draft.new(interval: Interval, evaluations: Int = 0) -> Draft {
  Interval { from, to, shape, is_flipped } = interval
  Draft { from, to, evaluations, shape, is_flipped }
}

internal fn Draft.interval(self) -> Interval {
  Interval { from: @from, to: @to, shape: @shape, is_flipped: @is_flipped }
}

internal fn Draft.is_waiting(self) -> Bool { @state is :waiting }
internal fn Draft.is_open(self) -> Bool { @state is :open }

internal fn Draft.record(edit self, found: Measurement) {
  @area = found.area
  @error = found.error
  @evaluations += found.points
  @state = if found.is_spent { :spent } else { :open }
}

internal fn Draft.piece(self) -> Piece { Piece.new(@from, @to, @area, @error, @evaluations) }

// Adds the piece's two halves to `pieces`. If it's too narrow, adds the piece itself, as spent.
internal fn Draft.add_halves(self, edit pieces: List<Draft>) {
  claim pieces.size > old pieces.size and identical(pieces[..old pieces.size], old pieces[..])
  claim pieces[old pieces.size].from == @from and pieces[pieces.size - 1].to == @to
  claim every i in old pieces.size + 1..pieces.size { pieces[i - 1].to == pieces[i].from }

  if @interval().halves() is some((low, high)) {
    pieces.push(Draft.new(low, @evaluations / 2))
    pieces.push(Draft.new(high, @evaluations - @evaluations / 2))
  } else {
    pieces.push(Draft { ..self, state: :spent })
  }
}

// The sums over a problem's pieces. They're always added from low to high, so they don't depend on
// the order in which the lanes finished.
internal data Totals {
  area: F64 = 0.0,
  error: F64 = 0.0,
  spent_error: F64 = 0.0,
  open_error: F64 = 0.0,
  worst_open_error: F64 = 0.0,
  open_count: Int = 0,
}

internal fn Totals.of(pieces: [Draft]) -> Totals {
  var totals = Totals {}
  for piece in pieces {
    totals.area += piece.area
    totals.error += piece.error
    if piece.is_open() {
      totals.open_error += piece.error
      if piece.error > totals.worst_open_error { totals.worst_open_error = piece.error }
      totals.open_count += 1
    } else {
      totals.spent_error += piece.error
    }
  }

  totals
}
