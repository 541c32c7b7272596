// The pieces of a problem that's still being worked on, with what's known about each.

import ./blocks { Row, lanes }
import ./intervals { Interval }
import ./pieces { Piece }
import ./ranking { no_error }
import ./rules { Shape }

type State =
  | waiting  // It hasn't been measured.
  | open     // Splitting it should reduce its error.
  | spent    // Its error is down to rounding, or it's too narrow to split.

// A piece, with what's needed to measure it and to split it. An answer keeps only the piece.
internal type Draft {
  internal readonly from: F64,
  internal readonly to: F64,

  // Until a piece is measured, its area is NaN and its error is infinite.
  internal readonly area: F64 = F64.nan(),
  internal readonly error: F64 = F64.infinity(),

  // The points sampled for this piece, and its share of those for the pieces it was split from.
  internal readonly evaluations: Int,

  shape: Shape,
  is_flipped: Bool,
  state: State = :waiting,
}
  claim @from < @to

// The pieces run from `low` to `high`, and each starts where the one before it ends.
internal spec fn drafts_cover(pieces: [Draft], low: F64, high: F64) -> Bool {
  if pieces.size == 0 { return low == high }
  pieces[0].from == low
    and pieces[pieces.size - 1].to == high
    and every i in 1..pieces.size { pieces[i - 1].to == pieces[i].from }
}

// What a lane found out about a piece.
internal data Measurement { area: F64, error: F64, points: Size, is_spent: Bool }

internal fn Draft.new(interval: Interval, evaluations: Int = 0) -> Draft {
  Interval { from, to, shape, is_flipped } = interval
  Draft { from, to, evaluations, shape, is_flipped }
}

internal fn Draft.interval(self) -> Interval {
  Interval { from: @from, to: @to, shape: @shape, is_flipped: @is_flipped }
}

internal fn Draft.is_open(self) -> Bool { @state is :open }

internal fn Draft.record(edit self, found: Measurement) {
  @area = found.area
  @error = found.error
  @evaluations += found.points
  @state = if found.is_spent { :spent } else { :open }
}

internal fn Draft.piece(self) -> Piece { Piece.new(@from, @to, @area, @error, @evaluations) }

// Puts the halves of each chosen piece in its place, or marks it as spent if it's too narrow.
// `places` lists the chosen pieces in order, and is left listing the halves. `splits` is scratch.
internal fn split_chosen(
  edit pieces: List<Draft>,
  edit places: List<Size>,
  edit splits: List<Split>,
) {
  tested claim every low: F64, high: F64 {
    if drafts_cover(old pieces, low, high) { drafts_cover(pieces, low, high) }
  }

  splits.clear()
  for at in places {
    if pieces[at].interval().halves() is some((low, high)) {
      splits.push(Split { at, low, high })
    } else {
      pieces[at].state = :spent
    }
  }

  // Working back from the end, each piece is moved only once.
  var end = pieces.size
  places.clear()
  places.grow_by(2 * splits.size, 0)
  if splits.size > 0 { pieces.grow_by(splits.size, pieces[0]) }
  for earlier, split in reverse splits {
    evaluations = pieces[split.at].evaluations
    to = split.at + earlier
    pieces.copy_items(split.at + 1, to + 2, end - split.at - 1)
    pieces[to] = Draft.new(split.low, evaluations / 2)
    pieces[to + 1] = Draft.new(split.high, evaluations - evaluations / 2)
    (places[2 * earlier], places[2 * earlier + 1]) = (to, to + 1)
    end = split.at
  }
}

internal data Split { at: Size, low: Interval, high: Interval }

// The sums over a problem's pieces. They're always added from low to high, so they don't depend on
// the order in which the lanes finished.
internal data Totals {
  area: F64 = 0.0,
  error: F64 = 0.0,
  spent_error: F64 = 0.0,
  open_error: F64 = 0.0,
  worst_open_error: F64 = 0.0,
  open_count: Int = 0,
}

// Also lays out the open pieces' errors in rows, with `no_error` in every other place.
internal fn Totals.of(pieces: [Draft], edit open_errors: List<Row>) -> Totals {
  open_errors.clear()
  open_errors.grow_by(pieces.size.ceil_div(lanes), [no_error; lanes])
  var totals = Totals {}
  for at, piece in pieces {
    totals.area += piece.area
    totals.error += piece.error
    if piece.is_open() {
      open_errors[at / lanes][at % lanes] = piece.error
      totals.open_error += piece.error
      if piece.error > totals.worst_open_error { totals.worst_open_error = piece.error }
      totals.open_count += 1
    } else {
      totals.spent_error += piece.error
    }
  }

  totals
}
