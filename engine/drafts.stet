// The pieces of a problem that's still being worked on, with what's known about each.

import ./blocks { Row, lanes }
import ./intervals { Interval, intervals_cover }
import ./pieces { Piece, no_estimate }
import ./ranking { no_error }
import ./rules { Shape }

type State =
  | waiting  // It hasn't been measured.
  | open     // Splitting it should reduce its error.
  | spent    // Its error is down to rounding, or it's too narrow or too far out to split.

// A piece, with what's needed to measure it and to split it. An answer keeps only the piece.
internal type Draft {
  internal readonly from: F64,
  internal readonly to: F64,

  // Until a piece is measured, nothing is known of it.
  internal readonly area: F64 = F64.nan(),
  internal readonly error: F64 = no_estimate,

  // The points sampled for this piece, and its share of those for the pieces it was split from.
  internal readonly evaluations: Int,

  shape: Shape,
  is_flipped: Bool,
  state: State = :waiting,
}
  claim @from < @to

// The pieces run from `low` to `high`, and each starts where the one before it ends.
internal spec fn drafts_cover(pieces: [Draft], low: F64, high: F64) -> Bool {
  if pieces.size == 0 { return low == high }
  pieces[0].from == low
    and pieces[pieces.size - 1].to == high
    and every i in 1..pieces.size { pieces[i - 1].to == pieces[i].from }
}

// If `before` covers a range, then `after` covers the same one.
internal spec fn keeps_cover(before: [Draft], after: [Draft]) -> Bool {
  if before.size == 0 { return after.size == 0 }
  low = before[0].from
  high = before[before.size - 1].to
  after.size > 0 and (not drafts_cover(before, low, high) or drafts_cover(after, low, high))
}

internal spec fn charged_to(pieces: [Draft]) -> Int { pieces.sum(piece => piece.evaluations) }

// What a lane found out about a piece.
internal data Measurement { area: F64, error: F64, points: Size, is_spent: Bool }

internal fn Draft.new(interval: Interval, evaluations: Int = 0) -> Draft {
  Interval { from, to, shape, is_flipped } = interval
  Draft { from, to, evaluations, shape, is_flipped }
}

internal fn Draft.interval(self) -> Interval {
  Interval { from: @from, to: @to, shape: @shape, is_flipped: @is_flipped }
}

internal fn Draft.is_open(self) -> Bool { @state is :open }
internal fn Draft.is_endless(self) -> Bool { not (@from.is_finite() and @to.is_finite()) }
internal fn Draft.has_no_estimate(self) -> Bool { @error == no_estimate }

internal fn Draft.record(edit self, found: Measurement) {
  @area = found.area
  @error = found.error
  @evaluations += found.points
  @state = if found.is_spent { :spent } else { :open }
}

internal fn Draft.piece(self) -> Piece { Piece.new(@from, @to, @area, @error, @evaluations) }

// Puts the halves of each chosen piece in its place, or marks it as spent if it's too narrow.
// If the curve `is_unclear`, such a piece may hide anything, so it loses any estimate but 0.
// `places` lists the chosen pieces in order, and is left listing the halves. `splits` is scratch.
internal fn split_chosen(
  edit pieces: List<Draft>,
  edit places: List<Size>,
  edit splits: List<Split>,
  is_unclear: Bool,
) {
  proved require every i in 1..places.size { places[i - 1] < places[i] }

  claim keeps_cover(old pieces, pieces) and charged_to(pieces) == charged_to(old pieces)
  claim places.size <= 2 * old places.size and every at in places { at < pieces.size }

  splits.clear()
  for done, at in places {
    invariant every split in splits { done > 0 and split.at <= places[done - 1] }

    if pieces[at].interval().halves() is some((low, high)) {
      splits.push(Split { at, low, high })
    } else {
      pieces[at].state = :spent
      if is_unclear and pieces[at].error > 0.0 { pieces[at].error = no_estimate }
    }
  }

  insert_halves(edit pieces, splits, edit places)
}

// Working back from the end, each piece is moved only once.
inline fn insert_halves(edit pieces: List<Draft>, splits: [Split], edit places: List<Size>) {
  proved require are_splits_of(splits, pieces)

  claim keeps_cover(old pieces, pieces) and charged_to(pieces) == charged_to(old pieces)
  claim places.size == 2 * splits.size and every at in places { at < pieces.size }

  var end = pieces.size
  places.clear()
  places.grow_by(2 * splits.size, 0)
  if splits.size > 0 { pieces.grow_by(splits.size, pieces[0]) }
  for earlier, split in reverse splits {
    // The pieces before the last split that was made haven't been touched.
    invariant end == if earlier < splits.size { splits[earlier].at } else { old pieces.size }
    invariant identical(pieces[..end], (old pieces)[..end])

    // The pieces that have been moved still cover the same range, and have the same count.
    invariant keeps_cover((old pieces)[end..], pieces[end + earlier..])
    invariant charged_to(pieces[end + earlier..]) == charged_to((old pieces)[end..])

    spec moved = pieces[end + earlier + 1..]
    spec kept = (old pieces)[split.at + 1..end]
    evaluations = pieces[split.at].evaluations
    to = split.at + earlier
    pieces.copy_items(split.at + 1, to + 2, end - split.at - 1)
    pieces[to] = Draft.new(split.low, evaluations / 2)
    pieces[to + 1] = Draft.new(split.high, evaluations - evaluations / 2)
    (places[2 * earlier], places[2 * earlier + 1]) = (to, to + 1)

    spec whole = (old pieces)[split.at..split.at + 1]
    spec halves = pieces[to..to + 2]
    proof covers_join(kept, kept, (old pieces)[end..], moved)
    proof covers_join(whole, halves, kept + (old pieces)[end..], kept + moved)
    end = split.at
  }
}

// Puts these intervals in the place of a piece that was never sampled.
internal fn divide(edit pieces: List<Draft>, at: Size, intervals: [Interval]) {
  require at < pieces.size and pieces[at].evaluations == 0
  proved require intervals_cover(intervals, pieces[at].from, pieces[at].to)

  claim keeps_cover(old pieces, pieces) and charged_to(pieces) == charged_to(old pieces)

  later = pieces.split_off(at + 1)
  pieces.truncate(at)
  pieces.append(intervals.map(interval => Draft.new(interval)))
  pieces.append(later)
}

proof fn covers_join(a: [Draft], new_a: [Draft], b: [Draft], new_b: [Draft]) {
  require keeps_cover(a, new_a), keeps_cover(b, new_b)

  claim keeps_cover(a + b, new_a + new_b)
  claim charged_to(a + b) == charged_to(a) + charged_to(b)
  claim charged_to(new_a + new_b) == charged_to(new_a) + charged_to(new_b)
}

spec fn are_splits_of(splits: [Split], pieces: [Draft]) -> Bool {
  every i, split in splits {
    split.at < pieces.size
      and (i == 0 or splits[i - 1].at < split.at)
      and split.low.from == pieces[split.at].from
      and split.low.to == split.high.from
      and split.high.to == pieces[split.at].to
  }
}

internal data Split { at: Size, low: Interval, high: Interval }

// The sums over a problem's pieces. They're always added from low to high, so they don't depend on
// the order in which the lanes finished.
internal data Totals {
  area: F64 = 0.0,
  unsigned_area: F64 = 0.0,
  error: F64 = 0.0,
  spent_error: F64 = 0.0,
  open_error: F64 = 0.0,
  worst_open_error: F64 = 0.0,
  open_count: Int = 0,
}

// Also lays out the open pieces' errors in rows, with `no_error` in every other place.
internal fn Totals.of(pieces: [Draft], edit open_errors: List<Row>) -> Totals {
  open_errors.clear()
  open_errors.grow_by(pieces.size.ceil_div(lanes), [no_error; lanes])
  var totals = Totals {}
  for at, piece in pieces {
    totals.area += piece.area
    totals.unsigned_area += piece.area.abs()
    totals.error += piece.error
    if piece.is_open() {
      open_errors[at / lanes][at % lanes] = piece.error
      totals.open_error += piece.error
      if piece.error > totals.worst_open_error { totals.worst_open_error = piece.error }
      totals.open_count += 1
    } else {
      totals.spent_error += piece.error
    }
  }

  totals
}
