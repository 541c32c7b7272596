// One problem's progress: which pieces to split next, what they may cost, and when to stop.
//
// A problem goes in rounds. The next round is planned only when every piece of the last one has
// been measured, so the plan doesn't depend on what else is in the batch.

import ./blocks { Row, lanes }
import ./drafts {
  Draft, Measurement, Split, Totals, charged_to, divide, drafts_cover, keeps_cover, split_chosen,
}
import ./intervals { Interval, intervals_cover }
import ./pieces { Integral, covers }
import ./problems { Tolerance }
import ./ranking { no_error, pick_largest }
import ./rules { Level }
import ./swings { Extent, least_strides }
import ./tails { Tail, tails_of }

// How far the lanes should refine each piece of a round: to `least` if `most` allows it, and then
// until it meets `goal`. The budget has room for all of them to reach `most`.
internal data Round { goal: Tolerance, least: Level, most: Level }

// A piece is split only if its error is within this factor of the worst one's. The others may turn
// out not to matter, once the worst have been measured properly.
internal const split_range = 64.0

// If every sample is 0, the points may have missed a narrow curve altogether. So all the pieces are
// split until there are this many, before the search is given up. That's at least three times over,
// since more break points in one part of the range do nothing for the rest.
internal fn search_size_for(first_size: Size) -> Int { max(8 * first_size, 32) }

// A doubtful answer gets a closer look. Noise never comes clear, so a problem may spend only this
// many evaluations on that in all, and what it takes to finish the last split.
const closer_look_size = 2000

// Noise is spread over many pieces, but a curve's fringe is in one or two. So the closer look goes
// on past its size while one piece has more than this share of the error.
const fringe_share = 0.25

internal type Progress {
  internal readonly pieces: List<Draft>,
  internal readonly tolerance: Tolerance,
  budget_left: Size,
  search_size: Int,

  // What's left for a closer look, and whether the current round is part of one.
  look_left: Int = closer_look_size,
  is_looking_closer: Bool = false,

  // The places of the current round's pieces, and how many of them haven't been measured.
  internal readonly measuring: List<Size> = [],
  waiting: Size = 0,
  is_out_of_budget: Bool = false,

  // Its tails that swing, and which of them the current round's pieces are new strides of.
  tails: List<Tail> = [],
  lengthening: Size? = none,
}

internal spec fn Progress.charged(self) -> Int { charged_to(@pieces) }
internal spec fn Progress.budget(self) -> Int { @charged() + @budget_left }

// A later state of the same problem has the same tolerance and budget, and covers the same range.
internal spec fn Progress.follows(self, earlier: Progress) -> Bool {
  identical(@tolerance, earlier.tolerance)
    and @budget() == earlier.budget()
    and keeps_cover(earlier.pieces, @pieces)
}

// Each tail's swings have been seen to fade, or else its rest has an infinite error.
spec fn Progress.has_founded_rests(self) -> Bool {
  every tail in @tails {
    at = if tail.is_lower { 0 } else { @pieces.size - 1 }
    tail.has_faded() or (0 <= at < @pieces.size and @pieces[at].error == F64.infinity())
  }
}

internal fn Progress.new(
  intervals: [Interval],
  tolerance: Tolerance,
  budget: Size,
  period: F64,
  unit: F64,
) -> Progress {
  claim identical(result.tolerance, tolerance) and result.budget() == budget
  claim every low: F64, high: F64 {
    if intervals_cover(intervals, low, high) { drafts_cover(result.pieces, low, high) }
  }

  pieces = intervals.map(interval => Draft.new(interval))
  tails = tails_of(intervals, period, unit)

  // A search splits each tail's first strides, but not its rest.
  search_size = search_size_for(intervals.size + tails.size * (least_strides - 1)) + tails.size
  Progress { pieces, tolerance, budget_left: budget, search_size, tails }
}

// Carries on with a problem whose pieces have all been measured. `budget` is what it started with.
internal fn Progress.resume(
  take pieces: List<Draft>,
  tolerance: Tolerance,
  budget: Size,
  search_size: Int,
) -> Progress {
  claim identical(result.pieces, old pieces) and identical(result.tolerance, tolerance)
  claim result.budget() == budget

  budget_left = budget - pieces.sum(piece => piece.evaluations)
  Progress { pieces, tolerance, budget_left, search_size }
}

// Plans the round that measures a problem's first pieces, unless it has none or can't pay for them.
internal inline fn first_round_for(
  piece_count: Size,
  tolerance: Tolerance,
  budget: Size,
) -> Round? {
  if piece_count == 0 { return none }

  // Nothing is known of the total area yet, so a relative tolerance applies to each piece's own.
  // And a coarse look could easily miss a peak, with no other piece to point to it.
  goal = Tolerance { ..tolerance, absolute: tolerance.absolute / F64(piece_count) }
  Round { goal, least: :medium, most: try finest_affordable(piece_count, budget) }
}

// Starts that round. Returns none if the problem is already over.
internal fn Progress.first_round(edit self) -> Round? {
  claim @follows(old self)

  @estimate_rests()
  count = @pieces.size - @tails.size
  round = first_round_for(count, @tolerance, @budget_left) else {
    @is_out_of_budget = count > 0
    return none
  }

  first = @tails.count(tail => tail.is_lower)
  @measuring = List.filled_by(count, at => first + at)
  @waiting = count
  round
}

// Records a piece of the current round, and returns true if it was the last one.
internal fn Progress.record(edit self, piece: Size, found: Measurement, extent: Extent) -> Bool {
  claim @follows(old self)

  @pieces[piece].record(found)
  if @lengthening is some(tail) { @tails[tail].record(piece, @pieces.size, extent) }
  @budget_left -= found.points
  if @is_looking_closer { @look_left -= found.points }
  @waiting -= 1
  @waiting == 0
}

// Lists that any problem's `next_round` can use again, to save making new ones.
internal data Scratch { open_errors: List<Row> = [], splits: List<Split> = [] }

// Splits the worst pieces, and plans how to measure the halves. If a rest has a quarter of the
// open error, it works on that tail's strides instead. Returns none if the problem is over.
internal fn Progress.next_round(edit self, edit scratch: Scratch) -> Round? {
  require @waiting == 0

  claim @follows(old self) and @charged() == (old self).charged()
  claim if result is none { @has_founded_rests() }

  @lengthening = none

  // If all the pieces that were chosen prove too narrow, they're now spent, and others are chosen.
  loop {
    invariant @follows(old self) and @charged() == (old self).charged()

    @estimate_rests()
    var totals = Totals.of(@pieces, edit scratch.open_errors)
    if not @tails.is_empty() {
      totals.worst_open_error =
        @keep_only(edit scratch.open_errors, piece => not piece.is_endless())
    }

    Totals { area, unsigned_area, error, .. } = totals

    // A closer look is a round like any other, but aims for an error that leaves no doubt.
    may_look = @look_left > 0 or totals.worst_open_error > fringe_share * error
    @is_looking_closer = may_look and @tolerance.doubts(area, unsigned_area, error)
    (allowed, spendable) = if @is_looking_closer {
      (@tolerance.beyond_doubt(area, unsigned_area), min(@look_left, @budget_left))
    } else {
      (@tolerance.allowed(area), @budget_left)
    }

    threshold = try split_threshold(totals, allowed, may_search: @pieces.size < @search_size)
    if @budget_left < 2 * Level.coarse.most_points {
      @is_out_of_budget = true
      return none
    }

    var least = threshold, worst = totals.worst_open_error
    if @worst_open_tail() is some(tail)
        and @rest_of(@tails[tail]).error >= totals.open_error / 4.0 {
      if @tails[tail].remedy is :more_strides {
        return @lengthen(tail, max(spendable / Level.coarse.most_points, 1))
      }

      worst = @keep_only(edit scratch.open_errors, piece => @tails[tail].rests_on(piece))
      least = worst / split_range
    }

    // The last of the budget goes on one split at a time, even if its halves can't be fine.
    affordable = max(spendable / (2 * Level.fine.most_points), 1)
    pick_largest(scratch.open_errors, least, worst, affordable, edit @measuring)
    is_unclear = error > @tolerance.beyond_doubt(area, unsigned_area)
    split_chosen(edit @pieces, edit @measuring, edit scratch.splits, is_unclear)
    @waiting = @measuring.size
    if @waiting > 0 {
      most = finest_affordable(@waiting, @budget_left) else panic("the splits were affordable")
      return Round {
        goal: Tolerance { absolute: allowed / F64(@pieces.size) },
        least: :coarse,
        most,
      }
    }
  }
}

fn Progress.rest_of(self, tail: Tail) -> Draft { @pieces[tail.place(@pieces.size)] }

fn Progress.estimate_rests(edit self) {
  // Two tails never share a rest.
  require every i in 1..@tails.size {
    @tails[i - 1].is_lower and not @tails[i].is_lower and @pieces.size > 1
  }

  claim @follows(old self) and @charged() == (old self).charged()
  claim @has_founded_rests()

  for edit tail in @tails {
    @pieces[tail.place(@pieces.size)].record(tail.estimate(@pieces))
  }
}

// Whether some rest has no estimate, and never will.
fn Progress.is_out_of_reach(self) -> Bool {
  @tails.any(tail => tail.is_stuck() and @rest_of(tail).is_unknown())
}

// Of the tails that more work would help, the one whose rest has the largest error.
fn Progress.worst_open_tail(self) -> Size? {
  var worst: Size? = none, largest = 0.0
  for at, tail in @tails {
    rest = @rest_of(tail)
    if rest.is_open() and rest.error > largest { (worst, largest) = (at, rest.error) }
  }

  worst
}

// Leaves only the errors of the pieces that may be split, and returns the worst of them.
fn Progress.keep_only(self, edit open_errors: [Row], may_split: fn(Draft) -> Bool) -> F64 {
  var worst = 0.0
  for at, piece in @pieces {
    edit error = open_errors[at / lanes][at % lanes]
    if may_split(piece) { worst = max(worst, error) } else { error = no_error }
  }

  worst
}

// Plans a round of up to `most` new strides. All are sampled alike, so that their heights can be
// compared, and any that need more points are split later.
fn Progress.lengthen(edit self, tail: Size, most: Size) -> Round {
  claim @follows(old self) and @charged() == (old self).charged()

  at = @tails[tail].place(@pieces.size)
  intervals = @tails[tail].lengthen(@pieces[at].interval(), most)
  divide(edit @pieces, at, intervals)
  first = if @tails[tail].is_lower { at + 1 } else { at }
  @waiting = intervals.size - 1
  @measuring = List.filled_by(@waiting, k => first + k)
  @lengthening = tail
  Round { goal: Tolerance {}, least: :coarse, most: :coarse }
}

// The finest level that `count` pieces can all reach within the budget.
fn finest_affordable(count: Size, budget: Size) -> Level? {
  for level in reverse Level.all {
    if count * level.most_points <= budget { return level }
  }

  none
}

// The least error for which an open piece is worth splitting, or none if the problem is over.
// A piece with an infinite error comes first, and ends the problem if it's spent.
fn split_threshold(totals: Totals, allowed: F64, may_search: Bool) -> F64? {
  if not totals.area.is_finite() or totals.error.is_nan() or totals.open_count == 0 { return none }
  if totals.area == 0.0 and totals.error == 0.0 and may_search { return 0.0 }
  if totals.error <= allowed { return none }

  // Once the tolerance is out of reach, the open pieces only need to be as good as the spent ones.
  is_reachable = totals.spent_error < allowed
  room = if is_reachable { allowed - totals.spent_error } else { totals.spent_error }
  if not is_reachable and totals.open_error <= room { return none }

  worst = totals.worst_open_error
  min(worst, max(room / F64(totals.open_count), worst / split_range))
}

// Gives up the list of a problem that has been answered, so that another can have its room.
internal fn Progress.take_list(edit self) -> List<Draft> { @pieces.take() }

// Gives the answer, once no round is left.
internal fn Progress.finish(self, is_reversed: Bool) -> Integral {
  require @waiting == 0

  claim if not @tolerance.absolute.is_nan() { result.is_judged_by(@tolerance) }
  claim result.evaluations == @charged()
  claim if @has_founded_rests() and result.status is :converged {
    every tail in @tails { tail.has_faded() }
  }

  claim every low: F64, high: F64 {
    if drafts_cover(@pieces, low, high) { covers(result.pieces, low, high) }
  }

  pieces = @pieces.map(draft => draft.piece())
  Integral.of(pieces, @tolerance, is_reversed, @is_out_of_budget, @is_out_of_reach())
}
