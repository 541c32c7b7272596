// One problem's progress: which pieces to split next, what they may cost, and when to stop.
//
// A problem goes in rounds. The next round is planned only when every piece of the last one has
// been measured, so the plan doesn't depend on what else is in the batch.

import ./blocks { Row, lanes }
import ./drafts {
  Draft, Measurement, Split, Totals, charged_to, divide, drafts_cover, keeps_cover, split_chosen,
}
import ./intervals { Interval, intervals_cover }
import ./pieces { Integral, covers }
import ./problems { Tolerance }
import ./ranking { no_error, pick_largest }
import ./rules { Level }
import ./swings { Extent, least_strides }
import ./tails { Tail, tails_of }

// How far the lanes should refine each piece of a round: to `least` if `most` allows it, and then
// until it meets `goal`. The budget has room for all of them to reach `most`.
internal data Round { goal: Tolerance, least: Level, most: Level }

// A piece is split only if its error is within this factor of the worst one's. The others may turn
// out not to matter, once the worst have been measured properly.
internal const split_range = 64.0

// If every sample is 0, the points may have missed a narrow curve altogether. So all the pieces are
// split until there are this many, before the search is given up. That's at least three times over,
// since more break points in one part of the range do nothing for the rest.
internal fn search_size_for(first_size: Size) -> Int { max(8 * first_size, 32) }

// A doubtful answer gets a closer look. Noise never comes clear, so a problem may spend only this
// many evaluations on that in all, and what it takes to finish the last split.
const closer_look_size = 2000

// Noise is spread over many pieces, but a curve's fringe is in one or two. So the closer look goes
// on past its size while one piece has more than this share of the error.
const fringe_share = 0.25

internal type Progress {
  internal readonly pieces: List<Draft>,
  internal readonly tolerance: Tolerance,
  budget_left: Size,
  search_size: Int,

  // What's left for a closer look, and whether the current round is part of one.
  look_left: Int = closer_look_size,
  is_looking_closer: Bool = false,

  // The places of the current round's pieces, and how many of them haven't been measured.
  internal readonly measuring: List<Size> = [],
  waiting: Size = 0,
  is_out_of_budget: Bool = false,

  // Its tails that swing, and which of them the current round's pieces are new strides of.
  tails: List<Tail> = [],
  lengthening: Size? = none,
}

internal spec fn Progress.charged(self) -> Int { charged_to(@pieces) }
internal spec fn Progress.budget(self) -> Int { @charged() + @budget_left }

// A later state of the same problem has the same tolerance and budget, and covers the same range.
internal spec fn Progress.follows(self, earlier: Progress) -> Bool {
  identical(@tolerance, earlier.tolerance)
    and @budget() == earlier.budget()
    and keeps_cover(earlier.pieces, @pieces)
}

// Each tail's swings have been seen to fade, or else its rest has an infinite error.
spec fn Progress.has_founded_rests(self) -> Bool {
  every tail in @tails {
    at = if tail.is_lower { 0 } else { @pieces.size - 1 }
    tail.has_faded() or (0 <= at < @pieces.size and @pieces[at].error == F64.infinity())
  }
}

internal fn Progress.new(
  intervals: [Interval],
  tolerance: Tolerance,
  budget: Size,
  period: F64,
  unit: F64,
) -> Progress {
  claim identical(result.tolerance, tolerance) and result.budget() == budget
  claim every low: F64, high: F64 {
    if intervals_cover(intervals, low, high) { drafts_cover(result.pieces, low, high) }
  }

  pieces = intervals.map(interval => Draft.new(interval))
  tails = tails_of(intervals, period, unit)

  // A search splits each tail's first strides, but not its rest.
  search_size = search_size_for(intervals.size + tails.size * (least_strides - 1)) + tails.size
  Progress { pieces, tolerance, budget_left: budget, search_size, tails }
}

// Carries on with a problem whose pieces have all been measured. `budget` is what it started with.
internal fn Progress.resume(
  take pieces: List<Draft>,
  tolerance: Tolerance,
  budget: Size,
  search_size: Int,
) -> Progress {
  claim identical(result.pieces, old pieces) and identical(result.tolerance, tolerance)
  claim result.budget() == budget

  budget_left = budget - pieces.sum(piece => piece.evaluations)
  Progress { pieces, tolerance, budget_left, search_size }
}

// Plans the round that measures a problem's first pieces, unless it has none or can't pay for them.
internal inline fn first_round_for(
  piece_count: Size,
  tolerance: Tolerance,
  budget: Size,
) -> Round? {
  if piece_count == 0 { return none }

  // Nothing is known of the total area yet, so a relative tolerance applies to each piece's own.
  // And a coarse look could easily miss a peak, with no other piece to point to it.
  goal = Tolerance { ..tolerance, absolute: tolerance.absolute / F64(piece_count) }
  Round { goal, least: :medium, most: try finest_affordable(piece_count, budget) }
}

// Starts that round. Returns none if the problem is already over.
internal fn Progress.first_round(edit self) -> Round? {
  claim @follows(old self)

  @estimate_rests()
  count = @pieces.size - @tails.size
  round = first_round_for(count, @tolerance, @budget_left) else {
    @is_out_of_budget = count > 0
    return none
  }

  first = @tails.count(tail => tail.is_lower)
  @measuring = List.filled_by(count, at => first + at)
  @waiting = count
  round
}

// Records a piece of the current round, and returns true if it was the last one.
internal fn Progress.record(edit self, piece: Size, found: Measurement, extent: Extent) -> Bool {
  claim @follows(old self)

  @pieces[piece].record(found)
  if @lengthening is some(tail) { @tails[tail].record(piece, @pieces.size, extent) }
  @budget_left -= found.points
  if @is_looking_closer { @look_left -= found.points }
  @waiting -= 1
  @waiting == 0
}

// Lists that any problem's `next_round` can use again, to save making new ones.
internal data Scratch { open_errors: List<Row> = [], splits: List<Split> = [] }

// Plans the next round, which measures either the halves of the worst pieces or a tail's new
// strides. Returns none if the problem is over.
internal fn Progress.next_round(edit self, edit scratch: Scratch) -> Round? {
  require @waiting == 0

  claim @follows(old self) and @charged() == (old self).charged()
  claim if result is none { @has_founded_rests() }

  @lengthening = none

  // If all the pieces that were chosen prove too narrow, they're now spent, and others are chosen.
  loop {
    // Planning moves no end of the range, and spends nothing.
    invariant @follows(old self) and @charged() == (old self).charged()

    @estimate_rests()
    totals = @add_up(edit scratch.open_errors)
    aim = try @aim_for(totals)
    @is_looking_closer = aim.is_closer_look
    if @budget_left < cheapest_split {
      @is_out_of_budget = true
      return none
    }

    tail = @neediest_tail(totals)
    if tail is some(at) and @tails[at].remedy is :more_strides {
      return @lengthen(at, aim.affordable_strides())
    }

    @split_worst(totals, aim, tail, edit scratch)
    if @waiting > 0 { return @round_for_halves(aim) }
  }
}

// Also lays out the errors of the pieces that may be split, which a rest never is.
inline fn Progress.add_up(self, edit open_errors: List<Row>) -> Totals {
  totals = Totals.of(@pieces, edit open_errors)
  if @tails.is_empty() { return totals }
  worst_open_error = @keep_only(edit open_errors, piece => not piece.is_endless())
  Totals { ..totals, worst_open_error }
}

// What a round is for. A search and a closer look are rounds like any other, with their own aims.
data Aim {
  // What the errors may add up to, and the least one that's worth a split.
  allowed: F64,
  threshold: F64,

  // The evaluations to plan for.
  spendable: Int,
  is_closer_look: Bool,
}

// Returns none if the problem needs no more work, or if none would help.
inline fn Progress.aim_for(self, totals: Totals) -> Aim? {
  if not totals.area.is_finite() or totals.error.is_nan() or totals.open_count == 0 { return none }

  if @needs_closer_look(totals) {
    allowed = @tolerance.beyond_doubt(totals.area, totals.unsigned_area)
    threshold = try split_threshold(totals, allowed)
    Aim { allowed, threshold, spendable: min(@look_left, @budget_left), is_closer_look: true }
  } else {
    allowed = @tolerance.allowed(totals.area)
    threshold = if @needs_search(totals) { 0.0 } else { try split_threshold(totals, allowed) }
    Aim { allowed, threshold, spendable: @budget_left, is_closer_look: false }
  }
}

fn Progress.needs_search(self, totals: Totals) -> Bool {
  totals.area == 0.0 and totals.error == 0.0 and @pieces.size < @search_size
}

fn Progress.needs_closer_look(self, totals: Totals) -> Bool {
  may_look = @look_left > 0 or totals.worst_open_error > fringe_share * totals.error
  may_look and @tolerance.doubts(totals.area, totals.unsigned_area, totals.error)
}

// The least error for which an open piece is worth splitting, or none if the problem is over.
// A piece with an infinite error comes first, and ends the problem if it's spent.
fn split_threshold(totals: Totals, allowed: F64) -> F64? {
  if totals.error <= allowed { return none }

  // Once the tolerance is out of reach, the open pieces only need to be as good as the spent ones.
  is_reachable = totals.spent_error < allowed
  room = if is_reachable { allowed - totals.spent_error } else { totals.spent_error }
  if not is_reachable and totals.open_error <= room { return none }

  worst = totals.worst_open_error
  min(worst, max(room / F64(totals.open_count), worst / split_range))
}

// Work goes on for as long as the budget can pay for two coarse halves.
const cheapest_split = 2 * Level.coarse.most_points

// The last of the budget goes on one split at a time, even if its halves can't be fine.
fn Aim.affordable_splits(self) -> Size { max(@spendable / (2 * Level.fine.most_points), 1) }
fn Aim.affordable_strides(self) -> Size { max(@spendable / Level.coarse.most_points, 1) }

// Splits the worst pieces, and leaves their halves waiting. If a `tail` is given, only those that
// its rest is estimated from are looked at.
inline fn Progress.split_worst(
  edit self,
  totals: Totals,
  aim: Aim,
  tail: Size?,
  edit scratch: Scratch,
) {
  claim @follows(old self) and @charged() == (old self).charged()

  (least, worst) = if tail is some(at) {
    largest = @keep_only(edit scratch.open_errors, piece => @tails[at].rests_on(piece))
    (largest / split_range, largest)
  } else {
    (aim.threshold, totals.worst_open_error)
  }

  pick_largest(scratch.open_errors, least, worst, aim.affordable_splits(), edit @measuring)
  is_unclear = totals.error > @tolerance.beyond_doubt(totals.area, totals.unsigned_area)
  split_chosen(edit @pieces, edit @measuring, edit scratch.splits, is_unclear)
  @waiting = @measuring.size
}

fn Progress.round_for_halves(self, aim: Aim) -> Round {
  most = finest_affordable(@waiting, @budget_left) else panic("the splits were affordable")
  Round { goal: Tolerance { absolute: aim.allowed / F64(@pieces.size) }, least: :coarse, most }
}

fn Progress.rest_of(self, tail: Tail) -> Draft { @pieces[tail.place(@pieces.size)] }

fn Progress.estimate_rests(edit self) {
  // Two tails never share a rest.
  require every i in 1..@tails.size {
    @tails[i - 1].is_lower and not @tails[i].is_lower and @pieces.size > 1
  }

  claim @follows(old self) and @charged() == (old self).charged()
  claim @has_founded_rests()

  for edit tail in @tails {
    @pieces[tail.place(@pieces.size)].record(tail.estimate(@pieces))
  }
}

// Whether some rest has no estimate, and never will.
fn Progress.is_out_of_reach(self) -> Bool {
  @tails.any(tail => tail.is_stuck() and @rest_of(tail).has_no_estimate())
}

// The tail to work on, if any. Of the rests that more work would help, its rest has the largest
// error, and that's at least a quarter of all the open error.
fn Progress.neediest_tail(self, totals: Totals) -> Size? {
  var neediest: Size? = none, largest = 0.0
  for at, tail in @tails {
    rest = @rest_of(tail)
    if rest.is_open() and rest.error > largest { (neediest, largest) = (at, rest.error) }
  }

  if largest >= totals.open_error / 4.0 { neediest } else { none }
}

// Leaves only the errors of the pieces that may be split, and returns the worst of them.
fn Progress.keep_only(self, edit open_errors: [Row], may_split: fn(Draft) -> Bool) -> F64 {
  var worst = 0.0
  for at, piece in @pieces {
    edit error = open_errors[at / lanes][at % lanes]
    if may_split(piece) { worst = max(worst, error) } else { error = no_error }
  }

  worst
}

// Plans a round of up to `most` new strides. All are sampled alike, so that their heights can be
// compared, and any that need more points are split later.
fn Progress.lengthen(edit self, tail: Size, most: Size) -> Round {
  claim @follows(old self) and @charged() == (old self).charged()

  at = @tails[tail].place(@pieces.size)
  intervals = @tails[tail].lengthen(@pieces[at].interval(), most)
  divide(edit @pieces, at, intervals)
  first = if @tails[tail].is_lower { at + 1 } else { at }
  @waiting = intervals.size - 1
  @measuring = List.filled_by(@waiting, k => first + k)
  @lengthening = tail
  Round { goal: Tolerance {}, least: :coarse, most: :coarse }
}

// The finest level that `count` pieces can all reach within the budget.
fn finest_affordable(count: Size, budget: Size) -> Level? {
  for level in reverse Level.all {
    if count * level.most_points <= budget { return level }
  }

  none
}

// Gives up the list of a problem that has been answered, so that another can have its room.
internal fn Progress.take_list(edit self) -> List<Draft> { @pieces.take() }

// Gives the answer, once no round is left.
internal fn Progress.finish(self, is_reversed: Bool) -> Integral {
  require @waiting == 0

  claim if not @tolerance.absolute.is_nan() { result.is_judged_by(@tolerance) }
  claim result.evaluations == @charged()
  claim if @has_founded_rests() and result.status is :converged {
    every tail in @tails { tail.has_faded() }
  }

  claim every low: F64, high: F64 {
    if drafts_cover(@pieces, low, high) { covers(result.pieces, low, high) }
  }

  pieces = @pieces.map(draft => draft.piece())
  Integral.of(pieces, @tolerance, is_reversed, @is_out_of_budget, @is_out_of_reach())
}
