// Plans the rounds of sixteen problems at once, one in each lane.
//
// This makes the same decisions as Progress, but only the usual ones. A problem leaves its sheet if
// it needs many pieces or a closer look, nears its budget or can't reach its tolerance, and
// Progress then takes over.

import ./blocks { Row, lanes }
import ./bundles { Jobs }
import ./drafts { Draft, Measurement, drafts_cover }
import ./halving { Intervals, halve, interval_of, layout_of }
import ./intervals { Interval }
import ./packing {
  Lane, Lanes, each_lane, has_lane, lanes_where, take_first, with_lane, without_lane,
}
import ./pieces { Integral, Piece, covers, no_estimate }
import ./problems { Problem, Tolerance }
import ./progress { Progress, search_size_for, split_range }
import ./queue { Queue }
import ./rules { Level }

// A lane's set of pieces is the bits of a u64, and the last line is kept for where its range ends.
const line_count = 64
internal const most_pieces = line_count - 1

// Line n has the nth piece of each problem, which ends where the next line's starts. Beyond a
// problem's last piece, its areas and errors are 0, so they can be added in with the rest.
data Line {
  from: Row = [0.0; lanes],
  area: Row = [0.0; lanes],
  error: Row = [0.0; lanes],
  evaluations: [u16; lanes] = [0; lanes],
  layout: [u16; lanes] = [0; lanes],
}

internal type Sheet {
  lines: [Line; line_count] = [Line {}; line_count],

  // Each problem's index in the batch, and what it asks for.
  internal readonly problem: [Int; lanes] = [0; lanes],
  absolute: Row = [0.0; lanes],
  relative: Row = [0.0; lanes],
  budget: [Int; lanes] = [0; lanes],

  // How many pieces each problem has, how many it may have here, and how many end a search.
  size: [Int; lanes] = [0; lanes],
  room: [Int; lanes] = [0; lanes],
  search_size: [Int; lanes] = [0; lanes],

  // Which of its pieces are spent, and how many haven't been measured.
  spent: [u64; lanes] = [0; lanes],
  waiting: [Int; lanes] = [0; lanes],

  internal readonly vacant: Lanes = 0xffff,
  reversed: Lanes = 0,
}

// What a lane keeps of its problem, which no round may change. Neighboring pieces share the line
// that has their end, so they cover the range as long as its two ends stay where they are.
internal spec data Tenant { problem: Int, low: F64, high: F64, tolerance: Tolerance, budget: Int }

internal spec fn Sheet.tenant(self, lane: Lane) -> Tenant {
  Tenant {
    problem: @problem[lane],
    low: @lines[0].from[lane],
    high: @lines[@size[lane].clamp(0, most_pieces)].from[lane],
    tolerance: Tolerance { absolute: @absolute[lane], relative: @relative[lane] },
    budget: @budget[lane],
  }
}

// Whether a lane has a problem, whose pieces fit in the lines.
internal spec fn Sheet.holds(self, lane: Lane) -> Bool {
  not has_lane(@vacant, lane) and 0 < @size[lane] <= most_pieces
}

// The lane is still vacant, or it still holds the same problem.
internal spec fn Sheet.keeps(self, earlier: Sheet, lane: Lane) -> Bool {
  has_lane(@vacant, lane) == has_lane(earlier.vacant, lane)
    and (not earlier.holds(lane)
      or (@holds(lane) and identical(@tenant(lane), earlier.tenant(lane))))
}

internal fn Sheet.new() -> Box<Sheet> {
  claim every k in 0..lanes { has_lane(result.vacant, k) }

  Box.of(Sheet {})
}

// The most pieces that splits may bring a problem to. Each piece that's added costs at most two
// measurements, so with no more than this many, the budget can pay for all of them to be fine.
fn room_for(budget: Size) -> Size { min(budget / (2 * Level.fine.most_points), most_pieces) }

// Gives a vacant lane to a problem whose first pieces are about to be queued.
internal inline fn Sheet.admit<P: Plain>(
  edit self,
  lane: Lane,
  index: Size,
  problem: Problem<P>,
  intervals: [Interval],
) {
  require 0 < intervals.size <= most_pieces

  claim @holds(lane) and identical(@tenant(lane), Tenant {
    problem: index,
    low: intervals[0].from,
    high: intervals[intervals.size - 1].to,
    tolerance: problem.tolerance,
    budget: problem.budget,
  })

  claim every k in 0..lanes { k == lane or @keeps(old self, k) }

  for at, interval in intervals {
    edit line = @lines[at]
    line.from[lane] = interval.from
    line.evaluations[lane] = 0
    line.layout[lane] = u16(layout_of(interval.shape, interval.is_flipped))
  }

  @lines[intervals.size].from[lane] = intervals[intervals.size - 1].to
  @problem[lane] = index
  @absolute[lane] = problem.tolerance.absolute
  @relative[lane] = problem.tolerance.relative
  @budget[lane] = problem.budget
  @size[lane] = intervals.size
  @room[lane] = room_for(problem.budget)
  @search_size[lane] = search_size_for(intervals.size)
  @spent[lane] = 0
  @waiting[lane] = intervals.size
  @vacant = without_lane(@vacant, lane)
  @reversed = without_lane(@reversed, lane) | (u16(Int(problem.is_reversed())) << lane)
}

internal inline fn Sheet.record(edit self, lane: Lane, piece: Int, found: Measurement) {
  claim every k in 0..lanes { @keeps(old self, k) }

  edit line = @lines[piece]
  line.area[lane] = found.area
  line.error[lane] = found.error
  line.evaluations[lane] += u16(found.points)
  @spent[lane] |= u64(Int(found.is_spent)) << piece
  @waiting[lane] -= 1
}

// Gives the answer to a problem that's over, and vacates its lane.
internal inline fn Sheet.finish(edit self, lane: Lane) -> Integral {
  proved require @holds(lane)

  spec tenant = (old self).tenant(lane)

  claim covers(result.pieces, tenant.low, tenant.high) and result.evaluations <= tenant.budget
  claim if not tenant.tolerance.absolute.is_nan() { result.is_judged_by(tenant.tolerance) }
  claim has_lane(@vacant, lane) and every k in 0..lanes { k == lane or @keeps(old self, k) }

  pieces = List.filled_by(@size[lane], at => {
    line = @lines[at]
    to = @lines[at + 1].from[lane]
    Piece.new(line.from[lane], to, line.area[lane], line.error[lane], line.evaluations[lane])
  })

  integral = Integral.of(
    pieces,
    @tolerance(lane),
    @is_reversed(lane),
    is_out_of_budget: false,
    is_out_of_reach: false,
  )
  if integral.evaluations > @budget[lane] { panic("a problem in a sheet passed its budget") }
  @vacate(lane)
  integral
}

// Hands over a problem that has outgrown the sheet, between two rounds, and vacates its lane.
// `drafts` is a list to use again.
internal fn Sheet.hand_over(edit self, lane: Lane, take drafts: List<Draft>) -> Progress {
  proved require @holds(lane)

  spec tenant = (old self).tenant(lane)

  claim drafts_cover(result.pieces, tenant.low, tenant.high)
  claim identical(result.tolerance, tenant.tolerance) and result.budget() == tenant.budget
  claim has_lane(@vacant, lane) and every k in 0..lanes { k == lane or @keeps(old self, k) }

  drafts.clear()
  for at in 0..@size[lane] {
    invariant drafts.size == at
    invariant every n, draft in drafts {
      draft.from == @lines[n].from[lane] and draft.to == @lines[n + 1].from[lane]
    }

    line = @lines[at]
    var draft =
      Draft.new(interval_of(line.from[lane], @lines[at + 1].from[lane], line.layout[lane]))
    draft.record(Measurement {
      area: line.area[lane],
      error: line.error[lane],
      points: line.evaluations[lane],
      is_spent: ((@spent[lane] >> at) & 1) == 1,
    })

    drafts.push(draft)
  }

  @vacate(lane)
  Progress.resume(drafts, @tolerance(lane), @budget[lane], @search_size[lane])
}

internal fn Sheet.is_reversed(self, lane: Lane) -> Bool { has_lane(@reversed, lane) }

inline fn Sheet.tolerance(self, lane: Lane) -> Tolerance {
  Tolerance { absolute: @absolute[lane], relative: @relative[lane] }
}

inline fn Sheet.vacate(edit self, lane: Lane) {
  claim has_lane(@vacant, lane) and every k in 0..lanes { k == lane or @keeps(old self, k) }

  for n in 0..@size[lane] {
    @lines[n].area[lane] = 0.0
    @lines[n].error[lane] = 0.0
  }

  @vacant = with_lane(@vacant, lane)
}

// What became of a sheet's problems. Those that were `ready` had no piece left to measure, and the
// caller has to `finish` those that are `over`, and `hand_over` those that are `outgrown`.
internal data Plan { ready: Lanes = 0, over: Lanes = 0, outgrown: Lanes = 0 }

// One split for each of the `chosen` lanes, whose halves are pieces `at` and `at + 1`.
internal data Splits {
  low: Intervals = Intervals {},
  high: Intervals = Intervals {},
  at: [Int; lanes] = [0; lanes],
  chosen: Lanes = 0,
}

// Splits the worst pieces of each problem that's ready, and queues the halves. Lane k's jobs get
// the seat `first_seat + k`.
internal simd fn Sheet.plan(
  edit self,
  first_seat: u32,
  edit queue: Queue,
  edit scratch: List<Splits>,
) -> Plan {
  claim every k in 0..lanes { @keeps(old self, k) }
  claim every k in 0..lanes {
    Int(has_lane(result.over, k)) + Int(has_lane(result.outgrown, k)) + Int(has_lane(@vacant, k))
      <= 1
  }

  ready = lanes_where(k => @waiting[k] == 0) & ~@vacant
  if ready == 0 { return Plan {} }

  lines = @lines[..@largest_size(ready)]
  totals = Totals.of(lines, @spent)
  var allowed = [0.0; lanes], open_count = [0; lanes], threshold = [0.0; lanes]
  for k in 0..lanes {
    allowed[k] = @tolerance(k).allowed(totals.area[k])
    open_count[k] = @size[k] -% size_of(@spent[k])
    worst = totals.worst_open_error[k]
    share = (allowed[k] - totals.spent_error[k]) / F64(open_count[k])
    near_worst = worst * (1.0 / split_range)
    least = if share > near_worst { share } else { near_worst }
    threshold[k] = if least < worst { least } else { worst }
  }

  searching = lanes_where(k => (totals.area[k] == 0.0) & (totals.error[k] == 0.0))
    & lanes_where(k => @size[k] < @search_size[k])
  doubtful =
    lanes_where(k => @tolerance(k).doubts(totals.area[k], totals.unsigned_area[k], totals.error[k]))
  going = ready
    & lanes_where(k => totals.area[k].is_finite() & (not totals.error[k].is_nan()))
    & lanes_where(k => open_count[k] > 0)
    & (searching | doubtful | lanes_where(k => totals.error[k] > allowed[k]))
  if going == 0 { return Plan { ready, over: ready } }

  var due = reaching(lines, threshold)
  for k in 0..lanes { due[k] &= ~@spent[k] & ((u64(1) << (@size[k] & 63)) -% 1) }

  staying = going
    & ~doubtful
    & (searching | lanes_where(k => totals.spent_error[k] < allowed[k]))
    & lanes_where(k => @size[k] +% size_of(due[k]) <= @room[k])
  for k in 0..lanes {
    due[k] = if has_lane(staying, k) { due[k] } else { 0 }
  }

  unclear = lanes_where(k => {
    totals.error[k] > @tolerance(k).beyond_doubt(totals.area[k], totals.unsigned_area[k])
  })

  passes = @split_all(due, unclear, edit scratch)

  // A piece's goal depends on how many there are, which is only known now.
  var jobs = Jobs { problem: @problem, most: [u32(Int(Level.fine)); lanes] }
  for k in 0..lanes {
    jobs.absolute[k] = allowed[k] / F64(@size[k])
    jobs.seat[k] = first_seat +% u32(k)
  }

  for splits in scratch[..passes] {
    jobs.piece = splits.at
    queue.add_lanes(edit jobs, splits.low, splits.chosen)
    for k in 0..lanes { jobs.piece[k] = splits.at[k] +% 1 }
    queue.add_lanes(edit jobs, splits.high, splits.chosen)
  }

  Plan { ready, over: ready & ~going, outgrown: going & ~staying }
}

// The same as `count_ones`, which has no vector instruction.
inline fn size_of(set: u64) -> Int {
  pairs = set -% ((set >> 1) & 0x5555_5555_5555_5555)
  nibbles = (pairs & 0x3333_3333_3333_3333) +% ((pairs >> 2) & 0x3333_3333_3333_3333)
  bytes = (nibbles +% (nibbles >> 4)) & 0x0f0f_0f0f_0f0f_0f0f
  Int((bytes *% 0x0101_0101_0101_0101) >> 56)
}

inline fn Sheet.largest_size(self, among: Lanes) -> Int {
  claim every k in 0..lanes { not has_lane(among, k) or @size[k] <= result }

  var largest = 0
  for k in 0..lanes {
    invariant every j in 0..k { not has_lane(among, j) or @size[j] <= largest }

    largest = max(largest, if has_lane(among, k) { @size[k] } else { 0 })
  }

  largest
}

// The sums over each lane's pieces, added from low to high as in a plain run.
data Totals { area: Row, unsigned_area: Row, error: Row, spent_error: Row, worst_open_error: Row }

inline fn Totals.of(lines: [Line], spent: [u64; lanes]) -> Totals {
  var area = [0.0; lanes], unsigned_area = [0.0; lanes]
  var error = [0.0; lanes], spent_error = [0.0; lanes], worst = [0.0; lanes]
  var bit: u64 = 1
  for line in lines {
    for k in 0..lanes {
      area[k] += line.area[k]
      unsigned_area[k] += line.area[k].abs()
      error[k] += line.error[k]
      is_spent = (spent[k] & bit) != 0
      spent_error[k] = if is_spent { spent_error[k] + line.error[k] } else { spent_error[k] }
      worse = if line.error[k] > worst[k] { line.error[k] } else { worst[k] }
      worst[k] = if is_spent { worst[k] } else { worse }
    }

    bit = bit <<% 1
  }

  Totals { area, unsigned_area, error, spent_error, worst_open_error: worst }
}

// The set of lines in which each lane's error reaches its threshold.
inline fn reaching(lines: [Line], threshold: Row) -> [u64; lanes] {
  var found = [u64(0); lanes], bit: u64 = 1
  for line in lines {
    for k in 0..lanes {
      found[k] = if line.error[k] >= threshold[k] { found[k] | bit } else { found[k] }
    }

    bit = bit <<% 1
  }

  found
}

// A set has none but the first `count` pieces, if there's a line for each of those.
spec fn are_among_first(set: u64, count: Int) -> Bool {
  not 0 <= count <= most_pieces or (set >> count) == 0
}

// Splits each lane's `due` pieces, and returns how many of the `scratch` now list the splits.
inline fn Sheet.split_all(
  edit self,
  take due: [u64; lanes],
  unclear: Lanes,
  edit scratch: List<Splits>,
) -> Size {
  proved require every k in 0..lanes { are_among_first(due[k], @size[k]) }

  claim every k in 0..lanes { @keeps(old self, k) }

  var passes = 0
  while lanes_where(k => due[k] != 0) != 0 {
    invariant every k in 0..lanes { @keeps(old self, k) }
    invariant every k in 0..lanes { not (old self).holds(k) or are_among_first(due[k], @size[k]) }

    if passes == scratch.size { scratch.push(Splits {}) }
    @split_first(edit due, unclear, edit scratch[passes])
    passes += 1
  }

  passes
}

// Splits the first of each lane's `due` pieces, or marks it as spent if it's too narrow.
// In a lane that's `unclear`, such a piece loses any estimate but 0.
inline fn Sheet.split_first(
  edit self,
  edit due: [u64; lanes],
  unclear: Lanes,
  edit splits: Splits,
) {
  claim every k in 0..lanes {
    if (old self).holds(k) and are_among_first((old due)[k], (old @size)[k]) {
      @keeps(old self, k) and are_among_first(due[k], @size[k])
    }
  }

  claim @vacant == old @vacant

  trying = lanes_where(k => due[k] != 0)
  var whole = Intervals {}, first_line = line_count, left = trying
  while left != 0 {
    invariant every k in 0..lanes {
      if has_lane(trying, k) and not has_lane(left, k) {
        first_line <= splits.at[k] == due[k].trailing_zeros()
      }
    }

    k = take_first(edit left)
    at = due[k].trailing_zeros()
    whole.from[k] = @lines[at].from[k]
    whole.to[k] = @lines[at + 1].from[k]
    whole.layout[k] = @lines[at].layout[k]
    splits.at[k] = at
    first_line = min(first_line, at)
  }

  chosen = trying & halve(whole, edit splits.low, edit splits.high)
  splits.chosen = chosen
  each_lane(trying & ~chosen & unclear, k => {
    edit error = @lines[splits.at[k]].error[k]
    if error > 0.0 { error = no_estimate }
  })

  for k in 0..lanes {
    is_split = has_lane(chosen, k)
    bit = due[k] & (0 -% due[k])
    later = @spent[k] & (0 -% bit)
    proof moves_due(due[k], @size[k])
    @spent[k] = if is_split { (@spent[k] ^ later) | (later <<% 1) } else { @spent[k] | bit }
    due[k] = if is_split { (due[k] ^ bit) <<% 1 } else { due[k] ^ bit }
    @size[k] = if is_split { @size[k] +% 1 } else { @size[k] }
    @waiting[k] = if is_split { @waiting[k] +% 2 } else { @waiting[k] }
  }

  if chosen != 0 { @insert(splits, first_line) }
}

proof fn moves_due(due: u64, size: Int) {
  spec rest = due ^ (due & (0 -% due))

  claim if 0 <= size <= most_pieces and are_among_first(due, size) {
    are_among_first(rest, size)
      and are_among_first(rest <<% 1, size + 1)
      and (due == 0 or due.trailing_zeros() < size)
  }
}

// Puts each split's halves in place of their piece, and moves the lane's later pieces down a line.
inline fn Sheet.insert(edit self, splits: Splits, first_line: Int) {
  // The range's lower end stays in the first line, and its upper end moves to the new last one.
  claim every k in 0..lanes {
    if not has_lane(splits.chosen, k) {
      every n in 0..line_count { identical(@lines[n].from[k], (old @lines)[n].from[k]) }
    } else if 0 <= splits.at[k] and first_line <= splits.at[k] < @size[k] - 1 {
      @size[k] <= most_pieces
        and identical(@lines[0].from[k], (old @lines)[0].from[k])
        and identical(@lines[@size[k]].from[k], (old @lines)[@size[k] - 1].from[k])
    }
  }

  var at = [0; lanes], short_at = [u16(0); lanes]
  var low_layout = [u16(0); lanes], high_layout = [u16(0); lanes]
  for k in 0..lanes {
    at[k] = if has_lane(splits.chosen, k) { splits.at[k] } else { line_count }
    short_at[k] = u16.wrap(at[k])
    low_layout[k] = u16.wrap(splits.low.layout[k])
    high_layout[k] = u16.wrap(splits.high.layout[k])
  }

  // Each lane carries a piece down from the line above, starting with its upper half.
  var from = [0.0; lanes], area = [0.0; lanes], error = [0.0; lanes]
  var evaluations = [u16(0); lanes], layout = [u16(0); lanes]
  middle = splits.high.from
  prove every k in 0..lanes {
    at[k] == if has_lane(splits.chosen, k) { splits.at[k] } else { line_count }
  }

  for n in first_line..@largest_size(splits.chosen) + 1 {
    invariant n <= line_count or n == first_line
    invariant every i in 0..line_count {
      every k in 0..lanes {
        if i >= n or i <= at[k] { identical(@lines[i].from[k], (old @lines)[i].from[k]) }
      }
    }

    invariant every i in 1..line_count {
      every k in 0..lanes {
        if first_line <= at[k] and at[k] + 1 < i < n {
          identical(@lines[i].from[k], (old @lines)[i - 1].from[k])
        }
      }
    }

    edit line = @lines[n]
    line.shift(n, at, middle, edit from, edit area, edit error)
    for k in 0..lanes {
      (old_count, old_layout) = (line.evaluations[k], line.layout[k])
      (is_moved, is_split) = (u16(n) > short_at[k], u16(n) == short_at[k])
      kept_count = if is_split { old_count / 2 } else { old_count }
      kept_layout = if is_split { low_layout[k] } else { old_layout }
      line.evaluations[k] = if is_moved { evaluations[k] } else { kept_count }
      line.layout[k] = if is_moved { layout[k] } else { kept_layout }
      evaluations[k] = if is_moved { old_count } else { old_count - old_count / 2 }
      layout[k] = if is_moved { old_layout } else { high_layout[k] }
    }
  }
}

// In each lane that was split above line `n`, swaps the line's piece for the one being carried.
inline fn Line.shift(
  edit self,
  n: Int,
  at: [Int; lanes],
  middle: Row,
  edit from: Row,
  edit area: Row,
  edit error: Row,
) {
  claim every k in 0..lanes {
    identical(@from[k], if n > at[k] { (old from)[k] } else { (old @from)[k] })
      and identical(from[k], if n > at[k] { (old @from)[k] } else { middle[k] })
  }

  for k in 0..lanes {
    (old_from, old_area, old_error) = (@from[k], @area[k], @error[k])
    is_moved = n > at[k]
    @from[k] = if is_moved { from[k] } else { old_from }
    @area[k] = if is_moved { area[k] } else { old_area }
    @error[k] = if is_moved { error[k] } else { old_error }
    (from[k], area[k], error[k]) =
      (if is_moved { old_from } else { middle[k] }, old_area, old_error)
  }
}
