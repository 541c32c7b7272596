// Runs a batch: starts problems, gives bundles to the kernel, and passes on what the lanes find.

import ./blocks { Block, Row, lanes }
import ./bundles { Bundle }
import ./intervals { Interval }
import ./kernel { Findings, refine }
import ./packing { Lane, each_lane, first_lanes, lanes_where }
import ./pieces { Integral }
import ./problems { Problem }
import ./progress { Progress, Round, Scratch, first_round_for }
import ./queue { Queue }
import ./sheets { Sheet, Splits, most_pieces }

// A round costs a sheet as much as its largest problem needs, so problems are started in groups,
// which grow at much the same pace.
const least_group = 14

// Integrates problems that have passed `check_all`, and stores each answer as soon as it's known.
pub fn run<P: Plain, E>(
  problems: [Problem<P>],
  edit integrals: [Integral],
  f: fn(Block<P>) -> Row fails E,
) fails E {
  require integrals.size == problems.size

  var batch = Batch { queue: Queue.new() }, found = Findings {}
  while batch.next_bundle(problems, edit integrals) is some(next) {
    var bundle = next
    owners = bundle.jobs.problem
    refine(edit bundle, lane => problems[owners[lane]].parameters, f, edit found)
    batch.report(bundle, found, edit integrals)
    batch.queue.put_back(bundle, found.unfinished)
  }
}

// A problem that doesn't fit in a sheet.
data Solo { problem: Size, is_reversed: Bool, progress: Progress }

// A job's seat is a lane of a sheet, counting through all of them, or from here on it's a solo.
const first_solo_seat: u32 = 1 << 31

type Batch {
  queue: Queue,
  started: Size = 0,
  sheets: List<Box<Sheet>> = [],
  turn: Size = 0,
  solos: List<Solo> = [],
  vacant_solos: List<Size> = [],

  // These are scratch space.
  intervals: List<Interval> = [],
  splits: List<Splits> = [],
  scratch: Scratch = Scratch {},
}

// Gives the sheets turns until a bundle is full. Problems are started only as they're needed for
// that, so the work stays in the cache. Returns none when every problem has been answered.
fn Batch.next_bundle<P: Plain>(
  edit self,
  problems: [Problem<P>],
  edit integrals: [Integral],
) -> Box<Bundle>? {
  var idle_turns = 0
  while not @queue.has_full() {
    if idle_turns < @sheets.size {
      idle_turns = if @take_turn(problems, edit integrals) { 0 } else { idle_turns + 1 }
    } else if @started < problems.size {
      @sheets.push(Sheet.new())
      @turn = @sheets.size - 1
    } else {
      break
    }
  }

  @queue.take_next()
}

// Plans the next sheet's rounds, and starts problems in its vacant lanes. Returns false if there
// was nothing to do.
fn Batch.take_turn<P: Plain>(
  edit self,
  problems: [Problem<P>],
  edit integrals: [Integral],
) -> Bool {
  at = @turn
  is_busy = @plan(at, edit integrals)
  vacant = @sheets[at].vacant
  is_filling = vacant.count_ones() >= least_group and @started < problems.size
  if is_filling {
    each_lane(vacant, lane => {
      if @started < problems.size { @start(problems[@started], at, lane, edit integrals) }
    })
  }

  @turn = if at + 1 < @sheets.size { at + 1 } else { 0 }
  is_busy or is_filling
}

// Returns false if none of the sheet's problems was ready for another round.
fn Batch.plan(edit self, at: Size, edit integrals: [Integral]) -> Bool {
  edit sheet = @sheets[at]
  plan = sheet.plan(seat_of(at, 0), edit @queue, edit @splits)
  each_lane(plan.over, lane => { integrals[sheet.problem[lane]] = sheet.finish(lane) })
  each_lane(plan.outgrown, lane => {
    (problem, is_reversed) = (@sheets[at].problem[lane], @sheets[at].is_reversed(lane))
    list = if @vacant_solos.last() is some(solo) { @solos[solo].progress.take_list() } else { [] }
    var progress = @sheets[at].hand_over(lane, list)
    round = progress.next_round(edit @scratch)
    @add_solo(Solo { problem, is_reversed, progress }, round, edit integrals)
  })

  plan.ready != 0
}

fn seat_of(sheet: Size, lane: Lane) -> u32 { u32(sheet * lanes + lane) }

// Starts the next problem in a vacant lane, or as a solo if it doesn't fit there.
inline fn Batch.start<P: Plain>(
  edit self,
  problem: Problem<P>,
  sheet: Size,
  lane: Lane,
  edit integrals: [Integral],
) {
  index = @started
  @started += 1
  problem.first_intervals(edit @intervals)
  first = first_round_for(@intervals.size, problem.tolerance, problem.budget)
  if first is some(round) and @intervals.size <= most_pieces {
    @sheets[sheet].admit(lane, index, problem, @intervals)
    for at, interval in @intervals { @queue.add(index, seat_of(sheet, lane), at, interval, round) }
  } else {
    var progress = Progress.new(@intervals, problem.tolerance, problem.budget)
    round = progress.first_round()
    solo = Solo { problem: index, is_reversed: problem.is_reversed(), progress }
    @add_solo(solo, round, edit integrals)
  }
}

fn Batch.add_solo(edit self, take solo: Solo, round: Round?, edit integrals: [Integral]) {
  at = @vacant_solos.pop() else @solos.size
  if at == @solos.size { @solos.push(solo) } else { @solos[at] = solo }
  @go_on(at, round, edit integrals)
}

// Queues a solo's next round, or answers its problem if it has none.
fn Batch.go_on(edit self, at: Size, next: Round?, edit integrals: [Integral]) {
  solo = @solos[at]
  if next is some(round) {
    seat = first_solo_seat + u32(at)
    for piece in solo.progress.measuring {
      @queue.add(solo.problem, seat, piece, solo.progress.pieces[piece].interval(), round)
    }
  } else {
    integrals[solo.problem] = solo.progress.finish(solo.is_reversed)
    @vacant_solos.push(at)
  }
}

// Reports each piece that a bundle has finished to its problem.
simd fn Batch.report(edit self, bundle: Bundle, found: Findings, edit integrals: [Integral]) {
  points = bundle.shape.points(bundle.level)
  jobs = bundle.jobs
  finished = first_lanes(bundle.used) & ~found.unfinished
  in_sheets = lanes_where(k => jobs.seat[k] < first_solo_seat)

  // This loop makes no calls, so it keeps everything in registers.
  each_lane(finished & in_sheets, k => {
    seat = jobs.seat[k]
    @sheets[seat / lanes].record(seat % lanes, jobs.piece[k], found.measurement(k, points))
  })

  each_lane(finished & ~in_sheets, k => {
    at = Int(jobs.seat[k] - first_solo_seat)
    if @solos[at].progress.record(jobs.piece[k], found.measurement(k, points)) {
      next = @solos[at].progress.next_round(edit @scratch)
      @go_on(at, next, edit integrals)
    }
  })
}
