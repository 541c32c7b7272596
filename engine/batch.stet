// Runs a batch: starts problems, gives bundles to the kernel, and passes on what the lanes find.

part soundness

import ./blocks { Block, Row, lanes }
import ./bundles { Bundle }
import ./drafts { Draft, Measurement, drafts_cover }
import ./first_intervals { lay_out }
import ./intervals { Interval }
import ./kernel { Findings, refine }
import ./packing { Lane, each_lane, first_lanes, has_lane, lanes_where, take_first }
import ./pieces { Integral }
import ./problems { Problem, Terms }
import ./progress { Progress, Round, Scratch, first_round_for }
import ./queue { Queue }
import ./sheets { Sheet, Splits, Tenant, most_pieces }
import ./swings { Extent }

// A round costs a sheet as much as its largest problem needs, so problems are started in groups,
// which grow at much the same pace.
const least_group = 14

// Integrates problems that have passed `check_all`, and stores each answer as soon as it's known.
pub fn run<P: Plain, E>(
  problems: [Problem<P>],
  edit integrals: [Integral],
  f: fn(Block<P>) -> Row fails E,
) fails E {
  require integrals.size == problems.size
  proved require every problem in problems { not problem.has_nan() }

  claim if succeeds {
    every i, problem in problems { integrals[i].answers(problem.terms()) }
  }

  var batch = Batch { queue: Queue.new(), terms: proof_only(problems.map(each => each.terms())) }
  var found = Findings {}
  while batch.next_bundle(problems, edit integrals) is some(next) {
    // No problem is ever dropped, or worked on by another's terms.
    invariant batch.is_for(problems) and batch.is_sound(integrals)

    var bundle = next
    owners = bundle.jobs.problem
    refine(
      edit bundle,
      lane => problems[owners[lane]].parameters,
      lane => problems[owners[lane]].unit(),
      f,
      edit found,
    )
    batch.report(bundle, found, edit integrals)
    batch.queue.put_back(bundle, found.unfinished)
  }

  // A problem would still be waiting here if the queue had lost one of its pieces.
  if batch.started < problems.size or not batch.is_empty() { panic("a problem got no answer") }
}

// A problem that doesn't fit in a sheet.
data Solo { problem: Size, is_reversed: Bool, progress: Progress, is_answered: Bool = false }

// A job's seat is a lane of a sheet, counting through all of them, or from here on it's a solo.
const first_solo_seat: u32 = 1 << 31

type Batch {
  queue: Queue,
  started: Size = 0,
  sheets: List<Box<Sheet>> = [],
  turn: Size = 0,
  solos: List<Solo> = [],
  vacant_solos: List<Size> = [],

  // What each problem asks for, and where each that has been started was last put.
  terms: ProofOnly<List<Terms>>,
  homes: ProofOnly<List<Home>> = proof_only([]),

  // These are scratch space.
  intervals: List<Interval> = [],
  splits: List<Splits> = [],
  scratch: Scratch = Scratch {},
}

fn Batch.is_empty(self) -> Bool {
  claim if result {
    every home: Home {
      not any p: Int { lives_at(@sheets, @solos, home, p) }
    }
  }

  @sheets.all(sheet => sheet.vacant == 0xffff) and @solos.all(solo => solo.is_answered)
}

// Gives the sheets turns until a bundle is full. Problems are started only as they're needed for
// that, so the work stays in the cache. Returns none when there is no work left.
fn Batch.next_bundle<P: Plain>(
  edit self,
  problems: [Problem<P>],
  edit integrals: [Integral],
) -> Box<Bundle>? {
  proved require @is_for(problems) and @is_sound(integrals)

  claim identical(@terms, old @terms) and @is_sound(integrals)

  var idle_turns = 0
  while not @queue.has_full() {
    if idle_turns < @sheets.size {
      idle_turns = if @take_turn(problems, edit integrals) { 0 } else { idle_turns + 1 }
    } else if @started < problems.size {
      @add_sheet(integrals)
    } else {
      break
    }
  }

  @queue.take_next()
}

inline fn Batch.add_sheet(edit self, integrals: [Integral]) {
  proved require @is_sound(integrals)

  claim identical(@terms, old @terms) and @is_sound(integrals)

  @sheets.push(Sheet.new())
  @turn = @sheets.size - 1
}

// Plans the next sheet's rounds, and starts problems in its vacant lanes. Returns false if there
// was nothing to do.
fn Batch.take_turn<P: Plain>(
  edit self,
  problems: [Problem<P>],
  edit integrals: [Integral],
) -> Bool {
  proved require @is_for(problems) and @is_sound(integrals)

  claim identical(@terms, old @terms) and @is_sound(integrals)

  at = @turn
  is_busy = @plan(at, edit integrals)
  var vacant = @sheets[at].vacant
  is_filling = vacant.count_ones() >= least_group and @started < problems.size
  if is_filling {
    while vacant != 0 and @started < problems.size {
      invariant every k in 0..lanes { not has_lane(vacant, k) or has_lane(@sheets[at].vacant, k) }

      @start(problems[@started], at, take_first(edit vacant), edit integrals)
    }
  }

  @turn = if at + 1 < @sheets.size { at + 1 } else { 0 }
  is_busy or is_filling
}

// Returns false if none of the sheet's problems was ready for another round.
fn Batch.plan(edit self, at: Size, edit integrals: [Integral]) -> Bool {
  proved require @is_sound(integrals)

  claim identical(@terms, old @terms) and @is_sound(integrals)

  plan = @sheets[at].plan(seat_of(at, 0), edit @queue, edit @splits)
  var over = plan.over, outgrown = plan.outgrown
  while over != 0 {
    invariant every k in 0..lanes {
      Int(has_lane(over, k)) + Int(has_lane(outgrown, k)) + Int(has_lane(@sheets[at].vacant, k))
        <= 1
    }

    @answer(at, take_first(edit over), edit integrals)
  }

  while outgrown != 0 {
    invariant every k in 0..lanes {
      not (has_lane(outgrown, k) and has_lane(@sheets[at].vacant, k))
    }

    @move_out(at, take_first(edit outgrown), edit integrals)
  }

  plan.ready != 0
}

// Answers the problem in a lane.
inline fn Batch.answer(edit self, at: Size, lane: Lane, edit integrals: [Integral]) {
  proved require @is_sound(integrals)
    and at < @sheets.size
    and not has_lane(@sheets[at].vacant, lane)

  claim identical(@terms, old @terms)
    and @is_sound(integrals)
    and @keeps_vacancies(old self, at, lane)

  edit sheet = @sheets[at]
  problem = sheet.problem[lane]
  integrals[problem] = sheet.finish(lane)
}

// Makes a solo of the problem in a lane.
inline fn Batch.move_out(edit self, at: Size, lane: Lane, edit integrals: [Integral]) {
  proved require @is_sound(integrals)
    and at < @sheets.size
    and not has_lane(@sheets[at].vacant, lane)

  claim identical(@terms, old @terms)
    and @is_sound(integrals)
    and @keeps_vacancies(old self, at, lane)

  (problem, is_reversed) = (@sheets[at].problem[lane], @sheets[at].is_reversed(lane))
  list = @spare_list(integrals)
  var progress = @sheets[at].hand_over(lane, list)
  round = progress.next_round(edit @scratch)
  @add_solo(Solo { problem, is_reversed, progress }, round, edit integrals)
}

// Takes the list of a solo that has been answered, if there is one.
inline fn Batch.spare_list(edit self, integrals: [Integral]) -> List<Draft> {
  proved require @is_sound(integrals)

  claim identical(@terms, old @terms) and identical(@sheets, old @sheets) and @is_sound(integrals)

  if @vacant_solos.last() is some(solo) { @solos[solo].progress.take_list() } else { [] }
}

fn seat_of(sheet: Size, lane: Lane) -> u32 { u32(sheet * lanes + lane) }

// Starts the next problem in a vacant lane, or as a solo if it doesn't fit there or it swings.
inline fn Batch.start<P: Plain>(
  edit self,
  problem: Problem<P>,
  sheet: Size,
  lane: Lane,
  edit integrals: [Integral],
) {
  proved require @is_sound(integrals)
    and sheet < @sheets.size
    and has_lane(@sheets[sheet].vacant, lane)
  proved require @started < @terms.size and identical(@terms[@started], problem.terms())
  proved require not problem.has_nan()

  claim identical(@terms, old @terms)
    and @is_sound(integrals)
    and @keeps_vacancies(old self, sheet, lane)

  index = @started
  @started += 1
  @homes = proof_only(@homes + [Home.lane(sheet, lane)])
  lay_out(problem, edit @intervals)
  first = first_round_for(@intervals.size, problem.tolerance, problem.budget)
  if first is some(round) and @intervals.size <= most_pieces and not problem.swings() {
    @sheets[sheet].admit(lane, index, problem, @intervals)
    for at, interval in @intervals { @queue.add(index, seat_of(sheet, lane), at, interval, round) }
  } else {
    var progress =
      Progress.new(@intervals, problem.tolerance, problem.budget, problem.period, problem.unit())
    round = progress.first_round()
    solo = Solo { problem: index, is_reversed: problem.is_reversed(), progress }
    @add_solo(solo, round, edit integrals)
  }
}

fn Batch.add_solo(edit self, take solo: Solo, round: Round?, edit integrals: [Integral]) {
  proved require @is_sound_but(integrals, solo.problem)
  proved require not solo.is_answered and solo.is_on(@terms, @started)

  claim identical(@terms, old @terms) and identical(@sheets, old @sheets) and @is_sound(integrals)

  at = @vacant_solos.pop() else @solos.size
  @homes = proof_only(@homes.with_item_at(solo.problem, :solo(at)))
  if at == @solos.size { @solos.push(solo) } else { @solos[at] = solo }
  @go_on(at, round, edit integrals)
}

// Queues a solo's next round, or answers its problem if it has none.
fn Batch.go_on(edit self, at: Size, next: Round?, edit integrals: [Integral]) {
  require not @solos[at].is_answered
  proved require @is_sound(integrals)

  claim identical(@terms, old @terms) and identical(@sheets, old @sheets) and @is_sound(integrals)

  solo = @solos[at]
  if next is some(round) {
    seat = first_solo_seat + u32(at)
    for piece in solo.progress.measuring {
      @queue.add(solo.problem, seat, piece, solo.progress.pieces[piece].interval(), round)
    }
  } else {
    integrals[solo.problem] = solo.progress.finish(solo.is_reversed)
    @solos[at].is_answered = true
    @vacant_solos.push(at)
  }
}

// Reports each piece that a bundle has finished to its problem.
simd fn Batch.report(edit self, bundle: Bundle, found: Findings, edit integrals: [Integral]) {
  proved require @is_sound(integrals)

  claim identical(@terms, old @terms) and @is_sound(integrals)

  points = bundle.shape.points(bundle.level)
  jobs = bundle.jobs
  finished = first_lanes(bundle.used) & ~found.unfinished
  in_sheets = lanes_where(k => jobs.seat[k] < first_solo_seat)

  // This loop makes no calls, so it keeps everything in registers.
  each_lane(finished & in_sheets, k => {
    seat = jobs.seat[k]
    @sheets[seat / lanes].record(seat % lanes, jobs.piece[k], found.measurement(k, points))
  })

  each_lane(finished & ~in_sheets, k => {
    at = Int(jobs.seat[k] - first_solo_seat)
    extent = Extent { lowest: bundle.sums.lowest[k], highest: bundle.sums.highest[k] }
    @report_to_solo(at, jobs.piece[k], found.measurement(k, points), extent, edit integrals)
  })
}

inline fn Batch.report_to_solo(
  edit self,
  at: Size,
  piece: Size,
  found: Measurement,
  extent: Extent,
  edit integrals: [Integral],
) {
  proved require @is_sound(integrals)

  claim identical(@terms, old @terms) and @is_sound(integrals)

  if @solos[at].progress.record(piece, found, extent) {
    next = @solos[at].progress.next_round(edit @scratch)
    @go_on(at, next, edit integrals)
  }
}
