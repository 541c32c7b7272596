// Runs a batch: starts problems, gives bundles to the kernel, and passes on what the lanes find.

import ./blocks { Block, Row }
import ./bundles { Bundle }
import ./drafts { Measurement }
import ./intervals { Interval }
import ./kernel { Findings, refine }
import ./packing { each_lane, first_lanes }
import ./pieces { Integral }
import ./problems { Problem }
import ./progress { Progress, Round }
import ./queue { Queue }

// Integrates problems that have passed `check_all`, and stores each answer as soon as it's known.
pub fn run<P: Plain, E>(
  problems: [Problem<P>],
  edit integrals: [Integral],
  f: fn(Block<P>) -> Row fails E,
) fails E {
  require integrals.size == problems.size

  var batch = Batch { queue: Queue.new() }, found = Findings {}, started = 0
  loop {
    // Problems are started only as they're needed to fill a block, so the work stays in the cache.
    if not batch.queue.has_full() and started < problems.size {
      batch.start(started, problems[started], edit integrals)
      started += 1
    } else {
      var bundle = batch.queue.take_next() else return
      owners = bundle.jobs.problem
      refine(edit bundle, lane => problems[owners[lane]].parameters, f, edit found)
      batch.report(bundle, found, edit integrals)
      batch.queue.put_back(bundle, found.unfinished)
    }
  }
}

// A problem that's being worked on.
data Solo { problem: Size, is_reversed: Bool, progress: Progress }

type Batch {
  queue: Queue,
  seats: List<Solo> = [],
  vacant_seats: List<u32> = [],
  scratch: List<Interval> = [],
}

fn Batch.start<P: Plain>(edit self, index: Size, problem: Problem<P>, edit integrals: [Integral]) {
  problem.first_intervals(edit @scratch)
  var progress = Progress.new(@scratch, problem.tolerance, problem.budget)
  round = progress.first_round()
  seat = @seat(Solo { problem: index, is_reversed: problem.is_reversed(), progress })
  @go_on(seat, round, edit integrals)
}

fn Batch.seat(edit self, take solo: Solo) -> u32 {
  if @vacant_seats.pop() is some(seat) {
    @seats[seat] = solo
    return seat
  }

  @seats.push(solo)
  u32(@seats.size - 1)
}

// Queues a problem's next round, or answers the problem if it has none.
fn Batch.go_on(edit self, seat: u32, next: Round?, edit integrals: [Integral]) {
  solo = @seats[seat]
  if next is some(round) {
    for index, piece in solo.progress.pieces {
      if piece.is_waiting() {
        @queue.add(solo.problem, seat, index, piece.interval(), round)
      }
    }
  } else {
    integrals[solo.problem] = solo.progress.finish(solo.is_reversed)
    @vacant_seats.push(seat)
  }
}

// Reports each piece that a bundle has finished to its problem.
fn Batch.report(edit self, bundle: Bundle, found: Findings, edit integrals: [Integral]) {
  points = bundle.shape.points(bundle.level)
  each_lane(first_lanes(bundle.used) & ~found.unfinished, lane => {
    is_spent = ((found.spent >> lane) & 1) == 1
    measurement = Measurement { area: found.area[lane], error: found.error[lane], points, is_spent }
    seat = bundle.jobs.seat[lane]
    if @seats[seat].progress.record(bundle.jobs.piece[lane], measurement) {
      next = @seats[seat].progress.next_round()
      @go_on(seat, next, edit integrals)
    }
  })
}
