// Runs a batch: starts problems, gives bundles to the kernel, and passes on what the lanes find.

import ./blocks { Block, Row }
import ./bundles { Bundle }
import ./intervals { Interval }
import ./kernel { Findings, refine }
import ./packing { each_lane, first_lanes }
import ./pieces { Measurement, covers }
import ./problems { Problem }
import ./progress { Integral, Progress, Round }
import ./queue { Queue }

// Integrates problems that have passed `check_all`.
pub fn run<P: Plain, E>(problems: [Problem<P>], f: fn(Block<P>) -> Row fails E) -> List<Integral>
    fails E {
  claim if succeeds {
    result.size == problems.size and every i, problem in problems { answers(result[i], problem) }
  }

  var integrals = List<Integral>()
  integrals.reserve(problems.size)
  finished = refine_all(problems, f)
  for index, progress in take finished {
    invariant integrals.size == index
    invariant every i in 0..index { answers(integrals[i], problems[i]) }

    integrals.push(progress.finish(problems[index].to < problems[index].from))
  }

  integrals
}

// Works on the problems until none has a round left.
fn refine_all<P: Plain, E>(problems: [Problem<P>], f: fn(Block<P>) -> Row fails E) -> List<Progress>
    fails E {
  claim if succeeds { result.size == problems.size and are_for(result, problems) }

  var batch = Batch { queue: Queue.new() }, found = Findings {}
  batch.started.reserve(problems.size)
  loop {
    // Problems are started only as they're needed to fill a block, so the work stays in the cache.
    if not batch.queue.has_full() and batch.started.size < problems.size {
      batch.start(problems[batch.started.size])
    } else {
      var bundle = batch.queue.take_next() else return take batch.started
      owners = bundle.jobs.problem
      refine(edit bundle, lane => problems[owners[lane]].parameters, f, edit found)
      batch.report(bundle, found)
      batch.queue.put_back(bundle, found.unfinished)
    }
  }
}

type Batch { queue: Queue, started: List<Progress> = [], scratch: List<Interval> = [] }

fn Batch.start<P: Plain>(edit self, problem: Problem<P>) {
  claim @started.size == old @started.size + 1
    and identical(@started[..@started.size - 1], old @started[..])
  claim is_for(@started[@started.size - 1], problem)

  problem.first_intervals(edit @scratch)
  var progress = Progress.new(@scratch, problem.tolerance, problem.budget)
  first_round = progress.first_round()
  @started.push(progress)
  if first_round is some(round) { @queue_round(@started.size - 1, round) }
}

fn Batch.queue_round(edit self, problem: Size, round: Round) {
  for index, piece in @started[problem].pieces {
    if piece.is_waiting() { @queue.add(problem, index, piece.interval(), round) }
  }
}

// Reports each piece that a bundle has finished to its problem.
fn Batch.report(edit self, bundle: Bundle, found: Findings) {
  claim all_follow(old @started, @started)

  points = bundle.shape.points(bundle.level)
  each_lane(first_lanes(bundle.used) & ~found.unfinished, lane => {
    is_spent = ((found.spent >> lane) & 1) == 1
    measurement = Measurement { area: found.area[lane], error: found.error[lane], points, is_spent }
    problem = bundle.jobs.problem[lane]
    edit progress = @started[problem]
    if progress.record(bundle.jobs.piece[lane], measurement)
        and progress.next_round() is some(round) {
      @queue_round(problem, round)
    }
  })
}

// The claims above are written in these terms. They let off problems with NaNs, which are refused.

spec fn answers<P: Plain>(integral: Integral, problem: Problem<P>) -> Bool {
  problem.has_nan()
    or (integral.is_judged_by(problem.tolerance)
      and covers(integral.pieces, problem.low(), problem.high()))
}

spec fn is_for<P: Plain>(progress: Progress, problem: Problem<P>) -> Bool {
  identical(progress.tolerance, problem.tolerance)
    and (problem.has_nan() or covers(progress.pieces, problem.low(), problem.high()))
}

spec fn are_for<P: Plain>(started: [Progress], problems: [Problem<P>]) -> Bool {
  started.size <= problems.size and every i, progress in started { is_for(progress, problems[i]) }
}

spec fn all_follow(before: [Progress], after: [Progress]) -> Bool {
  after.size == before.size and every i, progress in after { progress.follows(before[i]) }
}
