// Runs a batch: starts problems, gives bundles to the kernel, and passes on what the lanes find.

import ./blocks { Block, Row, lanes }
import ./intervals { Interval }
import ./kernel { Estimates, refine }
import ./pieces { Measurement, covers }
import ./problems { Problem }
import ./progress { Integral, Progress, Round }
import ./queue { Bundle, Job, Lane, Queue }
import ./rules { Level }

// A truncation error within this factor of the rounding error is only noise.
const noise_factor = 16.0

// A smooth curve gains many digits from each halving. One that gains less than this is stubborn,
// and it's cheaper to split it than to go on.
const least_gain = 8.0

// Integrates problems that have passed `check_all`.
pub fn run<P: Plain, E>(problems: [Problem<P>], f: fn(Block<P>) -> Row fails E) -> List<Integral>
    fails E {
  claim if succeeds {
    result.size == problems.size and every i, problem in problems { answers(result[i], problem) }
  }

  var integrals = List<Integral>()
  integrals.reserve(problems.size)
  finished = refine_all(problems, f)
  for index, progress in take finished {
    invariant integrals.size == index
    invariant every i in 0..index { answers(integrals[i], problems[i]) }

    integrals.push(progress.finish(problems[index].to < problems[index].from))
  }

  integrals
}

// Works on the problems until none has a round left.
fn refine_all<P: Plain, E>(problems: [Problem<P>], f: fn(Block<P>) -> Row fails E) -> List<Progress>
    fails E {
  claim if succeeds { result.size == problems.size and are_for(result, problems) }

  var batch = Batch { queue: Queue.new() }
  batch.started.reserve(problems.size)
  loop {
    // Problems are started only as they're needed to fill a block, so the work stays in the cache.
    if not batch.queue.has_full() and batch.started.size < problems.size {
      batch.start(problems[batch.started.size])
    } else {
      var bundle = batch.queue.take_next() else return take batch.started
      batch.run_bundle(edit bundle, problems, f)
    }
  }
}

type Batch { queue: Queue, started: List<Progress> = [], scratch: List<Interval> = [] }

fn Batch.run_bundle<P: Plain, E>(
  edit self,
  edit bundle: Bundle,
  problems: [Problem<P>],
  f: fn(Block<P>) -> Row fails E,
) fails E {
  claim all_follow(old @started, @started)

  var block = block_for(bundle, problems)
  estimates = refine(bundle.shape, bundle.level, bundle.frames, edit bundle.sums, edit block, f)
  for lane in 0..bundle.used { @pass_on(bundle, lane, estimates) }
}

fn block_for<P: Plain>(bundle: Bundle, problems: [Problem<P>]) -> Block<P> {
  var parameters = [problems[bundle.jobs[0].problem].parameters; lanes]
  for lane in 1..lanes {
    parameters[lane] = problems[bundle.jobs[lane].problem].parameters
  }

  Block { x: [0.0; lanes], parameters, used: bundle.used }
}

fn Batch.start<P: Plain>(edit self, problem: Problem<P>) {
  claim @started.size == old @started.size + 1
    and identical(@started[..@started.size - 1], old @started[..])
  claim is_for(@started[@started.size - 1], problem)

  problem.first_intervals(edit @scratch)
  var progress = Progress.new(@scratch, problem.tolerance, problem.budget)
  first_round = progress.first_round()
  @started.push(progress)
  if first_round is some(round) { @queue_round(@started.size - 1, round) }
}

fn Batch.queue_round(edit self, problem: Size, round: Round) {
  for index, piece in @started[problem].pieces {
    if piece.is_waiting() {
      @queue.add(Job { problem, piece: index, round }, piece.interval())
    }
  }
}

// Puts a lane's piece back for another halving, or else reports it to its problem.
fn Batch.pass_on(edit self, bundle: Bundle, lane: Lane, estimates: Estimates) {
  claim all_follow(old @started, @started)

  job = bundle.jobs[lane]
  truncation = estimates.truncation[lane]
  found = Measurement {
    area: estimates.area[lane],
    error: truncation + 2.0 * estimates.rounding[lane],
    points: bundle.shape.points(bundle.level),
    is_spent: truncation < noise_factor * estimates.rounding[lane],
  }

  is_stubborn =
    bundle.level is not :coarse and truncation * least_gain > bundle.last_truncation[lane]
  if bundle.level.next() is some(next) and should_halve(job.round, next, found, is_stubborn) {
    @queue.put_back(bundle, lane, next, truncation)
    return
  }

  edit progress = @started[job.problem]
  if progress.record(job.piece, found) and progress.next_round() is some(round) {
    @queue_round(job.problem, round)
  }
}

// Whether a piece should go on to the next level.
fn should_halve(round: Round, next: Level, found: Measurement, is_stubborn: Bool) -> Bool {
  if Int(next) > Int(round.most) or not found.error.is_finite() { return false }
  if Int(next) <= Int(round.least) { return true }
  found.error > round.goal.allowed(found.area) and not found.is_spent and not is_stubborn
}

// The claims above are written in these terms. They let off problems with NaNs, which are refused.

spec fn answers<P: Plain>(integral: Integral, problem: Problem<P>) -> Bool {
  problem.has_nan()
    or (integral.is_judged_by(problem.tolerance)
      and covers(integral.pieces, problem.low(), problem.high()))
}

spec fn is_for<P: Plain>(progress: Progress, problem: Problem<P>) -> Bool {
  identical(progress.tolerance, problem.tolerance)
    and (problem.has_nan() or covers(progress.pieces, problem.low(), problem.high()))
}

spec fn are_for<P: Plain>(started: [Progress], problems: [Problem<P>]) -> Bool {
  started.size <= problems.size and every i, progress in started { is_for(progress, problems[i]) }
}

spec fn all_follow(before: [Progress], after: [Progress]) -> Bool {
  after.size == before.size and every i, progress in after { progress.follows(before[i]) }
}
