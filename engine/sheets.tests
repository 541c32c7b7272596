import random
import ./first_intervals { intervals_of }
import ./pieces
import ./progress { Round, Scratch, first_round_for, no_extent, without_swings }

// Makes up what a lane finds, from the piece's place and goal alone. Errors shrink with the width,
// and are often tied, 0 or spent. A few are infinite.
fn made_up(seed: u64, from: F64, to: F64, goal: F64) -> Measurement {
  var rng = random.new(seed ^ from.bits() ^ to.bits().rotate_left(17) ^ goal.bits().rotate_left(40))
  width = min(to - from, 1.0)
  size = if seed % 7 == 0 { 0.0 } else if rng.below(300) == 0 { F64.nan() } else { width }
  Measurement {
    area: size * (rng.float() - 0.3),
    error: if rng.below(40) == 0 {
      F64.infinity()
    } else {
      size * [1.0, 1.0, 0.01, 1e-5, 0.0][rng.below(5)]
    },
    points: [16, 33, 65][rng.below(3)],
    is_spent: rng.below(12) == 0,
  }
}

fn any_problem(edit rng: random.Rng) -> Problem<u64> {
  ranges = [(0.0, 1.0), (1.0, -F64.infinity()), (1.0, 1.0 + 1e-11), (1.0, 1.0 + 1e-13)]
  (from, to) = ranges[rng.below(ranges.size)]
  Problem {
    parameters: u64(rng.below(1 << 40)),
    from,
    to,
    tolerance: Tolerance {
      absolute: [0.0, 1e-4][rng.below(2)],
      relative: [0.0, 1e-3, 0.1][rng.below(3)],
    },
    budget: [600, 3000, 12_000][rng.below(3)],
  }
}

fn run_alone(problem: Problem<u64>, take progress: Progress, take next: Round?) -> Integral {
  var scratch = Scratch {}
  while next is some(round) {
    for at in copy progress.measuring {
      piece = progress.pieces[at]
      found = made_up(problem.parameters, piece.from, piece.to, round.goal.absolute)
      points = min(found.points, round.most.most_points)
      _ = progress.record(at, Measurement { ..found, points }, no_extent)
    }

    next = progress.next_round(edit scratch)
  }

  progress.finish(problem.is_reversed())
}

// Runs the problems through one sheet, and gives each lane a new one as soon as it's vacant.
fn run_in_sheet(problems: [Problem<u64>]) -> List<Integral> {
  var sheet = Sheet.new(), queue = Queue.new(), scratch = List<Splits>(), started = 0
  var integrals = List.filled(problems.size, pieces.unanswered())
  while started < problems.size or sheet.vacant != 0xffff {
    each_lane(copy sheet.vacant, lane => {
      if problems.get(started) is some(problem) {
        intervals = intervals_of(problem)
        sheet.admit(lane, started, problem, intervals)
        round = first_round_for(intervals.size, problem.tolerance, problem.budget)
        goal = round?.goal.absolute else panic("the budgets are large enough")
        for at, each in intervals {
          sheet.record(lane, at, made_up(problem.parameters, each.from, each.to, goal))
        }

        started += 1
      }
    })

    // Only one bundle is measured, so that some lanes aren't ready when the others are planned.
    if queue.take_next() is some(bundle) {
      jobs = bundle.jobs
      for k in 0..bundle.used {
        (from, to) = (min(jobs.start[k], jobs.end[k]), max(jobs.start[k], jobs.end[k]))
        found = made_up(problems[jobs.problem[k]].parameters, from, to, jobs.absolute[k])
        sheet.record(jobs.seat[k], jobs.piece[k], found)
      }
    }

    plan = sheet.plan(0, edit queue, edit scratch)
    each_lane(plan.over, lane => { integrals[sheet.problem[lane]] = sheet.finish(lane) })
    each_lane(plan.outgrown, lane => {
      var progress = sheet.hand_over(lane, [])
      var lists = Scratch {}
      next = progress.next_round(edit lists)
      integrals[sheet.problem[lane]] = run_alone(problems[sheet.problem[lane]], progress, next)
    })
  }

  integrals
}

// The numbers are compared by their bits, so that NaNs are equal.
fn Integral.summary(self) -> List<(u64, u64, u64, u64, Int)> {
  @pieces.map(p => (p.from.bits(), p.to.bits(), p.area.bits(), p.error.bits(), p.evaluations))
}

test "a sheet makes the decisions that Progress would" (seed: u64) {
  var rng = random.new(seed)
  problems = List.filled_by(24, _ => any_problem(edit rng))
  for at, integral in run_in_sheet(problems) {
    problem = problems[at]
    var progress = without_swings(intervals_of(problem), problem.tolerance, problem.budget)
    first = progress.first_round()
    expected = run_alone(problem, progress, first)
    expect integral.status == expected.status and integral.summary() == expected.summary()
  }
}
