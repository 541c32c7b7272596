// Finds the areas under many related curves at once, each to its own tolerance.
//
//     problems = rates.map(rate => Problem {
//       parameters: rate,
//       from: 0.0,
//       to: F64.infinity(),
//       tolerance: Tolerance { relative: 1e-10 },
//     })
//
//     integrals = integrate(problems, block => block.map((rate, x) => (-rate * x * x).exp()))

pub module

import parallel
import ./engine/batch
import ./engine/blocks
import ./engine/pieces
import ./engine/problems as requests

// How many points a block holds.
pub const lanes = blocks.lanes

// One number for each lane.
pub type Row = blocks.Row

// A point in each lane, with its problem's parameters. Its `map` computes a formula at all of them.
pub type Block<P: Plain> = blocks.Block<P>

// One integral to find: its parameters, limits, tolerance, break points, budget, period and scale.
pub type Problem<P: Plain> = requests.Problem<P>

// An absolute and a relative bound on the error, of which the looser applies.
pub type Tolerance = requests.Tolerance

// The answer to a problem: its status, area, error estimate, count of evaluations and pieces.
pub type Integral = pieces.Integral
pub type Status = pieces.Status
pub type Piece = pieces.Piece

// Says which problem of a batch was refused, and why.
pub type InvalidProblem = requests.InvalidProblem
pub type Flaw = requests.Flaw

// Returns an Integral for each problem, in order. `f` gives the curves' heights at a block's
// points, and each lane's height must depend only on that lane's x and parameters.
//
// If any problem is invalid, this fails before `f` is called. If `f` fails, so does the whole
// batch.
pub fn integrate<P: Plain, E>(
  problems: [Problem<P>],
  f: fn(Block<P>) -> Row fails E,
) -> List<Integral> fails InvalidProblem | E {
  claim if succeeds {
    result.size == problems.size and every i, problem in problems { is_answer(result[i], problem) }
  }

  claim if problems.any(problem => not problem.has_valid_scale()) { fails }

  requests.check_all(problems)
  var integrals = List.filled_by(problems.size, _ => pieces.unanswered())
  batch.run(problems, edit integrals, f)
  integrals
}

// Gives the same answers as `integrate`, using all the cores. `f` can't change anything.
pub fn integrate_in_parallel<P: Plain, E>(
  problems: [Problem<P>],
  f: pure fn(Block<P>) -> Row fails E,
) -> List<Integral> fails InvalidProblem | E {
  // The prover can't follow a parallel loop whose passes may fail, so its proof stops at a share.
  tested claim if succeeds {
    result.size == problems.size and every i, problem in problems { is_answer(result[i], problem) }
  }

  var integrals = parallel.filled_by(problems.size, index => {
    requests.check(problems[index], index)
    pieces.unanswered()
  })

  // Each share has its own queue, and ends with some short blocks, so shares shouldn't be small.
  // But the other cores wait for the last one, so they shouldn't be large either.
  share_size = problems.size.ceil_div(16).clamp(16 * lanes, 32 * lanes)
  integrals.parallel_chunks(share_size, (start, edit share) => {
    answer_share(problems, start, edit share, f)
  })

  integrals
}

// Answers the problems from `start` on, one for each place in the share.
inline fn answer_share<P: Plain, E>(
  problems: [Problem<P>],
  start: Size,
  edit share: [Integral],
  f: fn(Block<P>) -> Row fails E,
) fails E {
  require start + share.size <= problems.size
  proved require every problem in problems { not problem.has_nan() }

  claim if succeeds {
    every i, integral in share { is_answer(integral, problems[start + i]) }
  }

  batch.run(problems[start..start + share.size], edit share, f)
}

// The pieces cover the problem's range, the answer's status is true to that problem's tolerance,
// and its count is within the budget.
spec fn is_answer<P: Plain>(integral: Integral, problem: Problem<P>) -> Bool {
  pieces.covers(integral.pieces, min(problem.from, problem.to), max(problem.from, problem.to))
    and integral.is_judged_by(problem.tolerance)
    and integral.evaluations <= problem.budget
}
