// Runs odd problems through the built package, with its real vector instructions and all the cores.
// It fails unless every part of every answer is a plain run's, and the curves were sampled at the
// same points, none of which is out of bounds.
//
//     built FIRST_SEED BATCHES

import quadrature { Integral, Problem, integrate, integrate_in_parallel }
import ../cases { Curve, height, odd_batch, random_batch, scaled_batch, swinging_batch }
import ../plain { Answer, Ending, Request }

// These straddle a block, a sheet and a core's share.
const batch_sizes = [1, 15, 17, 100, 257, 700, 3000]

data BadArguments {}

BadArguments is Shown {
  fn text(self) -> Text { "usage: built FIRST_SEED BATCHES" }
}

data Mismatch { seed: Int, problem: Int, what: Text }
data RareEnding { ending: Ending }

fn main() {
  [first, count] = Env.args() else fail BadArguments {}
  first_seed = first.to_int() else fail BadArguments {}
  batches = count.to_int() else fail BadArguments {}

  var endings = List<Ending>()
  for seed in first_seed..first_seed + batches {
    size = batch_sizes[seed % batch_sizes.size]
    problems = odd_batch(u64(seed), size)
      + random_batch(u64(seed), size / 4)
      + swinging_batch(u64(seed), size / 2)
      + scaled_batch(u64(seed), size / 4)
    endings.append(compare(seed, problems))
  }

  // The comparison would show little if the problems all ended in the same way.
  for ending in Ending.all {
    times = endings.count(each => each == ending)
    Console.print("{ending}: {times}")
    if times < endings.size / 50 { fail RareEnding { ending } }
  }
}

// Returns how each problem ended.
fn compare(seed: Int, problems: [Problem<Curve>]) -> List<Ending> {
  on_one_core = integrate(problems, block => block.map(height))
  on_all_cores = integrate_in_parallel(problems, block => block.map(height))
  points = points_sampled(problems)

  var endings = List<Ending>()
  for index, problem in problems {
    var plain_points = List<F64>()
    answer = plain.integrate(request_for(problem), x => {
      plain_points.push(x)
      height(problem.parameters, x)
    })

    checks = [
      ("the answer on one core", agrees(on_one_core[index], answer)),
      ("the answer on all cores", agrees(on_all_cores[index], answer)),
      ("the count", answer.evaluations == points[index].size <= problem.budget),
      ("the points", points[index].sorted_by(x => x) == plain_points.sorted_by(x => x)),
      ("the bounds", are_in_bounds(points[index], problem)),
    ]

    for (what, is_right) in checks {
      if not is_right { fail Mismatch { seed, problem: index, what } }
    }

    endings.push(answer.ending)
  }

  endings
}

fn request_for(problem: Problem<Curve>) -> Request {
  Problem { from, to, breaks, budget, tolerance, period, scale, .. } = problem
  Request {
    from,
    to,
    breaks,
    budget,
    period,
    scale,
    absolute: tolerance.absolute,
    relative: tolerance.relative,
  }
}

// The points that the block function is given for each problem, spare lanes aside.
fn points_sampled(problems: [Problem<Curve>]) -> List<List<F64>> {
  numbered = List.filled_by(problems.size, index => {
    Problem { from, to, tolerance, breaks, budget, period, scale, .. } = problems[index]
    Problem { parameters: index, from, to, tolerance, breaks, budget, period, scale }
  })

  var points = List.filled(problems.size, List<F64>())
  _ = integrate(numbered, block => {
    for k in 0..block.used { points[block.parameters[k]].push(block.x[k]) }
    block.map((index, x) => height(problems[index].parameters, x))
  })

  points
}

fn agrees(integral: Integral, answer: Answer) -> Bool {
  integral.status.name == answer.ending.name
    and is_same(integral.area, answer.area)
    and is_same(integral.error, answer.error)
    and integral.evaluations == answer.evaluations
    and integral.pieces.size == answer.parts.size
    and every at, part in answer.parts {
      piece = integral.pieces[at]
      (piece.from, piece.to, piece.evaluations) == (part.from, part.to, part.evaluations)
        and is_same(piece.area, part.area)
        and is_same(piece.error, part.error)
    }
}

// Every NaN has the same bits.
fn is_same(a: F64, b: F64) -> Bool { a.bits() == b.bits() }

// A limit or a break point may be sampled only if another is within 2,000 floats of it.
fn are_in_bounds(points: [F64], problem: Problem<Curve>) -> Bool {
  (low, high) = (min(problem.from, problem.to), max(problem.from, problem.to))
  cuts = [low, high] + problem.breaks.filter(x => low < x < high)
  points.all(x => {
    is_excused = not cuts.has(x) or cuts.any(cut => cut != x and floats_between(cut, x) < 2000)
    x.is_finite() and low <= x <= high and is_excused
  })
}

fn floats_between(a: F64, b: F64) -> u64 { max(a, b).ordered_bits() - min(a, b).ordered_bits() }
