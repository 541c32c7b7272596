// Runs odd problems through the built package, with its real vector instructions and all the cores.
// It fails unless every part of every answer is a plain run's, and the curves were sampled at the
// same points, none of which is out of bounds.
//
//     built FIRST_SEED BATCHES

import quadrature { Problem, integrate, integrate_in_parallel }
import ../cases { Curve, height, odd_batch, random_batch, scaled_batch, swinging_batch }
import ../comparing { difference, request_for }
import ../plain { Ending }
import ../watching { stray_point, watch }

// These straddle a block, a sheet and a core's share.
const batch_sizes = [1, 15, 17, 100, 257, 700, 3000]

data BadArguments {}

BadArguments is Shown {
  fn text(self) -> Text { "usage: built FIRST_SEED BATCHES" }
}

data Mismatch { seed: Int, problem: Int, what: Text }
data RareEnding { ending: Ending }

fn main() {
  [first, count] = Env.args() else fail BadArguments {}
  first_seed = first.to_int() else fail BadArguments {}
  batches = count.to_int() else fail BadArguments {}

  var endings = List<Ending>()
  for seed in first_seed..first_seed + batches {
    size = batch_sizes[seed % batch_sizes.size]
    problems = odd_batch(u64(seed), size)
      + random_batch(u64(seed), size / 4)
      + swinging_batch(u64(seed), size / 2)
      + scaled_batch(u64(seed), size / 4)
    endings.append(compare(seed, problems))
  }

  // The comparison would show little if the problems all ended in the same way.
  for ending in Ending.all {
    times = endings.count(each => each == ending)
    Console.print("{ending}: {times}")
    if times < endings.size / 50 { fail RareEnding { ending } }
  }
}

// Returns how each problem ended.
fn compare(seed: Int, problems: [Problem<Curve>]) -> List<Ending> {
  on_one_core = integrate(problems, block => block.map(height))
  on_all_cores = integrate_in_parallel(problems, block => block.map(height))
  points = watch(problems).points

  var endings = List<Ending>()
  for index, problem in problems {
    var plain_points = List<F64>()
    answer = plain.integrate(request_for(problem), x => {
      plain_points.push(x)
      height(problem.parameters, x)
    })

    checks = [
      ("the answer on one core", difference(on_one_core[index], answer) is none),
      ("the answer on all cores", difference(on_all_cores[index], answer) is none),
      ("the count", answer.evaluations == points[index].size <= problem.budget),
      ("the points", points[index].sorted_by(x => x) == plain_points.sorted_by(x => x)),
      ("the bounds", stray_point(problem, points[index]) is none),
    ]

    for (what, is_right) in checks {
      if not is_right { fail Mismatch { seed, problem: index, what } }
    }

    endings.push(answer.ending)
  }

  endings
}
