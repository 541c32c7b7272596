// Watches the calls of the block function, to see where each problem's curve is sampled.

import quadrature { Integral, Problem, integrate, lanes }
import ./cases { Curve, height }

pub data Watched {
  integrals: List<Integral>,

  // Each problem's points, spare lanes aside.
  points: List<List<F64>>,
  problems_seen_in_full_blocks: Int,
}

// Panics if a spare lane doesn't repeat lane 0.
pub fn watch(problems: [Problem<Curve>]) -> Watched {
  numbered = List.filled_by(problems.size, index => {
    Problem { from, to, tolerance, breaks, budget, period, scale, .. } = problems[index]
    Problem { parameters: index, from, to, tolerance, breaks, budget, period, scale }
  })

  var points = List.filled(problems.size, List<F64>()), seen: Int? = none
  integrals = integrate(numbered, block => {
    if block.used < lanes and seen is none { seen = points.count(xs => xs.size > 0) }
    var values = [F64.nan(); lanes]  // What a spare lane returns mustn't matter.
    for k in 0..lanes {
      (index, x) = (block.parameters[k], block.x[k])
      if k < block.used {
        points[index].push(x)
        values[k] = height(problems[index].parameters, x)
      } else if (index, x) != (block.parameters[0], block.x[0]) {
        panic("a spare lane doesn't repeat lane 0")
      }
    }

    values
  })

  Watched { integrals, points, problems_seen_in_full_blocks: seen else problems.size }
}

// The limits and the break points between them, from low to high.
pub fn cuts(problem: Problem<Curve>) -> List<F64> {
  low = min(problem.from, problem.to)
  high = max(problem.from, problem.to)
  var all = ([low, high] + problem.breaks.filter(x => low < x < high)).sorted_by(x => x)
  all.dedup()
  all
}

// The first point that's outside the range, at infinity or on a cut. A cut may be sampled only if
// another is within 2,000 floats of it, which leaves no room to stay clear of both.
pub fn stray_point(problem: Problem<Curve>, points: [F64]) -> F64? {
  ends = cuts(problem)
  for x in points {
    is_inside = x.is_finite() and ends[0] <= x <= ends[ends.size - 1]
    is_clear = not ends.has(x) or ends.any(other => other != x and floats_between(other, x) < 2000)
    if not (is_inside and is_clear) { return x }
  }

  none
}

fn floats_between(a: F64, b: F64) -> u64 { max(a, b).ordered_bits() - min(a, b).ordered_bits() }
