// A generic function is proved only for the calls that are made of it. This call takes any problems
// at all, whose curves may have any floats as their heights.

import ./quadrature { Integral, Problem }

pub fn integrate_any(problems: [Problem<F64>], heights: Map<u64, F64>) -> List<Integral> {
  quadrature.integrate(problems, block => block.map((t, x) => heights.get(x.bits()) else t))
}
