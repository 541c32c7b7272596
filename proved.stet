// A generic function is proved only for the calls that are made of it. These calls take any
// problems at all, whose curves may have any floats as their heights.

import ./quadrature { Block, Integral, Problem, Row }

pub fn integrate_any(problems: [Problem<F64>], heights: Map<u64, F64>) -> List<Integral> {
  // Nothing is refused without cause.
  claim if problems.all(problem => problem.is_ordinary()) { succeeds }

  quadrature.integrate(problems, block => block.map((t, x) => heights.get(x.bits()) else t))
}

// Most callers' parameters are a record.
pub data Parameters { family: u8, index: Int, scale: F64, shifts: [F64; 2] }
pub data NoHeight {}

pub fn integrate_records(
  problems: [Problem<Parameters>],
  heights: Map<u64, Row>,
) -> List<Integral> {
  quadrature.integrate(problems, block => look_up(block, heights))
}

pub fn integrate_records_in_parallel(
  problems: [Problem<Parameters>],
  heights: Map<u64, Row>,
) -> List<Integral> {
  quadrature.integrate_in_parallel(problems, block => look_up(block, heights))
}

// This one may fail, and its lanes may depend on each other.
fn look_up(block: Block<Parameters>, heights: Map<u64, Row>) -> Row {
  heights.get(block.x[0].bits() ^ block.parameters[1].scale.bits()) else fail NoHeight {}
}
