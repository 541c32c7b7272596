// What a caller asks for, and the checks on it.

import ./intervals { farthest_tail, smallest_gap }

// An error is small enough if it's within either of these.
pub data Tolerance { absolute: F64 = 0.0, relative: F64 = 0.0 }

// The largest error that this tolerance allows in an area.
pub fn Tolerance.allowed(self, area: F64) -> F64 {
  scaled = @relative * area.abs()
  if scaled > @absolute { scaled } else { @absolute }
}

// An answer is doubtful if it meets only its absolute tolerance, and its error is more than a tenth
// of its pieces' areas, added up without their signs. It may have seen just the fringe of a curve.
internal inline fn Tolerance.doubts(self, area: F64, unsigned_area: F64, error: F64) -> Bool {
  (error <= @absolute) & (error > @beyond_doubt(area, unsigned_area))
}

// The largest error that leaves no such doubt.
internal inline fn Tolerance.beyond_doubt(self, area: F64, unsigned_area: F64) -> F64 {
  Tolerance { ..self, absolute: unsigned_area / 10.0 }.allowed(area)
}

// One integral to find.
pub data Problem<P: Plain> {
  // Tells the block function which curve this is.
  parameters: P,

  // Either limit may be infinite. If `to` is less than `from`, the area's sign is reversed.
  from: F64,
  to: F64,
  tolerance: Tolerance,

  // Places where the curve jumps, bends, peaks or is singular, in any order. One that's on or
  // beyond a limit doesn't cut the range, but the curve is looked at more closely near that limit.
  breaks: List<F64> = [],

  // The most points at which the curve may be evaluated.
  budget: Size = 100_000,

  // Says that toward infinity the curve swings about 0, with this distance from crest to crest, and
  // that the swings fade. An infinite period is the same as none.
  period: F64 = F64.infinity(),

  // Roughly how wide the curve is, in the units of x. It's a hint for sampling an infinite range,
  // and need only be right to within a factor of 10.
  scale: F64 = 1.0,
}

// What a problem asks of its answer.
internal spec data Terms { low: F64, high: F64, tolerance: Tolerance, budget: Int }

internal spec fn Problem.terms(self) -> Terms {
  Terms { low: @low(), high: @high(), tolerance: @tolerance, budget: @budget }
}

pub type Flaw = nan_limit | nan_break | bad_tolerance | too_far_out | bad_period | bad_scale

// Says which problem of a batch was refused, and why.
pub data InvalidProblem { index: Int, flaw: Flaw }

InvalidProblem is Shown {
  fn text(self) -> Text {
    reason = match @flaw {
      :nan_limit => "a limit is NaN"
      :nan_break => "a break point is NaN"
      :bad_tolerance => "a tolerance is negative, infinite or NaN"
      :too_far_out => "an infinite range can't start from a limit or a break point beyond 1e300"
      :bad_period => "the period is 0, negative or NaN"
      :bad_scale => "the scale is 0, negative, infinite or NaN"
    }

    "problem {@index}: {reason}"
  }
}

// Fails with the first problem that has no meaning, or that can't be sampled.
pub fn check_all<P: Plain>(problems: [Problem<P>]) fails InvalidProblem {
  claim if succeeds {
    every problem in problems { not problem.has_nan() and problem.has_valid_scale() }
  }

  claim if problems.all(problem => problem.is_ordinary()) { succeeds }

  for index, problem in problems { check(problem, index) }
}

// Does that for the problem at one index of a batch.
pub fn check<P: Plain>(problem: Problem<P>, index: Int) fails InvalidProblem {
  claim fails or (not problem.has_nan() and problem.has_valid_scale())
  claim if problem.is_ordinary() { succeeds }

  if problem.flaw() is some(flaw) { fail InvalidProblem { index, flaw } }
}

fn Problem.flaw(self) -> Flaw? {
  if @from.is_nan() or @to.is_nan() { return :nan_limit }
  if @breaks.any(x => x.is_nan()) { return :nan_break }
  if not is_bound(@tolerance.absolute) or not is_bound(@tolerance.relative) {
    return :bad_tolerance
  }

  if @is_too_far_out(@from) or @is_too_far_out(@to) or @breaks.any(x => @is_too_far_out(x)) {
    return :too_far_out
  }

  if not @period > 0.0 { return :bad_period }
  if not 0.0 < @scale < F64.infinity() { return :bad_scale }
  none
}

pub spec fn Problem.has_nan(self) -> Bool {
  @from.is_nan() or @to.is_nan() or @tolerance.absolute.is_nan()
}

// Its places are infinite or within 1e300 of 0, its tolerances are finite and not negative, its
// period is more than 0, and its scale is finite and more than 0.
pub spec fn Problem.is_ordinary(self) -> Bool {
  is_ordinary_place(@from)
    and is_ordinary_place(@to)
    and @breaks.all(x => is_ordinary_place(x))
    and 0.0 <= @tolerance.absolute < F64.infinity()
    and 0.0 <= @tolerance.relative < F64.infinity()
    and @period > 0.0
    and @has_valid_scale()
}

pub spec fn Problem.has_valid_scale(self) -> Bool { @scale.is_finite() and @scale > 0.0 }

spec fn is_ordinary_place(x: F64) -> Bool { -1e300 <= x <= 1e300 or x.abs() == F64.infinity() }

fn is_bound(x: F64) -> Bool { x >= 0.0 and x.is_finite() }

// Whether a tail would have to start beyond x, where its sample points would overflow.
fn Problem.is_too_far_out(self, x: F64) -> Bool {
  infinity = F64.infinity().copysign(x)
  x.is_finite()
    and x.abs() > farthest_tail
    and @low() <= x <= @high()
    and (@from == infinity or @to == infinity)
}

internal fn Problem.is_reversed(self) -> Bool { @to < @from }

internal fn Problem.low(self) -> F64 {
  if @to < @from { @to } else { @from }
}

internal fn Problem.high(self) -> F64 {
  if @to < @from { @from } else { @to }
}

// Whether it has a period, and an infinity for that to apply to.
internal fn Problem.swings(self) -> Bool {
  @period.is_finite() and not (@from.is_finite() and @to.is_finite())
}

// A range whose width overflows is as good as endless.
internal fn Problem.is_endless(self) -> Bool { not (@to - @from).is_finite() }

// The width that its first intervals are laid out for. Beyond these bounds, their points would fall
// on a limit or at infinity.
internal fn Problem.unit(self) -> F64 {
  if @from.is_finite() and @to.is_finite() { return 1.0 }
  @scale.clamp(smallest_gap, farthest_tail)
}
