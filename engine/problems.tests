const infinity = F64.infinity()
const nan = F64.nan()

fn problem(from: F64, to: F64, breaks: List<F64> = []) -> Problem<Int> {
  Problem { parameters: 0, from, to, breaks, tolerance: Tolerance { relative: 1e-6 } }
}

test "the looser of the two tolerances applies" {
  tolerance = Tolerance { absolute: 1.0, relative: 0.25 }
  expect tolerance.allowed(2.0) == 1.0 and tolerance.allowed(-8.0) == 2.0
}

test "NaN is refused" {
  expect problem(nan, 1.0).flaw() == :nan_limit and problem(1.0, nan).flaw() == :nan_limit
  expect problem(0.0, 1.0, [0.5, nan]).flaw() == :nan_break
}

test "a tolerance has to be finite, and not negative" {
  bad = each(-1e-9, infinity, nan)
  tolerance = each(Tolerance { absolute: bad }, Tolerance { relative: bad })
  expect Problem { ..problem(0.0, 1.0), tolerance }.flaw() == :bad_tolerance
}

test "a period has to be more than 0, whatever the limits" {
  valid = problem(0.0, each(0.0, 1.0, infinity))
  expect Problem { ..valid, period: each(0.0, -0.0, -1.0, -infinity, nan) }.flaw() == :bad_period
  expect Problem { ..valid, period: each(5e-324, 1.0, infinity) }.flaw() is none
}

test "a scale has to be finite and more than 0, whatever the limits" {
  valid = problem(0.0, each(0.0, 1.0, infinity))
  bad = each(0.0, -0.0, -1.0, infinity, -infinity, nan)
  expect Problem { ..valid, scale: bad }.flaw() == :bad_scale
  expect Problem { ..valid, scale: each(5e-324, 1.0, F64.max_value()) }.flaw() is none
}

test "a huge limit is refused only if a tail would start there" {
  expect problem(1e301, infinity).flaw() == :too_far_out
  expect problem(0.0, -infinity, [-1e301]).flaw() == :too_far_out
  expect problem(-1e301, infinity).flaw() is none
  expect problem(0.0, infinity, [-1e301, 1e300]).flaw() is none
  expect problem(0.0, F64.max_value(), [1e301]).flaw() is none
}

test "the refusal names the first bad problem" {
  batch = [problem(0.0, 1.0), problem(nan, 1.0), problem(0.0, 1.0, [nan])]
  expect check_all(batch) fails InvalidProblem { index: 1, flaw: :nan_limit }
  expect "{InvalidProblem { index: 1, flaw: :nan_limit }}" == "problem 1: a limit is NaN"
}
