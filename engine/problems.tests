const infinity = F64.infinity()
const nan = F64.nan()

fn problem(from: F64, to: F64, breaks: List<F64> = []) -> Problem<Int> {
  Problem { parameters: 0, from, to, breaks, tolerance: Tolerance { relative: 1e-6 } }
}

fn cuts(from: F64, to: F64, breaks: List<F64>, period: F64 = infinity) -> List<(F64, F64)> {
  var intervals = List<Interval>()
  Problem { ..problem(from, to, breaks), period }.first_intervals(edit intervals)
  intervals.map(interval => (interval.from, interval.to))
}

test "the looser of the two tolerances applies" {
  tolerance = Tolerance { absolute: 1.0, relative: 0.25 }
  expect tolerance.allowed(2.0) == 1.0 and tolerance.allowed(-8.0) == 2.0
}

test "break points may be unsorted, repeated or outside the range" {
  breaks: List<F64> = [2.0, 9.0, 1.0, 2.0, 0.0, -infinity, 3.0]
  expect cuts(0.0, 3.0, breaks) == List.filled_by(6, i => (F64(i) / 2.0, F64(i + 1) / 2.0))
  expect cuts(3.0, 0.0, breaks) == cuts(0.0, 3.0, breaks)
}

test "a wide stretch starts with narrow intervals beside a narrow one" {
  expect cuts(0.0, 32769.0, [1.0]).map(each => each.1)
    == [0.5, 1.0, 257.0, 4097.0, 16385.0, 32769.0]
  expect cuts(-32769.0, 0.0, [-1.0]).map(each => each.1)
    == [-16385.0, -4097.0, -257.0, -1.0, -0.5, 0.0]
  expect cuts(0.0, 1025.0, [1.0]).size == 4
}

test "a break point on or beyond a limit crowds the points there, and cuts nothing" {
  expect cuts(0.0, 2.0, [each(-9.0, 0.0, 2.0, infinity)]) == [(0.0, 1.0), (1.0, 2.0)]
  expect cuts(0.0, 32768.0, [-9.0, -1.0]).map(each => each.1) == [256.0, 4096.0, 16384.0, 32768.0]
  expect cuts(0.0, -32768.0, [1.0, 9.0]).map(each => each.1) == [-16384.0, -4096.0, -256.0, 0.0]
}

test "the most lopsided stretches still start as a few hundred intervals" {
  expect 510 < cuts(-5e-324, F64.max_value(), [0.0]).size < 520
}

test "an endless range is cut at 0 between break points too, and starts narrow there" {
  expect cuts(-2.0, infinity, [16.0]).map(each => each.1) == [-1.0, 0.0, 8.0, 16.0, 21.0, infinity]
  expect cuts(0.0, infinity, [65536.0]).map(each => each.1.round())
    == [512.0, 8192.0, 32768.0, 64863.0, 65536.0, 66209.0, 69636.0, infinity]
}

test "an endless range closes in on a far limit only if that's a break point too" {
  expect cuts(1e9, infinity, []).size == 2
  expect cuts(1e9, infinity, [1e9]).map(each => (each.1 - 1e9).round())
    == [954.0, 244141.0, 62500004.0, infinity]
}

test "a tail that swings starts a stride or more beyond the last break point" {
  expect cuts(0.0, infinity, [6.0], 8.0).map(each => each.1) == [3.0, 6.0, 9.0, infinity]
  expect cuts(0.0, infinity, [], 160.0).map(each => each.1) == [4.0, 16.0, 64.0, infinity]
  expect cuts(-1.0, -infinity, [], 160.0).map(each => each.1) == [-65.0, -17.0, -5.0, -1.0]
}

test "swings that floats can't tell apart leave nothing to lead up to" {
  expect cuts(1e17, infinity, [], 6.0) == [(1e17, infinity)]
  expect cuts(-infinity, infinity, [], 5e-324) == [(-infinity, 0.0), (0.0, infinity)]
}

test "an empty range has no intervals" {
  end = each(0.0, 5.0, infinity, -infinity)
  expect cuts(end, end, [end]).is_empty()
}

test "NaN is refused" {
  expect problem(nan, 1.0).flaw() == :nan_limit and problem(1.0, nan).flaw() == :nan_limit
  expect problem(0.0, 1.0, [0.5, nan]).flaw() == :nan_break
}

test "a tolerance has to be finite, and not negative" {
  bad = each(-1e-9, infinity, nan)
  tolerance = each(Tolerance { absolute: bad }, Tolerance { relative: bad })
  expect Problem { ..problem(0.0, 1.0), tolerance }.flaw() == :bad_tolerance
}

test "a period has to be more than 0, whatever the limits" {
  valid = problem(0.0, each(0.0, 1.0, infinity))
  expect Problem { ..valid, period: each(0.0, -0.0, -1.0, -infinity, nan) }.flaw() == :bad_period
  expect Problem { ..valid, period: each(5e-324, 1.0, infinity) }.flaw() is none
}

test "a scale has to be finite and more than 0, whatever the limits" {
  valid = problem(0.0, each(0.0, 1.0, infinity))
  bad = each(0.0, -0.0, -1.0, infinity, -infinity, nan)
  expect Problem { ..valid, scale: bad }.flaw() == :bad_scale
  expect Problem { ..valid, scale: each(5e-324, 1.0, F64.max_value()) }.flaw() is none
}

test "a huge limit is refused only if a tail would start there" {
  expect problem(1e301, infinity).flaw() == :too_far_out
  expect problem(0.0, -infinity, [-1e301]).flaw() == :too_far_out
  expect problem(-1e301, infinity).flaw() is none
  expect problem(0.0, infinity, [-1e301, 1e300]).flaw() is none
  expect problem(0.0, F64.max_value(), [1e301]).flaw() is none
}

test "the refusal names the first bad problem" {
  batch = [problem(0.0, 1.0), problem(nan, 1.0), problem(0.0, 1.0, [nan])]
  expect check_all(batch) fails InvalidProblem { index: 1, flaw: :nan_limit }
  expect "{InvalidProblem { index: 1, flaw: :nan_limit }}" == "problem 1: a limit is NaN"
}
