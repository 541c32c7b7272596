import ./problems { Tolerance }

const infinity = F64.infinity()

pub fn intervals_of<P: Plain>(problem: Problem<P>) -> List<Interval> {
  var intervals = List<Interval>()
  lay_out(problem, edit intervals)
  intervals
}

fn problem(from: F64, to: F64) -> Problem<Int> {
  Problem { parameters: 0, from, to, tolerance: Tolerance {} }
}

// One stretch's intervals, before any is narrowed.
pub fn intervals_between(from: F64, to: F64, has_breaks: Bool = false) -> List<Interval> {
  var intervals = List<Interval>()
  add_stretch(edit intervals, from, to, Setting { ..Setting.of(problem(from, to)), has_breaks })
  intervals
}

fn ends(intervals: [Interval]) -> List<(F64, F64)> { intervals.map(each => (each.from, each.to)) }

fn cuts(from: F64, to: F64, breaks: List<F64>, period: F64 = infinity) -> List<(F64, F64)> {
  ends(intervals_of(Problem { ..problem(from, to), breaks, period }))
}

test "a finite range starts as one interval" {
  expect intervals_between(-1.0, 3.0) == [Interval { from: -1.0, to: 3.0, shape: :whole }]
}

test "a finite stretch starts as two edges if there are break points" {
  expect intervals_between(-1.0, 3.0, has_breaks: true) == [
    Interval { from: -1.0, to: 1.0, shape: :edge },
    Interval { from: 1.0, to: 3.0, shape: :edge, is_flipped: true },
  ]
}

test "an endless range is cut at 0, and where its tails start" {
  expect ends(intervals_between(16.0, infinity)) == [(16.0, 21.0), (21.0, infinity)]
  expect ends(intervals_between(-infinity, -16.0)) == [(-infinity, -21.0), (-21.0, -16.0)]
  expect intervals_between(-9.0, infinity).map(each => each.to) == [-4.5, 0.0, 4.0, infinity]
  expect intervals_between(-infinity, infinity).map(each => each.to) == [-4.0, 0.0, 4.0, infinity]
}

test "a range whose width would overflow is cut at 0" {
  most = F64.max_value()
  expect intervals_between(-most, most).map(each => each.to) == [-most / 2.0, 0.0, most / 2.0, most]
}

test "break points may be unsorted, repeated or outside the range" {
  breaks: List<F64> = [2.0, 9.0, 1.0, 2.0, 0.0, -infinity, 3.0]
  expect cuts(0.0, 3.0, breaks) == List.filled_by(6, i => (F64(i) / 2.0, F64(i + 1) / 2.0))
  expect cuts(3.0, 0.0, breaks) == cuts(0.0, 3.0, breaks)
}

test "a wide stretch starts with narrow intervals beside a narrow one" {
  expect cuts(0.0, 32769.0, [1.0]).map(each => each.1)
    == [0.5, 1.0, 257.0, 4097.0, 16385.0, 32769.0]
  expect cuts(-32769.0, 0.0, [-1.0]).map(each => each.1)
    == [-16385.0, -4097.0, -257.0, -1.0, -0.5, 0.0]
  expect cuts(0.0, 1025.0, [1.0]).size == 4
}

test "a break point on or beyond a limit crowds the points there, and cuts nothing" {
  expect cuts(0.0, 2.0, [each(-9.0, 0.0, 2.0, infinity)]) == [(0.0, 1.0), (1.0, 2.0)]
  expect cuts(0.0, 32768.0, [-9.0, -1.0]).map(each => each.1) == [256.0, 4096.0, 16384.0, 32768.0]
  expect cuts(0.0, -32768.0, [1.0, 9.0]).map(each => each.1) == [-16384.0, -4096.0, -256.0, 0.0]
}

test "the most lopsided stretches still start as a few hundred intervals" {
  expect 510 < cuts(-5e-324, F64.max_value(), [0.0]).size < 520
}

test "an endless range is cut at 0 between break points too, and starts narrow there" {
  expect cuts(-2.0, infinity, [16.0]).map(each => each.1) == [-1.0, 0.0, 8.0, 16.0, 21.0, infinity]
  expect cuts(0.0, infinity, [65536.0]).map(each => each.1.round())
    == [512.0, 8192.0, 32768.0, 64863.0, 65536.0, 66209.0, 69636.0, infinity]
}

test "an endless range closes in on a far limit only if that's a break point too" {
  expect cuts(1e9, infinity, []).size == 2
  expect cuts(1e9, infinity, [1e9]).map(each => (each.1 - 1e9).round())
    == [954.0, 244141.0, 62500004.0, infinity]
}

test "a tail that swings starts a stride or more beyond the last break point" {
  expect cuts(0.0, infinity, [6.0], 8.0).map(each => each.1) == [3.0, 6.0, 9.0, infinity]
  expect cuts(0.0, infinity, [], 160.0).map(each => each.1) == [4.0, 16.0, 64.0, infinity]
  expect cuts(-1.0, -infinity, [], 160.0).map(each => each.1) == [-65.0, -17.0, -5.0, -1.0]
}

test "swings that floats can't tell apart leave nothing to lead up to" {
  expect cuts(1e17, infinity, [], 6.0) == [(1e17, infinity)]
  expect cuts(-infinity, infinity, [], 5e-324) == [(-infinity, 0.0), (0.0, infinity)]
}

test "an empty range has no intervals" {
  end = each(0.0, 5.0, infinity, -infinity)
  expect cuts(end, end, [end]).is_empty()
}
