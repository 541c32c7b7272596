import ./pieces { Status }

// These stand for a problem with no period, whose extents nothing reads.
pub fn without_swings(intervals: [Interval], tolerance: Tolerance, budget: Size) -> Progress {
  Progress.new(intervals, tolerance, budget, period: F64.infinity(), unit: 1.0)
}

pub const no_extent = Extent {}

// A problem whose pieces are 0 to 1, 1 to 2 and so on, and whose errors may add up to 1.
fn with_pieces(count: Size, budget: Size) -> Progress {
  intervals = List.filled_by(count, i => Interval { from: F64(i), to: F64(i + 1), shape: :inner })
  without_swings(intervals, Tolerance { absolute: 1.0 }, budget)
}

// The same, after a first round that cost 17 points a piece and found these errors. Each piece
// has the same `area`.
fn measured(
  errors: [F64],
  budget_left: Size = 10_000,
  spent: [Int] = [],
  area: F64 = 100.0,
) -> Progress {
  var progress = with_pieces(errors.size, budget_left + 17 * errors.size)
  expect progress.first_round() is not none
  for i, error in errors {
    found = Measurement { area, error, points: 17, is_spent: spent.has(i) }
    expect progress.record(i, found, no_extent) == (i == errors.size - 1)
  }

  progress
}

fn Progress.waiting_starts(self) -> List<F64> { @measuring.map(at => @pieces[at].from) }

fn Progress.plan(edit self) -> Round? {
  var scratch = Scratch {}
  @next_round(edit scratch)
}

fn ending(take progress: Progress) -> Status {
  expect progress.plan() is none
  progress.finish(is_reversed: false).status
}

test "it's the sum of the errors that has to meet the tolerance" {
  expect ending(measured([0.5, 0.5])) == :converged
  var over = measured([0.5, 0.5, 0.01])
  expect over.plan() is not none
}

test "only the pieces near the worst are split" {
  var progress = measured([0.01, 900.0, 2.0, 100.0])
  expect progress.plan()?.goal == Tolerance { absolute: 1.0 / 6.0 }
  expect progress.waiting_starts() == [1.0, 1.5, 3.0, 3.5]
}

test "a short budget goes to the worst pieces" {
  var progress = measured([5.0, 7.0, 6.0, 8.0], budget_left: 2 * 130)
  expect progress.plan()?.most == Level.fine
  expect progress.waiting_starts() == [1.0, 1.5, 3.0, 3.5]
}

test "tied pieces don't overrun the budget" {
  var progress = measured([5.0, 5.0, 5.0], budget_left: 34)
  expect progress.plan()?.most == Level.coarse
  expect progress.waiting_starts() == [0.0, 0.5]
  expect ending(measured([5.0, 5.0, 5.0], budget_left: 33)) == :out_of_budget
}

test "a budget that can't pay for a first look gives no area" {
  var progress = with_pieces(2, 33)
  expect progress.first_round() is none
  integral = progress.finish(is_reversed: false)
  expect integral.status == :out_of_budget and integral.evaluations == 0
  expect integral.area.is_nan() and integral.error == F64.infinity()
}

test "spent pieces end the work only once the others are as good" {
  expect ending(measured([3.0, 2.0], spent: [0])) == :limited_by_rounding
  var progress = measured([3.0, 4.0], spent: [0])
  expect progress.plan() is not none
  expect progress.waiting_starts() == [1.0, 1.5]
}

test "an error that isn't a number never converges" {
  expect ending(measured([0.0, F64.nan()])) == :not_finite
}

test "a piece with no estimate is split first, and ends the problem if it can't be" {
  var progress = measured([900.0, F64.infinity()])
  expect progress.plan() is not none
  expect progress.waiting_starts() == [1.0, 1.5]
  expect ending(measured([900.0, F64.infinity()], spent: [1])) == :limited_by_rounding
}

test "an empty range has converged, with no budget" {
  var progress = with_pieces(0, 0)
  expect progress.first_round() is none
  expect progress.finish(is_reversed: false)
    == Integral { status: :converged, area: 0.0, error: 0.0, evaluations: 0, pieces: [] }
}

test "an error of more than a tenth of the areas gets a closer look, where the error is" {
  area = each(2.5, -2.5)
  expect ending(measured([0.0, 0.5], area: area)) == :converged
  var progress = measured([0.001, 0.5], area: area)
  expect progress.plan()?.goal == Tolerance { absolute: 0.5 / 3.0 }
  expect progress.waiting_starts() == [1.0, 1.5]
}

test "a closer look that rounding ends is converged, and one that the budget ends isn't" {
  expect ending(measured([0.5, 0.25], budget_left: 33, spent: [0], area: 1.0)) == :converged
  expect ending(measured([0.5, 0.25], budget_left: 33, area: 1.0)) == :out_of_budget
}

test "a closer look that ends at a piece that's too narrow to split isn't converged" {
  narrow = Interval { from: 1.0, to: 1.0 + 1e-15, shape: :whole }
  var progress = without_swings([narrow], Tolerance { absolute: 1.0 }, 10_000)
  expect progress.first_round() is not none
  _ = progress.record(
    0,
    Measurement { area: 0.1, error: 0.5, points: 17, is_spent: false },
    no_extent,
  )
  expect ending(progress) == :limited_by_rounding
}

// Finds the same error in each piece of the current round, and returns what that cost.
fn Progress.measure_all(edit self, error: F64) -> Int {
  for at in copy @measuring {
    _ = @record(at, Measurement { area: 0.0, error, points: 50, is_spent: false }, no_extent)
  }

  50 * @measuring.size
}

test "only work on a doubtful answer counts toward the closer look" {
  var progress = measured([0.001], area: 0.0)
  expect progress.plan() is not none
  var looking = progress.measure_all(9.0)
  for error in [9.0, 9.0, 9.0, 0.001] {
    expect progress.plan() is not none
    _ = progress.measure_all(error)
  }

  while progress.plan() is not none { looking += progress.measure_all(0.001) }
  expect looking == 2000 and progress.finish(is_reversed: false).status == :converged
}

test "a closer look goes on for as long as one piece has the error" {
  var progress = measured([0.001], area: 0.0)
  for _ in 0..90 {
    expect progress.plan() is not none
    for at in copy progress.measuring {
      error = if at == 0 { 0.001 } else { 0.0 }
      _ = progress.record(
        at,
        Measurement { area: 0.0, error, points: 50, is_spent: false },
        no_extent,
      )
    }
  }
}
