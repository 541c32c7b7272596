import quadrature { Problem, Tolerance }
import ./cases {
  Case, Curve, Family, height, odd_batch, random_batch, scaled_batch, swinging_batch,
}
import ./comparing { difference, request_for }

fn plain_run(problem: Problem<Curve>) -> Answer {
  integrate(request_for(problem), x => height(problem.parameters, x))
}

fn expect_agreement(problems: [Problem<Curve>]) {
  integrals = quadrature.integrate(problems, block => block.map((curve, x) => height(curve, x)))
  expect integrals.size == problems.size
  for i, integral in integrals { expect difference(integral, plain_run(problems[i])) is none }
}

test "a small batch agrees with plain runs" (cases: List<Case>) {
  expect_agreement(cases.first_items(6).map(case => case.problem()))
}

test "a batch that fills its blocks agrees with plain runs" (seed: u64) {
  expect_agreement(random_batch(seed, 60))
}

test "a batch of odd problems agrees with plain runs" (seed: u64) {
  expect_agreement(odd_batch(seed, 30))
}

test "a large batch, with every kind of ending, agrees with plain runs" {
  problems = random_batch(1, 1500)
  expect_agreement(problems)
  endings = problems.first_items(200).map(problem => plain_run(problem).ending)
  expect Ending.all.all(ending => endings.count(found => found == ending) >= 5)
}

test "a batch with budgets large enough for hundreds of pieces agrees with plain runs" {
  set_time_limit(120s)
  expect_agreement(random_batch(3, 200).map(problem => Problem { ..problem, budget: 20_000 }))
}

test "problems with any number of break points agree with plain runs" {
  spike = Curve { family: :spike, at: 0.3 }
  expect_agreement(List.filled_by(40, count => Problem {
    parameters: spike,
    from: 0.0,
    to: 1.0,
    breaks: List.filled_by(count, i => F64(i * 17 % 41) / 41.0),
    tolerance: Tolerance { relative: 1e-10 },
  }))
}

// Noise that's about as large as the tolerance goes in and out of doubt.
test "doubtful answers agree with plain runs, at any stage of their closer look" {
  (family, to) = each((Family.noise, 1.0), (Family.far_bell, F64.infinity()))
  expect_agreement(List.filled_by(60, i => Problem {
    parameters: Curve { family, at: F64(i) },
    from: 0.0,
    to,
    tolerance: Tolerance { absolute: 1e-9 * F64(1 + i % 12), relative: [0.0, 0.3][i / 30] },
    budget: 70 * i,
  }))
}

test "a batch with different periods, or none, agrees with plain runs" (seed: u64) {
  expect_agreement(swinging_batch(seed, 12))
}

test "a large batch with periods, and every kind of ending, agrees with plain runs" {
  set_time_limit(120s)
  problems = swinging_batch(1, 1000)
  expect_agreement(problems)
  endings = problems.first_items(400)
    .filter(problem => problem.period.is_finite())
    .map(problem => plain_run(problem).ending)
  expect Ending.all.all(ending => endings.count(found => found == ending) >= 5)
}

test "a batch with different scales, or none, agrees with plain runs" (seed: u64) {
  expect_agreement(scaled_batch(seed, 12))
}

test "a large batch with scales, and every kind of ending, agrees with plain runs" {
  set_time_limit(120s)
  problems = scaled_batch(1, 1000)
  expect_agreement(problems)
  endings = problems.first_items(400).map(problem => plain_run(problem).ending)
  expect Ending.all.all(ending => endings.count(found => found == ending) >= 5)
}
