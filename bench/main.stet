// Times batches against plain runs of the same problems, and fails if any answers differ.
// The one argument is the number of problems in each batch, which is 10,000 if it's left out.

import quadrature { Problem, Tolerance }
import ../tests/comparing { request_for }
import ../tests/plain

const tolerance = Tolerance { relative: 1e-10 }

data BadCount {}

BadCount is Shown {
  fn text(self) -> Text {
    "the one argument is the number of problems, which must be at least 1"
  }
}

data Mismatch { workload: Text, problem: Int }

fn main() {
  count = match Env.args() {
    [] => 10_000
    [arg] if arg.to_int() is some(n) and n > 0 => n
    else => fail BadCount {}
  }

  // Each curve's parameter t runs from 0 to 1.
  ts = List.filled_by(count, i => (F64(i) + 0.5) / F64(count))
  infinity = F64.infinity()
  Console.print("{count} problems: the evaluations for each, and nanoseconds an evaluation")
  Console.print("curve        evaluations     plain     batch  parallel")
  compare("smooth", ts, 1.0, (t, x) => (-t * x * x).exp())
  compare("narrow peak", ts, 1.0, (t, x) => 1.0 / (1e-8 + (x - t) * (x - t)))
  compare("hidden jump", ts, 1.0, (t, x) => if x < t { x } else { 2.0 })
  compare("Fermi-Dirac", ts, infinity, (t, x) => x.sqrt() / ((x - 50.0 * t).exp() + 1.0))
  compare("gamma", ts, infinity, (t, x) => ((9.0 * t - 0.7) * x.ln() - x).exp())

  // These run out of budget, so a few are enough.
  compare(
    "wild wave",
    ts.first_items(count.ceil_div(200)),
    1.0,
    (t, x) => (1e6 * (x + t * x)).cos(),
  )
}

fn compare(workload: Str, ts: [F64], to: F64, curve: pure fn(F64, F64) -> F64) {
  problems = ts.map(t => Problem { parameters: t, from: 0.0, to, tolerance })
  (answers, plain_time) = best_of_five(() => problems.map(problem => {
    plain.integrate(request_for(problem), x => curve(problem.parameters, x))
  }))

  (integrals, batch_time) = best_of_five(() => {
    quadrature.integrate(problems, block => block.map((t, x) => curve(t, x)))
  })

  (in_parallel, parallel_time) = best_of_five(() => {
    quadrature.integrate_in_parallel(problems, block => block.map((t, x) => curve(t, x)))
  })

  for problem, integral in integrals {
    if integral != in_parallel[problem] { fail Mismatch { workload, problem } }
    answer = answers[problem]
    if integral.area != answer.area or integral.evaluations != answer.evaluations {
      fail Mismatch { workload, problem }
    }
  }

  evaluations = integrals.sum(integral => integral.evaluations)
  var line = "{workload.pad_end(12)} {"{evaluations / ts.size}".pad_start(11)}"
  for time in [plain_time, batch_time, parallel_time] {
    line += (time.float_seconds() * 1e9 / F64(evaluations)).to_fixed(1).pad_start(10)
  }

  Console.print(line)
}

fn best_of_five<T: Owned, E>(work: fn() -> T fails E) -> (T, Duration) fails E {
  var best = 1h, runs = 0
  loop {
    start = Clock.monotonic()
    answer = work()
    best = min(best, Clock.monotonic() - start)
    runs += 1
    if runs == 5 { return (answer, best) }
  }
}
