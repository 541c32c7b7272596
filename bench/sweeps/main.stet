// Times parameter sweeps as statistics and physics code runs them: thirteen families of curves, in
// batches of one size. It prints what it read from the answers, and logs the times.
//
//     sweeps one|all PROBLEMS REPEATS [FAMILY]
//
// `one` and `all` say how many cores to use. If a family is named, the others are left out.

import quadrature { Integral, Problem, Tolerance }

const infinity = F64.infinity()
const tolerances = [1e-6, 1e-7, 1e-8, 1e-9, 1e-10]

type Cores = one | all
data Options { cores: Cores, size: Size, repeats: Size, family: Text? }
data BadArguments {}

BadArguments is Shown {
  fn text(self) -> Text { "usage: sweeps one|all PROBLEMS REPEATS [FAMILY]" }
}

data Pair { a: F64, b: F64 }
data Triple { a: F64, b: F64, c: F64 }

fn main() {
  options = parse_options() else fail BadArguments {}
  time = options.smooth() + options.endless() + options.declared() + options.hidden()
  Log.line("in all: {time.ms()} ms")
}

fn parse_options() -> Options? {
  args = Env.args()
  [cores, size, repeats, ..] = args else return none
  Options {
    cores: if cores == "one" { :one } else if cores == "all" { :all } else { return none },
    size: try Size.of(try size.to_int()),
    repeats: try Size.of(try repeats.to_int()),
    family: args.get(3).map(family => "{family}"),
  }
}

// Where a problem is in its sweep, along each of three axes that run from 0 to 1.
fn Options.place(self, index: Int) -> Triple {
  Triple {
    a: (F64(index) + 0.5) / F64(@size),
    b: (F64(index % 83) + 0.5) / 83.0,
    c: (F64(index % 13) + 0.5) / 13.0,
  }
}

fn between<P: Plain>(from: F64, to: F64, parameters: P, take breaks: List<F64> = []) -> Problem<P> {
  Problem { parameters, from, to, tolerance: Tolerance {}, breaks }
}

fn Options.smooth(self) -> Duration {
  bells = @sweep("bell", t => between(0.0, 1.0, 4.0 * t.a), (rate, x) => (-rate * x * x).exp())
  ellipses = @sweep(
    "ellipse",
    t => between(0.0, 1.0, Pair { a: 0.8 * t.a, b: t.b }),
    (p, x) => (1.0 - p.a * x * x).sqrt() / (1.0 + p.b * x * x),
  )

  // One in a thousand of all the families' problems oscillates until it runs out of budget.
  waves = @sweep(
    "wave",
    t => {
      is_wild = t.b < 1.0 / 83.0
      between(0.0, 1.0, Triple {
        a: if is_wild { 1e6 * (1.0 + t.a) } else { 1.0 + 9.0 * t.a },
        b: t.b,
        c: t.c,
      })
    },
    (p, x) => p.c * x + (p.a * x + p.b).cos(),
  )

  bells + ellipses + waves
}

// These four share the places of three families, so that each kind has a quarter of the problems.
fn Options.endless(self) -> Duration {
  fewer = Options { ..self, size: @size * 3 / 4 }
  normal = fewer.sweep(
    "normal",
    t => between(-infinity, infinity, Pair { a: 6.0 * t.a - 3.0, b: 0.5 + 2.0 * t.b }),
    (p, x) => (-0.5 * ((x - p.a) / p.b).powi(2)).exp() / p.b,
  )

  gamma = fewer.sweep(
    "gamma",
    t => between(0.0, infinity, Pair { a: 0.5 + 9.0 * t.a, b: 0.5 + t.b }),
    (p, x) => ((p.a - 1.0) * x.ln() - p.b * x).exp(),
  )

  student = fewer.sweep(
    "Student's t",
    t => between(-infinity, infinity, 1.0 + 29.0 * t.a),
    (freedom, x) => (1.0 + x * x / freedom).pow(-0.5 * (freedom + 1.0)),
  )

  fermi = fewer.sweep(
    "Fermi-Dirac",
    t => between(0.0, infinity, Pair { a: 20.0 * t.a - 2.0, b: 0.5 + t.b }),
    (p, x) => x.sqrt() / (((x - p.a) / p.b).exp() + 1.0),
  )

  normal + gamma + student + fermi
}

fn Options.declared(self) -> Duration {
  singular = @sweep(
    "singular end",
    t => between(0.0, 1.0, Pair { a: 1.5 * t.a - 0.7, b: 3.0 * t.b }),
    (p, x) => (p.a * x.ln() - p.b * x).exp(),
  )

  cusp = @sweep(
    "one break",
    t => between(0.0, 1.0, t.a, [t.a]),
    (at, x) => (x - at).abs().sqrt() / (1.0 + x),
  )

  steps = @sweep(
    "three breaks",
    t => between(0.0, 3.0, t, [t.a, 1.0 + t.b, 2.0 + t.c]),
    (p, x) => if p.a < x < 1.0 + p.b { 2.0 } else { (-(x - 2.0 - p.c).abs()).exp() },
  )

  singular + cusp + steps
}

fn Options.hidden(self) -> Duration {
  resonance = @sweep(
    "resonance",
    t => between(0.0, 1.0, Pair { a: t.a, b: 1e-5 + 1e-4 * t.b }),
    (p, x) => p.b / ((x - p.a) * (x - p.a) + p.b * p.b),
  )

  line = @sweep(
    "narrow line",
    t => between(0.0, 1.0, Triple { a: t.a, b: 1e-4 + 1e-3 * t.b, c: t.c }),
    (p, x) => (-p.c * x).exp() / (1.0 + ((x - p.a) / p.b).powi(2)),
  )

  jump = @sweep(
    "jump",
    t => between(0.0, 1.0, Pair { a: 0.05 + 0.9 * t.a, b: t.b }),
    (p, x) => if x < p.a { p.b * x } else { 2.0 - x * x },
  )

  resonance + line + jump
}

// Integrates one family again and again, at each tolerance in turn, and returns the time taken.
fn Options.sweep<P: Plain>(
  self,
  name: Str,
  problem_at: fn(Triple) -> Problem<P>,
  curve: pure fn(P, F64) -> F64,
) -> Duration {
  if @family is some(wanted) and wanted != name { return 0s }
  var problems = List.filled_by(@size, index => problem_at(@place(index)))
  var reading = Reading {}, time = 0s
  for repeat in 0..@repeats {
    for edit problem in problems {
      problem.tolerance.relative = tolerances[repeat % tolerances.size]
    }

    start = Clock.monotonic()
    reading.add(match @cores {
      :one => quadrature.integrate(problems, block => block.map((p, x) => curve(p, x)))
      :all => quadrature.integrate_in_parallel(problems, block => block.map((p, x) => curve(p, x)))
    })

    time += Clock.monotonic() - start
  }

  Console.print("{name}: {reading}")
  runs = max(@size * @repeats, 1)
  cost = time.float_seconds() * 1e9 / F64(max(reading.evaluations, 1))
  Log.line(
    "{name}: {reading.evaluations / runs} evaluations each, {cost.to_fixed(2)} ns apiece, {time.ms()} ms"
  )

  time
}

// What a caller reads from the answers.
data Reading {
  converged: Int = 0,
  evaluations: Int = 0,
  area: F64 = 0.0,
  error: F64 = 0.0,
  busiest_places: F64 = 0.0,
}

fn Reading.add(edit self, integrals: [Integral]) {
  for integral in integrals {
    @converged += Int(integral.status is :converged)
    @evaluations += integral.evaluations
    @area += integral.area
    @error += integral.error
  }

  for index in 0..integrals.size by 2000 {
    for piece in integrals[index].busiest(3) { @busiest_places += piece.from.atan() }
  }
}
