// Sweeps three curves whose areas are known, as a caller's own program would. It fails unless every
// answer is converged and right.

import math { pi }
import quadrature { Problem, Tolerance, integrate }
import ../helpers { infinity, is_right }

const size = 20_000
const tolerance = Tolerance { relative: 1e-10 }

// Through a sweep, t runs from 0 to 1, and a follows it.
data Parameters { a: F64, t: F64 }
data WrongArea { parameters: Parameters, area: F64 }

fn main() {
  sweep(
    1.0,
    t => 50.0 + 200.0 * t,
    (p, x) => 2.0 + (p.a * x + p.t).cos(),
    p => 2.0 + ((p.a + p.t).sin() - p.t.sin()) / p.a,
  )

  sweep(infinity, t => 0.5 + 9.0 * t, (p, x) => ((p.a - 1.0) * x.ln() - x).exp(), p => p.a.gamma())
  sweep(
    infinity,
    t => 0.01 + 10.0 * t,
    (p, x) => (-p.a * x * x).exp(),
    p => (pi / p.a).sqrt() / 2.0,
  )
}

// Each range runs from 0 to `to`.
fn sweep(
  to: F64,
  a_at: fn(F64) -> F64,
  curve: fn(Parameters, F64) -> F64,
  area_of: fn(Parameters) -> F64,
) {
  problems = List.filled_by(size, i => {
    t = (F64(i) + 0.5) / F64(size)
    Problem { parameters: Parameters { a: a_at(t), t }, from: 0.0, to, tolerance }
  })

  for i, integral in integrate(problems, block => block.map((p, x) => curve(p, x))) {
    parameters = problems[i].parameters
    if not is_right(integral, area_of(parameters), tolerance) {
      fail WrongArea { parameters, area: integral.area }
    }
  }
}
