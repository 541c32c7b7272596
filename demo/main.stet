// Counts the electrons in a metal at 5,000 temperatures, and shows where the effort went.
//
// The count is the area under sqrt(E) / (exp((E - 1) / T) + 1), over all energies E from 0 up. When
// the metal is cold, that curve drops off a cliff at E = 1, which the package has to find.

import quadrature { Integral, Problem, Tolerance }

fn electrons_at(temperature: F64, energy: F64) -> F64 {
  energy.sqrt() / (((energy - 1.0) / temperature).exp() + 1.0)
}

fn main() {
  temperatures = List.filled_by(5000, i => 10.0.pow(F64(i) / 1000.0 - 5.0))
  problems = temperatures.map(temperature => Problem {
    parameters: temperature,
    from: 0.0,
    to: F64.infinity(),
    tolerance: Tolerance { relative: 1e-10 },
  })

  integrals = quadrature.integrate(problems, block => block.map(electrons_at))

  converged = integrals.count(integral => integral.status is :converged)
  evaluations = integrals.sum(integral => integral.evaluations)
  Console.print(
    "{converged} of {integrals.size} converged, in {evaluations.with_commas()} evaluations"
  )
  Console.print("")
  Console.print("T        area          evaluations  effort, from E = 0 to 2")
  for i in 0..integrals.size by 500 {
    integral = integrals[i]
    cost = "{integral.evaluations}".pad_start(11)
    Console.print(
      "{temperatures[i].to_fixed(5)}  {integral.area.to_fixed(10)}  {cost}  |{effort_strip(integral)}|"
    )
  }
}

const columns = 31
const shades = " .:+*#"

// Draws a darker character wherever the curve was sampled more often.
fn effort_strip(integral: Integral) -> Text {
  var strip = ""
  for column in 0..columns {
    effort = effort_between(
      integral,
      2.0 * F64(column) / F64(columns),
      2.0 * F64(column + 1) / F64(columns),
    )
    strip.push(shades[(effort.log2() * 0.7).to_int_clamped(0, shades.size - 1)])
  }

  strip
}

// Takes each piece's evaluations to be spread evenly across it.
fn effort_between(integral: Integral, from: F64, to: F64) -> F64 {
  integral.pieces.sum(piece => {
    overlap = max(min(piece.to, to) - max(piece.from, from), 0.0)
    F64(piece.evaluations) * overlap / (piece.to - piece.from)
  })
}
