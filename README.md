# quadrature

Finds the areas under thousands of related curves at once, each to its own tolerance. It's for code
that needs the same integral for many values of a parameter.

Add it to a Stet project with `stet add DIR local/quadrature`, where DIR is this folder.

```stet
import local/quadrature { Problem, Tolerance }

fn main() {
  rates = List.filled_by(1000, i => F64(i + 1) / 100.0)
  problems = rates.map(rate => Problem {
    parameters: rate,
    from: 0.0,
    to: F64.infinity(),
    tolerance: Tolerance { relative: 1e-10 },
  })

  integrals = quadrature.integrate(problems, block => block.map((rate, x) => (-rate * x * x).exp()))
  for i, integral in integrals {
    if integral.status is :converged {
      Console.print("{rates[i]}: {integral.area}, give or take {integral.error}")
    } else {
      Console.print("{rates[i]}: {integral.status}")
    }
  }
}
```

The demo counts a metal's electrons at 5,000 temperatures, and draws where the effort went:
`stet build demo/main.stet -o tmp/demo && tmp/demo`.

## Using it

| A `Problem` has | |
|-|-|
| `parameters` | Any plain value, such as a number, a record or an index into your own data. |
| `from`, `to` | The limits. They may be infinite, equal or reversed. |
| `tolerance` | An `absolute` and a `relative` bound on the error. Meeting either is enough, and each is 0 if it's left out. An area that cancels to 0 needs an absolute one. |
| `breaks` | Optional. Places where the curve jumps, bends, peaks or is singular, in any order. |
| `budget` | The most evaluations that it may take, which is 100,000 if it's left out. |

The block function gets 16 lanes, as `block.x` and `block.parameters`, and returns a `Row` of 16
heights. `block.map` does that for a formula, which the compiler turns into vector code. Lanes from
`block.used` on are spare: they repeat lane 0, and are neither read nor counted. The curve isn't
sampled at a limit or a break point, so it may be singular there.

`integrate` returns an `Integral` for each problem, with its `status`, `area`, `error`, `evaluations`
and `pieces`. Each piece has its own `from`, `to`, `area`, `error` and `evaluations`, and
`busiest(n)` returns the n most densely sampled, which often shows where a break point is missing.

| `status` | Meaning |
|-|-|
| `:converged` | The summed error estimate meets the tolerance. |
| `:out_of_budget` | The area is the best that the budget could buy. |
| `:limited_by_rounding` | Floats can't do better. The tolerance is too tight, or the area may not exist. |
| `:not_finite` | The curve gave an infinity or a NaN, or the area overflowed. The pieces show where. |

`integrate_in_parallel` gives the same answers on all cores, for a function that changes nothing.
Both fail with `InvalidProblem` before they start if a limit or a break point is NaN, a tolerance is
negative or not finite, or an infinite range starts beyond 1e300. If your function fails, they pass
its failure on.

**The error is an estimate, and not a bound,** since a curve is only known at its samples.
- A narrow peak can fall between the samples, as can a jump in the outer 0.3% of a range, and the
  result is then marked converged without it. Give such a place as a break point. That finds a peak
  as narrow as a millionth of the distance to the next break point or limit.
- An infinite range is sampled most closely near 0 and its break points. With a relative tolerance,
  a lone bell curve of width 1 is found without help up to 400 away.
- A singularity stronger than x^-0.9, or one that isn't at a limit or a break point, may be further
  off than its estimate. A tail that oscillates and fades slowly, such as sin(x) / x, won't converge.

## How it works

Each lane samples its own piece by Fejér's second rule, and halves the step between its points, from
16 steps to 32 and 64, keeping the old samples. After each halving, the pieces that aren't finished
are packed into full blocks with those of other problems. While a problem's errors add up to too
much, its worst pieces are split, and the halves go back on the shared queue. Near a limit, a break
point or infinity, the points are crowded to weaken any singularity. In engine/, batch.stet is the
main loop, kernel.stet is the vector code, and progress.stet decides what to split.

`stet build bench/main.stet -o tmp/bench && tmp/bench` times 10,000 problems at a relative tolerance
of 1e-10. These are nanoseconds for each evaluation, including the curve's own arithmetic, on a
2 GHz Xeon with AVX-512. With only AVX2, a batch takes 1.2 to 1.6 times as long.

| Curve | Evaluations a problem | Plain run | Batch | Four cores |
|-|-:|-:|-:|-:|
| smooth | 31 | 20.9 | 5.5 | 2.5 |
| narrow peak | 1063 | 15.0 | 3.0 | 0.8 |
| hidden jump | 1652 | 16.9 | 4.6 | 1.3 |
| Fermi-Dirac | 332 | 21.4 | 4.8 | 1.4 |
| gamma | 222 | 35.4 | 7.1 | 2.0 |

## What's proved, and what's tested

Proved, for any problems, of a call of `integrate` that returns:
- Each problem's pieces run from its lower limit to its upper one, and each starts exactly where the
  one before it ends.
- Its area and its error are the sums of its pieces', and it's marked converged exactly when both
  are finite and the error meets its own tolerance.

Those proofs are checked for F64 parameters, with the curves in proved.stet, demo/ and bench/.

Checked at run time, with a panic if it's ever false:
- Every piece has a width of more than 0, which with the first proof rules out any overlap.
- The evaluations that a problem is charged never pass its budget.

Only tested:
- The count of evaluations is the number of points that the function was given, spare lanes aside.
- Counts, areas, errors and pieces are those of a plain run (tests/plain.stet), bit for bit, whatever
  else is in the batch. The built benchmark checks counts and areas on real vector instructions.
- `integrate_in_parallel` agrees with `integrate`, and both always end.
- The curve isn't sampled outside its range, or at a limit or a break point, unless two of those are
  within 2,000 floats of each other.
- The true area is within the error estimate, for 14 families of curves with known areas.
