# quadrature

Finds the areas under thousands of related curves at once, each to its own tolerance. It's for code
that needs the same integral for many values of a parameter.

Add it to a Stet project with `stet add DIR local/quadrature`, where DIR is this folder.

```stet
import local/quadrature { Problem, Tolerance }

fn main() {
  rates = List.filled_by(1000, i => F64(i + 1) / 100.0)
  problems = rates.map(rate => Problem {
    parameters: rate,
    from: 0.0,
    to: F64.infinity(),
    tolerance: Tolerance { relative: 1e-10 },
  })

  integrals = quadrature.integrate(problems, block => block.map((rate, x) => (-rate * x * x).exp()))
  for i, integral in integrals {
    if integral.status is :converged {
      Console.print("{rates[i]}: {integral.area}, give or take {integral.error}")
    } else {
      Console.print("{rates[i]}: {integral.status}")
    }
  }
}
```

The demo counts a metal's electrons at 5,000 temperatures, and draws where the effort went:
`stet build demo/main.stet -o tmp/demo && tmp/demo`.

## Using it

| A `Problem` has | |
|-|-|
| `parameters` | Any plain value, such as a number, a record or an index into your own data. |
| `from`, `to` | The limits. They may be infinite, equal or reversed. |
| `tolerance` | An `absolute` and a `relative` bound on the error. Meeting either is enough, and each is 0 if it's left out. An area that cancels to 0 needs an absolute one. |
| `breaks` | Optional. Places where the curve jumps, bends, peaks or is singular, in any order. Include those on or just beyond a limit. |
| `budget` | The most evaluations that it may take, which is 100,000 if it's left out. |
| `period` | Optional. The distance from crest to crest, if the curve swings about 0 toward infinity and the swings fade. Infinity is the same as none. |
| `scale` | Roughly how wide the curve is, in the units of x, which is 1 if it's left out. It's a hint for an infinite range, and need only be right to within a factor of 10. |

The block function gets 16 lanes, as `block.x` and `block.parameters`, and returns a `Row` of 16
heights. `block.map` does that for a formula, which the compiler turns into vector code. Lanes from
`block.used` on are spare: they repeat lane 0, and are neither read nor counted. The curve isn't
sampled at a limit or a break point, so it may be singular there, unless another is within 2,000
floats of it.

`integrate` returns an `Integral` for each problem, with its `status`, `area`, `error`, `evaluations`
and `pieces`. Each piece has its own `from`, `to`, `area`, `error` and `evaluations`, and
`busiest(n)` returns the n most densely sampled, which often shows where a break point is missing.

| `status` | Meaning |
|-|-|
| `:converged` | Something was found, and the summed error estimate meets the tolerance. |
| `:out_of_budget` | The area is the best that the budget could buy. Its error may look small, if the budget ended a search or a closer look. |
| `:limited_by_rounding` | Floats can't do better, so the tolerance is too tight. Or, if the error is infinite, the area may not exist, or the curve or its swings are out of reach. |
| `:not_finite` | The curve gave an infinity or a NaN, or a sum overflowed, as heights near 1e307 can. The pieces show where. |
| `:nothing_found` | A search ended with an area and an error of 0 in every piece. The curve is 0, or the samples missed it. |

**If you get `:nothing_found`,** take the area as 0 only if you know that the curve can be 0 over the
whole range. Otherwise give a break point where its bulk is, bring the limits closer to it, or on an
infinite range give its width as the `scale`. A tighter tolerance won't help. A larger budget may, if
yours was under about 3,000 or you gave break points, since a tight budget makes the search uneven.

An answer is *doubtful* if it meets only its absolute tolerance, and its error is more than a tenth of
its pieces' areas, added up without their signs. It may be the faint fringe of a larger curve, so it
gets a closer look. That takes up to about 2,000 more evaluations, all of which faint noise costs, and
goes on for as long as one piece has over a quarter of the error. If floats leave no room to split that
piece, the status is `:limited_by_rounding`.

`integrate_in_parallel` gives the same answers on all cores, for a function that changes nothing.
Both fail with `InvalidProblem` before they start if a limit or a break point is NaN, a tolerance is
negative or not finite, a period is 0, negative or NaN, a scale is any of those or infinite, or an
infinite range starts beyond 1e300. If your function fails, they pass its failure on.

**The error is an estimate, and not a bound,** since a curve is only known at its samples.
- A narrow peak can fall between the samples, and the result is then marked converged without it, or
  with half of it. Give such a place as a break point. One at a limit can be lost too:
  exp(-x) + 1e7 exp(-1e7 x) from 0 gives 1 and not 2, unless it has a break point such as 1e-6.
- On an infinite range, a break point finds a peak that's a tenth of the `scale` wide, up to 1e13 widths
  from 0. Rounding x costs it a digit for each factor of 10 in that distance, so that 1e-3 is met up to
  about 1e11. Beyond 1e13, a lone peak is right or isn't converged, but one beside another curve may be
  missed, since a break point that's too far out for floats doesn't stop a problem from converging.
  Sampling so closely also limits a singularity there: over 1e8 scales from 0, it may not meet 1e-10.
  A scale of about its distance from 0 can get those digits back.
- On a finite range, a break point finds a bell whose standard deviation is a millionth of the wider
  stretch beside it, even on a level curve. A box or a triangle on a level curve has to be 6 millionths
  wide. Both have to be four times that if the break point is over 30 stretches from 0, and up to 5,000
  times if it's over 1e8.
- A jump or a kink can be missed in the outer 0.3% of a finite range, right beside a break point, or
  beside 0 in an infinite range. Give its exact place as a break point.
- A power's tail that's cut off far out is taken to go on forever, unless it has a break point there.
  x^-1.5 from 1 gives 2 and not 1.998 if it's cut off at 1e6, and that can happen from about 1e5 scales
  on. A smooth cutoff such as exp(-x / 1e12), or an inverse Gaussian's, can be missed in the same way.
- An infinite range is sampled most closely near 0 and its break points. A lone bell curve with a
  standard deviation of 1 is found without help up to 400 from 0. Beside another bell, it may be lost
  just a few dozen from 0. Those distances are in units of the `scale`. Give one if your curve is far
  from 1 wide, since one that's 1e-15 wide may not be found without it.
- Only an answer that's 0 in every piece is searched, and only a doubtful one gets a closer look. So
  a faint curve that's seen clearly can hide a larger one: with an absolute tolerance of 1e-8, a bell
  54 from 0 is missed beside one at 0 that's 1e-12 as tall. A relative tolerance alone finds that one.
- A closer look can end before it gets to a curve whose fringe is among faint noise or several
  other fringes, and is then marked converged. Such an answer is still doubtful, which you can tell
  from its error and its pieces.
- A small budget buys a coarser first look, which may still be marked converged. The distances above
  need a budget of about 1,500, and more with break points. In small units, a far bell's fringe rounds
  to 0 sooner, so for widths from 1e-9 down to 1e-100 they need about 3,000.
- A singularity that isn't exactly at a limit or a break point may be far further off than its
  estimate, even if it's outside the range: 1 / sqrt(x) from 1e-10 to 1 can be off by 2e-5, unless
  0 is given as a break point.
- So may a singularity stronger than x^-0.9, a tail that fades as slowly as x^-1.1, and a curve whose
  heights are all below 1e-308. A tail that oscillates and fades slowly, such as sin(x) / x, won't
  converge without a period.
- A power times a logarithm can fool the estimate now and then. x^-0.4412 ln(x) from 0 to 1, at a
  relative tolerance of 1e-6, is off by 28 times its error.
- The estimate leaves out the rounding in adding up the pieces. With thousands of pieces, that can
  be 1e-13 of the area or more.

## Areas that don't exist

**A curve that's too steep toward an end has an infinite error there.** It's too steep if its three
outermost samples fade more slowly than x^-1.05 toward infinity, or rise faster than x^-0.95 toward a
limit or a break point. That end is followed until it's no longer too steep. If floats run out first,
or a tail is still too steep 1e50 scales from 0, the status is `:limited_by_rounding`, or
`:not_finite` if the heights overflow. So x / (1 + x * x) and a Cauchy's mean don't converge.

That also withholds some areas that do exist, such as a tail of x^-1.04 or a singularity of x^-0.96. It
may withhold a curve that's over 1e50 scales wide, which a `scale` mends, or a formula that loses all
its digits near an end, so that its rounding errors are that steep.

Samples can't settle it, and these have no area but may be marked converged:
- A formula that overflows to 0 within about 1e56 scales of 0, as x^5 / (1 + x^6) does, or within a
  million times your outermost break point, finite limit or period. It's taken to end there.
- A steep part that's hidden at those samples by a larger one, and is faint beside the tolerance.
  1000 + 1 / x from 0 to 1 converges at a relative tolerance of 0.02, but 100 + 1 / x doesn't.
- A curve that wavers all the way, such as (2 + sin(ln x)) / x, at a loose tolerance.
- A pole that isn't at a limit or a break point, at a tolerance looser than 0.02.

A tail with a `period` is judged by its swings instead, as below.

## Curves that aren't about 1 wide

Give a `scale`, and keep your own units. Planck's curve in joules is about 4e-21 wide at room
temperature, and its area is (pi E)^4 / 15:

```stet
import local/quadrature { Problem, Tolerance }

const boltzmann = 1.380649e-23

fn main() {
  energies = List.filled_by(10_000, i => boltzmann * F64(i + 1))
  problems = energies.map(energy => Problem {
    parameters: energy,
    from: 0.0,
    to: F64.infinity(),
    tolerance: Tolerance { relative: 1e-10 },
    scale: energy,
  })

  integrals = quadrature.integrate(problems, block => {
    block.map((energy, x) => x.powi(3) / ((x / energy).exp() - 1.0))
  })

  for i, integral in integrals { Console.print("{i + 1} K: {integral.area}, {integral.status}") }
}
```

Each of those takes about 200 evaluations. An infinite range is sampled as it would be if x were
measured in units of the scale, and nothing else changes. Your limits, break points, period, absolute
tolerance and formula stay as they are, and the answer is in your units. Between finite limits, a
scale changes nothing.

**The scale is never guessed or corrected,** and it has these limits:
- One that's far off can lose a curve, just as poor units would. exp(-x) with a scale of 1e15 is
  `:nothing_found`. If only a part of the curve is lost, the rest may be marked converged.
- It says how wide the curve is, and not where. With a scale that's off by up to 10 times, a lone bell
  curve is found up to 100 standard deviations from 0, and not 400. Further out, give a break point too.
- Floats have the same ends in any units. Below a width of about 1e-295 or above 1e295, the status may
  be `:limited_by_rounding` or `:nothing_found`. A strong singularity, a slow tail or a far curve meets
  those ends sooner. Below 1e-100 or above 1e100, a far bell curve's fringe may round to 0, and be
  missed.

## Tails that swing

Give a `period` if the curve swings about 0 toward infinity, and the swings fade. It need only hold in
the limit, as for a Bessel function. This sweeps a Fourier integral, whose area is (pi / 2) exp(-a):

```stet
import local/quadrature { Problem, Tolerance }
import math { tau }

fn main() {
  frequencies = List.filled_by(10_001, i => F64(i) / 1000.0)
  problems = frequencies.map(a => Problem {
    parameters: a,
    from: 0.0,
    to: F64.infinity(),
    tolerance: Tolerance { absolute: 1e-10, relative: 1e-10 },
    period: tau / a.abs(),  // At a frequency of 0 this is infinite, which is the same as none.
  })

  integrals =
    quadrature.integrate(problems, block => block.map((a, x) => (a * x).cos() / (1.0 + x * x)))
  for i, integral in integrals {
    Console.print("{frequencies[i]}: {integral.area}, {integral.status}")
  }
}
```

Each of those takes about 2,200 evaluations. A tail is measured for at least 24 periods beyond the
outermost break point, and then for as many as the tolerance needs. The *rest* is estimated from the
last of them, and the piece that runs to infinity holds its area and its error. Until the swings are
seen to fade, those are 0 and infinity. So sin(x), which has no area, ends `:out_of_budget` with an
infinite error. A wrong period, or a part of the curve that doesn't swing, adds to the rest's error,
and may use up the budget. Between finite limits, a period changes nothing.

**The samples can't settle everything,** and these may be marked converged with a wrong area:
- A bump or a jump beyond the last swing that was measured, or a faint one in the last 3 periods. At a
  high frequency, that swing may be very near 0. Give such a place as a break point.
- Swings that fade toward a height other than 0, as those of (1 + 1 / x) sin(x) do, or that fade for
  a while and then grow again.
- A part that doesn't swing, and is too faint to show among the swings, but is so wide or slow that
  its area matters. Beside sin(x) / x at a tolerance of 1e-8, that's a height under about 1e-12. At
  looser tolerances, it's up to 1e-10.
- A period that's all but a whole multiple of 8/3 of the true one, at a loose tolerance.

These aren't marked converged, or cost a lot:
- Lopsided swings are fine up to their seventh harmonic, but the eighth and its multiples count as a
  part that doesn't swing. So a sawtooth over x meets only a loose tolerance. Jumps in the swings
  cost hundreds of evaluations each.
- Everything up to the outermost break point is measured, at about 20 evaluations a period or more.
  So is everything between a finite limit and 0, if the range crosses it.
- More than about 1e9 periods from 0, rounding hides the fading for longer, and may outlast the budget.
  Beyond about 5e11 periods, or beyond 1e300, the status is `:limited_by_rounding`.
- A search for a curve that came back as 0 takes about 17,000 evaluations for each tail, and covers
  only those first 24 periods.

## How it works

Each lane samples its own piece by Fejér's second rule, and halves the step between its points, from
16 steps to 32 and 64, keeping the old samples. After each halving, the pieces that aren't finished
are packed into full blocks with those of other problems. While a problem's errors add up to too
much, its worst pieces are split, and the halves go back on the shared queue. Near a limit, a break
point or infinity, the points are crowded to weaken any singularity. A finite range's first piece is
also probed at two points off that grid, or a Chebyshev polynomial could pass for one of low degree.

A tail that swings is cut into strides of 3/8 of a period, which are pieces like any others. Every 8
strides sample the same places in the swings, so their heights show even a slight fading. The running
area is averaged over 8 strides, six times over, to give the rest. What that average still drifts by,
times the distance from 0, gives its error.

In engine/, batch.stet is the main loop, kernel.stet samples the curves and judges their ends, and
queue.stet packs the lanes. sheets.stet decides what to split for 16 problems at once, one in each
lane. A problem that needs more than 63 pieces or a closer look, nears its budget or can't reach its
tolerance moves to progress.stet, which makes the same decisions for one problem at a time. One with a
swinging tail starts there. tails.stet lays out its strides, swings.stet tells whether they fade, and
rests.stet estimates the rest. soundness.stet says what every step of the main loop keeps true, for
the proofs.

## Speed and memory

`stet build bench/main.stet -o tmp/bench && tmp/bench` times 10,000 problems at a relative tolerance
of 1e-10. These are nanoseconds for each evaluation, including the curve's own arithmetic, on a
2 GHz Xeon with AVX-512. With only AVX2, a batch takes 1.4 to 2.2 times as long.

| Curve | Evaluations a problem | Plain run | Batch | Four cores |
|-|-:|-:|-:|-:|
| smooth | 33 | 18.5 | 3.9 | 1.6 |
| narrow peak | 1065 | 13.7 | 1.7 | 0.5 |
| hidden jump | 1654 | 16.7 | 1.8 | 0.4 |
| Fermi-Dirac | 332 | 19.6 | 3.6 | 1.1 |
| gamma | 222 | 33.4 | 5.9 | 1.6 |
| wild wave, 50 problems | 99977 | 29.7 | 4.7 | 4.7 |

A batch of up to 256 problems stays on one core.

`stet build bench/sweeps/main.stet -o tmp/sweeps && tmp/sweeps one 50000 5` runs sweeps of 13
families of curves at five tolerances. That takes 5.1 s, or 1.5 s on four cores with `all` for `one`.

About two thirds of that time goes to sampling the curves, so the formula matters most:
- Arithmetic on the parameters alone is usually done once for many points, but a call such as
  `ln_gamma` is made for every point. Work out such a constant beforehand, and make it a parameter.
- A formula that chooses among several curves computes them all in every lane, so give each family a
  batch of its own.

Nearly all the memory is the answers, which take 56 bytes for each problem and 40 for each piece.
A swinging tail has 65 pieces or more. The Fourier sweep above takes about 16 microseconds and 130
pieces for each frequency.

## What's proved, and what's tested

Proved, for any problems, with any period and scale, of a call of `integrate` that returns:
- There's an answer in each problem's place. Its pieces run from that problem's lower limit to its
  upper one, and each starts exactly where the one before it ends.
- Its area and its error are the sums of its pieces'. It's marked converged only when both are
  finite, the error meets that problem's own tolerance, and it isn't 0 in every piece.
- Every such answer is marked converged, except that a doubtful one may be `:out_of_budget`.
- An answer that's 0 in every piece is `:nothing_found` or `:out_of_budget`, and no other is
  `:nothing_found`.

It's also proved that `integrate` doesn't refuse a batch whose limits and break points are infinite or
within 1e300 of 0, whose tolerances are finite and not negative, whose periods are more than 0, and
whose scales are finite and more than 0. It never returns answers for a batch with any other scale.

These steps of a swinging tail are each proved:
- The piece that runs to infinity starts out beyond every break point inside the range.
- Swings count as fading only if there are at least 64 strides, and the greatest height in the last 8
  is 0, or is lower than the greatest in an earlier 8. Finding those heights is only tested.
- When work on a problem ends after its first look, a rest whose swings don't count as fading has an
  infinite error. An answer with such a piece isn't marked converged.

Where those proofs stop:
- They don't say that an area is right, or that it's within its estimated error. And only exactly 0
  counts as 0, so it's only tested that a curve that was all but missed isn't marked converged.
- They say nothing of a call that panics or never ends, and they rely on the checks below.
- It's only tested that a piece's area, error and count come from its own curve, and that reversed
  limits change the area's sign.
- A swinging tail's steps aren't joined into one claim about `integrate`. It's only tested that a
  problem with a period goes through them, that its strides are cut from the piece that runs to
  infinity, and that the rest is estimated from those strides.
- They don't say that any problem converges, or, beyond the above, which other status it gets. Code
  that gave up on every problem would meet them, and only the tests would notice.
- For `integrate_in_parallel`, the first four rules are proved of each core's share. It's only tested
  that the shares make up the whole batch, and that it refuses the same batches as `integrate`.
- They're checked for the parameters and functions in proved.stet, demo/, bench/ and tests/built/.
  Those include floats, an index, records, and a function that may return anything or fail.

Checked at run time, with a panic if it's ever false:
- No problem is still waiting when a batch ends. It's proved that every other one has its answer.
- Every piece of an answer has a width of more than 0, which with the first proof rules out overlap.
- No answer is charged more evaluations than its budget. It's proved that every answer passes this
  check against its own problem's budget, but not that the check never fails.

Only tested:
- The count of evaluations is the number of points that the function was given, spare lanes aside.
- Statuses, counts, areas, errors and pieces are those of a plain run (tests/plain.stet), bit for
  bit, whatever else is in the batch.
- An answer that's 0 in every piece has been searched, and a doubtful one has had its closer look.
  Either is `:out_of_budget` exactly when the budget ended that work.
- `integrate_in_parallel` agrees with `integrate`, and both always end.
- The curve isn't sampled outside its range, or at a limit or a break point, unless two of those are
  within 2,000 floats of each other. No piece crosses a break point.
- The true area is within the error estimate, for 14 families of curves with known areas, with and
  without needless break points. So it is for singularities and bell curves in all sorts of places,
  and for those at a break point that's on or near a limit. Far bell curves and powers of x on long
  ranges are tried with absolute tolerances too.
- Products of Chebyshev polynomials get their areas, on ranges of any width that they're mapped to.
- A lone decay gets its area however faintly the samples first see it. test/fine_sweeps.sh tries
  200,000 rates and limits.
- Tails and poles that have no area don't converge, at tolerances up to 0.02 and in any units. Those as
  steep as x^-1.1 and x^-0.9 do, up to 1e50 scales wide.
- A peak at a break point on an infinite range, with a rough scale, gets its area up to 1e10 widths
  from 0. Further out it's right or isn't converged, up to 1e13 widths on a wider curve, or 1e22 alone.
- With an absolute tolerance, a lone bell, cusp or resonance is right or isn't converged, however far
  off it is, at widths from 1e-309 to 1e305.
- With a period, the true area is within the error estimate for frequencies from 1e-12 to 1e8, swings
  that fade as slowly as x^-0.01, far limits, wrong periods and parts that don't swing. Level swings
  get no estimate, with the right period or a wrong one.
- With a scale that's right to within a factor of 10, six curves get their areas at widths from 1e-295
  to 1e295. A scale that's a power of 2 does just what that change of units would, bit for bit, away
  from the ends of what floats can hold.
- A scale changes nothing between finite limits, and a scale of 1 changes nothing anywhere.

test/odd_problems.sh checks the answers, the counts and the sampled points on real vector
instructions, with and without AVX-512. Its 160,000 problems have break points, reversed and extreme
limits, right and wrong periods and scales, small budgets, faint noise and values that aren't finite.
