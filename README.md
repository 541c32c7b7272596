# quadrature

This package finds the areas under thousands of related curves at once, each to its own tolerance.
It's for statistics and physics code that needs the same integral for many values of a parameter. You
give it a list of problems and one formula, and it returns an area, an error estimate and a status for
each problem.

## A first example

Make a program and add the package to it, where DIR is this folder:

```sh
stet new areas tool empty
cd areas
stet add DIR local/quadrature
```

Put this in src/main.stet. It finds the area under exp(-rate x^2), from 0 to infinity, for 1,000 rates.

```stet
import local/quadrature { Problem, Tolerance }

fn main() {
  rates = List.filled_by(1000, i => F64(i + 1) / 100.0)
  problems = rates.map(rate => Problem {
    parameters: rate,
    from: 0.0,
    to: F64.infinity(),
    tolerance: Tolerance { relative: 1e-10 },
  })

  integrals = quadrature.integrate(problems, block => block.map((rate, x) => (-rate * x * x).exp()))

  converged = integrals.count(integral => integral.status is :converged)
  Console.print("{converged} of {integrals.size} converged")
  for i in [0, 99, 999] {
    Console.print("rate {rates[i]}: area {integrals[i].area.to_fixed(9)}")
  }
}
```

Then `stet run` prints this:

```text
1000 of 1000 converged
rate 0.01: area 8.862269255
rate 1: area 0.886226925
rate 10: area 0.280249561
```

For a larger example, run `stet build demo/main.stet -o tmp/demo && tmp/demo` in this folder. It counts
a metal's electrons at 5,000 temperatures, and draws where the effort went.

## Describing a problem

A `Problem` has these fields, of which the last four may be left out.

| Field | Meaning |
|-|-|
| `parameters` | This tells your formula which curve it's on. It may be any plain value, such as a number, a record or an index into your own data. |
| `from`, `to` | These are the limits. They may be infinite, equal or reversed. |
| `tolerance` | It has an `absolute` and a `relative` bound on the error. Meeting either is enough, and each is 0 if it's left out. An area that cancels to 0 needs an absolute one. |
| `breaks` | These break points are the places where the curve jumps, bends, peaks or is singular, in any order. Include those on or just beyond a limit. |
| `budget` | This is the most evaluations that the problem may take. It's 100,000 if it's left out. |
| `scale` | On an infinite range, this says roughly how wide the curve is, in the units of x. It's 1 if it's left out. |
| `period` | If the curve swings about 0 toward infinity, and the swings fade, this is the distance from crest to crest. Infinity is the same as none. |

Your function is given a block of 16 points, one in each *lane*, as `block.x` and `block.parameters`.
It returns a `Row` of 16 heights. `block.map` does that for a formula, which the compiler turns into
vector code. Lanes from `block.used` on are spare: they repeat lane 0, and are neither read nor counted.
The curve isn't sampled at a limit or a break point, so it may be singular there.

`integrate_in_parallel` gives the same answers as `integrate` on all cores, for a function that changes
nothing. Both fail with `InvalidProblem` before they start if a limit or a break point is NaN, a
tolerance is negative or not finite, a period is 0, negative or NaN, a scale is any of those or
infinite, or an infinite range starts beyond 1e300. If your function fails, they pass its failure on.

### Curves that aren't about 1 wide

On an infinite range, give the curve's width as the `scale`, and keep your own units. It need only be
right to within a factor of 10. Planck's curve in joules is about 4e-21 wide at room temperature, and
its area is (pi E)^4 / 15:

```stet
import local/quadrature { Problem, Tolerance }

const boltzmann = 1.380649e-23

fn main() {
  energies = List.filled_by(10_000, i => boltzmann * F64(i + 1))
  problems = energies.map(energy => Problem {
    parameters: energy,
    from: 0.0,
    to: F64.infinity(),
    tolerance: Tolerance { relative: 1e-10 },
    scale: energy,
  })

  integrals = quadrature.integrate(problems, block => {
    block.map((energy, x) => x.powi(3) / ((x / energy).exp() - 1.0))
  })

  room = integrals[299]
  Console.print("300 K: area {(room.area / 1e-81).to_fixed(9)}e-81, {room.status}")
}
```

```text
300 K: area 1.911289092e-81, converged
```

Each of those takes about 200 evaluations. The range is sampled as it would be if x were measured in
units of the scale, and nothing else changes. Your limits, break points, period, absolute tolerance and
formula stay as they are, and the answer is in your units. Between finite limits, a scale changes
nothing.

### Tails that swing

Give a `period` if the curve swings about 0 toward infinity, and the swings fade. It need only hold in
the limit, as for a Bessel function. This sweeps a Fourier integral, whose area is (pi / 2) exp(-a):

```stet
import local/quadrature { Problem, Tolerance }
import math { tau }

fn main() {
  frequencies = List.filled_by(10_001, i => F64(i) / 1000.0)
  problems = frequencies.map(a => Problem {
    parameters: a,
    from: 0.0,
    to: F64.infinity(),
    tolerance: Tolerance { absolute: 1e-10, relative: 1e-10 },
    period: tau / a.abs(),  // At a frequency of 0 this is infinite, which is the same as none.
  })

  integrals =
    quadrature.integrate(problems, block => block.map((a, x) => (a * x).cos() / (1.0 + x * x)))
  for i in [0, 1000, 10_000] {
    integral = integrals[i]
    Console.print("a = {frequencies[i]}: area {integral.area.to_fixed(9)}, {integral.status}")
  }
}
```

```text
a = 0: area 1.570796327, converged
a = 1: area 0.577863675, converged
a = 10: area 0.000071314, converged
```

Each of those takes about 2,200 evaluations. A tail is measured for at least 24 periods beyond the
outermost break point, and then for as many as the tolerance needs. The *rest* is estimated from the
last of them, and the piece that runs to infinity holds its area and its error. Until the swings are
seen to fade, those are 0 and infinity. So sin(x), which has no area, ends `:out_of_budget` with an
infinite error. Between finite limits, a period changes nothing.

## Reading an answer

Each problem gets an `Integral`, with its `status`, `area`, `error`, `evaluations` and `pieces`. The
pieces are the parts that its range was split into, and each has its own `from`, `to`, `area`, `error`
and `evaluations`. `busiest(n)` returns the n most densely sampled, which often shows where a break
point is missing. Always look at the status before you use the area.

| `status` | Meaning |
|-|-|
| `:converged` | Something was found, and the summed error estimate meets the tolerance. |
| `:out_of_budget` | The area is the best that the budget could buy. Its error may look small, if the budget ended a search or a closer look. |
| `:limited_by_rounding` | Floats can't do better, so the tolerance is too tight. Or, if the error is infinite, the area may not exist, or the curve or its swings are out of reach. |
| `:not_finite` | The curve gave an infinity or a NaN, or a sum overflowed. The pieces show where. |
| `:nothing_found` | A search ended with an area and an error of 0 in every piece. The curve is 0, or the samples missed it. |

The package takes three precautions before it believes an answer:
- If every sample is 0, it makes a *search*, which splits the whole range more finely.
- An answer is *doubtful* if it meets only its absolute tolerance, and its error is more than a tenth of
  its pieces' areas, added up without their signs. It may be the faint fringe of a larger curve, so it
  gets a *closer look*. That takes up to about 2,000 more evaluations, all of which faint noise costs,
  and goes on for as long as one piece has over a quarter of the error. If floats leave no room to
  split that piece, the status is `:limited_by_rounding`.
- A curve is *too steep* if its three outermost samples fade more slowly than x^-1.05 toward infinity,
  or rise faster than x^-0.95 toward a limit or a break point. That end has an infinite error, and is
  followed until it's no longer too steep. If floats run out first, or a tail is still too steep 1e50
  scales from 0, the status is `:limited_by_rounding`, or `:not_finite` if the heights overflow. So
  x / (1 + x * x) and a Cauchy's mean don't converge. A tail with a period is judged by its swings instead.

## Limits, and what to do about them

**The error is an estimate, and not a bound,** since a curve is only known at its samples. The first
four lists are of answers that may be marked converged and still be wrong. The last is of answers that
don't converge, or cost a lot.

### A part of the curve can be missed
- A narrow peak can fall between the samples, and be lost in whole or in half. Give its place as a break
  point. A peak at a limit can be lost too: exp(-x) + 1e7 exp(-1e7 x) from 0 gives 1 and not 2, unless
  it has a break point such as 1e-6.
- On a finite range, a break point finds a bell whose standard deviation is a millionth of the wider
  stretch beside it, even on a level curve. A box or a triangle on a level curve has to be 6 millionths
  wide. Both have to be four times that if the break point is over 30 stretches from 0, and up to 5,000
  times if it's over 1e8. For a narrower peak, add a break point on each side of it.
- On an infinite range, a break point finds a peak that's a tenth of the scale wide, up to 1e13 widths
  from 0. Beyond that, a peak beside another curve may be missed, since a break point that's too far out
  for floats doesn't stop a problem from converging. A lone peak is nearly always right or not converged,
  but with an absolute tolerance, one that's far narrower than the gap between floats can be lost too.
  Measure x from the peak, so that it's near 0.
- An infinite range is sampled most closely near 0 and its break points. A lone bell curve is found
  without help up to 400 standard deviations from 0 if that's the scale, or up to 100 if the scale is off
  by 10 times. Beside another bell, it may be lost just a few dozen from 0. If its width is below 1e-100
  or above 1e100, its fringe may round to 0 and be missed. The scale says how wide a curve is, and not
  where, so give a far one a break point.
- The scale is never guessed or corrected, and one that's far off can lose a curve, just as poor units
  would. exp(-x) with a scale of 1e15 is `:nothing_found`, and so may be a curve that's 1e-15 wide with
  no scale. If only a part is lost, the rest may be marked converged. Give a scale that's about right.
- A jump or a kink can be missed in the outer 0.3% of a finite range, right beside a break point, or
  beside 0 in an infinite range. Far from 0, a kink can also be missed where two pieces meet, so a
  triangle that's 1e9 widths out may lose 3e-5 of its area. Give each one's exact place as a break point.
- A power's tail that's cut off far out is taken to go on forever. x^-1.5 from 1 gives 2 and not 1.998 if
  it's cut off at 1e6, and that can happen from about 1e5 scales on. A smooth cutoff such as
  exp(-x / 1e12), or an inverse Gaussian's, can be missed in the same way. Give a break point there.
- Only an answer that's 0 in every piece is searched, and only a doubtful one gets a closer look. So
  a faint curve that's seen clearly can hide a larger one: with an absolute tolerance of 1e-8, a bell
  54 from 0 is missed beside one at 0 that's 1e-12 as tall. A relative tolerance alone finds that one.
- A closer look can end before it gets to a curve whose fringe is among faint noise or several other
  fringes. Such an answer is still doubtful, which you can tell from its error and its pieces. Give the
  curve a break point, or use a relative tolerance alone.
- A small budget buys a coarser first look, which may still be marked converged. For the distances above,
  give a budget of about 1,500, and more with break points. In small units, a far bell's fringe rounds to
  0 sooner, so widths from 1e-9 down to 1e-100 need about 3,000.

### The error estimate can be too small
- A singularity that isn't exactly at a limit or a break point may be far further off than its estimate,
  even if it's outside the range: 1 / sqrt(x) from 1e-10 to 1 can be off by 2e-5. Give its place, which
  is 0 here, as a break point.
- So may a singularity stronger than x^-0.9, and a tail that fades as slowly as x^-1.1. Change the
  variable to tame it, as x = exp(t) does for such a tail.
- So may a curve whose heights are all below 1e-308. Multiply it by a large constant.
- A power times a logarithm can fool the estimate now and then. x^-0.4412 ln(x) from 0 to 1, at a
  relative tolerance of 1e-6, is off by 28 times its error. Ask for two more digits than you need.
- The estimate leaves out the rounding in adding up the pieces. With thousands of pieces, allow 1e-13
  of the area or more for that.

### An area that doesn't exist can converge
- A formula that overflows to 0 is taken to end there, if that's within about 1e56 scales of 0, or within
  a million times your outermost break point, finite limit or period. Write it so that it doesn't
  overflow, as 1 / (x + x^-5) in place of x^5 / (1 + x^6).
- A steep part can be hidden by a larger one, if it's faint beside the tolerance. 1000 + 1 / x from 0 to 1
  converges at a relative tolerance of 0.02, though 100 + 1 / x doesn't. Use a tighter tolerance.
- A curve that wavers all the way, such as (2 + sin(ln x)) / x, may converge at a loose tolerance. Use a
  tighter one.
- A pole that isn't at a limit or a break point may converge at a tolerance looser than 0.02. Give its
  place as a break point.

### The rest of a swinging tail can be wrong
- A bump or a jump is missed if it's beyond the last swing that was measured, or is faint and in the last
  3 periods. At a high frequency, that swing may be very near 0. Give its place as a break point.
- Swings are taken to fade to 0 even if they fade toward another height, as those of (1 + 1 / x) sin(x)
  do, or if they grow again later. Check that yours do fade to 0, and give a break point beyond any place
  where they grow.
- A part that doesn't swing is missed if it's too faint to show among the swings, though it may be so wide
  or slow that its area matters. Beside sin(x) / x at a tolerance of 1e-8, that's a height under about
  1e-12, and at looser tolerances it's up to 1e-10. Make that part a problem of its own, with no period.
- A period that's all but a whole multiple of 8/3 of the true one can give a wrong area at a loose
  tolerance. One that's 8 or 9 times too short can make level swings seem to fade, so that their error
  is large and not infinite. Give the true period.

### Some answers don't converge, or cost a lot
- If you get `:nothing_found`, take the area as 0 only if you know that the curve can be 0 over the whole
  range. Otherwise give a break point where its bulk is, bring the limits closer to it, or on an infinite
  range give its width as the scale. A tighter tolerance won't help. A larger budget may, if yours was
  under about 3,000 or you gave break points, since a tight budget makes the search uneven.
- Some areas that do exist are too steep, such as a tail of x^-1.04 or a singularity of x^-0.96. Change
  the variable. A curve that's over 1e50 scales wide may look too steep, and needs a larger scale. So may
  a formula that loses all its digits near an end, and it needs to be written another way.
- Rounding x costs a far peak a digit for each factor of 10 in its distance, so that 1e-3 is met up to
  about 1e11 widths from 0. Loosen the tolerance, or measure x from the peak.
- An infinite range is sampled very closely at each break point, because a peak there matters more than
  a singularity's last digits. So a singularity that's over 1e8 scales from 0 may not meet 1e-10. A scale
  of about its distance from 0 can get those digits back.
- A limit or a break point may be sampled if another is within 2,000 floats of it, since they're never
  merged. A singular limit at 0.1 + 0.2 with a break point at 0.3 gives `:not_finite`. Use the very same
  float for both.
- Floats have the same ends in any units. Below a width of about 1e-295 or above 1e295, the status may be
  `:limited_by_rounding` or `:nothing_found`, and a strong singularity, a slow tail or a far curve meets
  those ends sooner. Heights near 1e307 can overflow a sum, which gives `:not_finite`. Change your units.
- A tail that swings and fades slowly, such as sin(x) / x, won't converge until you give its period. A
  wrong period, or a part of the curve that doesn't swing, adds to the rest's error and may use up the
  budget. Correct the period, or make that part a problem of its own.
- Lopsided swings are fine up to their seventh harmonic, but the eighth and its multiples count as a part
  that doesn't swing. So give a sawtooth over x a loose tolerance. Jumps in the swings cost hundreds of
  evaluations each, and may need a larger budget.
- With a period, everything up to the outermost break point is measured, at about 20 evaluations a period
  or more. So is everything between a finite limit and 0, if the range crosses it. A search takes about
  17,000 evaluations for each tail, and covers only its first 24 periods. Give a budget to match, and a
  break point if the curve starts further out.
- More than about 1e9 periods from 0, rounding hides the fading for longer, and may outlast the budget.
  Beyond about 5e11 periods, or beyond 1e300, the status is `:limited_by_rounding`. Measure x from a
  nearer place.

## What's proved, and what's tested

In short, it's proved that an answer's pieces cover its range, and that it's marked converged only when
its error estimate meets its tolerance. It's only tested that the areas and the counts are right.

These are proved of any call of `integrate` that returns, for any problems, periods and scales:
- There's an answer in each problem's place. Its pieces run from that problem's lower limit to its
  upper one, and each starts exactly where the one before it ends.
- Its area and its error are the sums of its pieces'. It's marked converged only when both are
  finite, the error meets that problem's own tolerance, and it isn't 0 in every piece.
- Every such answer is marked converged, except that a doubtful one may be `:out_of_budget`.
- An answer that's 0 in every piece is `:nothing_found` or `:out_of_budget`, and no other is
  `:nothing_found`.

It's also proved that `integrate` doesn't refuse a batch whose limits and break points are infinite or
within 1e300 of 0, whose tolerances are finite and not negative, whose periods are more than 0, and
whose scales are finite and more than 0. It never returns answers for a batch with any other scale.

These steps of a swinging tail are each proved:
- The piece that runs to infinity starts out beyond every break point inside the range.
- Swings count as fading only if there are at least 64 strides, and the greatest height in the last 8
  is 0, or is lower than the greatest in an earlier 8. Finding those heights is only tested.
- When work on a problem ends after its first look, a rest whose swings don't count as fading has an
  infinite error. An answer with such a piece isn't marked converged.

Those proofs stop short in these ways:
- They don't say that an area is right, or that it's within its estimated error. And only exactly 0
  counts as 0, so it's only tested that a curve that was all but missed isn't marked converged.
- They say nothing of a call that panics or never ends, and they rely on the checks below.
- It's only tested that a piece's area, error and count come from its own curve, and that reversed
  limits change the area's sign.
- A swinging tail's steps aren't joined into one claim about `integrate`. It's only tested that a
  problem with a period goes through them, that its strides are cut from the piece that runs to
  infinity, and that the rest is estimated from those strides.
- They don't say that any problem converges, or, beyond the above, which other status it gets. Code
  that gave up on every problem would meet them, and only the tests would notice.
- For `integrate_in_parallel`, the first four rules are proved of each core's share. It's only tested
  that the shares make up the whole batch, and that it refuses the same batches as `integrate`.
- They're checked for the parameters and functions in proved.stet, demo/, bench/ and the programs in
  tests/. Those include floats, an index, records, and a function that may return anything or fail.

These are checked on every call, with a panic if one is ever false:
- No problem is still waiting when a batch ends. It's proved that every other one has its answer.
- Every piece of an answer has a width of more than 0, which with the first proof rules out overlap.
- No answer is charged more evaluations than its budget. It's proved that every answer passes this
  check against its own problem's budget, but not that the check never fails.

These are only tested:
- The count of evaluations is the number of points that the function was given, spare lanes aside.
- Statuses, counts, areas, errors and pieces are those of a plain run (tests/plain.stet), bit for
  bit, whatever else is in the batch.
- An answer that's 0 in every piece has been searched, and a doubtful one has had its closer look.
  Either is `:out_of_budget` exactly when the budget ended that work.
- `integrate_in_parallel` agrees with `integrate`, and both always end.
- The curve isn't sampled outside its range, or at a limit or a break point, unless two of those are
  within 2,000 floats of each other. No piece crosses a break point.
- The true area is within the error estimate, for 14 families of curves with known areas, with and
  without needless break points. So it is for singularities and bell curves in all sorts of places,
  and for those at a break point that's on or near a limit. Far bell curves and powers of x on long
  ranges are tried with absolute tolerances too.
- Products of Chebyshev polynomials get their areas, on ranges of any width that they're mapped to.
- A lone decay gets its area however faintly the samples first see it. test/fine_sweeps.sh tries
  200,000 rates and limits.
- Tails and poles that have no area don't converge, at tolerances up to 0.02 and in any units. Those as
  steep as x^-1.1 and x^-0.9 do, up to 1e50 scales wide.
- A peak at a break point on an infinite range, with a rough scale, gets its area up to 1e10 widths
  from 0. Further out it's right or isn't converged, up to 1e13 widths on a wider curve, or 1e22 alone.
  The test excuses one limit: with an absolute tolerance, a lone peak that has faded to a thousandth by
  the next float may be lost, if its answer is doubtful. A very long run also finds a far triangle's
  missed kink, which is among the limits above, and isn't excused.
- With an absolute tolerance, a lone bell, cusp or resonance is right or isn't converged, however far
  off it is, at widths from 1e-309 to 1e305.
- With a period, the true area is within the error estimate for frequencies from 1e-12 to 1e8, swings
  that fade as slowly as x^-0.01, far limits, wrong periods and parts that don't swing. Level swings
  get no estimate, with the right period or a wrong one. A long run of that test finds a rare
  exception, which is among the limits above.
- With a scale that's right to within a factor of 10, six curves get their areas at widths from 1e-295
  to 1e295. A scale that's a power of 2 does just what that change of units would, bit for bit, away
  from the ends of what floats can hold.
- A scale changes nothing between finite limits, and a scale of 1 changes nothing anywhere.
- The examples above print what they show, which test/readme.sh checks.

test/odd_problems.sh checks the answers, the counts and the sampled points on real vector
instructions, with and without AVX-512. Its 160,000 problems have break points, reversed and extreme
limits, right and wrong periods and scales, small budgets, faint noise and values that aren't finite.
test/known_sweeps.sh checks the areas of 20,000 waves, gamma curves and bells each, at both widths.

No test depends on the clock. On x86-64, test/sampling_loops.sh counts the instructions in the kernel's
sampling loop for 16 formulas, and fails if they grow by over 2% on average. The rest is timed by hand.

## Speed and memory

`stet build bench/main.stet -o tmp/bench && tmp/bench` times 10,000 problems at a relative tolerance
of 1e-10. These are nanoseconds for each evaluation, including the curve's own arithmetic, on a
2.7 GHz Xeon with AVX-512. Each is the best of five runs. With only AVX2, a batch takes 1.4 to 2.2
times as long.

| Curve | Evaluations a problem | Plain run | Batch | Four cores |
|-|-:|-:|-:|-:|
| smooth | 33 | 17.7 | 3.2 | 1.3 |
| narrow peak | 1065 | 12.4 | 1.4 | 0.5 |
| hidden jump | 1654 | 15.3 | 1.4 | 0.4 |
| Fermi-Dirac | 332 | 16.6 | 2.8 | 1.0 |
| gamma | 222 | 25.9 | 4.9 | 1.3 |
| wild wave, 50 problems | 99977 | 23.4 | 3.6 | 3.6 |

A batch of up to 256 problems stays on one core.

`stet build bench/sweeps/main.stet -o tmp/sweeps && tmp/sweeps one 50000 5` runs sweeps of 13
families of curves at five tolerances. That takes 4.4 s, or 1.3 s on four cores with `all` for `one`.

About two thirds of that time goes to sampling the curves, so the formula matters most:
- Arithmetic on the parameters alone is usually done once for many points, but a call such as
  `ln_gamma` is made for every point. Work out such a constant beforehand, and make it a parameter.
- A formula that chooses among several curves computes them all in every lane, so give each family a
  batch of its own.

Nearly all the memory is the answers, which take 56 bytes for each problem and 40 for each piece.
A swinging tail has 65 pieces or more. The Fourier sweep above takes about 16 microseconds and 130
pieces for each frequency.

## How it works

Each lane samples its own piece by Fejér's second rule, and halves the step between its points, from
16 steps to 32 and 64, keeping the old samples. After each halving, the pieces that aren't finished
are packed into full blocks with those of other problems. While a problem's errors add up to too
much, its worst pieces are split, and the halves go back on the shared queue. Near a limit, a break
point or infinity, the points are crowded to weaken any singularity. A finite range's first piece is
also probed at two points off that grid, or a Chebyshev polynomial could pass for one of low degree.

A tail that swings is cut into strides of 3/8 of a period, which are pieces like any others. Every 8
strides sample the same places in the swings, so their heights show even a slight fading. The running
area is averaged over 8 strides, six times over, to give the rest. What that average still drifts by,
times the distance from 0, gives its error.

The code is in engine/:
- batch.stet is the main loop, and queue.stet packs the lanes. soundness.stet says what every step of
  that loop keeps true, for the proofs.
- first_intervals.stet lays out the pieces that a problem starts with, and intervals.stet splits one.
- kernel.stet samples the curves at the points of rules.stet, and estimates their errors.
  steepness.stet finds the ends that are too steep.
- sheets.stet decides what to split for 16 problems at once, one in each lane. A problem that needs
  more than 63 pieces or a closer look, nears its budget or can't reach its tolerance moves to
  progress.stet, which makes the same decisions for one problem at a time.
- A problem with a swinging tail starts in progress.stet. tails.stet lays out its strides, swings.stet
  tells whether they fade, and rests.stet estimates the rest.
- pieces.stet says what an infinite or NaN error means, and turns the pieces into a status.

Each module's own tests are beside it. Those that act as a caller are in tests/, in a file for each
subject, and tests/helpers.stet has the checks that they share. To run everything, use
`stet prove --thorough` and then `stet test --thorough --scripts`. NOTES.md has the rules that must
always hold, and the finer ones that this page leaves out.
