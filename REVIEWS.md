# Reviews

## 2027-01-07, of 1db7130

Tried, through a built caller:
- About 40 families of curves with known areas, many at widths from 1e-40 to 1e40 with rough scales,
  periods, break points and reversed limits. Then fine sweeps of one width, limit or distance at a time.
- The same problems in different units, and README.md's distances of 400 and 100 widths.
- 60,000 problems with extreme limits, scales, periods and budgets, on one core and on all. None
  panicked, miscounted, passed its budget or was sampled out of bounds, and the cores agreed.
- Budgets up to 1e8 and up to a million break points, whose times grew in proportion, and several
  invalid problems in one parallel batch.

Unless it's said otherwise, the range is from 0 to infinity, the relative tolerance is 1e-10, and
nothing else is given. bell(x) is exp(-x^2 / 2), whose area over the whole line is 2.5066.

### Bugs

**1. A plain decay is marked converged with an area of all but 0, and an error of 0.**

| Input | Right area | What it did |
|-|-|-|
| exp(-3.167e7 x) | 3.1576e-8 | `:converged`, area 2e-323, error 0, 64 evaluations |
| x^3 / (exp(x / 3.302e-8) - 1) | 7.72e-30 | `:converged`, area 2e-323, error 0, 64 evaluations |
| exp(-x) from 0 to 1.597e7 | 1 | `:converged`, area 3.9e-317, error 0, 63 evaluations |

The problems on either side are right: rates of 3.16e7 and 3.17e7, widths of 3.29e-8 and 3.31e-8, and
limits of 1.59e7 and 1.6e7. So a sweep gets a few wrong answers among good ones, with no warning. Of
the rates from 1e4 to 1e9 in steps of 1e4, those from 3.165e7 to 3.168e7 are wrong. There are more such
bands, as at exp(-x / 1.17e-11), and at bell(x / 6.05e-7) over the whole line. The first row is the same
with an absolute tolerance, and is right with a scale. The last can't be helped by a scale.

The answer should be the area, or else a status other than `:converged`. The whole curve is lost, which
is what the search, the closer look and `:nothing_found` are there to catch, and still narrower curves
are found. README.md's warning about heights that are all below 1e-308 doesn't apply.

**2. With an exact scale, a far curve is found less reliably than it is in units of that scale.**

The ticket asks for "as reliably". Each of these is over the whole line with a scale of s, and is
right for s = 1 and s = 1e-9. README.md warns of a shorter reach only below a width of 1e-100.

| Input | Right area | What it did |
|-|-|-|
| exp(-abs(x / s - 4500)), s = 1e-30, absolute 1e-8 s, relative 1e-4 | 2e-30 | `:converged`, area 1.2e-48, error 1.6e-47 |
| bell(x / s - 217.5), s = 1e-20, budget 1,500 | 2.5066e-20 | `:nothing_found`, 1,103 evaluations |
| bell(x / s - 461), s = 1e-20 | 2.5066e-20 | `:nothing_found`, 1,068 evaluations |

The second is within the 400 widths that README.md promises for a budget of about 1,500, and is found
with 1,700. This bug is minor: with the default budget, no bell within 400 widths was missed.

### For the owner to decide

README.md names each of these gaps. All were tried, and each is `:converged` with a wrong area.

| Input | Right area | Area given |
|-|-|-|
| bell(x - 1e7), whole line, a break point at 1e7, relative 1e-6 | 2.5066 | 1.2533 |
| bell(x) + bell(x - 80), whole line | 5.0133 | 2.5066 |
| 1e-12 bell(x) + bell(x - 54), whole line, absolute 1e-8 alone | 2.5066 | 2.5e-12 |
| exp(-x) + 1e7 exp(-1e7 x) | 2 | 1 |
| x^-3 from 1 to 1e70, absolute 1e-8 alone | 0.5 | 1.1e-20 |
| A step from 0 to 1 at 0.0005, from 0 to 1 | 0.9995 | 1 |
| 1 / sqrt(x) from 1e-10 to 1, relative 1e-6 | 1.99998 | 1.99999996 |
| x^-0.4412 ln(x) from 0 to 1, relative 1e-6 | -3.202486 | -3.202530, off by 28 times its error |
| (1 + 1 / x) sin(x), period 2 pi, relative 1e-6 | none | 2.5708 |
| sin(x) / x + bell(x - 1000), period 2 pi | 4.0774 | 1.5708 |
| sin(x) / x + 1e-13 exp(-x / 1e13), period 2 pi, relative 1e-8 | 2.5708 | 1.5708 |

The first matters most. Its caller gave both the right scale and the right break point, as README.md
advises for a far curve, and a spectral line can be 1e7 widths from 0. At a relative tolerance of
1e-3, nearly every such bell from about 2e6 to 1e10 widths out is converged with half its area or less.

## 2027-01-07, second review, of 9d98311

The code is the same as above, so those bugs stand. Tried, through callers that `stet add` the package:
- Chebyshev and Legendre polynomials by degree, and 16 curves that have no area.
- About 55 families with known areas, at 1,500 to 3,000 random parameters each: densities, cusps,
  staircases, cut-off tails, elliptic and Bessel integrals, beats, chirps and square waves. Apart from
  what's below, none was converged and off by more than 1.5 times its tolerance.
- README.md's figures for a peak at a break point, and for a jump near a limit, which held for jumps.
- An integral inside a block function, a function that fails on all cores, a parameter of 2.4 KB,
  `busiest` on pieces that were never measured, README.md's three examples and the demo. All worked.
- Mixed batches of up to 1.6 million problems, and 13 hard curves with budgets of up to 4e7, of which
  7 used it all. Times grew in proportion.

The defaults are those of the first review. Every answer in these tables is `:converged`.

### Bugs

**1. A Chebyshev polynomial, or a product with one, gets a wrong area with an error of about 1e-13.**

T_n(x) is cos(n acos(x)), and its recurrence gives the same wrong areas. The range is from -1 to 1.

| Input | Right area | What it did, in 31 evaluations |
|-|-|-|
| T_32(x)^2 | 0.999756 | area 2, error 2e-14 |
| T_31(x)^2 | 0.999740 | area 0.666667, error 6e-14 |
| T_19(x)^2 | 0.999307 | area 0.998519, error 6e-14 |
| T_64(x) | -0.000488 | area 2, error 2e-14 |
| exp(x) T_60(x) | -0.000858 | area -0.261692, error 2e-13 |

The area of T_n is 2 / (1 - n^2) for an even n, and that of T_n^2 is 1 - 1 / (4 n^2 - 1). The last
row's is from mpmath. A sweep of T_n^2 for n from 1 to 100 has 72 wrong answers, from n = 19 on, and
all 100 are converged. Of the 441 products T_m T_n with m <= n <= 40 and m + n even, 221 are wrong.
Those are a spectral method's mass matrix, which is the kind of batch that SPEC.md describes. The
polynomials of the second kind fail too, from U_36 on, and so does T_32(2 x - 1)^2 from 0 to 1.

These curves are smooth and bounded, with no narrow peak, jump or singularity, so none of README.md's
warnings applies. A tolerance of 1e-13 and a budget of 1e7 don't help T_32^2. With a break point at 0,
T_n^2 is right for every n up to 1,000.

**2. An area that's infinite is marked converged, even at a tight tolerance.**

| Input | What it did |
|-|-|
| x / (1 + x * x), a half-Cauchy's mean | area 354.891, error 3e-8 |
| 1 / sqrt(1 + x * x) | area 355.585, error 3e-8 |
| x * (0.9 / x^1.9) from 1 to infinity, a Pareto's mean | area 1.5e17, error 7e6 |
| x / (pi (1 + (x - 3)^2)), whole line, relative 1e-8, a Cauchy's mean | area 3, error 2e-8 |
| 1 / x from 1 to infinity, relative 0.02 | area 400.57, error 8 |

None of these has an area, so the status should be another, such as `:limited_by_rounding`, which
README.md gives for "the area may not exist". The first is converged at 1e-2, 1e-6, 1e-10 and 1e-12,
always as 354.891, so tightening the tolerance only confirms it. All of 500 Pareto means with shapes
from 0.1 to 1 were converged. A sweep over a tail's power gets no sign of where the mean stops existing.

In the first four, the formula overflows to a height of 0 beyond about 1e154, but that's how a caller
would write it. Written as 1 / (x + 1 / x), the first is `:limited_by_rounding`. README.md warns that a
slow tail's estimate may be off, but not that an area may be made up. The project's own test, "an
area that doesn't exist never converges", has the first curve only over the whole line, where it
cancels. With an absolute tolerance of 1e-8, that's converged too.

**3. A break point doesn't find a peak that's a millionth as wide as the stretch beside it.**

README.md says that it does. Each peak is at 0, on a level curve of height 1 from -1 to 1, with a break
point at 0. The whole peak is lost, in 128 evaluations.

| Peak | Right area | What it did |
|-|-|-|
| A box of area 1, whose whole width is 1e-6, 2e-6, 3e-6 or 5e-6 | 3 | area 2, error 1e-14 |
| A triangle of area 1, with any of those as its base | 3 | area 2, error 1e-14 |
| bell(x / s) / s, s = 4.2e-7, which is 1e-6 wide at half height, relative 1e-3 | 4.5066 | area 2, error 1e-8 |

This bug is minor, since the figure is off by less than a factor of 10. It held for bells whose
standard deviation is a millionth or more, and the boxes are found if there's no level curve under them.

### For the owner to decide

A power's tail that's cut off far out is taken to go on forever. README.md says that an infinite range
is sampled most closely near 0, and warns of a jump in "the outer 0.3% of a range". It doesn't say where
that is in an infinite range, or that a smooth cutoff can be missed.

| Input | Right area | What it did |
|-|-|-|
| x^-1.5 from 1 to infinity, but 0 beyond 1e6 | 1.998 | area 2, error 2e-11 |
| x^-1.5 exp(-x / 1e12) from 1 to infinity, relative 1e-8 | 1.9999965 | area 1.99999999, error 1e-8 |
| x^-1.5 exp(-0.001 (x - 3000)^2 / (1.8e7 x)), an inverse Gaussian, relative 1e-8 | 79.266546 | area 79.266572, error 6e-7 |

The second is right with a break point at 1e12.
