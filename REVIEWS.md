# Reviews

## 2027-01-07, of 1db7130

Tried, through a built caller:
- About 40 families of curves with known areas, many at widths from 1e-40 to 1e40 with rough scales,
  periods, break points and reversed limits. Then fine sweeps of one width, limit or distance at a time.
- The same problems in different units, and README.md's distances of 400 and 100 widths.
- 60,000 problems with extreme limits, scales, periods and budgets, on one core and on all. None
  panicked, miscounted, passed its budget or was sampled out of bounds, and the cores agreed.
- Budgets up to 1e8 and up to a million break points, whose times grew in proportion, and several
  invalid problems in one parallel batch.

Unless it's said otherwise, the range is from 0 to infinity, the relative tolerance is 1e-10, and
nothing else is given. bell(x) is exp(-x^2 / 2), whose area over the whole line is 2.5066.

### Bugs

**1. A plain decay is marked converged with an area of all but 0, and an error of 0.**

| Input | Right area | What it did |
|-|-|-|
| exp(-3.167e7 x) | 3.1576e-8 | `:converged`, area 2e-323, error 0, 64 evaluations |
| x^3 / (exp(x / 3.302e-8) - 1) | 7.72e-30 | `:converged`, area 2e-323, error 0, 64 evaluations |
| exp(-x) from 0 to 1.597e7 | 1 | `:converged`, area 3.9e-317, error 0, 63 evaluations |

The problems on either side are right: rates of 3.16e7 and 3.17e7, widths of 3.29e-8 and 3.31e-8, and
limits of 1.59e7 and 1.6e7. So a sweep gets a few wrong answers among good ones, with no warning. Of
the rates from 1e4 to 1e9 in steps of 1e4, those from 3.165e7 to 3.168e7 are wrong. There are more such
bands, as at exp(-x / 1.17e-11), and at bell(x / 6.05e-7) over the whole line. The first row is the same
with an absolute tolerance, and is right with a scale. The last can't be helped by a scale.

The answer should be the area, or else a status other than `:converged`. The whole curve is lost, which
is what the search, the closer look and `:nothing_found` are there to catch, and still narrower curves
are found. README.md's warning about heights that are all below 1e-308 doesn't apply.

**2. With an exact scale, a far curve is found less reliably than it is in units of that scale.**

The ticket asks for "as reliably". Each of these is over the whole line with a scale of s, and is
right for s = 1 and s = 1e-9. README.md warns of a shorter reach only below a width of 1e-100.

| Input | Right area | What it did |
|-|-|-|
| exp(-abs(x / s - 4500)), s = 1e-30, absolute 1e-8 s, relative 1e-4 | 2e-30 | `:converged`, area 1.2e-48, error 1.6e-47 |
| bell(x / s - 217.5), s = 1e-20, budget 1,500 | 2.5066e-20 | `:nothing_found`, 1,103 evaluations |
| bell(x / s - 461), s = 1e-20 | 2.5066e-20 | `:nothing_found`, 1,068 evaluations |

The second is within the 400 widths that README.md promises for a budget of about 1,500, and is found
with 1,700. This bug is minor: with the default budget, no bell within 400 widths was missed.

### For the owner to decide

README.md names each of these gaps. All were tried, and each is `:converged` with a wrong area.

| Input | Right area | Area given |
|-|-|-|
| bell(x - 1e7), whole line, a break point at 1e7, relative 1e-6 | 2.5066 | 1.2533 |
| bell(x) + bell(x - 80), whole line | 5.0133 | 2.5066 |
| 1e-12 bell(x) + bell(x - 54), whole line, absolute 1e-8 alone | 2.5066 | 2.5e-12 |
| exp(-x) + 1e7 exp(-1e7 x) | 2 | 1 |
| x^-3 from 1 to 1e70, absolute 1e-8 alone | 0.5 | 1.1e-20 |
| A step from 0 to 1 at 0.0005, from 0 to 1 | 0.9995 | 1 |
| 1 / sqrt(x) from 1e-10 to 1, relative 1e-6 | 1.99998 | 1.99999996 |
| x^-0.4412 ln(x) from 0 to 1, relative 1e-6 | -3.202486 | -3.202530, off by 28 times its error |
| (1 + 1 / x) sin(x), period 2 pi, relative 1e-6 | none | 2.5708 |
| sin(x) / x + bell(x - 1000), period 2 pi | 4.0774 | 1.5708 |
| sin(x) / x + 1e-13 exp(-x / 1e13), period 2 pi, relative 1e-8 | 2.5708 | 1.5708 |

The first matters most. Its caller gave both the right scale and the right break point, as README.md
advises for a far curve, and a spectral line can be 1e7 widths from 0. At a relative tolerance of
1e-3, nearly every such bell from about 2e6 to 1e10 widths out is converged with half its area or less.
