# Notes

## Open questions about the spec
- Should a far kink that isn't a break point always be found? Today a triangle that's 1e9 widths from 0
  can be converged with 3e-5 of its area lost, which may be several times its tolerance, as a test in
  tests/peaks.tests shows. Mending that would change some answers, so README.md gives it as a limit.
  The drawn test of far peaks doesn't excuse it, and fails on about one seed in 200,000.
- Should level swings have an infinite error with any wrong period? With one that's 8 or 9 times too
  short, sin(x) can end `:out_of_budget` with an error of 500 or more instead. README.md gives that as
  a limit too. The drawn test in tests/swinging_accuracy.tests fails on about one seed in 1,500.

## Rules that must always hold
They hold with any period, and with any valid scale, however far off it is. The rest of a swinging
tail counts as one of my pieces.

1. My problem's pieces cover its range, with no gap and no overlap.
2. My problem never takes more evaluations than its budget, even for a search or a closer look, and
   the count that I'm given is true.
3. My problem gets the same status, answer and count as in a plain run, whatever else is in the batch.
   A plain run is the same method on one problem and one point at a time, with no blocks and no queue.
4. My problem is marked converged only when its pieces' errors add up to no more than its own
   tolerance. It never is when the area is infinite or NaN, when every piece came back as 0, or because
   my budget stopped the search or the closer look.
5. My function isn't called outside my range, at infinity, or at a limit or a break point, where it
   may be singular. The one exception is for two of those that are within 2,000 floats of each
   other, which leave no room to stay clear of both.
6. With a period, the rest of my tail is estimated only from swings that were measured beyond all my
   break points and seen to fade. Without that, my answer is never marked converged.
7. With a scale that's about right, I get my curve's area, whatever my units. A curve that's under
   about 1e-295 wide, or over 1e295, needn't converge. Between two finite limits, a scale changes nothing.
8. Within the limits that README.md gives, an area is never marked converged when it was lost or made
   up, if it's one of these: an area that doesn't exist, a product of Chebyshev polynomials, a lone
   decay, or a peak on an infinite range whose place and width I gave.

## Other rules that a user would notice
These are the ones that neither SPEC.md nor README.md gives.

### Limits and break points
- With reversed limits, the pieces still run from low to high, and their areas are negated.
- Equal limits give a converged area of 0, with no pieces and no evaluations.
- Repeating a break point changes nothing. One that's on or beyond a limit cuts nothing, but the range
  is sampled more closely near that limit.
- A range that's too wide for its width to be a float is treated as infinite, except that its period
  and its scale change nothing.
- A scale below 1e-300 or above 1e300 is used as if it were that bound, since the first points would
  otherwise fall on a limit or at infinity.

### The first look
- It costs up to 17 evaluations for each first piece. If the budget can't pay for that, nothing is
  evaluated, the status is `:out_of_budget`, the area is NaN and the error is infinite. A tail's swings
  are measured after it.
- A finite range starts as one piece if no break points are given, even outside it, and otherwise each
  stretch starts as two. An infinite range is also cut at 0.
- A stretch that's over 1,024 times as wide as the next one starts as more pieces: about one more for
  each further factor of 16. So does one that's as close to a break point outside the range, and one
  in an infinite range that runs from near 0 to beyond 2,048 times the scale.
- On an infinite range, a stretch that's over about 4,000 scales wide starts with a few more pieces
  beside each break point, and so may a tail. A break point that's over 1e18 scales from 0 gets none.

### Searches and closer looks
- If every sample is 0, the range is searched until there are 32 pieces, or 8 times the first pieces if
  that's more, or floats leave no room. That takes about 1,000 evaluations, or about 270 for each first
  piece. If the area and the error are still 0 in every piece, the status is `:nothing_found`, whatever
  the tolerance, and however unevenly a tight budget spent those splits.
- Areas below 1e-308 that cancel with an error of 0 are searched too. They aren't 0 in every piece, so
  they're converged, even if the budget ends that search.
- A closer look works where the error is, and ends when the answer is no longer doubtful, or its errors
  are down to rounding. An answer that then meets its tolerance is converged, even if it's still
  doubtful. If the look turns up a larger curve, the problem carries on as usual. Its 2,000 evaluations
  are for the whole problem, and only work on a doubtful answer counts toward them.

### When work stops
- A problem that runs out of budget may leave up to 33 evaluations unused, too few for a split.
- If floats leave no room to split a piece, while the error is over both the relative tolerance and a
  tenth of the unsigned areas, that piece's error becomes infinite.
- A piece with an infinite error is split before any other. If it can't be, work stops at once as
  `:limited_by_rounding`, so the area of such an answer is only rough.
- A value that isn't finite ends only its own problem, even at a single point, as with 1 / x at 0.
  A break point there steps around it. A piece whose error overflows ends it too, with an error of NaN.

### With a period
- Swings are counted from beyond the outermost break point, the finite limit or 0, whichever is
  furthest out. A break point at infinity doesn't count.
- A stride takes 17 evaluations before it's split. The rest isn't estimated from fewer than 64 strides,
  even if they're all 0, and a search counts those 64 among the first pieces.
- Swings are seen to fade when their heights fall all through the later half of the strides, and at
  least the last 64, by more than the sampling could explain. Swings that have fallen to 0 have faded.
- Until then, all the work goes into more strides. It also does, and the rest has no estimate, while a
  part of the curve that doesn't swing is seen to fade more slowly than x^-1.06.
- If a rest has no estimate, and its swings are too far out to measure, work stops at once with an
  infinite error. The status is `:limited_by_rounding` even if the curve also gave a value that isn't
  finite, as `sin` does beyond 9e15.

### The batch
- A bad period (`:bad_period`) or a bad scale (`:bad_scale`) is refused even between finite or equal
  limits. A period of minus infinity is negative. A problem with several flaws is refused for the first
  of these: a NaN limit, a NaN break point, its tolerance, a start beyond 1e300, its period, its scale.
- Problems are evaluated in no particular order, and the block function is never called for an empty
  batch.
- A piece that's split gives half of its count of evaluations to each half, so the pieces' counts add
  up to the problem's.
