# Notes

## Open questions about the spec
- Should a break point that's too far out for floats stop a problem from converging? A lone peak there
  doesn't converge. But over 1e13 widths from 0, a peak beside another curve may show in no sample, and
  its break point then looks like one that wasn't needed. Those converge today, so I let both converge.
- Which matters more at a far break point, a narrow peak or a singularity's last digits? I took it to be
  the peak. The points that find one are so close that rounding x limits an inverse square root there:
  over 1e8 scales from 0, it may not meet 1e-10, as it could before. A scale of about its distance
  from 0 gets the digits back.

## Rules that must always hold
1. My problem's pieces cover its range, with no gap and no overlap.
2. My problem never takes more evaluations than its budget, even for a search or a closer look, and
   the count that I'm given is true.
3. My problem gets the same status, answer and count as in a plain run, whatever else is in the batch.
   A plain run is the same method on one problem and one point at a time, with no blocks and no queue.
4. My problem is marked converged only when its pieces' errors add up to no more than its own
   tolerance, and never when the area is infinite or NaN, or every piece of my range came back as 0.
5. My function isn't called outside my range, at infinity, or at a limit or a break point, where it
   may be singular. The one exception is for two of those that are within 2,000 floats of each
   other, which leave no room to stay clear of both.
6. My answer is never marked converged because my budget stopped the search or the closer look.
7. With a period, the rest of my tail is estimated only from swings that were measured beyond all my
   break points and seen to fade. Without that, my answer is never marked converged. Rules 1 to 6 hold
   with a period too, and the rest counts as one of my pieces.
8. With a scale that's about right, I get my curve's area, whatever my units. A curve that's under
   about 1e-295 wide, or over 1e295, needn't converge. Rules 1 to 7 hold with any valid scale, however
   far off it is.
9. A scale of 1 is the same as none, and between two finite limits a scale changes nothing.
10. A product of Chebyshev polynomials, a lone decay, or a peak whose place and width I gave is never
    marked converged with its area lost or made up, as far as floats can show it. They can't if its
    heights are all below 1e-308, or in the case of the first open question. A width counts only on an
    infinite range, by rule 9.
11. An area that doesn't exist isn't marked converged, within the limit that README.md gives.

## Other rules that a user would notice
- No piece crosses a break point, and repeating one changes nothing. One that's on or beyond a limit
  cuts nothing, but the range is sampled more closely near that limit.
- Break points and limits aren't merged, even if they're a few floats apart. So with a singular limit
  at 0.1 + 0.2 and a break point at 0.3, the limit is sampled, and the status is `:not_finite`.
- With reversed limits, the pieces still run from low to high, and their areas are negated.
- Equal limits give a converged area of 0, with no pieces and no evaluations.
- A first look costs up to 17 evaluations for each first piece. A finite range starts as one piece
  if no break points are given, even outside it, and otherwise each stretch starts as two. An infinite
  range is also cut at 0. If the budget can't pay for that, nothing is evaluated, the status is
  `:out_of_budget`, the area is NaN and the error is infinite. A tail's swings are measured after it.
- A stretch that's over 1,024 times as wide as the next one starts as more pieces: about one more for
  each further factor of 16. So does one that's as close to a break point outside the range, and one
  in an infinite range that runs from near 0 to beyond 2,048 times the scale.
- On an infinite range, a stretch that's over about 4,000 scales wide starts with a few more pieces
  beside each break point, and so may a tail. A break point that's over 1e18 scales from 0 gets none.
- A range that's too wide for its width to be a float is treated as infinite, except that its period
  and its scale change nothing.
- A problem that runs out of budget may leave up to 33 evaluations unused, too few for a split.
- If every sample is 0, the range is searched with about 1,000 evaluations. With more than four first
  pieces, it's about 270 for each. If that ends with an area and an error of 0 in every piece, the
  status is `:nothing_found`, whatever the tolerance. Pieces whose areas merely cancel don't get it.
- An answer is doubtful if it meets only its absolute tolerance, and its error is more than a tenth of
  its pieces' areas, added up without their signs. It gets a closer look: work goes on where the error
  is, until it's no longer doubtful. If that turns up a larger curve, the problem carries on as usual.
- The closer look also ends where its errors are down to rounding. Or it ends once it has taken 2,000
  evaluations, and no piece has over a quarter of the error. An answer that then meets its tolerance is
  converged. The 2,000 are for the whole problem, and only work on a doubtful answer counts toward them.
- If floats leave no room to split a piece, while the error is over both the relative tolerance and a
  tenth of the unsigned areas, that piece's error becomes infinite. The status is
  `:limited_by_rounding`.
- If the budget ends the search or the closer look before it's done, the status is `:out_of_budget`,
  even though the estimate meets the tolerance. A budget that only makes the first look coarser
  changes no status.
- A search is done once it has made 32 pieces, or 8 times its first pieces if that's more, or floats
  leave no room. A tight budget spends those splits unevenly, and the status is still `:nothing_found`.
- Areas below 1e-308 that cancel with an error of 0 are searched too. They aren't 0 in every piece, so
  they're converged even if the budget ends that search.
- A value that isn't finite ends only its own problem, even at a single point, as with 1 / x at 0.
  A break point there steps around it.
- A piece that's too steep toward its end has an infinite error, and is split before any other. If it
  can't be, work stops at once, so the area of such an answer is only rough.
- A piece whose error overflows has an error of NaN, and the status is `:not_finite`.
- A piece that's split gives half of its count of evaluations to each half, so the pieces' counts add
  up to the problem's.
- Problems are evaluated in no particular order, and the block function is never called for an empty
  batch.

### With a period
- Swings are counted from beyond the outermost break point, the finite limit or 0, whichever is
  furthest out. A break point at infinity doesn't count.
- A tail is measured in strides of 3/8 of a period, at 17 evaluations each before any is split. Its rest
  isn't estimated from fewer than 64 of them, which is 24 periods, even if they're all 0.
- Swings are seen to fade when their heights fall all through the later half of the strides, and at
  least the last 64, by more than the sampling could explain. Swings that have fallen to 0 have faded.
- Until then, the rest has an area of 0 and an infinite error, and all the work goes into more strides.
  So it does while a part of the curve that doesn't swing is seen to fade more slowly than x^-1.06.
- Swings can't be measured beyond 1e300, or more than about 5e11 periods from 0. If that leaves a rest
  with no estimate, work stops at once, and the status is `:limited_by_rounding` with an infinite error.
  That's its status even if the curve also gave a value that isn't finite, as `sin` does beyond 9e15.
- A search counts each tail's first 64 strides among the first pieces. It goes no further out.
- A period that's 0, negative or NaN is refused as `:bad_period`, even between finite limits. Minus
  infinity is negative.

### With a scale
- A scale only says where to sample. Limits, break points, the period, an absolute tolerance and the
  whole answer stay in the caller's units.
- A scale below 1e-300 or above 1e300 is used as if it were that bound, since the first points would
  otherwise fall on a limit or at infinity.
- A scale that's 0, negative, infinite or NaN is refused as `:bad_scale`, even between finite or equal
  limits. A problem that has another flaw too is refused for that one.
