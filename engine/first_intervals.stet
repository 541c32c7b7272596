// Lays out the intervals that a problem starts with, in two steps.
//
// First the range is cut at its break points, and each stretch gets the few intervals that it
// needs. Then any interval that's too wide to be trusted near an open end is narrowed.

import ./intervals { Interval, farthest_tail, has_room_for_stride, intervals_cover, smallest_gap }
import ./problems { Problem }
import ./rules { Shape }
import ./swings { stride_for }

// The facts about a whole problem that the layout of each stretch depends on.
data Setting {
  has_breaks: Bool,
  is_endless: Bool,
  period: F64,

  // About how wide the curve is.
  unit: F64,

  // How far it is from each limit to the nearest break point outside the range.
  margin_below: F64,
  margin_above: F64,

  // Whether an endless range has a limit so near a break point that a peak there could reach it.
  has_break_at_limit: Bool,
}

// A peak at a break point may matter this many units from it.
const peak_reach = 1024.0

inline fn Setting.of<P: Plain>(problem: Problem<P>) -> Setting {
  (low, high, unit) = (problem.low(), problem.high(), problem.unit())
  var margin_below = F64.infinity(), margin_above = F64.infinity()
  for x in problem.breaks {
    if x < low {
      margin_below = min(margin_below, low - x)
    } else if x > high {
      margin_above = min(margin_above, x - high)
    }
  }

  is_endless = problem.is_endless()
  has_break_at_limit = is_endless and problem.breaks.any(x => {
    min((x - problem.from).abs(), (x - problem.to).abs()) <= peak_reach * unit
  })

  Setting {
    has_breaks: not problem.breaks.is_empty(),
    is_endless,
    period: problem.period,
    unit,
    margin_below,
    margin_above,
    has_break_at_limit,
  }
}

// Replaces `intervals` with those that cover the range at the start, from low to high.
internal fn lay_out<P: Plain>(problem: Problem<P>, edit intervals: List<Interval>) {
  claim problem.has_nan() or intervals_cover(intervals, problem.low(), problem.high())

  // The first and last intervals, where any swings are measured, lie beyond every break point.
  claim problem.breaks.any(x => x.is_nan()) or every x in problem.breaks {
    if problem.low() < x < problem.high() { is_inland(intervals, x) }
  }

  setting = Setting.of(problem)
  is_in_order = every i in 1..problem.breaks.size { problem.breaks[i - 1] < problem.breaks[i] }
  if is_in_order {
    cut_at(problem, problem.breaks, setting, edit intervals)
  } else {
    cut_at(problem, problem.breaks.sorted_by(x => x), setting, edit intervals)
  }

  narrow_edges(edit intervals, setting)
}

inline fn cut_at<P: Plain>(
  problem: Problem<P>,
  breaks: [F64],
  setting: Setting,
  edit intervals: List<Interval>,
) {
  claim problem.has_nan() or intervals_cover(intervals, problem.low(), problem.high())
  claim if is_ascending(breaks) {
    every x in breaks {
      if problem.low() < x < problem.high() { is_inland(intervals, x) }
    }
  }

  intervals.clear()
  var from = problem.low()
  for done, x in breaks {
    invariant if is_ascending(breaks) and problem.low() < problem.high() {
      (intervals.size == 0 or intervals[0].to <= from)
        and (intervals.size == 0) == (from == problem.low())
        and problem.low() <= from < problem.high()
        and (intervals.size == 0 or (done > 0 and from <= breaks[done - 1]))
        and every cut in breaks[..done] {
          if problem.low() < cut < problem.high() {
            intervals.size > 0 and intervals[0].to <= cut <= from
          }
        }
    }

    invariant problem.has_nan()
      or (from <= problem.high() and intervals_cover(intervals, problem.low(), from))

    if from < x < problem.high() {
      add_stretch(edit intervals, from, x, setting)
      from = x
    }
  }

  if from < problem.high() { add_stretch(edit intervals, from, problem.high(), setting) }
}

spec fn is_ascending(xs: [F64]) -> Bool {
  every i in 1..xs.size { xs[i - 1] <= xs[i] }
}

// Adds the intervals that cover the stretch between two neighboring limits or break points.
inline fn add_stretch(edit intervals: List<Interval>, from: F64, to: F64, setting: Setting) {
  claim extends(old intervals, intervals, from, to)
  claim adds_within(old intervals, intervals, from, to)

  if not setting.is_endless and not setting.has_breaks {
    intervals.push(Interval { from, to, shape: :whole })
  } else if setting.is_endless and from < -smallest_gap and to > smallest_gap {
    // A curve on an endless range usually has its bulk near 0. An end that is all but 0 will do.
    add_edges(edit intervals, from, 0.0, setting)
    add_edges(edit intervals, 0.0, to, setting)
  } else {
    add_edges(edit intervals, from, to, setting)
  }
}

// Crowds the points toward each finite end, since a narrow peak there could otherwise fall between
// the end and the nearest point. An infinite range has to stay on one side of 0, or nearly.
fn add_edges(edit intervals: List<Interval>, from: F64, to: F64, setting: Setting) {
  claim extends(old intervals, intervals, from, to)
  claim adds_within(old intervals, intervals, from, to)

  Setting { period, unit, .. } = setting
  whole = Interval { from, to, shape: :whole }
  if period.is_finite() and not to.is_finite() {
    intervals.append(swinging_end(from, stride_for(period), unit))
  } else if period.is_finite() and not from.is_finite() {
    intervals.append(mirrored(swinging_end(-to, stride_for(period), unit)))
  } else if not to.is_finite() {
    cut = tail_start(from, unit)
    intervals.push(Interval { from, to: cut, shape: :edge })
    intervals.push(Interval { from: cut, to, shape: :tail })
  } else if not from.is_finite() {
    cut = -tail_start(-to, unit)
    intervals.push(Interval { from, to: cut, shape: :tail, is_flipped: true })
    intervals.push(Interval { from: cut, to, shape: :edge, is_flipped: true })
  } else if whole.halves() is some((low, high)) {
    intervals.push(low)
    intervals.push(high)
  } else {
    intervals.push(whole)
  }
}

// The edge before a tail is this many units wide, which suits a standardized variable.
const edge_units = 4.0

// Far from 0, that edge needs more room.
fn tail_start(end: F64, unit: F64) -> F64 { end + (edge_units * unit + end / 16.0) }

// An edge's nearest point is 3.6e-7 of its width from its open end, and has to be two epsilons of x
// from it. So it has room if it's 1.2e-9 times as wide as it's far from 0. This rounds that up.
const least_edge_share = 2e-9

// The intervals from `from` to infinity, for a curve that swings. The last is its rest, and the
// others lead up to its first stride. They start narrow, or a long stride could hide a curve.
fn swinging_end(from: F64, stride: F64, unit: F64) -> List<Interval> {
  claim result.size > 0 and intervals_cover(result, from, F64.infinity())
  claim from <= result[result.size - 1].from

  var intervals = List<Interval>(), reached = from
  if has_room_for_stride(from, stride) {
    var width = max(min(edge_units * unit, stride), least_edge_share * from)
    reached = from + width
    intervals.push(Interval { from, to: reached, shape: :edge })
    while width < stride and reached <= farthest_tail {
      width *= 4.0
      intervals.push(Interval { from: reached, to: from + width, shape: :inner })
      reached = from + width
    }
  }

  intervals.push(Interval { from: reached, to: F64.infinity(), shape: :tail })
  intervals
}

// The same intervals on the other side of 0, from low to high.
fn mirrored(intervals: [Interval]) -> List<Interval> {
  intervals.reversed().map(each => Interval {
    from: -each.to,
    to: -each.from,
    shape: each.shape,
    is_flipped: each.shape is not :inner,
  })
}

// The two reasons to narrow an interval. Either number is infinite if its reason doesn't apply.
data Demands {
  // How wide it may be, if it's an edge.
  widest: F64,

  // How wide a peak it has to be able to see at an open end.
  peak: F64,
}

inline fn Setting.demands_on(self, intervals: [Interval], at: Size) -> Demands {
  Demands { widest: @widest_edge(intervals, at), peak: @peak_beside(intervals, at) }
}

// Narrows each interval that needs it. Most problems have none, and then nothing is copied.
inline fn narrow_edges(edit intervals: List<Interval>, setting: Setting) {
  claim every low: F64, high: F64 {
    if intervals_cover(old intervals, low, high) { intervals_cover(intervals, low, high) }
  }

  claim every x: F64 {
    if is_inland(old intervals, x) { is_inland(intervals, x) }
  }

  first = first_too_wide(intervals, setting) else return
  wide = intervals.take()
  intervals.extend(wide[..first])
  for at in first..wide.size {
    invariant (intervals.size == 0) == (at == 0)
    invariant at == 0
      or (intervals[0].to <= wide[0].to and wide[at - 1].from <= intervals[intervals.size - 1].from)

    add_narrowed(edit intervals, wide[at], setting.demands_on(wide, at))
  }
}

inline fn first_too_wide(intervals: [Interval], setting: Setting) -> Size? {
  claim if result is some(at) { at < intervals.size }

  for at, interval in intervals {
    Demands { widest, peak } = setting.demands_on(intervals, at)
    if is_edge_over(interval, widest) or could_miss(interval, peak) { return at }
  }

  none
}

// An edge can't see what's very near its open end. So it would take a singularity just beyond that
// end for one that's on it, and count the area between them, which isn't its own. It does see one
// that's no nearer than its own width divided by this.
const most_mismatch = 1024.0

// On an endless range, an edge that starts near 0 is at most this many units wide, however far off
// the next cut is. One that starts at a far limit may be as wide as its distance from 0.
const widest_near_zero = 1024.0

inline fn Setting.widest_edge(self, intervals: [Interval], at: Size) -> F64 {
  edge = intervals[at]
  (next, margin) = if edge.is_flipped { (at + 1, @margin_above) } else { (at - 1, @margin_below) }
  clearance = if intervals.get(next) is some(beyond) { beyond.to - beyond.from } else { margin }
  widest = most_mismatch * clearance
  if @is_endless {
    min(widest, max(widest_near_zero * @unit, edge.origin().abs()))
  } else {
    widest
  }
}

// Only an endless range says how wide its peaks are. Even there, an edge at a limit with no break
// point is left wide, which gets a singularity there more digits.
inline fn Setting.peak_beside(self, intervals: [Interval], at: Size) -> F64 {
  if not @is_endless { return F64.infinity() }
  is_at_limit = at == if intervals[at].is_flipped { intervals.size - 1 } else { 0 }
  is_bare = is_at_limit and intervals[at].shape is not :whole and not @has_break_at_limit
  if is_bare { F64.infinity() } else { @unit }
}

inline fn is_edge_over(interval: Interval, width: F64) -> Bool {
  interval.shape is :edge | :steep_edge and interval.to - interval.from > width
}

// No float is near enough to show a peak that's more than this many of its widths from 0.
const farthest_peak = 1e18

// An interval is cut down only if it's this many times too wide. Then one that's open at both ends
// has room for a sliver at each, and for a middle that's no narrower than they are.
const least_excess = 3.0

// Whether a peak that's this wide could hide between an open end and the nearest point.
inline fn could_miss(interval: Interval, peak: F64) -> Bool {
  peak < F64.infinity()
    and interval.shape is :whole | :edge | :steep_edge
    and interval.magnitude() <= farthest_peak * peak
    and interval.to - interval.from > least_excess * width_to_see(interval, peak)
}

// The finest points should come within this share of a peak's width. An edge's coarsest are 256
// times as far off, which is a sixteenth of it, and still inside a peak that's a tenth as wide.
const peak_gap_share = 1.0 / 4096.0

// But they can't come nearer than the two epsilons of x that an interval needs to have room. The
// extra half keeps that room when the cut is rounded.
const least_gap_share = 2.5 * F64.epsilon()

// A width at which its points come well within such a peak, or as near its end as floats allow.
inline fn width_to_see(interval: Interval, peak: F64) -> F64 {
  gap = max(peak_gap_share * peak, max(least_gap_share * interval.magnitude(), smallest_gap))
  gap / if interval.shape is :whole { Shape.whole.closest_gap() } else { Shape.edge.closest_gap() }
}

// allow(may-not-terminate): splits shrink an edge 16-fold, so floats run out about 500 deep.
fn add_narrowed(edit intervals: List<Interval>, interval: Interval, demands: Demands) {
  claim extends(old intervals, intervals, interval.from, interval.to)
  claim adds_within(old intervals, intervals, interval.from, interval.to)

  if is_edge_over(interval, demands.widest) and interval.halves() is some((low, high)) {
    add_narrowed(edit intervals, low, demands)
    add_narrowed(edit intervals, high, demands)
  } else {
    add_closing_in(edit intervals, interval, demands.peak)
  }
}

// Cuts an interval down until it can't miss a peak at an open end. An edge shrinks 256-fold at a
// time, which takes few pieces, and leaves the part that's cut off about as well sampled as before.
// allow(may-not-terminate): it goes no more than a few deep.
fn add_closing_in(edit intervals: List<Interval>, interval: Interval, peak: F64) {
  claim extends(old intervals, intervals, interval.from, interval.to)
  claim adds_within(old intervals, intervals, interval.from, interval.to)

  Interval { from, to, shape, is_flipped } = interval
  least = width_to_see(interval, peak)
  width = if shape is :whole { least } else { max(least, (to - from) / 256.0) }
  (low, high) = (from + width, to - width)
  if not (could_miss(interval, peak) and from < low < high < to) {
    intervals.push(interval)
  } else if shape is :whole {
    intervals.push(Interval { from, to: low, shape })
    intervals.push(Interval { from: low, to: high, shape: :inner })
    intervals.push(Interval { from: high, to, shape })
  } else if is_flipped {
    intervals.push(Interval { from, to: high, shape: :inner })
    add_closing_in(edit intervals, Interval { from: high, to, shape: :edge, is_flipped }, peak)
  } else {
    add_closing_in(edit intervals, Interval { from, to: low, shape: :edge }, peak)
    intervals.push(Interval { from: low, to, shape: :inner })
  }
}

// If `before` covered a range that ended at `from`, then `after` covers it and goes on to `to`.
spec fn extends(before: [Interval], after: [Interval], from: F64, to: F64) -> Bool {
  low = if before.size == 0 { from } else { before[0].from }
  after.size > 0
    and if intervals_cover(before, low, from) { intervals_cover(after, low, to) } else { true }
}

// `after` has more intervals, of which the first ends by `to`, and the last starts from `from` on.
spec fn adds_within(before: [Interval], after: [Interval], from: F64, to: F64) -> Bool {
  after.size > before.size
    and identical(after[..before.size], before)
    and after[before.size].to <= to
    and from <= after[after.size - 1].from
}

// The first interval is wholly below x, and the last is wholly above it.
spec fn is_inland(intervals: [Interval], x: F64) -> Bool {
  intervals.size > 0 and intervals[0].to <= x <= intervals[intervals.size - 1].from
}
