// The vector code, which halves the step of one interval in each lane.
//
// The lanes share a shape and a level, so they use the same nodes, and nothing has to be gathered.
// No lane's arithmetic depends on another's, which is why a batch gives a plain run's answers.

import ./blocks { Block, Row, lanes }
import ./bundles { Bundle, Sums }
import ./drafts { Measurement }
import ./packing { Lane, Lanes, each_lane, first_lanes, has_lane, lanes_where }
import ./pieces { broken_estimate, no_estimate }
import ./rules { Level, Node, level_count, most_added, null_rule_count, probe_count, probes }
import ./steepness { Steepness }

// A truncation error within this factor of the rounding error is only noise.
const noise_factor = 16.0

// A smooth curve gains many digits from each halving. One that gains less than this is stubborn,
// and it's cheaper to split it than to go on.
const least_gain = 8.0

// A weight times a tiny height can round to 0, so a null rule may miss this much of a curve's rise.
const underflow_noise = 32.0 * 5e-324

// What the lanes of a bundle have found.
pub data Findings {
  area: Row = [0.0; lanes],

  // This may be `no_estimate` or `broken_estimate`.
  error: Row = [0.0; lanes],

  // The heights at the nodes that were added last.
  heights: [Row; most_added] = [[0.0; lanes]; most_added],

  // The lanes that splitting wouldn't help.
  spent: Lanes = 0,

  // The used lanes that should go on to the next level.
  unfinished: Lanes = 0,
}

internal inline fn Findings.measurement(self, lane: Lane, points: Size) -> Measurement {
  Measurement { area: @area[lane], error: @error[lane], points, is_spent: has_lane(@spent, lane) }
}

// Brings each lane up to the bundle's level.
pub simd fn refine<P: Plain, E>(
  edit bundle: Bundle,
  parameters_of: fn(Lane) -> P,
  unit_of: fn(Lane) -> F64,
  f: fn(Block<P>) -> Row fails E,
  edit found: Findings,
) fails E {
  Bundle { shape, level, used, .. } = bundle

  // Because this is filled in here, a lane at a time, the compiler knows that it doesn't change. So
  // what a formula works out from its parameters alone is done once, and not at each node.
  var parameters = [parameters_of(0); lanes]
  for k in 1..lanes { parameters[k] = parameters_of(k) }

  frame = Frame.of(bundle)
  var tally = Tally {}
  if level is :coarse {
    tally.sample(shape.first_nodes(), frame, parameters, used, f, edit found)
    tally.keep_first_nodes(found, edit bundle.sums)
  } else {
    tally.resume(bundle.sums)
  }

  tally.sample(shape.added_nodes(level), frame, parameters, used, f, edit found)
  unresolved = tally.unresolved(bundle)
  tally.keep(edit bundle.sums)
  tally.put_area(level, frame, edit found.area)
  estimate = Estimate.of(bundle, frame, unresolved, found.area)
  found.unfinished = estimate.unfinished(bundle, found.area)
  found.judge(estimate, Steepness.of(bundle, found.heights, unit_of))
  bundle.sums.truncation = estimate.truncation
}

// Each lane samples a node at `origin + span * position`.
data Frame { origin: Row, span: Row }

inline fn Frame.of(bundle: Bundle) -> Frame {
  var origin = [0.0; lanes], span = [0.0; lanes]
  for k in 0..lanes {
    start = bundle.jobs.start[k]
    origin[k] = if bundle.shape is :tail { 0.0 } else { start }
    span[k] = if bundle.shape is :tail { start } else { bundle.jobs.end[k] - start }
  }

  Frame { origin, span }
}

inline fn Frame.points_at(self, position: F64) -> Row {
  var x = [0.0; lanes]
  for k in 0..lanes { x[k] = @origin[k] + @span[k] * position }
  x
}

// The running sums of a halving. The null rules' are over the added nodes alone, and the others are
// over all the nodes so far. Its rows are copied a lane at a time, since copying one whole makes
// the sampling loop up to a tenth slower.
data Tally {
  area: [Row; level_count] = [[0.0; lanes]; level_count],
  nulls: [Row; null_rule_count] = [[0.0; lanes]; null_rule_count],
  lowest: Row = [F64.infinity(); lanes],
  highest: Row = [-F64.infinity(); lanes],
}

// Adds in the curves' heights at these nodes, and leaves the heights in `found`.
inline fn Tally.sample<P: Plain, E>(
  edit self,
  nodes: [Node],
  frame: Frame,
  parameters: [P; lanes],
  used: Size,
  f: fn(Block<P>) -> Row fails E,
  edit found: Findings,
) fails E {
  var x = frame.points_at(nodes[0].position)
  for at, node in nodes {
    y = f(Block { x, parameters, used })
    found.heights[at] = y

    // With the next points ready, the processor can start on them before these sums are done.
    x = frame.points_at(nodes[min(at + 1, nodes.size - 1)].position)
    for i in 0..level_count {
      for k in 0..lanes { @area[i][k] += node.area[i] * y[k] }
    }

    for m in 0..null_rule_count {
      for k in 0..lanes { @nulls[m][k] += node.nulls[m] * y[k] }
    }

    for k in 0..lanes {
      @lowest[k] = if y[k] < @lowest[k] { y[k] } else { @lowest[k] }
      @highest[k] = if y[k] > @highest[k] { y[k] } else { @highest[k] }
    }
  }
}

// Makes a new piece's first nodes the older ones of its first halving. Any probes came first.
inline fn Tally.keep_first_nodes(edit self, found: Findings, edit sums: Sums) {
  for probe in 0..probe_count { sums.probes[probe] = found.heights[probe] }
  for m in 0..null_rule_count {
    for k in 0..lanes {
      sums.nulls[m][k] = @nulls[m][k]
      @nulls[m][k] = 0.0
    }
  }
}

// Carries on from an earlier halving.
inline fn Tally.resume(edit self, sums: Sums) {
  for i in 1..level_count {
    for k in 0..lanes { @area[i][k] = sums.area[i - 1][k] }
  }

  for k in 0..lanes {
    (@lowest[k], @highest[k]) = (sums.lowest[k], sums.highest[k])
  }
}

// Leaves what the next halving will need.
inline fn Tally.keep(self, edit sums: Sums) {
  for i in 1..level_count {
    for k in 0..lanes { sums.area[i - 1][k] = @area[i][k] }
  }

  for m in 0..null_rule_count {
    for k in 0..lanes { sums.nulls[m][k] += @nulls[m][k] }
  }

  for k in 0..lanes {
    (sums.lowest[k], sums.highest[k]) = (@lowest[k], @highest[k])
  }
}

// Adds up the sizes of the null rules. Each is its older nodes' sum, less its added nodes' sum,
// with any probe that it checks.
inline fn Tally.unresolved(self, bundle: Bundle) -> Row {
  var rules = [[0.0; lanes]; null_rule_count]
  for m in 0..null_rule_count {
    for k in 0..lanes { rules[m][k] = bundle.sums.nulls[m][k] - @nulls[m][k] }
  }

  if bundle.shape.has_probes() {
    for probe in 0..probe_count {
      (m, weight) = (probes[probe].null_rule, bundle.level.probe_weight(probe))
      for k in 0..lanes { rules[m][k] += weight * bundle.sums.probes[probe][k] }
    }
  }

  var total = [0.0; lanes]
  for m in 0..null_rule_count {
    for k in 0..lanes { total[k] += rules[m][k].abs() }
  }

  total
}

// Choosing among the rows, where an index would do, lets them stay in registers.
inline fn Tally.put_area(self, level: Level, frame: Frame, edit area: Row) {
  for k in 0..lanes {
    sum = if level is :coarse {
      @area[0][k]
    } else if level is :medium {
      @area[1][k]
    } else {
      @area[2][k]
    }

    area[k] = sum * frame.span[k].abs()
  }
}

// What the null rules and rounding say of each lane's error. It takes the area to exist.
data Estimate {
  // The part that comes from having too few points, and the whole error.
  truncation: Row,
  error: Row,

  // The lanes whose error is finite, and those whose error is down to rounding.
  finite: Lanes,
  at_rounding: Lanes,
}

inline fn Estimate.of(bundle: Bundle, frame: Frame, unresolved: Row, area: Row) -> Estimate {
  factor = bundle.shape.error_factor(bundle.level)
  is_even = bundle.shape is :whole | :inner
  var truncation = [0.0; lanes], rounding = [0.0; lanes], error = [0.0; lanes]
  for k in 0..lanes {
    rise = bundle.sums.highest[k] - bundle.sums.lowest[k]
    unseen = if rise < underflow_noise { rise } else { underflow_noise }
    truncation[k] = (unresolved[k] + unseen) * factor * frame.span[k].abs()

    // Rounding x moves the area by about x's last digit, times how far the curve rises and falls.
    // That matters most where the curve is likely to be steepest.
    (start, end) = (bundle.jobs.start[k].abs(), bundle.jobs.end[k].abs())
    magnitude = if is_even & (end > start) { end } else { start }
    rounding[k] = F64.epsilon() * area[k].abs() + F64.epsilon() * magnitude * rise
    error[k] = truncation[k] + 2.0 * rounding[k]
  }

  finite = lanes_where(k => error[k].is_finite())
  at_rounding = lanes_where(k => truncation[k] < noise_factor * rounding[k])
  Estimate { truncation, error, finite, at_rounding }
}

// The used lanes that should go on to the next level. Being too steep has no say in that, since
// only a split can cure it.
inline fn Estimate.unfinished(self, bundle: Bundle, area: Row) -> Lanes {
  var allowed = [0.0; lanes]
  for k in 0..lanes {
    share = bundle.jobs.relative[k] * area[k].abs()
    allowed[k] = if share > bundle.jobs.absolute[k] { share } else { bundle.jobs.absolute[k] }
  }

  var wanting = lanes_where(k => @error[k] > allowed[k]) & ~@at_rounding
  if bundle.level is not :coarse {
    wanting &= ~lanes_where(k => @truncation[k] * least_gain > bundle.sums.truncation[k])
  }

  level = u32(Int(bundle.level))
  first_lanes(bundle.used)
    & lanes_where(k => level < bundle.jobs.most[k])
    & @finite
    & (wanting | lanes_where(k => level < bundle.jobs.least[k]))
}

// Decides each lane's error, and whether a split could help it.
inline fn Findings.judge(edit self, estimate: Estimate, steepness: Steepness) {
  for k in 0..lanes {
    @error[k] = if estimate.error[k].is_finite() { estimate.error[k] } else { broken_estimate }
  }

  // Few lanes are too steep, so it's faster to visit them than to choose in every lane.
  each_lane(steepness.too_steep & estimate.finite, k => { @error[k] = no_estimate })
  @spent = (estimate.at_rounding & ~steepness.too_steep) | steepness.given_up
}
