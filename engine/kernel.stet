// The vector code, which halves the step of one interval in each lane.
//
// The lanes share a shape and a level, so they use the same nodes, and nothing has to be gathered.
// No lane's arithmetic depends on another's, which is why a batch gives a plain run's answers.

import ./blocks { Block, Row, lanes }
import ./bundles { Bundle }
import ./drafts { Measurement }
import ./packing { Lane, Lanes, each_lane, first_lanes, has_lane, lanes_where, with_lane }
import ./pieces { broken_estimate, no_estimate }
import ./rules { Node, level_count, most_added, null_rule_count, probe_count }

// A truncation error within this factor of the rounding error is only noise.
const noise_factor = 16.0

// A smooth curve gains many digits from each halving. One that gains less than this is stubborn,
// and it's cheaper to split it than to go on.
const least_gain = 8.0

// A weight times a tiny height can round to 0, so a null rule may miss this much of a curve's rise.
const underflow_noise = 32.0 * 5e-324

// How many samples at an open end show that a curve is too steep. With two, one that merely crosses
// 0 at the second would be.
const steep_samples = 3

// A tail that's still too steep this many units from 0 is given up. If it were followed further,
// its formula might overflow to a height of 0, and the area up to there would pass for the whole.
const farthest_steep_tail = 1e50

// What the lanes of a bundle have found.
pub data Findings {
  area: Row = [0.0; lanes],

  // This may be `no_estimate` or `broken_estimate`.
  error: Row = [0.0; lanes],

  // The heights at the nodes that were added last.
  heights: [Row; most_added] = [[0.0; lanes]; most_added],

  // The lanes that splitting wouldn't help.
  spent: Lanes = 0,

  // The used lanes that should go on to the next level.
  unfinished: Lanes = 0,
}

internal inline fn Findings.measurement(self, lane: Lane, points: Size) -> Measurement {
  Measurement { area: @area[lane], error: @error[lane], points, is_spent: has_lane(@spent, lane) }
}

// Brings each lane up to the bundle's level.
pub simd fn refine<P: Plain, E>(
  edit bundle: Bundle,
  parameters_of: fn(Lane) -> P,
  unit_of: fn(Lane) -> F64,
  f: fn(Block<P>) -> Row fails E,
  edit found: Findings,
) fails E {
  Bundle { shape, level, used, .. } = bundle

  // Because this is filled in here, a lane at a time, the compiler knows that it doesn't change. So
  // what a formula works out from its parameters alone is done once, and not at each node.
  var parameters = [parameters_of(0); lanes]
  for k in 1..lanes { parameters[k] = parameters_of(k) }

  var origin = [0.0; lanes], span = [0.0; lanes]
  for k in 0..lanes {
    start = bundle.jobs.start[k]
    origin[k] = if shape is :tail { 0.0 } else { start }
    span[k] = if shape is :tail { start } else { bundle.jobs.end[k] - start }
  }

  var area = [[0.0; lanes]; level_count], nulls = [[0.0; lanes]; null_rule_count]
  var lowest = [F64.infinity(); lanes], highest = [-F64.infinity(); lanes]
  if level is not :coarse {
    for i in 1..level_count {
      for k in 0..lanes { area[i][k] = bundle.sums.area[i - 1][k] }
    }

    for k in 0..lanes {
      lowest[k] = bundle.sums.lowest[k]
      highest[k] = bundle.sums.highest[k]
    }
  }

  // A new piece samples its first nodes, and then those of its first halving.
  var is_new = level is :coarse
  loop {
    nodes = if is_new { shape.first_nodes() } else { shape.added_nodes(level) }
    var x = points_at(nodes[0].position, origin, span)
    for at, node in nodes {
      y = f(Block { x, parameters, used })
      found.heights[at] = y

      // With the next points ready, the processor can start on them before these sums are done.
      x = points_at(nodes[min(at + 1, nodes.size - 1)].position, origin, span)
      for i in 0..level_count {
        for k in 0..lanes { area[i][k] += node.area[i] * y[k] }
      }

      for m in 0..null_rule_count {
        for k in 0..lanes { nulls[m][k] += node.nulls[m] * y[k] }
      }

      for k in 0..lanes {
        lowest[k] = if y[k] < lowest[k] { y[k] } else { lowest[k] }
        highest[k] = if y[k] > highest[k] { y[k] } else { highest[k] }
      }
    }

    if not is_new { break }
    is_new = false
    for probe in 0..probe_count { bundle.sums.probes[probe] = found.heights[probe] }
    for m in 0..null_rule_count {
      for k in 0..lanes {
        bundle.sums.nulls[m][k] = nulls[m][k]
        nulls[m][k] = 0.0
      }
    }
  }

  var unresolved = [0.0; lanes]
  for m in 0..null_rule_count {
    var probed = [0.0; lanes]
    if shape is :whole and m % 2 == 1 {
      weight = level.probe_weight(m / 2)
      for k in 0..lanes { probed[k] = weight * bundle.sums.probes[m / 2][k] }
    }

    for k in 0..lanes {
      older = bundle.sums.nulls[m][k]
      unresolved[k] += (older - nulls[m][k] + probed[k]).abs()
      bundle.sums.nulls[m][k] = nulls[m][k] + older
    }
  }

  for i in 1..level_count {
    for k in 0..lanes { bundle.sums.area[i - 1][k] = area[i][k] }
  }

  for k in 0..lanes {
    bundle.sums.lowest[k] = lowest[k]
    bundle.sums.highest[k] = highest[k]
    sum = if level is :coarse {
      area[0][k]
    } else if level is :medium {
      area[1][k]
    } else {
      area[2][k]
    }

    found.area[k] = sum * span[k].abs()
  }

  judge(edit bundle, span, unresolved, edit found)
  if shape is not :inner { judge_open_ends(bundle, unit_of, edit found) }
}

inline fn points_at(position: F64, origin: Row, span: Row) -> Row {
  var x = [0.0; lanes]
  for k in 0..lanes { x[k] = origin[k] + span[k] * position }
  x
}

// Estimates each lane's error, and decides whether it should go on to the next level.
inline fn judge(edit bundle: Bundle, span: Row, unresolved: Row, edit found: Findings) {
  scale = bundle.shape.error_scale(bundle.level)
  is_even = bundle.shape is :whole | :inner
  var truncation = [0.0; lanes], rounding = [0.0; lanes], allowed = [0.0; lanes]
  for k in 0..lanes {
    rise = bundle.sums.highest[k] - bundle.sums.lowest[k]
    unseen = if rise < underflow_noise { rise } else { underflow_noise }
    truncation[k] = (unresolved[k] + unseen) * scale * span[k].abs()

    // Rounding x moves the area by about x's last digit, times how far the curve rises and falls.
    // That matters most where the curve is likely to be steepest.
    (start, end) = (bundle.jobs.start[k].abs(), bundle.jobs.end[k].abs())
    magnitude = if is_even & (end > start) { end } else { start }
    rounding[k] = F64.epsilon() * found.area[k].abs() + F64.epsilon() * magnitude * rise
    error = truncation[k] + 2.0 * rounding[k]
    found.error[k] = if error.is_finite() { error } else { broken_estimate }
    scaled = bundle.jobs.relative[k] * found.area[k].abs()
    allowed[k] = if scaled > bundle.jobs.absolute[k] { scaled } else { bundle.jobs.absolute[k] }
  }

  found.spent = lanes_where(k => truncation[k] < noise_factor * rounding[k])
  var wanting = lanes_where(k => found.error[k] > allowed[k]) & ~found.spent
  if bundle.level is not :coarse {
    wanting &= ~lanes_where(k => truncation[k] * least_gain > bundle.sums.truncation[k])
  }

  level = u32(Int(bundle.level))
  found.unfinished = first_lanes(bundle.used)
    & lanes_where(k => level < bundle.jobs.most[k])
    & lanes_where(k => found.error[k].is_finite())
    & (wanting | lanes_where(k => level < bundle.jobs.least[k]))
  bundle.sums.truncation = truncation
}

// Takes away the estimate of each lane whose curve is too steep toward an open end. Such a piece is
// split until the curve levels off, or floats run out.
inline fn judge_open_ends(bundle: Bundle, unit_of: fn(Lane) -> F64, edit found: Findings) {
  nodes = bundle.shape.added_nodes(bundle.level)
  var steep = too_steep(nodes[..steep_samples], at => found.heights[at])
  if bundle.shape is :whole {
    steep |= too_steep(nodes[..steep_samples], at => found.heights[nodes.size - 1 - at])
  }

  each_lane(steep, k => {
    if not found.error[k].is_nan() { found.error[k] = no_estimate }
  })

  found.spent &= ~steep
  if steep != 0 and bundle.shape is :tail {
    // A curve that wavers can be too steep at a few samples by chance, so giving up takes them all.
    each_lane(too_steep(nodes, at => found.heights[at]), k => {
      is_far = bundle.jobs.start[k].abs() > farthest_steep_tail * unit_of(k)
      if is_far { found.spent = with_lane(found.spent, k) }
    })
  }
}

// The lanes that are steeper than the steepest curve all through these nodes, which run inward from
// an open end.
inline fn too_steep(nodes: [Node], heights_at: fn(Size) -> Row) -> Lanes {
  var steep: Lanes = 0xffff
  for at in 1..nodes.size {
    (outer, inner) = (heights_at(at - 1), heights_at(at))
    most = nodes[at - 1].steepest / nodes[at].steepest
    steep &= lanes_where(k => outer[k].abs() > most * inner[k].abs())
  }

  steep
}
