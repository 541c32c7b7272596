// The vector code, which halves the step of one interval in each lane.
//
// The lanes share a shape and a level, so they use the same nodes, and nothing has to be gathered.
// No lane's arithmetic depends on another's, which is why a batch gives a plain run's answers.

import ./blocks { Block, Row, lanes }
import ./rules { Level, Node, Shape, level_count, null_rule_count }

// Where each lane's interval lies. The fields are Interval's methods of the same names.
pub data Frames { origin: Row, span: Row, magnitude: Row }

// All that a lane has to remember of the points that it has sampled.
pub type Sums {
  area: [Row; level_count] = [[0.0; lanes]; level_count],
  nulls: [Row; null_rule_count] = [[0.0; lanes]; null_rule_count],
  lowest: Row = [F64.infinity(); lanes],
  highest: Row = [-F64.infinity(); lanes],
}

pub fn Sums.new() -> Sums { Sums {} }

// Takes over a lane from another block, so that its interval can go on being refined in this one.
pub inline fn Sums.copy_lane(edit self, to: Size, other: Sums, from: Size) {
  require to < lanes, from < lanes

  for i in 0..level_count { @area[i][to] = other.area[i][from] }
  for m in 0..null_rule_count { @nulls[m][to] = other.nulls[m][from] }
  @lowest[to] = other.lowest[from]
  @highest[to] = other.highest[from]
}

pub data Estimates {
  area: Row,

  // The error that comes from having too few points.
  truncation: Row,

  // The error that comes from rounding the values and the points, which more points won't reduce.
  rounding: Row,
}

// Brings each lane up to `level`. Beyond :coarse, `sums` has to be as the level before left it.
// `block` gives the parameters, and its x is overwritten.
pub simd fn refine<P: Plain, E>(
  shape: Shape,
  level: Level,
  frames: Frames,
  edit sums: Sums,
  edit block: Block<P>,
  f: fn(Block<P>) -> Row fails E,
) -> Estimates fails E {
  if level is :coarse {
    sample(shape.first_nodes(), frames, edit sums, edit block, f)
  }

  older = sums.nulls
  sums.nulls = [[0.0; lanes]; null_rule_count]
  sample(shape.added_nodes(level), frames, edit sums, edit block, f)

  var unresolved = [0.0; lanes]
  for m in 0..null_rule_count {
    for k in 0..lanes {
      unresolved[k] += (older[m][k] - sums.nulls[m][k]).abs()
      sums.nulls[m][k] += older[m][k]
    }
  }

  scale = shape.error_scale(level)
  var area = sums.area[Int(level)], truncation = [0.0; lanes], rounding = [0.0; lanes]
  for k in 0..lanes {
    width = frames.span[k].abs()
    area[k] *= width
    truncation[k] = unresolved[k] * scale * width

    // Rounding x moves the area by about x's last digit, times how far the curve rises and falls.
    rise = sums.highest[k] - sums.lowest[k]
    rounding[k] = F64.epsilon() * area[k].abs() + F64.epsilon() * frames.magnitude[k] * rise
  }

  Estimates { area, truncation, rounding }
}

inline fn sample<P: Plain, E>(
  nodes: [Node],
  frames: Frames,
  edit sums: Sums,
  edit block: Block<P>,
  f: fn(Block<P>) -> Row fails E,
) fails E {
  var local = sums  // A local copy can stay in registers.
  for node in nodes {
    for k in 0..lanes {
      block.x[k] = frames.origin[k] + frames.span[k] * node.position
    }

    y = f(block)
    for i in 0..level_count {
      for k in 0..lanes { local.area[i][k] += node.area[i] * y[k] }
    }

    for m in 0..null_rule_count {
      for k in 0..lanes { local.nulls[m][k] += node.nulls[m] * y[k] }
    }

    for k in 0..lanes {
      local.lowest[k] = if y[k] < local.lowest[k] { y[k] } else { local.lowest[k] }
      local.highest[k] = if y[k] > local.highest[k] { y[k] } else { local.highest[k] }
    }
  }

  sums = local
}
