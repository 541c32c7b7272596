// A bundle holds a piece for each lane, laid out in rows for the kernel.

import ./blocks { Row, lanes }
import ./packing { Packing }
import ./rules { Level, Shape, level_count, null_rule_count, probe_count }

// Says which piece each lane is working on, and when it may stop.
pub data Jobs {
  // The end that the shape is laid out from, and the other one.
  start: Row = [0.0; lanes],
  end: Row = [0.0; lanes],

  // The Round's goal.
  absolute: Row = [0.0; lanes],
  relative: Row = [0.0; lanes],

  // The problem's index in the batch, and the piece's index in the problem.
  problem: [Int; lanes] = [0; lanes],
  piece: [Int; lanes] = [0; lanes],

  // Where the problem is kept while it's being worked on.
  seat: [u32; lanes] = [0; lanes],

  // The Round's levels, by their numbers.
  least: [u32; lanes] = [0; lanes],
  most: [u32; lanes] = [0; lanes],
}

pub inline fn Jobs.take_lanes(edit self, other: Jobs, packing: Packing) {
  packing.apply(other.start, edit @start)
  packing.apply(other.end, edit @end)
  packing.apply(other.absolute, edit @absolute)
  packing.apply(other.relative, edit @relative)
  packing.apply(other.problem, edit @problem)
  packing.apply(other.piece, edit @piece)
  packing.apply(other.seat, edit @seat)
  packing.apply(other.least, edit @least)
  packing.apply(other.most, edit @most)
}

// All that a lane has to remember of the points that it has sampled.
pub data Sums {
  // The areas by the rules after the coarse one.
  area: [Row; level_count - 1] = [[0.0; lanes]; level_count - 1],
  nulls: [Row; null_rule_count] = [[0.0; lanes]; null_rule_count],
  lowest: Row = [0.0; lanes],
  highest: Row = [0.0; lanes],

  // The heights at the probes, if its shape has them.
  probes: [Row; probe_count] = [[0.0; lanes]; probe_count],

  // The error that came from having too few points, at the last level.
  truncation: Row = [0.0; lanes],
}

pub inline fn Sums.take_lanes(edit self, other: Sums, packing: Packing) {
  for i in 0..level_count - 1 { packing.apply(other.area[i], edit @area[i]) }
  for m in 0..null_rule_count { packing.apply(other.nulls[m], edit @nulls[m]) }
  packing.apply(other.lowest, edit @lowest)
  packing.apply(other.highest, edit @highest)
  for probe in 0..probe_count { packing.apply(other.probes[probe], edit @probes[probe]) }
  packing.apply(other.truncation, edit @truncation)
}

// Its pieces are all to be brought up to `level`. At :coarse, its sums mean nothing yet.
pub data Bundle {
  jobs: Jobs = Jobs {},
  sums: Sums = Sums {},
  shape: Shape = :inner,
  level: Level = :coarse,
  used: Int where 0 <= it <= lanes = 0,
}
