// Splits an interval in each lane. It's `Interval.halves` without its branches.

import ./blocks { Row, lanes }
import ./intervals { Interval, farthest_tail, last_edge_cut, smallest_edge_gap, smallest_gap }
import ./packing { Lanes, lanes_where }
import ./rules { Shape }

// An interval's shape, and whether it's flipped, as one number that a lane can hold.
pub inline fn layout_of(shape: Shape, is_flipped: Bool) -> Int { 2 * Int(shape) + Int(is_flipped) }

pub inline fn has_shape(layout: Int, shape: Shape) -> Bool { (layout >> 1) == Int(shape) }
pub inline fn is_flipped(layout: Int) -> Bool { (layout & 1) == 1 }

pub fn interval_of(from: F64, to: F64, layout: Int) -> Interval {
  Interval { from, to, shape: Shape.all[layout >> 1], is_flipped: is_flipped(layout) }
}

pub data Intervals {
  from: Row = [0.0; lanes],
  to: Row = [0.0; lanes],
  layout: [Int; lanes] = [0; lanes],
}

// Returns the lanes whose halves have room for their points. The others' halves mean nothing.
pub inline fn halve(given: Intervals, edit low: Intervals, edit high: Intervals) -> Lanes {
  for k in 0..lanes {
    middle = middle_of(given.from[k], given.to[k], given.layout[k])
    (low.from[k], low.to[k]) = (given.from[k], middle)
    (high.from[k], high.to[k]) = (middle, given.to[k])
  }

  for k in 0..lanes {
    low.layout[k] = layout_of_half(low.from[k], low.to[k], given.layout[k], false)
    high.layout[k] = layout_of_half(high.from[k], high.to[k], given.layout[k], true)
  }

  lanes_where(k => (low.layout[k] != no_room) & (high.layout[k] != no_room))
}

const no_room = -1

inline fn middle_of(from: F64, to: F64, layout: Int) -> F64 {
  start = if is_flipped(layout) { to } else { from }
  end = if is_flipped(layout) { from } else { to }
  gap = (to - from) * edge_gap
  is_last_edge = has_edge_room(gap, start.abs()) & (not has_edge_room(gap / 4.0, start.abs()))
  position = if has_shape(layout, :edge) {
    if is_last_edge { last_edge_cut } else { edge_middle }
  } else if has_shape(layout, :steep_edge) {
    steep_middle
  } else {
    0.5
  }

  if has_shape(layout, :tail) { start * tail_middle } else { start + (end - start) * position }
}

const edge_middle = Shape.edge.position(0.5)
const steep_middle = Shape.steep_edge.position(0.5)
const tail_middle = Shape.tail.position(0.5)
const even_gap = Shape.inner.closest_gap()
const edge_gap = Shape.edge.closest_gap()
const steep_gap = Shape.steep_edge.closest_gap()

// The layout of one half of an interval that has the layout `parent`, or else `no_room`.
inline fn layout_of_half(from: F64, to: F64, parent: Int, is_upper: Bool) -> Int {
  is_first = (parent & 1) == Int(is_upper)  // This half has the end that the shape starts from.
  is_edge = has_shape(parent, :edge) | has_shape(parent, :steep_edge)
  is_steeper = is_edge & is_first
  is_open = is_steeper | has_shape(parent, :whole)
  (outer, middle) = if is_upper { (to.abs(), from.abs()) } else { (from.abs(), to.abs()) }
  width = to - from

  var layout = if is_open { layout_of(:whole, false) } else { layout_of(:inner, false) }
  larger = if outer > middle { outer } else { middle }
  layout = if has_room(width * even_gap, larger) { layout } else { no_room }
  layout = if is_open & has_edge_room(width * edge_gap, outer) {
    layout_of(:edge, is_upper)
  } else {
    layout
  }

  is_steep = is_steeper & has_room(width * steep_gap, outer)
  layout = if is_steep { layout_of(:steep_edge, is_upper) } else { layout }
  tail = if middle <= farthest_tail { parent } else { no_room }
  layout = if has_shape(parent, :tail) & ((parent & 1) != Int(is_upper)) { tail } else { layout }
  if from < to { layout } else { no_room }
}

inline fn has_room(gap: F64, magnitude: F64, smallest: F64 = smallest_gap) -> Bool {
  (gap >= 2.0 * F64.epsilon() * magnitude) & (gap >= smallest)
}

inline fn has_edge_room(gap: F64, magnitude: F64) -> Bool {
  has_room(gap, magnitude, smallest_edge_gap)
}
