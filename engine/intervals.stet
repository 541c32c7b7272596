// Stretches of the x axis: where their sample points fall, and how they're split.
//
// An interval's ends are plain values of x, even when one is infinite. Two halves share the very
// same float as an end, so rounding can't open a gap between them.

import ./rules { Shape }

// A tail is sampled at up to 3 million times its finite end, which mustn't overflow.
pub const farthest_tail = 1e300

// Nearer to 0 than this, a sample point would soon be subnormal, and lose its precision.
pub const smallest_gap = 1e-300

// An edge may come nearer, so that it's an edge for as long as it can be split. Otherwise it would
// give way to pieces that are open at both ends, and a kink could hide where two of those meet.
pub const smallest_edge_gap = 1e-304

// A shape is laid out from `from`, or if it's flipped, from `to`. A tail's finite end has the same
// sign as its infinite one, and it's flipped if that's negative.
pub data Interval { from: F64, to: F64, shape: Shape, is_flipped: Bool = false } where from < to

// The intervals run from `low` to `high`, and each starts where the one before it ends.
pub spec fn intervals_cover(intervals: [Interval], low: F64, high: F64) -> Bool {
  if intervals.size == 0 { return low == high }
  intervals[0].from == low
    and intervals[intervals.size - 1].to == high
    and every i in 1..intervals.size { intervals[i - 1].to == intervals[i].from }
}

// A node is sampled at `origin + span * position`.
pub fn Interval.origin(self) -> F64 {
  if @shape is :tail { 0.0 } else if @is_flipped { @to } else { @from }
}

pub fn Interval.span(self) -> F64 {
  if @shape is :tail {
    return if @is_flipped { @to } else { @from }
  }

  if @is_flipped { @from - @to } else { @to - @from }
}

// The size of x where the curve is likely to be steepest, which sets how much its rounding matters.
pub fn Interval.magnitude(self) -> F64 {
  match @shape {
    :whole | :inner => max(@from.abs(), @to.abs())
    :edge | :steep_edge => @origin().abs()
    :tail => @span().abs()
  }
}

// Whether floats are dense enough here to keep the sample points apart, and off the open ends.
inline fn Interval.has_room(self) -> Bool {
  if @shape is :tail { return @span().abs() <= farthest_tail }
  (@to - @from) * @shape.closest_gap() >= @least_gap()
}

inline fn Interval.least_gap(self) -> F64 {
  smallest = if @shape is :edge { smallest_edge_gap } else { smallest_gap }
  max(2.0 * F64.epsilon() * @magnitude(), smallest)
}

// Splits an interval at its middle sample point, so that splits close in quickly on a singular end
// or on infinity. Returns none if the halves would have no room for their points.
//
// halving.stet does the same in each lane, and has to be changed with this.
pub inline fn Interval.halves(self) -> (Interval, Interval)? {
  claim if result is some((low, high)) {
    low.from == @from and low.to == high.from and high.to == @to
  }

  middle = @origin() + @span() * if @is_last_edge() { last_edge_cut } else { @shape.position(0.5) }
  if not @from < middle < @to { return none }
  low = @half(@from, middle, false)
  high = @half(middle, @to, true)
  if low.has_room() and high.has_room() { (low, high) } else { none }
}

// An edge's half that has no room to be an edge gets evenly spread points. So it's cut this narrow,
// for them to come about as near the open end as the edge's did, and keep sight of a peak there.
pub const last_edge_cut = 1.0 / 1024.0

inline fn Interval.is_last_edge(self) -> Bool {
  gap = (@to - @from) * @shape.closest_gap()
  @shape is :edge and @has_room() and gap / 4.0 < @least_gap()
}

inline fn Interval.half(self, from: F64, to: F64, is_upper: Bool) -> Interval {
  claim result.from == from and result.to == to

  inner = Interval { from, to, shape: :inner }
  is_first = is_upper == @is_flipped  // This half has the end that the shape is laid out from.
  match @shape {
    :inner => inner
    :tail => if is_first { inner } else { Interval { ..self, from, to } }
    :whole => steepest_with_room(Interval { from, to, shape: :edge, is_flipped: is_upper })
    :edge | :steep_edge => if is_first {
      steepest_with_room(Interval { ..self, from, to, shape: :steep_edge })
    } else {
      inner
    }
  }
}

// Eases an edge's crowding until its nearest point is clear of the open end.
inline fn steepest_with_room(wanted: Interval) -> Interval {
  if wanted.has_room() { return wanted }
  edge = Interval { ..wanted, shape: :edge }
  if edge.has_room() { edge } else { Interval { ..wanted, shape: :whole, is_flipped: false } }
}

// Whether floats can keep apart the points of a stride that starts this far from 0.
pub fn has_room_for_stride(from: F64, stride: F64) -> Bool {
  to = from + stride
  from < to and Interval { from, to, shape: :inner }.has_room()
}
