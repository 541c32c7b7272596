// A tail that swings: where its strides fall, and what they say about its rest.
//
// The rest is the piece that runs to infinity. It's never sampled, and gives up strides instead of
// being halved. The strides are then pieces like any others.

import ./drafts { Draft, Measurement }
import ./intervals { Interval, farthest_tail, has_room_for_stride, intervals_cover }
import ./pieces { no_estimate }
import ./rests { Amount, Remedy, Rest, estimate_rest, window }
import ./swings { Extent, are_fading, least_strides, stride_for }

// Its places are distances from 0, so that the same code serves for either infinity.
internal type Tail {
  internal readonly is_lower: Bool,
  start: F64,
  stride: F64,

  // About how wide the curve is.
  unit: F64,

  // One for each stride, from `start` outward.
  extents: List<Extent> = [],

  // What its rest needed when it was last estimated.
  internal readonly remedy: Remedy = :more_strides,
}

// The tails of a problem that starts with these intervals.
internal fn tails_of(intervals: [Interval], period: F64, unit: F64) -> List<Tail> {
  var tails = List<Tail>()
  if not period.is_finite() { return tails }
  stride = stride_for(period)
  if intervals.first() is some(rest) and not rest.from.is_finite() {
    tails.push(Tail { is_lower: true, start: -rest.to, stride, unit })
  }

  if intervals.last() is some(rest) and not rest.to.is_finite() {
    tails.push(Tail { is_lower: false, start: rest.from, stride, unit })
  }

  tails
}

// The place of the piece that's `inward` pieces from its rest, among `count` of them.
internal fn Tail.place(self, count: Size, inward: Size = 0) -> Size {
  if @is_lower { inward } else { count - 1 - inward }
}

// Where a stride starts, and the one before it ends.
fn Tail.cut(self, stride: Size) -> F64 { @start + @stride * F64(stride) }

fn Tail.can_measure(self, stride: Size) -> Bool {
  has_room_for_stride(@cut(stride), @stride) and @cut(stride + 1) <= farthest_tail
}

// Takes up to `most` more strides from the rest. Returns them and the new rest, from low to high.
internal fn Tail.lengthen(edit self, rest: Interval, most: Size) -> List<Interval> {
  claim intervals_cover(result, rest.from, rest.to)

  size = @extents.size
  wanted = min(if size < least_strides { least_strides - size } else { size / 4 }, most)
  var cuts = List<F64>()
  while cuts.size < wanted and @can_measure(size + cuts.size) {
    cuts.push(@cut(size + cuts.size + 1))
  }

  @extents.grow_by(cuts.size, Extent {})
  ends = [rest.from] + (if @is_lower { cuts.reversed().map(x => -x) } else { cuts }) + [rest.to]
  List.filled_by(ends.size - 1, at => {
    (from, to) = (ends[at], ends[at + 1])
    if at == @place(ends.size - 1) {
      Interval { ..rest, from, to }
    } else {
      Interval { from, to, shape: :inner }
    }
  })
}

// Notes the heights in a new stride, which is at this place among `count` pieces.
internal fn Tail.record(edit self, place: Size, count: Size, extent: Extent) {
  @extents[@extents.size - (place - @place(count)).abs()] = extent
}

internal fn Tail.has_faded(self) -> Bool { are_fading(@extents) }

// What's known of the rest, given all of the problem's pieces. It's spent if nothing that can be
// measured would help.
internal fn Tail.estimate(edit self, pieces: [Draft]) -> Measurement {
  claim @has_faded() == (old self).has_faded() and @is_lower == old @is_lower
  claim @has_faded() or (result.area == 0.0 and result.error == F64.infinity())
  claim result.points == 0

  // A curve is taken to be at least a unit wide, however fast it swings.
  distance = (@cut(@extents.size) + @unit) / @stride

  // An extent leaves out any NaNs, but they show in the area.
  is_fading = @has_faded() and pieces.all(piece => piece.area.is_finite() or piece.is_endless())
  found = if is_fading { estimate_rest(@last_strides(pieces), distance) } else { none }
  rest = found else Rest { area: 0.0, error: no_estimate, remedy: :more_strides }
  @remedy = rest.remedy
  is_spent = @remedy is :nothing or @is_stuck()
  Measurement { area: rest.area, error: rest.error, points: 0, is_spent }
}

// Whether its rest needs more strides, which can't be measured, or not enough for an estimate.
internal fn Tail.is_stuck(self) -> Bool {
  @remedy is :more_strides and not (@can_measure(@extents.size) and @can_measure(least_strides - 1))
}

// Adds up the pieces that each of the last strides has been split into, from the rest inward.
fn Tail.last_strides(self, pieces: [Draft]) -> [Amount; window] {
  var strides = [Amount {}; window], done = 0, inward = 1
  while done < window {
    piece = pieces[@place(pieces.size, inward)]
    strides[done].area += piece.area
    strides[done].error += piece.error
    if not piece.is_open() { strides[done].spent += piece.error }
    if @near_end(piece) == @cut(@extents.size - 1 - done) { done += 1 }
    inward += 1
  }

  strides
}

fn Tail.near_end(self, piece: Draft) -> F64 {
  if @is_lower { -piece.to } else { piece.from }
}

// Whether a piece is part of the strides that the rest is estimated from.
internal fn Tail.rests_on(self, piece: Draft) -> Bool {
  @cut(@extents.size - window) <= @near_end(piece) < @cut(@extents.size)
}
