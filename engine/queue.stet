// The queue that all problems share, which packs their unfinished pieces into full bundles.
//
// Pieces can share a bundle if they need the same nodes next. So there's one bundle being filled
// for each shape and level, and it joins the queue when its last lane is taken.

import ./blocks { lanes }
import ./bundles { Bundle, Jobs }
import ./halving { Intervals, has_shape, is_flipped }
import ./intervals { Interval }
import ./packing { Lanes, Packing, lanes_where }
import ./progress { Round }
import ./rules { Level, Shape, level_count, shape_count }

// Bundles are large, so they're passed around in boxes, and used again.
internal type Queue {
  filling: List<Box<Bundle>?> = List.filled_by(shape_count * level_count, _ => none),
  full: List<Box<Bundle>> = [],
  spare: List<Box<Bundle>> = [],
}

internal fn Queue.new() -> Queue { Queue {} }

fn place_of(shape: Shape, level: Level) -> Size { Int(shape) * level_count + Int(level) }

// The bundle that's being filled for this shape and level, which has at least one lane free.
inline fn Queue.open_bundle(edit self, shape: Shape, level: Level) -> edit Bundle {
  place = place_of(shape, level)
  if @filling[place] is none { @start_bundle(shape, level) }
  edit bundle = @filling[place] else panic("it was just started")
  bundle
}

fn Queue.start_bundle(edit self, shape: Shape, level: Level) {
  var bundle = @spare.pop() else Box.of(Bundle {})
  (bundle.shape, bundle.level, bundle.used) = (shape, level, 0)
  @filling[place_of(shape, level)] = bundle
}

fn Queue.close_bundle(edit self, shape: Shape, level: Level) {
  if @filling[place_of(shape, level)].take() is some(bundle) { @full.push(bundle) }
}

// Adds a piece that hasn't been sampled yet.
internal inline fn Queue.add(
  edit self,
  problem: Size,
  seat: u32,
  piece: Size,
  interval: Interval,
  round: Round,
) {
  edit bundle = @open_bundle(interval.shape, :coarse)
  lane = bundle.used
  edit jobs = bundle.jobs
  jobs.start[lane] = if interval.is_flipped { interval.to } else { interval.from }
  jobs.end[lane] = if interval.is_flipped { interval.from } else { interval.to }
  jobs.absolute[lane] = round.goal.absolute
  jobs.relative[lane] = round.goal.relative
  jobs.least[lane] = u32(Int(round.least))
  jobs.most[lane] = u32(Int(round.most))
  jobs.problem[lane] = problem
  jobs.piece[lane] = piece
  jobs.seat[lane] = seat
  bundle.used += 1
  if bundle.used == lanes { @close_bundle(interval.shape, :coarse) }
}

// Adds the chosen lanes' intervals, which haven't been sampled yet. `jobs` has all but their ends.
internal simd fn Queue.add_lanes(edit self, edit jobs: Jobs, intervals: Intervals, chosen: Lanes) {
  for k in 0..lanes {
    (from, to) = (intervals.from[k], intervals.to[k])
    jobs.start[k] = if is_flipped(intervals.layout[k]) { to } else { from }
    jobs.end[k] = if is_flipped(intervals.layout[k]) { from } else { to }
  }

  var left = chosen
  while left != 0 {
    shape = Shape.all[intervals.layout[left.trailing_zeros()] >> 1]
    alike = left & lanes_where(k => has_shape(intervals.layout[k], shape))
    @pack(shape, :coarse, alike, (edit bundle, packing) => bundle.jobs.take_lanes(jobs, packing))
    left &= ~alike
  }
}

// Takes back a bundle that has been run. The chosen lanes will have their steps halved again.
internal simd fn Queue.put_back(edit self, take done: Box<Bundle>, chosen: Lanes) {
  if chosen != 0 {
    level = done.level.next() else panic("no lane goes on from the finest level")
    if chosen.count_ones() == lanes {
      done.level = level
      @full.push(done)
      return
    }

    @pack(done.shape, level, chosen, (edit bundle, packing) => {
      bundle.jobs.take_lanes(done.jobs, packing)
      bundle.sums.take_lanes(done.sums, packing)
    })
  }

  @spare.push(done)
}

// Has `move` put the chosen lanes in the bundle that's being filled, and any rest in the next one.
inline fn Queue.pack(
  edit self,
  shape: Shape,
  level: Level,
  chosen: Lanes,
  move: fn(edit Bundle, Packing),
) {
  edit bundle = @open_bundle(shape, level)
  packing = Packing.of(chosen, bundle.used)
  total = bundle.used + chosen.count_ones()
  move(edit bundle, packing)
  bundle.used = min(total, lanes)
  if total >= lanes { @close_bundle(shape, level) }
  if total > lanes {
    edit next = @open_bundle(shape, level)
    move(edit next, packing.rest())
    next.used = total - lanes
  }
}

internal fn Queue.has_full(self) -> Bool { not @full.is_empty() }

// Takes a full bundle if there is one, and otherwise the fullest. Returns none if there's no work.
internal fn Queue.take_next(edit self) -> Box<Bundle>? {
  if @has_full() { return @full.pop() }
  place = try @filling.find_max_by(bundle => bundle?.used else 0)
  var bundle = try @filling[place].take()

  // The spare lanes get lane 0's points, so that the curve is never sampled anywhere new.
  edit jobs = bundle.jobs
  for lane in bundle.used..lanes {
    jobs.problem[lane] = jobs.problem[0]
    jobs.start[lane] = jobs.start[0]
    jobs.end[lane] = jobs.end[0]
  }

  bundle
}
