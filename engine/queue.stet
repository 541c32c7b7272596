// The queue that all problems share, which packs their unfinished pieces into full bundles.
//
// Pieces can share a bundle if they need the same nodes next. So there's one bundle being filled
// for each shape and level, and it joins the queue when its last lane is taken.

import ./blocks { Row, lanes }
import ./intervals { Interval }
import ./kernel { Frames, Sums }
import ./problems { Tolerance }
import ./progress { Round }
import ./rules { Level, Shape, level_count }

pub type Lane = Int where 0 <= it < lanes

// Says which piece a lane is working on, and when it may stop.
internal data Job { problem: Size, piece: Size, round: Round }

// A piece for each lane, laid out in rows for the kernel. They're all to be brought up to `level`.
internal data Bundle {
  shape: Shape,
  level: Level,
  used: Size = 0,
  jobs: [Job; lanes] = [no_job; lanes],
  frames: Frames = Frames { origin: [0.0; lanes], span: [0.0; lanes], magnitude: [0.0; lanes] },
  sums: Sums = Sums.new(),

  // Each lane's truncation error at the level before.
  last_truncation: Row = [0.0; lanes],
}

const no_job = Job {
  problem: 0,
  piece: 0,
  round: Round { goal: Tolerance {}, least: :coarse, most: :coarse },
}

internal type Queue { filling: List<Bundle>, full: List<Bundle> = [] }

internal fn Queue.new() -> Queue {
  Queue { filling: Shape.all.flat_map(shape => Level.all.map(level => Bundle { shape, level })) }
}

fn place_of(shape: Shape, level: Level) -> Size { Int(shape) * level_count + Int(level) }

// Adds a piece that hasn't been sampled yet.
internal fn Queue.add(edit self, job: Job, interval: Interval) {
  place = place_of(interval.shape, :coarse)
  edit bundle = @filling[place]
  lane = bundle.used
  bundle.jobs[lane] = job
  bundle.frames.origin[lane] = interval.origin()
  bundle.frames.span[lane] = interval.span()
  bundle.frames.magnitude[lane] = interval.magnitude()
  @close_lane(place)
}

// Puts back the piece in one lane of a bundle that has been run, to have its step halved again.
internal fn Queue.put_back(edit self, done: Bundle, from: Lane, level: Level, truncation: F64) {
  place = place_of(done.shape, level)
  edit bundle = @filling[place]
  lane = bundle.used
  bundle.jobs[lane] = done.jobs[from]
  bundle.frames.origin[lane] = done.frames.origin[from]
  bundle.frames.span[lane] = done.frames.span[from]
  bundle.frames.magnitude[lane] = done.frames.magnitude[from]
  bundle.sums.copy_lane(lane, done.sums, from)
  bundle.last_truncation[lane] = truncation
  @close_lane(place)
}

fn Queue.close_lane(edit self, place: Size) {
  edit bundle = @filling[place]
  bundle.used += 1
  if bundle.used == lanes {
    @full.push(bundle)
    bundle.used = 0
  }
}

internal fn Queue.has_full(self) -> Bool { not @full.is_empty() }

// Takes a full bundle if there is one, and otherwise the fullest. Returns none if there's no work.
internal fn Queue.take_next(edit self) -> Bundle? {
  if @has_full() { return @full.pop() }
  place = try @filling.find_max_by(bundle => bundle.used)
  if @filling[place].used == 0 { return none }

  // The spare lanes get lane 0's points, so that the curve is never sampled anywhere new.
  var bundle = @filling[place]
  @filling[place].used = 0
  for lane in bundle.used..lanes {
    bundle.jobs[lane] = bundle.jobs[0]
    bundle.frames.origin[lane] = bundle.frames.origin[0]
    bundle.frames.span[lane] = bundle.frames.span[0]
  }

  bundle
}
