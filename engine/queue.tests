import ./problems { Tolerance }

const any_round = Round { goal: Tolerance {}, least: :coarse, most: :coarse }

fn Queue.add_numbered(edit self, problem: Size, shape: Shape) {
  @add(problem, 0, 0, Interval { from: F64(problem) + 1.0, to: 1e9, shape }, any_round)
}

test "every piece comes out once, and a bundle is only short when none is full" (
  shapes: List<Shape>,
) {
  var queue = Queue.new()
  many = shapes + shapes + shapes + shapes
  for problem, shape in many { queue.add_numbered(problem, shape) }

  var seen = List<Int>(), last_used = lanes
  while queue.take_next() is some(bundle) {
    expect 0 < bundle.used <= last_used and bundle.level == :coarse
    last_used = bundle.used
    for problem in bundle.jobs.problem[..bundle.used] {
      expect many[problem] == bundle.shape
      seen.push(problem)
    }
  }

  expect seen.sorted() == List.filled_by(many.size, i => i)
}

test "spare lanes repeat lane 0, and not the pieces of an earlier bundle" {
  var queue = Queue.new()
  for problem in 0..lanes { queue.add_numbered(problem, :inner) }
  full = queue.take_next() else panic("a bundle was filled")
  expect full.used == lanes
  queue.put_back(full, 0)
  for problem in lanes..lanes + 2 { queue.add_numbered(problem, :inner) }
  short = queue.take_next() else panic("two are left")
  expect short.used == 2
  for lane in 2..lanes {
    expect short.jobs.problem[lane] == lanes and short.jobs.start[lane] == F64(lanes + 1)
  }
}

test "a piece that's put back keeps its place on the axis, and waits at its new level" {
  var queue = Queue.new()
  for problem in 0..3 { queue.add_numbered(problem, :edge) }
  var done = queue.take_next() else panic("three were added")
  done.sums.truncation[2] = 0.5
  queue.put_back(done, 0b100)
  again = queue.take_next() else panic("one was put back")
  expect (again.shape, again.level, again.used) == (Shape.edge, Level.medium, 1)
  expect again.jobs.problem[0] == 2 and again.sums.truncation[0] == 0.5
  expect again.jobs.start[0] == 3.0 and again.jobs.end[0] == 1e9
}

test "the pieces that are put back from many bundles all come out again" (sets: List<Lanes>) {
  var queue = Queue.new(), expected = List<Int>(), seen = List<Int>()
  for problem in 0..sets.size * lanes {
    queue.add_numbered(problem, :inner)
    if ((sets[problem / lanes] >> (problem % lanes)) & 1) == 1 { expected.push(problem) }
  }

  while queue.take_next() is some(bundle) {
    if bundle.level is :coarse {
      queue.put_back(bundle, sets[bundle.jobs.problem[0] / lanes])
    } else {
      seen.extend(bundle.jobs.problem[..bundle.used])
    }
  }

  expect seen.sorted() == expected
}
