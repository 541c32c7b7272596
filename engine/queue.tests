fn Queue.add_numbered(edit self, problem: Size, shape: Shape) {
  @add(Job { ..no_job, problem }, Interval { from: F64(problem) + 1.0, to: 1e9, shape })
}

test "every piece comes out once, and a bundle is only short when none is full" (
  shapes: List<Shape>,
) {
  var queue = Queue.new()
  many = shapes + shapes + shapes + shapes
  for problem, shape in many { queue.add_numbered(problem, shape) }

  var seen = List<Int>(), last_used = lanes
  while queue.take_next() is some(bundle) {
    expect 0 < bundle.used <= last_used and bundle.level == :coarse
    last_used = bundle.used
    for job in bundle.jobs[..bundle.used] {
      expect many[job.problem] == bundle.shape
      seen.push(job.problem)
    }
  }

  expect seen.sorted() == List.filled_by(many.size, i => i)
}

test "spare lanes repeat lane 0, and not the pieces of an earlier bundle" {
  var queue = Queue.new()
  for problem in 0..lanes + 2 { queue.add_numbered(problem, :inner) }
  expect queue.take_next()?.used == lanes
  short = queue.take_next() else panic("two are left")
  expect short.used == 2
  for lane in 2..lanes {
    expect short.jobs[lane].problem == lanes and short.frames.origin[lane] == F64(lanes + 1)
  }
}

test "a piece that's put back keeps its place on the axis, and waits at its new level" {
  var queue = Queue.new()
  for problem in 0..3 { queue.add_numbered(problem, :edge) }
  done = queue.take_next() else panic("three were added")
  queue.put_back(done, 2, :medium, 0.5)
  again = queue.take_next() else panic("one was put back")
  expect (again.shape, again.level, again.used) == (Shape.edge, Level.medium, 1)
  expect again.jobs[0].problem == 2 and again.last_truncation[0] == 0.5
  expect again.frames.origin[0] == 3.0 and again.frames.span[0] == 1e9 - 3.0
}
