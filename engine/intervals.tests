import ./first_intervals { intervals_between }
import ./rules { Level }

const infinity = F64.infinity()

fn sample_points(interval: Interval) -> List<F64> {
  var nodes = copy interval.shape.first_nodes()
  for level in Level.all { nodes.extend(interval.shape.added_nodes(level)) }
  nodes.map(node => interval.origin() + interval.span() * node.position)
}

test "splits close in faster and faster on an open end" {
  (edge, _) = Interval { from: 0.0, to: 128.0, shape: :whole }.halves() else panic("it has room")
  (steep, inner) = edge.halves() else panic("it has room")
  (steeper, _) = steep.halves() else panic("it has room")
  expect edge == Interval { from: 0.0, to: 64.0, shape: :edge }
  expect steep == Interval { from: 0.0, to: 16.0, shape: :steep_edge }
  expect inner == Interval { from: 16.0, to: 64.0, shape: :inner }
  expect steeper == Interval { from: 0.0, to: 1.0, shape: :steep_edge }
}

test "a tail sheds a finite interval" {
  (tail, inner) = intervals_between(-infinity, 0.0)[0].halves() else panic("it has room")
  expect tail == Interval { from: -infinity, to: -16.0, shape: :tail, is_flipped: true }
  expect inner == Interval { from: -16.0, to: -4.0, shape: :inner }
}

// Each bit of `turns` picks a half, and the last one is then repeated until there's no more room.
test "however an interval is split, the halves meet and the points stay inside" (turns: u8) {
  (from, to) = each(
    (0.0, 1.0),
    (-3.0, 1e-9),
    (1e9, 1e9 + 1.0),
    (1e299, infinity),
    (-infinity, -7.0),
    (-F64.max_value(), F64.max_value()),
  )

  for first in intervals_between(from, to) {
    var interval = first, depth = 0
    while interval.halves() is some((low, high)) {
      expect low.from == interval.from and low.to == high.from and high.to == interval.to
      interval = if ((turns >> min(depth, 7)) & 1) == 0 { low } else { high }
      expect sample_points(interval).all(x => from < x < to)
      depth += 1
    }

    expect depth < 2100
  }
}

// A half's first samples are coarser than those of the first look, but mustn't lose what it saw.
test "a split never takes the points much further from an open end" {
  (from, width) = (each(0.0, 1.0, -1e9), each(1.0, 0.7, 3e5))
  var interval = Interval { from, to: from + 10.0 * width, shape: :edge }
  while interval.halves() is some((low, _)) {
    if interval.shape is not :steep_edge {
      expect low.span() * low.shape.closest_gap()
        <= 2.0 * interval.span() * interval.shape.closest_gap()
    }

    interval = low
  }
}
