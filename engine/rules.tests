// The points that a piece already has when its step is halved to reach this level.
fn older_nodes(shape: Shape, level: Level) -> List<Node> {
  var nodes = copy shape.first_nodes()
  for earlier in Level.all[..Int(level)] { nodes.extend(shape.added_nodes(earlier)) }
  nodes
}

fn all_nodes(shape: Shape, level: Level) -> List<Node> {
  older_nodes(shape, level) + shape.added_nodes(level)
}

// A curve that the shape's stretching turns into u^degree, so that its area is 1 / (degree + 1).
fn power_of_u(shape: Shape, degree: Int, x: F64) -> F64 {
  match shape {
    :whole | :inner => x.powi(degree)
    :edge => x.pow(F64(degree - 1) / 2.0) / 2.0
    :steep_edge => x.pow(F64(degree - 3) / 4.0) / 4.0
    :tail => x.pow(F64(-degree - 3) / 2.0) / 2.0
  }
}

fn null_rule(shape: Shape, level: Level, m: Int, f: fn(F64) -> F64) -> F64 {
  older = older_nodes(shape, level).sum(node => node.nulls[m] * f(node.position))
  var probed = 0.0
  for at, probe in probes {
    if shape.has_probes() and probe.null_rule == m {
      probed += level.probe_weight(at) * f(shape.first_nodes()[at].position)
    }
  }

  older - shape.added_nodes(level).sum(node => node.nulls[m] * f(node.position)) + probed
}

expect Level.all.size == level_count
  and Shape.all.size == shape_count
  and probes.size == probe_count

expect Shape.all.all(shape => shape.added_nodes(:fine).size == most_added)

test "a level has as many points as it's charged for, and none twice" {
  shape = each(Shape.all)
  level = each(Level.all)
  var positions = all_nodes(shape, level).map(node => node.position).sorted_by(x => x)
  expect positions.size == shape.points(level)
  positions.dedup()
  expect positions.size == shape.points(level)
}

test "only the ends that aren't open are sampled" {
  shape = each(Shape.all)
  positions = all_nodes(shape, :fine).map(node => node.position)
  expect positions.has(0.0) == (shape is :inner)
  expect positions.has(1.0) == (shape is not :whole)
  expect positions.all(x => if shape is :tail { 1.0 <= x < 1e7 } else { 0.0 <= x <= 1.0 })
}

test "each rule is exact for polynomials in u" {
  shape = each(Shape.all)
  level = each(Level.all)
  nodes = all_nodes(shape, level)
  for degree in 0..level.steps {
    area = nodes.sum(node => node.area[Int(level)] * power_of_u(shape, degree, node.position))
    expect area.is_near(1.0 / F64(degree + 1), 1e-15)
  }
}

test "the null rules ignore polynomials of low degree" {
  shape = each(Shape.all)
  level = each(Level.all)
  for m in 0..null_rule_count {
    for degree in 0..level.steps - 5 {
      expect null_rule(shape, level, m, x => power_of_u(shape, degree, x)).abs() < 1e-14
    }
  }
}

test "the null rules notice a jump between any two points" {
  shape = each(Shape.all)
  level = each(Level.all)
  positions = all_nodes(shape, level).map(node => node.position).sorted_by(x => x)
  for jump in positions[1..] {
    stepped = null_rule(shape, level, 0, x => if x < jump { 0.0 } else { power_of_u(shape, 0, x) })
    expect stepped.abs() > 1e-4
  }
}
