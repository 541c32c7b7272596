// The sample points and weights of the integration rules.
//
// Every rule is Fejér's second rule, which samples u = sin²(angle / 2) at equal steps of the angle
// from 0 to pi. Halving the step keeps all the old points, so no evaluation is wasted. A shape then
// stretches u over a piece.
//
// The error is estimated by null rules. Each is a weighted sum that gives 0 for any polynomial of
// low degree, and so measures what the points have failed to resolve.
//
// At those points, a Chebyshev polynomial of high degree has the very heights of one of low degree.
// Only a whole range lines up with one, so that shape also has probes: points off the grid, where
// the curve has to be what the others predict.

import math { pi }

// How far a piece has been refined. `most_points` is what that costs in all, in the dearest shape.
pub table Level | steps: Int | most_points: Int {
  coarse        | 16         | 17
  medium        | 32         | 33
  fine          | 64         | 65
}

pub const level_count = 3
pub const null_rule_count = 4

// The most points that one halving adds.
pub const most_added = 32

// Each probe is checked as a part of one null rule. The places were chosen by search, so that no
// Chebyshev polynomial up to degree 32,768 comes close to passing at both.
pub data Probe { place: F64, null_rule: Int where 0 <= it < null_rule_count }

pub const probes = [Probe { place: 0.2725, null_rule: 1 }, Probe { place: 0.6113, null_rule: 3 }]
pub const probe_count = 2

// This keeps a probe's rounding noise down to that of the rest of its null rule.
const probe_share = 1.0 / 32.0

pub table Level.next(self) -> Level? {
  :coarse => :medium
  :medium => :fine
  :fine   => none
}

// How a piece's points are laid out. A limit or a break point may be singular, so an end that lies
// on one is open, and is never sampled. Other ends are sampled, or a jump could hide between the
// end and the nearest point.
pub type Shape =
  | whole       // u, with both ends open
  | inner       // u, with neither end open
  | edge        // u², which crowds toward the open end and cancels an inverse square root there
  | steep_edge  // u⁴, for an end that is still stubborn
  | tail        // 1 / u², which runs from 1 to infinity

pub const shape_count = 5

pub inline fn Shape.has_probes(self) -> Bool { self is :whole }

// Where u falls, as a multiple of the piece's span.
pub table Shape.position(self, u: F64) -> F64 {
  :whole or :inner | _ => u
  :edge            | _ => u * u
  :steep_edge      | _ => (u * u) * (u * u)
  :tail            | _ => 1.0 / (u * u)
}

// The size of the derivative of `position`.
table Shape.stretch(self, u: F64) -> F64 {
  :whole or :inner | _ => 1.0
  :edge            | _ => 2.0 * u
  :steep_edge      | _ => 4.0 * u * u * u
  :tail            | _ => 2.0 / (u * u * u)
}

// This is 0 at each open end, so that the null rules can do without a sample there.
table Shape.taper(self, u: F64) -> F64 {
  :whole                        | _ => 4.0 * u * (1.0 - u)
  :inner                        | _ => 1.0
  :edge or :steep_edge or :tail | _ => u
}

// Turns the null rules' sums into an error estimate. An open end can hide most of a singularity, so
// those shapes are trusted less. The factors were chosen by trying curves with known areas.
pub fn Shape.error_factor(self, level: Level) -> F64 {
  if self is :inner { 6.0 / F64(level.steps) } else { 2.0 }
}

// A sample point, with its weight in each level's area and in each null rule.
pub data Node {
  position: F64,
  area: [F64; level_count],
  nulls: [F64; null_rule_count],

  // Its height on the steepest curve whose area is trusted to exist.
  steepest: F64,
}

// That curve is a power of the distance, a little to the safe side of 1 / x, which has no area.
fn Shape.steepest(self, u: F64) -> F64 {
  @position(u).pow(if self is :tail { -1.05 } else { -0.95 })
}

// The points that a piece starts with, before its step is first halved. Any probes come first.
pub fn Shape.first_nodes(self) -> [Node] { node_table[Int(self)][0] }

// The points that are added by halving the step to reach this level. They start from u = 0.
pub fn Shape.added_nodes(self, level: Level) -> [Node] { node_table[Int(self)][Int(level) + 1] }

// A probe's weight in its null rule. It depends on the level, so it can't be in a running sum.
pub fn Level.probe_weight(self, probe: Size) -> F64 { probe_weights[Int(self)][probe] }

// How many points a piece has sampled in all when it reaches this level.
pub fn Shape.points(self, level: Level) -> Int {
  claim 0 < result <= level.most_points

  match self {
    :whole => level.steps - 1 + probe_count
    :inner => level.steps + 1
    :edge | :steep_edge | :tail => level.steps
  }
}

// The least distance between a point and an end of a finite piece, as a share of its width.
pub fn Shape.closest_gap(self) -> F64 { @position(least_u) }

// A node's place is the number of the finest steps that lead to it.
const last_place = Level.fine.steps

const least_u = u_at(1)
const node_table: List<List<List<Node>>> = Shape.all.map(shape => nodes_by_halving(shape))

const probe_weights: List<List<F64>> =
  Level.all.map(level => probes.map(probe => balance_of(probe, level)))

fn nodes_by_halving(shape: Shape) -> List<List<Node>> {
  first_step = 2 * last_place / Level.coarse.steps
  from = if shape is :inner { 0 } else { first_step }
  to = if shape is :whole { last_place - first_step } else { last_place }
  probed: List<Node> = if shape.has_probes() {
    probes.map(probe => node_for(probe, shape))
  } else {
    []
  }

  var groups: List<List<Node>> = [probed + nodes_between(shape, from, to, first_step)]
  for level in Level.all {
    step = last_place / level.steps
    groups.push(nodes_between(shape, step, last_place - step, 2 * step))
  }

  groups
}

// A probe adds nothing to the running sums.
fn node_for(probe: Probe, shape: Shape) -> Node {
  Node {
    position: probe.place,
    area: [0.0; level_count],
    nulls: [0.0; null_rule_count],
    steepest: shape.steepest(probe.place),
  }
}

fn nodes_between(shape: Shape, from: Int, to: Int, step: Int) -> List<Node> {
  List.filled_by((to - from) / step + 1, i => node_at(shape, from + i * step))
}

fn angle_at(place: Int) -> F64 { pi * F64(place) / F64(last_place) }
fn u_at(place: Int) -> F64 { (angle_at(place) / 2.0).sin().powi(2) }

fn node_at(shape: Shape, place: Int) -> Node {
  angle = angle_at(place)
  u = u_at(place)
  is_end = place == 0 or place == last_place

  var area = [0.0; level_count]
  for i, level in Level.all {
    if not is_end and place % (last_place / level.steps) == 0 {
      area[i] = fejer_weight(angle, level.steps) * shape.stretch(u)
    }
  }

  // A null rule's signs alternate from point to point. They're left out here, so that one running
  // sum serves every level: a level's null rule is the old points' sum less the added points' sum.
  var nulls = [0.0; null_rule_count]
  size = shape.taper(u) * shape.stretch(u) * if is_end { 0.5 } else { 1.0 }
  for m in 0..null_rule_count { nulls[m] = size * (F64(m) * angle).cos() }
  if shape.has_probes() {
    for probe in probes { nulls[probe.null_rule] += share_in(probe, u) }
  }

  Node { position: shape.position(u), area, nulls, steepest: shape.steepest(u) }
}

// A point's weight in predicting a probe's height, by the barycentric formula, without its sign.
fn share_in(probe: Probe, u: F64) -> F64 { probe_share * Shape.whole.taper(u) / (probe.place - u) }

// The weight that cancels the other points' shares, if a probe's height is what they predict.
fn balance_of(probe: Probe, level: Level) -> F64 {
  var sum = 0.0
  for k in 1..level.steps {
    share = share_in(probe, u_at(k * last_place / level.steps))
    sum += if k % 2 == 0 { -share } else { share }
  }

  sum
}

fn fejer_weight(angle: F64, steps: Int) -> F64 {
  var sum = 0.0
  for k in 1..steps by 2 { sum += (F64(k) * angle).sin() / F64(k) }
  2.0 * angle.sin() * sum / F64(steps)
}
