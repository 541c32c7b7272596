// Finds the lanes whose curves are so steep toward an open end that their areas may not exist.
//
// Such a piece gets no estimate. It's split until the curve levels off, or floats run out.

import ./blocks { Row }
import ./bundles { Bundle }
import ./packing { Lane, Lanes, each_lane, lanes_where, with_lane }
import ./rules { Node, most_added }

// How many samples at an open end show that a curve is too steep. With two, one that merely crosses
// 0 at the second would be.
const steep_samples = 3

// A tail that's still too steep this many units from 0 is given up. If it were followed further,
// its formula might overflow to a height of 0, and the area up to there would pass for the whole.
const farthest_steep_tail = 1e50

// The lanes that are too steep, and those of them that aren't to be followed any further.
pub data Steepness { too_steep: Lanes, given_up: Lanes }

// `heights` are those at the nodes that the bundle's level added. They have to stay an array: if
// they're passed as a slice, the kernel's sampling loop is up to a tenth slower with AVX-512.
pub inline fn Steepness.of(
  bundle: Bundle,
  heights: [Row; most_added],
  unit_of: fn(Lane) -> F64,
) -> Steepness {
  if bundle.shape is :inner { return Steepness { too_steep: 0, given_up: 0 } }
  nodes = bundle.shape.added_nodes(bundle.level)
  var too_steep = steep_through(nodes[..steep_samples], at => heights[at]), given_up: Lanes = 0
  if bundle.shape is :whole {
    too_steep |= steep_through(nodes[..steep_samples], at => heights[nodes.size - 1 - at])
  }

  if too_steep != 0 and bundle.shape is :tail {
    // A curve that wavers can be too steep at a few samples by chance, so giving up takes them all.
    each_lane(steep_through(nodes, at => heights[at]), k => {
      is_far = bundle.jobs.start[k].abs() > farthest_steep_tail * unit_of(k)
      if is_far { given_up = with_lane(given_up, k) }
    })
  }

  Steepness { too_steep, given_up }
}

// The lanes that are steeper than the steepest curve all through these nodes, which run inward from
// an open end.
inline fn steep_through(nodes: [Node], heights_at: fn(Size) -> Row) -> Lanes {
  var steep: Lanes = 0xffff
  for at in 1..nodes.size {
    (outer, inner) = (heights_at(at - 1), heights_at(at))
    most = nodes[at - 1].steepest / nodes[at].steepest
    steep &= lanes_where(k => outer[k].abs() > most * inner[k].abs())
  }

  steep
}
