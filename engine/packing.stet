// Moves chosen lanes from one row to another, with one shuffle for the whole row.

import masks
import ./blocks { lanes }

pub type Lane = Int where 0 <= it < lanes

// A set of lanes, with one bit for each.
pub type Lanes = u16

pub inline fn lanes_where(is_in: fn(Lane) -> Bool) -> Lanes { masks.bitmask_x16(k => is_in(k)) }

pub inline fn has_lane(set: Lanes, lane: Lane) -> Bool { ((set >> lane) & 1) == 1 }

pub inline fn with_lane(set: Lanes, lane: Lane) -> Lanes {
  claim every k in 0..lanes { has_lane(result, k) == (has_lane(set, k) or k == lane) }

  set | (u16(1) << lane)
}

pub inline fn without_lane(set: Lanes, lane: Lane) -> Lanes {
  claim every k in 0..lanes { has_lane(result, k) == (has_lane(set, k) and k != lane) }

  set & ~(u16(1) << lane)
}

pub inline fn first_lanes(count: Size) -> Lanes {
  require count <= lanes

  u16((1 << count) - 1)
}

// Removes the lowest lane from a set, and returns it.
pub inline fn take_first(edit set: Lanes) -> Lane {
  require set != 0

  claim result == (old set).trailing_zeros() and result < set.trailing_zeros()
  claim has_lane(old set, result)
  claim every k in 0..lanes { has_lane(set, k) == (has_lane(old set, k) and k != result) }

  lane = set.trailing_zeros()
  set &= set - 1
  lane
}

pub inline fn each_lane(set: Lanes, f: fn(Lane)) {
  var left = set
  while left != 0 {
    f(left.trailing_zeros())
    left &= left - 1
  }
}

// Says which lane of a source row each lane of a target row takes, from `start` on.
pub data Packing { sources: [Int; lanes], start: Lane }

// Lines up the chosen lanes from `start` on. Those that don't fit wrap around to lane 0.
pub inline fn Packing.of(chosen: Lanes, start: Lane) -> Packing {
  low = Int(chosen & 0xff)
  high = members[Int(chosen >> 8)] | 0x8888_8888
  digits = (members[low] | (high <<% (4 * u8(low).count_ones()))).rotate_left(4 * start)
  var sources = [0; lanes]
  for k in 0..lanes { sources[k] = Int((digits >> (4 * k)) & 15) }
  Packing { sources, start }
}

// The same packing, for the lanes that wrapped around.
pub inline fn Packing.rest(self) -> Packing { Packing { ..self, start: 0 } }

// Keeps the target's lanes before `start`. Those after the last chosen one are left meaningless.
pub inline fn Packing.apply<T: Plain>(self, source: [T; lanes], edit target: [T; lanes]) {
  for k in 0..lanes {
    moved = source[@sources[k] & 15]
    target[k] = if k < @start { target[k] } else { moved }
  }
}

// For each set of eight lanes, the numbers of its members as hexadecimal digits, lowest first.
const members: [u64; 256] = list_members()

fn list_members() -> [u64; 256] {
  var table = [u64(0); 256]
  for set in 0..256 {
    for lane in reverse 0..8 {
      if ((set >> lane) & 1) == 1 { table[set] = (table[set] << 4) | u64(lane) }
    }
  }

  table
}
