// What the caller's function is given, and what it returns.

pub const lanes = 16

// One number for each lane.
pub type Row = [F64; lanes]

// One point in each lane, with the parameters of the problem that the lane is working on.
pub data Block<P: Plain> {
  x: Row,
  parameters: [P; lanes],

  // Lanes from here on are spare. They repeat lane 0, so it's safe to compute them or to skip them.
  used: Size,
}

// Computes a formula in every lane. It becomes vector code if the formula can.
pub inline fn Block.map(self, f: fn(P, F64) -> F64) -> Row {
  var values = [0.0; lanes]
  for k in 0..lanes { values[k] = f(@parameters[k], @x[k]) }
  values
}
