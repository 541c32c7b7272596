// How a plain run judges a tail that swings. Like plain.stet, it shares no code with the package.

// A stride is 3/8 of a period. `low` and `high` are the extremes of its first 17 samples, and the
// others are sums over the parts that it has been split into.
pub data Stride { low: F64, high: F64, area: F64 = 0.0, error: F64 = 0.0, spent_error: F64 = 0.0 }

pub type Need = nothing | splits | strides
pub data Estimate { area: F64, error: F64, need: Need }

pub const no_estimate = Estimate { area: 0.0, error: F64.infinity(), need: :strides }

// Here and below, the last stride comes first. It ends `distance` strides from a place that's one
// scale beyond 0, on the other side.
pub fn estimate(strides: [Stride], distance: F64) -> Estimate {
  if not fades(strides) { return no_estimate }

  var area = 0.0, outer = 0.0
  for i in 0..43 {
    area -= shares[i] * outer
    outer += strides[i].area
  }

  drifts = List.filled_by(16, i => smoothed(strides[i..], stride => stride.area))
  errors = List.filled_by(16, i => smoothed(strides[i..], stride => stride.error))
  var largest = 0.0, is_clear = false, above = 0, below = 0, is_slow = false
  for i in 0..8 {
    size = drifts[i].abs()
    if size > smoothed(strides[i..], stride => stride.spent_error) { largest = max(largest, size) }
    if size > errors[i] { is_clear = true }
    if drifts[i] > errors[i] { above += 1 }
    if drifts[i] < -errors[i] { below += 1 }
    needed = (1.0 + 8.5 / (distance - 29.0)) * (size - errors[i])
    if drifts[i + 8].abs() + errors[i + 8] < needed { is_slow = true }
  }

  if not area.is_finite() or (largest == 0.0 and not errors[0].is_finite()) { return no_estimate }
  if largest == 0.0 { return Estimate { area, error: errors[0], need: :nothing } }
  error = 16.0 * largest * distance
  if not error.is_finite() or (is_slow and (above == 8 or below == 8)) { return no_estimate }
  Estimate { area, error, need: if is_clear { :strides } else { :splits } }
}

// The chance that six dice, each numbered from 0 to 7, add up to each total.
const shares: List<F64> = List.filled_by(43, total => F64(ways(6, total)) / 262_144.0)

// allow(may-not-terminate): it goes no deeper than there are dice.
fn ways(dice: Int, total: Int) -> Int {
  if dice == 1 { return Int(0 <= total < 8) }
  var count = 0
  for face in 0..8 { count += ways(dice - 1, total - face) }
  count
}

fn smoothed(strides: [Stride], value: fn(Stride) -> F64) -> F64 {
  var sum = 0.0
  for i in 0..43 { sum += shares[i] * value(strides[i]) }
  sum
}

// The later half of the strides, and at least 64, are compared in groups of 8.
fn fades(strides: [Stride]) -> Bool {
  if strides.size < 64 { return false }
  first = max(strides.size / 16, 8) - 1
  (whole_drop, whole_doubt) = drop(strides, first, 0)
  for group in 0..first {
    (share, doubt) = drop(strides, group + 1, group)
    if not share + doubt >= whole_drop / F64(4 * first) { return false }
  }

  whole_drop > whole_doubt
}

// The share of the height that's lost from one group to another, and how far off that could be.
fn drop(strides: [Stride], from: Int, to: Int) -> (F64, F64) {
  (near, far) = (strides[8 * from..8 * from + 8], strides[8 * to..8 * to + 8])
  (near_top, far_top) = (top(near), top(far))
  if far_top == 0.0 { return (1.0, 0.0) }
  if near_top == 0.0 { return (-F64.infinity(), 0.0) }

  var change = 0.0, wide = 0
  for i in 0..8 {
    change = max(change, (far[i].low / far_top - near[i].low / near_top).abs())
    change = max(change, (far[i].high / far_top - near[i].high / near_top).abs())
    if far[i].high - far[i].low > 1.5 * far_top { wide += 1 }
  }

  doubt = if wide == 8 { 0.0625 } else { min(2.0 * change + 64.0 * F64.epsilon(), 0.0625) }
  (1.0 - far_top / near_top, doubt)
}

fn top(group: [Stride]) -> F64 {
  var height = 0.0
  for stride in group { height = max(height, max(-stride.low, stride.high)) }
  height
}
