// Estimates the area beyond a tail's last stride.
//
// The running area swings about the true one, so its mean over a lap is much closer. That mean is
// taken again and again, which also evens out lopsided swings, up to their seventh harmonic. What
// the result still moves by from one stride to the next, its drift, shows what hasn't canceled.

import ./swings { lap_size }

// An area, give or take an error. Splitting can't reduce the part of that which is `spent`.
pub data Amount { area: F64 = 0.0, error: F64 = 0.0, spent: F64 = 0.0 }

// What would reduce a rest's error.
pub type Remedy =
  | nothing        // Its drift is only rounding.
  | finer_strides  // Its drift may come from the strides' own errors.
  | more_strides

pub data Rest { area: F64, error: F64, remedy: Remedy }

// More passes would need fewer strides, but would weigh the last ones too lightly to notice a bump.
const passes = 6
const weights: List<F64> = repeated_mean()

// How many strides an estimate is made from, which is enough for two laps of drifts.
pub const window = passes * (lap_size - 1) + 2 * lap_size

// A part of the curve that doesn't swing keeps the drift going. If it fades faster than x^-1.0625,
// the area that it has left is less than this many times the drift times the distance.
const caution = 16.0

// `strides` runs inward from the last one, which ends `distance` strides from where the curve's
// bulk might be. Returns none if no bound can be put on the error.
pub fn estimate_rest(strides: [Amount; window], distance: F64) -> Rest? {
  var area = 0.0, since = 0.0
  for at, weight in weights {
    area -= weight * since
    since += strides[at].area
  }

  var drifts = [Amount {}; 2 * lap_size]
  for at, edit drift in drifts {
    for k, weight in weights {
      drift.area += weight * strides[at + k].area
      drift.error += weight * strides[at + k].error
      drift.spent += weight * strides[at + k].spent
    }
  }

  var unexplained = 0.0
  for drift in drifts[..lap_size] {
    if drift.area.abs() > drift.spent { unexplained = max(unexplained, drift.area.abs()) }
  }

  is_clear = drifts[..lap_size].any(drift => drift.area.abs() > drift.error)
  rest = if unexplained == 0.0 {
    Rest { area, error: drifts[0].error, remedy: :nothing }
  } else {
    remedy: Remedy = if is_clear { :more_strides } else { :finer_strides }
    Rest { area, error: caution * unexplained * distance, remedy }
  }

  if area.is_finite() and rest.error.is_finite() and not lingers(drifts, distance) {
    rest
  } else {
    none
  }
}

// Whether the drift keeps its sign all through the last lap, and clearly isn't fading as fast as
// `caution` needs. It could then add up to anything.
fn lingers(drifts: [Amount; 2 * lap_size], distance: F64) -> Bool {
  (last, previous) = (drifts[..lap_size], drifts[lap_size..])
  is_steady =
    last.all(drift => drift.area > drift.error) or last.all(drift => -drift.area > drift.error)
  least_ratio = 1.0 + (1.0 + 1.0 / caution) * F64(lap_size) / (distance - F64(window / 2))
  is_steady and any at, drift in last {
    previous[at].area.abs() + previous[at].error < least_ratio * (drift.area.abs() - drift.error)
  }
}

fn repeated_mean() -> List<F64> {
  var shares: List<F64> = [1.0]
  for _ in 0..passes {
    var spread = List.filled(shares.size + lap_size - 1, 0.0)
    for at, share in shares {
      for k in 0..lap_size { spread[at + k] += share / F64(lap_size) }
    }

    shares = spread
  }

  shares
}
