import math { pi, tau }

// What 17 points find in each of `count` strides.
fn sampled(start: F64, period: F64, count: Size, curve: fn(F64) -> F64) -> List<Extent> {
  stride = stride_for(period)
  List.filled_by(count, at => {
    var extent = Extent { lowest: F64.infinity(), highest: -F64.infinity() }
    for point in 0..=16 {
      y = curve(start + stride * (F64(at) + (pi * F64(point) / 32.0).sin().powi(2)))
      extent = Extent { lowest: min(extent.lowest, y), highest: max(extent.highest, y) }
    }

    extent
  })
}

// Whether the curve is seen to fade at any point in its first 400 strides.
fn ever_fades(start: F64, period: F64, curve: fn(F64) -> F64) -> Bool {
  strides = sampled(start, period, 400, curve)
  any count in 0..=400 { are_fading(strides[..count]) }
}

test "swings fade however slowly, and wherever they cross 0" {
  (power, phase, start) = (each(0.01, 0.5, 3.0), each(0.0, 0.4, pi / 2.0), each(2.0, 1e6))
  expect ever_fades(start, tau, x => (x + phase).sin() / x.pow(power))
}

test "a clear fall is seen even if the period is wrong" {
  expect ever_fades(2.0, each(pi, 6.0, 4.0 * pi), x => x.sin() / x)
}

test "swings that grow or keep their height never fade, whatever the period" (seed: u16) {
  phase = F64(seed)
  period = tau * each(1.0, 1.0 + 1e-9 * phase, 1.0 - 1e-6 * phase, 0.3 + 1e-4 * phase)
  power = each(0.0, 0.01)
  expect not ever_fades(2.0, period, x => (x + phase).sin() * x.pow(power))
}

test "level swings never fade if they're so short that each stride has a crest" {
  period = tau * each(8.0 / 3.0, 4.0, 6.0) * (1.0 + each(2e-11, 3e-5))
  phase = 0.2 * F64(each(0..16))
  expect not ever_fades(2.0, period, x => (x + phase).sin())
}

test "level swings never fade if their period holds only in the limit, or rounding shakes them" {
  expect not ever_fades(2.0, tau, x => (1.0 + x * x).sqrt().sin())
  expect not ever_fades(2.0, tau, x => (x + 5.0 / x).cos())
  expect not ever_fades(each(1e6, 1e9, 1e12), tau, x => x.sin())
}

test "a single drop isn't fading" {
  at = each(10.0, 100.0, 500.0, 800.0)
  expect not ever_fades(2.0, tau, x => x.sin() * if x < at { 2.0 } else { 1.0 })
}

test "swings that are all 0 have faded, once there are enough of them" {
  expect are_fading(sampled(2.0, tau, least_strides, _ => 0.0))
  expect not are_fading(sampled(2.0, tau, least_strides - 1, _ => 0.0))
}

test "swings that rise again aren't fading until that's well behind them" {
  strides = sampled(2.0, tau, 160, x => x.cos() * (-(x - 100.0).powi(2) / 2.0).exp())
  expect not are_fading(strides[..least_strides]) and are_fading(strides)
}
