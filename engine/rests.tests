import math { tau }

const stride = 3.0 * tau / F64(lap_size)

// The rest beyond `end`, of a curve whose area from x to infinity is `beyond(x)`.
fn rest_of(end: F64, beyond: fn(F64) -> F64, error: F64 = 1e-18, spent: F64 = 0.0) -> Rest? {
  var strides = [Amount {}; window]
  for at, edit amount in strides {
    (from, to) = (end - stride * F64(at + 1), end - stride * F64(at))
    amount = Amount { area: beyond(from) - beyond(to), error, spent }
  }

  estimate_rest(strides, end / stride)
}

fn is_near(rest: Rest?, area: F64, most_error: F64) -> Bool {
  rest is some(found) and found.area.is_near(area, found.error) and found.error < most_error
}

fn wave(x: F64) -> F64 { x.cos() / x }

test "a rest's weights add up to 1, and are symmetric" {
  expect weights.sum() == 1.0 and weights == weights.reversed()
  expect weights.size + 2 * lap_size - 1 == window
}

test "the rest is found wherever the strides end, and better the further out that is" {
  shift = F64(each(0..7))
  expect is_near(rest_of(200.0 + shift, wave), wave(200.0 + shift), 2e-8)
  expect is_near(rest_of(800.0 + shift, wave), wave(800.0 + shift), 1e-12)
}

test "the rest of a harmonic is found, up to the seventh" {
  harmonic = F64(each(2..lap_size))
  expect is_near(rest_of(800.0, x => wave(harmonic * x)), wave(harmonic * 800.0), 1e-9)
}

test "a rest's error allows for a wrong period" {
  rate = 0.05 * F64(each(1..200))
  if rest_of(400.0, x => wave(rate * x)) is some(rest) {
    expect rest.area.is_near(wave(rate * 400.0), rest.error)
  }
}

test "a rest's error allows for a part that doesn't swing, however slow or wide it is" {
  (power, width) = (each(0.1, 1.0, 4.0), each(1.0, 1e3, 1e7))
  rest = rest_of(400.0, x => wave(x) + 1e-3 * (1.0 + x / width).pow(-power))
  area = wave(400.0) + 1e-3 * (1.0 + 400.0 / width).pow(-power)
  expect if width == 1.0 {
    is_near(rest, area, 1.0)
  } else {
    rest is none or is_near(rest, area, 1.0)
  }
}

test "there's no estimate while a part that doesn't swing grows, or fades too slowly to have an area" {
  power = each(0.5, 1.0, 2.0)
  expect rest_of(each(160.0, 400.0), x => wave(x) + 1e-8 * x.pow(power)) is none
  expect rest_of(each(160.0, 400.0), x => wave(x) + 1e-4 * x.ln()) is none
}

test "a drift that the strides' errors could explain counts, unless they're only rounding" {
  clear = rest_of(400.0, wave) else panic("a wave has a rest")
  expect clear.remedy == :more_strides
  expect rest_of(400.0, wave, error: 1e-9) == Rest { ..clear, remedy: :finer_strides }
  expect rest_of(400.0, wave, error: 1e-9, spent: 1e-9)?.remedy == :nothing
  expect rest_of(400.0, _ => 0.0, error: 0.0) == Rest { area: 0.0, error: 0.0, remedy: :nothing }
}
