// Finds a bar that only the largest few of many errors reach, without sorting them.

// Returns a bar that the same errors reach as reach the `count`th largest. They all have to lie
// between `least` and `most`, which are finite and not negative.
//
// Positive floats are in the same order as their bits, so this halves a range of bits, in at most
// 63 passes. It stops once the bar falls in the right gap, which usually takes about a dozen.
pub simd fn bar_for_largest(errors: [F64], count: Size, least: F64, most: F64) -> F64 {
  require 0 < count <= errors.size

  // At least `count` errors reach `low`, and none reach `high`, at first.
  var low = least.abs().bits(), high = most.abs().bits() + 1
  while high - low > 1 {
    middle = low + (high - low) / 2
    bar = F64.from_bits(middle)
    var reaching = 0
    for error in errors { reaching += Int(error >= bar) }
    if reaching == count { return bar }
    if reaching > count { low = middle } else { high = middle }
  }

  F64.from_bits(low)
}
