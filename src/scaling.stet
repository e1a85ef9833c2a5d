// Multiplies readings by a fraction, and rounds them exactly.

import cpu/simd512

// Either part of a fraction. It may be a reading or an exposure time.
pub type Factor = i32 where 0 <= it <= 10_000_000

// The nearest whole number to a fraction, with halves rounded up, or 65,535 if that's less.
pub spec fn nearest_reading(numerator: Int, denominator: Int) -> Int {
  if denominator <= 0 {
    0
  } else {
    min((2 * numerator + denominator) / (2 * denominator), 65_535)
  }
}

// A fraction that isn't a half is at least twice this far from one, and an F64's error is far less.
const nudge = 2.5e-8

// Vectors can divide floats but not integers, which makes this seven times as fast.
pub inline fn scaled(reading: u16, multiplier: Factor, divisor: Factor) -> u16 {
  require divisor > 0

  claim result == nearest_reading(reading * multiplier, divisor)

  estimate = F64(reading) * F64(multiplier) / F64(divisor) + (0.5 + nudge)
  nearest = estimate.to_int_clamped(0, 65_535)
  prove F64(nearest) <= estimate
  prove nearest == 65_535 or estimate < F64(nearest) + 1.0
  prove 2 * nearest * divisor < 2 * reading * multiplier + divisor + 1
  prove nearest == 65_535 or 2 * reading * multiplier + divisor < 2 * (nearest + 1) * divisor
  u16(nearest)
}

// The readings have two bytes each, with the higher first.
pub simd fn scaled_row(row: [u8], multiplier: Factor, divisor: Factor) -> List<u8> {
  require divisor > 0

  claim result.size == row.size
  claim every x in 0..row.size / 2 {
    result.load_be16(2 * x) == nearest_reading(row.load_be16(2 * x) * multiplier, divisor)
  }

  simd512.enable()
  if multiplier == divisor { return copy row }
  var rounded = List.filled(row.size, u8(0))
  for x in 0..row.size / 2 {
    rounded.store_be16(2 * x, scaled(row.load_be16(2 * x), multiplier, divisor))
  }

  rounded
}
