// Why the drive in floats is exact.
//
// The prover takes the worst case of every rounding, so it can't see that a step is exact. The
// steps that depend on just one 16-bit number are tried on all of them as the program is built.
// That leaves one rounding, in `mul_add`, which is less than the 2,048th by which a sum misses a
// tie.

part of drive

// A sum is never further than this from its drive, unless it's clamped.
const furthest: F32 = 0.5 - 1.0 / 4096.0

fn converts_exactly(number: u16) -> Bool {
  F64(F32(number)) == F64(number)
    and F64(float_gain(number)) == F64(number) / 1024.0
    and F64(float_offset(number)) == F64(number) / 16.0 - 2048.0 + 1.0 / 2048.0
}

fn is_held_exactly(driven: u16) -> Bool {
  (low, high) = (F32(driven) - furthest, F32(driven) + furthest)
  F64(low) == F64(driven) - F64(furthest)
    and F64(high) == F64(driven) + F64(furthest)
    and low + float_zero == float_zero + F32(driven)
    and high + float_zero == float_zero + F32(driven)
    and F64(float_zero + F32(driven)) == F64(float_zero) + F64(driven)
    and (float_zero + F32(driven) - float_zero).to_int_clamped(0, full_drive) == driven
}

data Tried { last: u16 }
  where every number in 0..=Int(last) {
    converts_exactly(u16(number)) and (number > full_drive or is_held_exactly(u16(number)))
  }

// The build fails if any number breaks the `where`.
const all_numbers = Tried { last: 65_535 }

proof fn was_tried(tried: Tried, number: u16) {
  require number <= tried.last

  claim converts_exactly(number)
  claim if number <= full_drive { is_held_exactly(number) }
}

proof fn sum_is_near_drive(level: u8, gain: u16, offset: u16) {
  require level > 0

  spec driven = u16(drive(level, gain, offset))
  spec sum = F32(level).mul_add(float_gain(gain), float_offset(offset))
  claim sum.abs() <= 1e6
  claim if driven > 0 { sum >= F32(driven) - furthest }
  claim if driven < full_drive { sum <= F32(driven) + furthest }

  was_tried(all_numbers, level)
  was_tried(all_numbers, gain)
  was_tried(all_numbers, offset)
  was_tried(all_numbers, driven)
  exact = Int(level) * gain + 64 * (Int(offset) - zero_offset)
  prove if driven > 0 { exact >= 1024 * driven - 512 }
  prove if driven < full_drive { exact <= 1024 * driven + 511 }
}

proof fn rounds_to_drive(sum: F32, driven: u16) {
  require sum.abs() <= 1e6, driven <= full_drive

  claim if sum >= F32(driven) - furthest { sum + float_zero >= float_zero + F32(driven) }
  claim if sum <= F32(driven) + furthest { sum + float_zero <= float_zero + F32(driven) }

  was_tried(all_numbers, driven)
  rounding_keeps_order(F32(driven) - furthest, sum)
}

proof fn rounding_keeps_order(a: F32, b: F32) {
  require a.abs() <= 1e6, b.abs() <= 1e6

  claim if a <= b { a + float_zero <= b + float_zero }
}

proof fn equal_is_identical(a: F32, b: F32) {
  require a == b, a >= float_zero

  claim identical(a, b)
}

proof fn whole_numbers_are_apart(a: u16, b: u16, float_a: F32, float_b: F32) {
  require a < b, F64(float_a) == F64(float_zero) + F64(a), F64(float_b) == F64(float_zero) + F64(b)

  claim float_a < float_b
}
