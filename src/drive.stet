// The sum that a panel does for each pixel.

must not panic

part proofs/drive

// A gain is in 16,384ths, from 0 to almost 4. It has no sign, so it can't reverse the levels.
pub const unit_gain = 16_384

// An offset is in 256ths of a level, counted from `zero_offset`: from -128 levels to almost 128.
pub const zero_offset = 32_768
pub const offset_steps = 256

// A drive is in sixteenths of a level, and can't go past white.
pub const drive_steps = 16
pub const full_drive = 255 * drive_steps

pub type Drive = i32 where 0 <= it <= full_drive

pub inline fn drive(level: u8, gain: u16, offset: u16) -> Drive {
  claim if level == 0 { result == 0 }

  // This is the formula that README.md gives to a panel's makers.
  claim if level > 0 {
    result == (Int(level) * gain + 64 * (Int(offset) - 32_768) + 512).floor_div(1024).clamp(0, 4080)
  }

  // A pixel that needs no correction is left alone.
  claim if gain == unit_gain and offset == zero_offset { result == Int(level) * drive_steps }

  if level == 0 { return 0 }

  // This is in 16,384ths of a level, and is then rounded to the nearest sixteenth.
  exact = i32(level) * i32(gain) + (i32(offset) - zero_offset) * (unit_gain / offset_steps)
  min(max((exact + 512) >> 10, 0), full_drive)
}

pub proof fn higher_trim_never_drives_lower(level: u8, lower: (u16, u16), higher: (u16, u16)) {
  require lower.0 <= higher.0, lower.1 <= higher.1

  claim drive(level, lower.0, lower.1) <= drive(level, higher.0, higher.1)
}

pub proof fn higher_level_never_drives_lower(lower: u8, higher: u8, gain: u16, offset: u16) {
  require lower <= higher

  claim drive(lower, gain, offset) <= drive(higher, gain, offset)
}

// The same sum in floats, which takes a third as many vector instructions. From 2^23 to 2^24 an F32
// holds only whole numbers, so adding this rounds to a whole drive. It's left in the result, since
// callers subtract something anyway.
pub const float_zero: F32 = 12_582_912.0

// A gain or an offset in 32 bits. With AVX2, a loop that mixes in u16s isn't vectorized.
pub type WideTrim = i32 where 0 <= it <= 65_535

// These are in sixteenths of a level. The offset has a 2,048th added, so that halves round up.
pub inline fn float_gain(gain: WideTrim) -> F32 { F32(gain) * (1.0 / 1024.0) }

pub inline fn float_offset(offset: WideTrim) -> F32 {
  F32(offset).mul_add(1.0 / 16.0, -2048.0 + 1.0 / 2048.0)
}

// Any sum that isn't clamped is a whole number of 2,048ths below 2^23, so it's exact.
pub inline fn float_drive(level: F32, gain: F32, offset: F32) -> F32 {
  rounded = level.mul_add(gain, offset) + float_zero
  lit = if rounded > float_zero { rounded } else { float_zero }
  if lit < float_zero + F32(full_drive) { lit } else { float_zero + F32(full_drive) }
}

pub spec fn as_float(driven: Int) -> F32 { float_zero + F32(u16(driven.clamp(0, full_drive))) }

// Black is left out, since it's never captured and so never predicted.
pub proof fn float_drive_is_drive(level: u8, gain: u16, offset: u16) {
  require level > 0

  claim identical(
    float_drive(F32(level), float_gain(gain), float_offset(offset)),
    as_float(drive(level, gain, offset)),
  )

  driven = u16(drive(level, gain, offset))
  sum = F32(level).mul_add(float_gain(gain), float_offset(offset))
  sum_is_near_drive(level, gain, offset)
  rounds_to_drive(sum, driven)
  in_floats = float_drive(F32(level), float_gain(gain), float_offset(offset))
  prove in_floats == as_float(driven)
  equal_is_identical(in_floats, as_float(driven))
}

// No drive is lost or put out of order by being a float.
pub proof fn floats_keep_drives(a: Drive, b: Drive) {
  claim (as_float(a) - float_zero).to_int_clamped(0, full_drive) == a
  claim (as_float(a) >= as_float(b)) == (a >= b)

  was_tried(all_numbers, u16(a))
  was_tried(all_numbers, u16(b))
  if a < b {
    whole_numbers_are_apart(u16(a), u16(b), as_float(a), as_float(b))
  }
}
