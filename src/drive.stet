// The sum that a panel does for each pixel. Everything else predicts with this same function.

must not panic

// A gain is in 16,384ths, from 0 to almost 4. It has no sign, so it can't reverse the levels.
pub const unit_gain = 16_384

// An offset is in 256ths of a level, counted from `zero_offset`: from -128 levels to almost 128.
pub const zero_offset = 32_768
pub const offset_steps = 256

// A drive is in sixteenths of a level, and can't go past white.
pub const drive_steps = 16
pub const full_drive = 255 * drive_steps

pub type Drive = i32 where 0 <= it <= full_drive

pub inline fn drive(level: u8, gain: u16, offset: u16) -> Drive {
  claim if level == 0 { result == 0 }

  // A pixel that needs no correction is left alone.
  claim if gain == unit_gain and offset == zero_offset { result == Int(level) * drive_steps }

  if level == 0 { return 0 }

  // This is in 16,384ths of a level, and is then rounded to the nearest sixteenth.
  exact = i32(level) * i32(gain) + (i32(offset) - zero_offset) * (unit_gain / offset_steps)
  min(max((exact + 512) >> 10, 0), full_drive)
}

pub proof fn higher_level_never_drives_lower(lower: u8, higher: u8, gain: u16, offset: u16) {
  require lower <= higher

  claim drive(lower, gain, offset) <= drive(higher, gain, offset)
}
