// Holds the ideal trims until they can be rounded, which is only once they've all been seen. They
// are most of the program's memory, so they're packed, and their bytes are then reused for the
// file.
//
// A trim is kept as its distance from the least in its row. A cell has three bytes: the low byte of
// its gain, and a pair that has its offset above the rest of its gain. If a row's trims are spread
// too widely for that, the high bytes of its gains are kept apart.

import cpu/simd512
import ./histogram { range_of }
import ./layout { Extent }

// The gains and offsets of a row of cells, in the units of `drive`.
pub data TrimRow { gains: List<u16>, offsets: List<u16> } where gains.size == offsets.size

pub fn TrimRow.new(columns: Extent) -> TrimRow {
  TrimRow { gains: List.filled(columns, u16(0)), offsets: List.filled(columns, u16(0)) }
}

const cell_size = 3

type SharedBits = Int where 0 <= it <= 8

// `shared` is how many bits of each pair are the gain's. `high_bytes` is nearly always empty.
type Packing { least_gain: u16, least_offset: u16, shared: SharedBits, high_bytes: List<u8> }

// The rows of cells in one strip of the panel.
pub type TrimStrip { pub readonly columns: Extent, packings: List<Packing> = [], bytes: List<u8> }
  claim @bytes.size == @packings.size * cell_size * @columns

pub fn TrimStrip.new(columns: Extent, expected_rows: Size) -> TrimStrip {
  var bytes = List<u8>()
  bytes.reserve(expected_rows * cell_size * columns)
  TrimStrip { columns, bytes }
}

pub fn TrimStrip.rows(self) -> Size { @packings.size }

pub fn TrimStrip.push(edit self, row: TrimRow) {
  require row.gains.size == @columns

  claim @rows() == (old self).rows() + 1 and @columns == old @columns

  at = @bytes.size
  @bytes.grow_by(cell_size * @columns, 0)
  @packings.push(pack(row, edit @bytes[at..]))
}

pub fn TrimStrip.edit_rows(edit self, change: fn(edit TrimRow)) {
  claim @rows() == (old self).rows() and @columns == old @columns

  var row = TrimRow.new(@columns)
  for index, edit packing in @packings {
    edit stored = @bytes.chunk(index, cell_size * @columns)
    unpack(stored, packing, edit row)
    change(edit row)
    packing = pack(row, edit stored)
  }
}

// Replaces each row with the `size` bytes that `write` makes of it, and returns them all.
pub fn TrimStrip.rewrite(take self, size: Size, write: fn(TrimRow, edit [u8])) -> List<u8> {
  // So what's written never reaches a row that hasn't been read.
  require size <= cell_size * @columns

  claim result.size == @rows() * size

  var row = TrimRow.new(@columns)
  for index, packing in @packings {
    unpack(@bytes.chunk(index, cell_size * @columns), packing, edit row)
    write(row, edit @bytes.chunk(index, size))
  }

  @bytes.truncate(@packings.size * size)
  take @bytes
}

simd fn pack(row: TrimRow, edit stored: [u8]) -> Packing {
  require stored.size == cell_size * row.gains.size

  simd512.enable()
  (least_gain, most_gain) = range_of(row.gains)
  (least_offset, most_offset) = range_of(row.offsets)
  needed = ((most_gain - least_gain) >> 8).bit_width()
  fits = needed + (most_offset - least_offset).bit_width() <= 16
  shared = SharedBits(if fits { needed } else { 0 })
  mask = (u16(1) << shared) - 1
  columns = row.gains.size
  for x in 0..columns {
    gain = row.gains[x] - least_gain
    stored.store_le16(2 * x, ((row.offsets[x] - least_offset) << shared) | ((gain >> 8) & mask))
  }

  for x, gain in row.gains { stored[2 * columns + x] = u8.wrap(gain - least_gain) }
  high_bytes: List<u8> = if fits { [] } else { row.gains.map(gain => u8((gain - least_gain) >> 8)) }

  Packing { least_gain, least_offset, shared, high_bytes }
}

// Each sum gives back a u16 that was packed, so it never wraps. A guard would stop it vectorizing.
simd fn unpack(stored: [u8], packing: Packing, edit row: TrimRow) {
  require stored.size == cell_size * row.gains.size, packing.high_bytes.size <= row.gains.size

  simd512.enable()
  Packing { least_gain, least_offset, shared, .. } = packing
  mask = (u16(1) << shared) - 1
  columns = row.gains.size
  for x in 0..columns {
    row.offsets[x] = least_offset +% (stored.load_le16(2 * x) >> shared)
  }

  for x, low in stored[2 * columns..] {
    row.gains[x] = least_gain +% (((stored.load_le16(2 * x) & mask) <<% 8) | low)
  }

  for x, byte in packing.high_bytes { row.gains[x] += u16(byte) << 8 }
}
