// Holds the ideal trims until they can be rounded, which is only once they've all been seen. They
// are most of the program's memory, so their bytes are then reused for the file.

import cpu/simd512
import ./layout { Extent }

// The gains and offsets of a row of cells, in the units of `drive`.
pub data TrimRow { gains: List<u16>, offsets: List<u16> } where gains.size == offsets.size

pub fn TrimRow.new(columns: Extent) -> TrimRow {
  TrimRow { gains: List.filled(columns, u16(0)), offsets: List.filled(columns, u16(0)) }
}

// The rows of cells in one strip of the panel.
pub type TrimStrip { columns: Extent, pub readonly rows: Size = 0, bytes: List<u8> }

pub fn TrimStrip.new(columns: Extent, expected_rows: Size) -> TrimStrip {
  var bytes = List<u8>()
  bytes.reserve(expected_rows * 4 * columns)
  TrimStrip { columns, bytes }
}

pub fn TrimStrip.push(edit self, row: TrimRow) {
  require row.gains.size == @columns

  at = @bytes.size
  @bytes.grow_by(4 * @columns, 0)
  store(row, edit @bytes[at..])
  @rows += 1
}

// `visit` may use the row as scratch space.
pub fn TrimStrip.each_row(self, visit: fn(edit TrimRow)) {
  var row = TrimRow.new(@columns)
  for index in 0..@rows {
    load(@bytes.chunk(index, 4 * @columns), edit row)
    visit(edit row)
  }
}

// Replaces each row with the `size` bytes that `write` makes of it, and returns them all.
pub fn TrimStrip.rewrite(take self, size: Size, write: fn(edit TrimRow, edit [u8])) -> List<u8> {
  // So what's written never reaches a row that hasn't been read.
  require size <= 2 * @columns

  var row = TrimRow.new(@columns)
  for index in 0..@rows {
    load(@bytes.chunk(index, 4 * @columns), edit row)
    write(edit row, edit @bytes.chunk(index, size))
  }

  @bytes.truncate(@rows * size)
  take @bytes
}

simd fn store(row: TrimRow, edit stored: [u8]) {
  require stored.size == 4 * row.gains.size

  simd512.enable()
  for x, gain in row.gains { stored.store_le16(2 * x, gain) }
  for x, offset in row.offsets { stored.store_le16(2 * (row.gains.size + x), offset) }
}

simd fn load(stored: [u8], edit row: TrimRow) {
  require stored.size == 4 * row.gains.size

  simd512.enable()
  columns = row.gains.size
  for x in 0..columns { row.gains[x] = stored.load_le16(2 * x) }
  for x in 0..columns { row.offsets[x] = stored.load_le16(2 * (columns + x)) }
}
