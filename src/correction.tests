import random
import ./codes { CodeRow, encode }
import ./plain_panel
import ./trims { TrimRow }

// Returns the values that a row of cells stands for.
fn stored_row(stored: Correction, index: Size) -> TrimRow {
  (layout, gains, offsets) = (stored.header.layout, stored.header.gains, stored.header.offsets)
  var cells = List.filled(layout.columns(), u16(0))
  stored.read_row(index, edit cells)
  TrimRow {
    gains: cells.map(cell => gains.value(u8(Int(cell) % (1 << layout.bits)))),
    offsets: cells.map(cell => offsets.value(u8(cell >> layout.bits))),
  }
}

fn small_file() -> List<u8> {
  header = Header {
    layout: Layout { width: 3, height: 1, cell_shift: 0, bits: 5 },
    gains: Scale { low: 0x3f00, step: 16 },
    offsets: Scale { low: 0xff00, step: 9 },
  }

  encode(header, _ => CodeRow { gains: [1, 0, 31], offsets: [31, 2, 0] })
}

test "the format, worked by hand" {
  file = small_file()
  expect file[..18] == concat(["DMR1", [3, 0, 1, 0, 0, 5, 0, 0x3f, 16, 0, 0, 0xff, 9, 0]])
  expect file[18..] == [0b111_00001, 0b0_00000_11, 0b1111_0001, 0b00_00000_1]

  stored = decode([file]) else panic("it's a whole file")
  expect stored_row(stored, 0)
    == TrimRow { gains: [0x3f10, 0x3f00, 0x40f0], offsets: [0xffff, 0xff12, 0xff00] }
}

type Small = Int where 1 <= it <= 70

test "any codes are read back, by the fast reader and the plain one" (
  width: Small,
  height: Small,
  cell_shift: CellShift,
  bits: Bits,
  gains: Scale,
  offsets: Scale,
  seed: u64,
) {
  layout = Layout { width, height, cell_shift, bits }
  var rng = random.new(seed)
  chosen = List.filled_by(layout.rows(), _ => CodeRow {
    gains: List.filled_by(layout.columns(), _ => u8(rng.below(1 << bits))),
    offsets: List.filled_by(layout.columns(), _ => u8(rng.below(1 << bits))),
  })

  header = Header { layout, gains, offsets }
  file = encode(header, index => chosen[index])
  stored = decode([file]) else panic("it's a whole file")
  expect stored.header == header
  for index in [0, layout.rows() / 2, layout.rows() - 1] {
    row = stored_row(stored, index)
    expect row.gains == chosen[index].gains.map(code => gains.value(code))
    expect row.offsets == chosen[index].offsets.map(code => offsets.value(code))
    for column, gain in row.gains {
      expect plain_panel.stored_trim(file, column << cell_shift, index << cell_shift)
        == (Int(gain), Int(row.offsets[column]))
    }
  }
}

test "a file of the wrong size, or with an impossible header, is refused" {
  file = small_file()
  for size in 0..file.size { expect decode([file[..size].list()]) is none }
  expect decode([file + [0]]) is none
  for (at, byte) in [(0, 0), (4, 0), (6, 0), (8, 7), (9, 3), (9, 9)] {
    var damaged = copy file
    damaged[at] = u8(byte)
    expect decode([damaged]) is none
  }
}

test "a file may be cut between rows, and nowhere else" {
  file = small_file()
  for at in 0..file.size {
    expect (decode([file[..at].list(), file[at..].list()]) is not none) == (at == header_size)
  }
}

fn small_pieces() -> List<List<u8>> { [small_file()[..18].list(), small_file()[18..].list()] }

test "a stamp follows the rows, and leaves them as they were" {
  file = stamped(small_pieces(), "x")
  expect file.flatten() == small_file() + ['S', 'N', 1, 'x']
  expect stamped(small_pieces(), none) == small_pieces()

  stored = decode(file) else panic("it's a whole file")
  bare = decode(small_pieces()) else panic("it's a whole file")
  expect stored.serial == "x" and bare.serial is none
  expect stored.header == bare.header and stored_row(stored, 0) == stored_row(bare, 0)
}

test "cells that look like a stamp aren't taken for one" {
  stored = decode([small_file()[..18].list(), stamp.encode("x")]) else panic("that's its one row")
  expect stored.serial is none
}

test "a stamp is refused unless it's whole, and straight after the last row" {
  whole = stamp.encode("A7")
  expect decode(small_pieces() + [whole[..4].list()]) is none
  expect decode(small_pieces() + [whole, whole]) is none
  expect decode([small_file() + [0], whole]) is none
  expect decode([small_file()[..21].list(), whole]) is none
}
