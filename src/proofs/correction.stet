// Why what's packed is read back.

part of correction

proof fn sizes_add_up(file: [List<u8>]) {
  claim file.sum(piece => piece.size) == bytes_of(file).size

  if file.size > 0 { sizes_add_up(file[..file.size - 1]) }
}

// The eight bytes that start at `at`, with zeros past the end of the row.
spec fn word_in(row: [u8], at: Int) -> u64 {
  byte_in(row, at)
    | (byte_in(row, at + 1) << 8)
    | (byte_in(row, at + 2) << 16)
    | (byte_in(row, at + 3) << 24)
    | (byte_in(row, at + 4) << 32)
    | (byte_in(row, at + 5) << 40)
    | (byte_in(row, at + 6) << 48)
    | (byte_in(row, at + 7) << 56)
}

proof fn load_is_word(row: [u8], at: Int) {
  require 0 <= at, at + 8 <= row.size

  claim row.load_le64(at) == word_in(row, at)
}

proof fn cell_is_in_word(row: [u8], bits: Bits, group: Int, k: Int) {
  require 5 <= bits <= 7, group >= 0, 0 <= k < 4

  claim cell_in(row, bits, 4 * group + k)
    == u16.wrap((word_in(row, group * bits) >> (2 * bits * k)) & cell_mask(bits))
}

spec fn cell_or_zero(cells: [u16], x: Int) -> u64 { u64(cells.get(x) else 0) }

spec fn group_of(cells: [u16], bits: Bits, group: Int) -> u64 {
  cell_or_zero(cells, 4 * group)
    | (cell_or_zero(cells, 4 * group + 1) << (2 * bits))
    | (cell_or_zero(cells, 4 * group + 2) << (4 * bits))
    | (cell_or_zero(cells, 4 * group + 3) << (6 * bits))
}

spec fn is_packed_up_to(row: [u8], end: Int, cells: [u16], bits: Bits) -> Bool {
  end <= row.size and every at in 0..end {
    row[at] == u8.wrap(group_of(cells, bits, at / bits) >> (8 * (at % bits)))
  }
}

proof fn packed_byte(row: [u8], cells: [u16], bits: Bits, group: Int, k: Int) {
  require group >= 0, 0 <= k, is_packed_up_to(row, row.size, cells, bits)

  claim if k < bits and group * bits + k < row.size {
    byte_in(row, group * bits + k) == (group_of(cells, bits, group) >> (8 * k)) & 255
  }
}

proof fn packed_cell_reads_back(row: [u8], cells: [u16], bits: Bits, x: Int) {
  require 5 <= bits <= 7, 0 <= x < cells.size, are_cells(cells, bits)
  require row.size == (cells.size * 2 * bits).ceil_div(8),
    is_packed_up_to(row, row.size, cells, bits)

  claim cell_in(row, bits, x) == cells[x]

  (group, k) = (x / 4, x % 4)
  (first, shift) = (2 * bits * k / 8, 2 * bits * k % 8)
  at = group * bits + first
  word = group_of(cells, bits, group)
  packed_byte(row, cells, bits, group, first)
  bytes_give_cell(word, bits, k, byte_in(row, at), byte_in(row, at + 1), byte_in(row, at + 2))
  group_gives_cell(
    cell_or_zero(cells, 4 * group),
    cell_or_zero(cells, 4 * group + 1),
    cell_or_zero(cells, 4 * group + 2),
    cell_or_zero(cells, 4 * group + 3),
    bits,
    k,
  )
}

proof fn bytes_give_cell(word: u64, bits: Bits, k: Int, a: u64, b: u64, c: u64) {
  spec (first, shift) = (2 * bits * k / 8, 2 * bits * k % 8)

  require 5 <= bits <= 7, 0 <= k < 4, c <= 255
  require a == (word >> (8 * first)) & 255, b == (word >> (8 * (first + 1))) & 255
  require shift + 2 * bits <= 16 or c == (word >> (8 * (first + 2))) & 255

  claim ((a | (b << 8) | (c << 16)) >> shift) & cell_mask(bits)
    == (word >> (2 * bits * k)) & cell_mask(bits)
}

proof fn group_gives_cell(a: u64, b: u64, c: u64, d: u64, bits: Bits, k: Int) {
  spec mask = cell_mask(bits)

  require 5 <= bits <= 7, 0 <= k < 4, a <= mask, b <= mask, c <= mask, d <= mask

  spec word = a | (b << (2 * bits)) | (c << (4 * bits)) | (d << (6 * bits))
  claim (word >> (2 * bits * k)) & mask == [a, b, c, d][k]
}
