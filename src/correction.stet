// The correction file, which is what goes in the panel's memory. Its numbers are little-endian.
//
//   4 bytes   "DMR1"
//   2 + 2     the panel's width and height
//   1 + 1     the cell shift, and the bits in a code
//   2 + 2     the gains' scale: its lowest value and its step
//   2 + 2     the offsets' scale
//   the rest  the rows of cells from the top, each padded with zeros to a whole byte. A cell is its
//             gain's code and then its offset's, lowest bit first

import ./layout { Bits, CellShift, Extent, Layout, header_size }

const magic = "DMR1"

// What the codes stand for: evenly spaced values, which stop at the largest u16.
pub data Scale { low: u16, step: u16 }

pub inline fn Scale.value(self, code: u8) -> u16 {
  u16(min(i32(@low) + i32(code) * i32(@step), 65_535))
}

pub data Header { layout: Layout, gains: Scale, offsets: Scale }

// The gains and offsets of a row of cells, in the units of `drive`.
pub data TrimRow { gains: List<u16>, offsets: List<u16> } where gains.size == offsets.size

// The same, as they're stored.
pub data CodeRow { gains: List<u8>, offsets: List<u8> } where gains.size == offsets.size

// Returns a whole file. `codes_of` gives the codes for each row of cells.
pub fn encode(header: Header, codes_of: pure fn(Int) -> CodeRow) -> List<u8> {
  claim result.size == header.layout.file_size()

  layout = header.layout
  row_size = layout.row_size()
  var file = List.filled(layout.file_size(), u8(0))
  file[..header_size].copy_from(header.encoded())
  file[header_size..].parallel_chunks(row_size, (start, edit row) => {
    pack(codes_of(start / row_size), layout.bits, edit row)
  })

  file
}

fn Header.encoded(self) -> List<u8> {
  var bytes = copy magic.bytes
  for extent in [@layout.width, @layout.height] { bytes.put_le16(u16(extent)) }
  bytes.extend([u8(@layout.cell_shift), u8(@layout.bits)])
  for number in [@gains.low, @gains.step, @offsets.low, @offsets.step] { bytes.put_le16(number) }
  bytes
}

// A view of a file's bytes. Only `decode` makes one, so it can't hold anything that wasn't stored.
pub type Correction { pub readonly header: Header, cells: [u8] }

pub fn decode(file: [u8]) -> Correction? {
  if file.size < header_size or not file.starts_with(magic) { return none }
  layout = Layout {
    width: try Extent.of(file.load_le16(4)),
    height: try Extent.of(file.load_le16(6)),
    cell_shift: try CellShift.of(file[8]),
    bits: try Bits.of(file[9]),
  }

  if file.size != layout.file_size() { return none }
  gains = Scale { low: file.load_le16(10), step: file.load_le16(12) }
  offsets = Scale { low: file.load_le16(14), step: file.load_le16(16) }
  Correction { header: Header { layout, gains, offsets }, cells: file[header_size..] }
}

// Unpacks a row of cells, each of which has its gain's code below its offset's.
pub fn Correction.read_row(self, index: Size, edit cells: [u16]) {
  layout = @header.layout
  size = layout.row_size()
  unpack(@cells[index * size..(index + 1) * size], layout.bits, edit cells[..layout.columns()])
}

// Four cells take exactly `bits` bytes, so each group of four is one 64-bit store. A store's spare
// bytes are overwritten by the next, or land in padding.
simd fn pack(codes: CodeRow, bits: Bits, edit row: [u8]) {
  count = codes.gains.size
  groups = count.ceil_div(4)
  var cells = List.filled(4 * groups, u16(0))
  for x in 0..count {
    cells[x] = u16(codes.gains[x]) | (u16(codes.offsets[x]) << bits)
  }

  var padded = List.filled(groups * bits + 8, u8(0))
  for group in 0..groups {
    var word = u64(0)
    for k in 0..4 { word |= u64(cells[4 * group + k]) << (2 * bits * k) }
    padded.store_le64(group * bits, word)
  }

  row.copy_from(padded[..row.size])
}

simd fn unpack(row: [u8], bits: Bits, edit cells: [u16]) {
  require row.size == (cells.size * 2 * bits).ceil_div(8)

  if bits == 4 {
    for x, byte in row[..cells.size] { cells[x] = byte }
    return
  }

  if bits == 8 {
    pairs = row[..2 * cells.size]
    for x in 0..cells.size { cells[x] = pairs.load_le16(2 * x) }
    return
  }

  mask = (u64(1) << (2 * bits)) - 1
  whole_words = max(row.size - 8, 0) / bits
  for group in 0..whole_words {
    word = row.load_le64(group * bits)
    for k in 0..4 {
      cells[4 * group + k] = u16.wrap((word >> (2 * bits * k)) & mask)
    }
  }

  for x in 4 * whole_words..cells.size {
    at = x * 2 * bits
    var word = u64(0)
    for k, byte in row[at / 8..].first_items(3) { word |= u64(byte) << (8 * k) }
    cells[x] = u16.wrap((word >> (at % 8)) & mask)
  }
}
