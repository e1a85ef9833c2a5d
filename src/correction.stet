// The correction file, which is what goes in the panel's memory. Its numbers are little-endian.
//
//   4 bytes   "DMR1"
//   2 + 2     the panel's width and height
//   1 + 1     the cell shift, and the bits in a code
//   2 + 2     the gains' scale: its lowest value and its step
//   2 + 2     the offsets' scale
//   then      the rows of cells from the top, each padded with zeros to a whole byte. A cell is its
//             gain's code and then its offset's, lowest bit first
//   the rest  a stamp, if the file has a serial number

part proofs/correction

import ./drive { Drive, WideTrim, drive_steps, unit_gain, zero_offset }
import ./layout { Bits, CellShift, Extent, Layout, header_size }
import ./stamp { Serial }

const magic = "DMR1"

// What the codes stand for: evenly spaced values, which stop at the largest u16.
pub data Scale { low: u16, step: u16 }

pub inline fn Scale.value(self, code: u8) -> u16 {
  claim result == min(Int(@low) + Int(code) * @step, 65_535)

  u16(@wide_value(code))
}

pub inline fn Scale.wide_value(self, code: i32) -> WideTrim {
  require 0 <= code <= 255

  min(i32(@low) + code * i32(@step), 65_535)
}

pub data Header { layout: Layout, gains: Scale, offsets: Scale }

// On these scales, every code stands for no change.
pub fn Header.neutral(layout: Layout) -> Header {
  Header {
    layout,
    gains: Scale { low: unit_gain, step: 0 },
    offsets: Scale { low: zero_offset, step: 0 },
  }
}

pub fn Header.is_neutral(self) -> Bool { self == Header.neutral(@layout) }

// A file is passed around in pieces, which follow one another. None cuts the header or a row in
// two, and a stamp is a piece of its own.
pub spec fn bytes_of(file: [List<u8>]) -> [u8] { file.flat_map(piece => piece) }

pub fn size_of(file: [List<u8>]) -> Int {
  claim result == bytes_of(file).size by { sizes_add_up(file) }

  file.sum(piece => piece.size)
}

// The header that the bytes start with, as the format describes it.
pub spec fn header_in(bytes: [u8]) -> Header? {
  if bytes.size < 18 or bytes[..4] != "DMR1" { return none }
  (width, height, cell_shift, bits) = (number_in(bytes, 4), number_in(bytes, 6), bytes[8], bytes[9])
  if width == 0 or height == 0 or cell_shift > 6 or bits < 4 or bits > 8 { return none }
  Header {
    layout: Layout { width, height, cell_shift, bits },
    gains: Scale { low: number_in(bytes, 10), step: number_in(bytes, 12) },
    offsets: Scale { low: number_in(bytes, 14), step: number_in(bytes, 16) },
  }
}

spec fn number_in(bytes: [u8], at: Int) -> u16 {
  u16(byte_in(bytes, at) + 256 * byte_in(bytes, at + 1))
}

// Whether the bytes are a whole file in this layout. All that follows its rows is the serial
// number's stamp, if there is one.
pub spec fn has_layout(bytes: [u8], layout: Layout, serial: Serial?) -> Bool {
  header_in(bytes) is some(header)
    and header.layout == layout
    and bytes.size >= layout.file_size()
    and stamp.is_for(bytes[layout.file_size()..], serial)
}

// Whether the pieces are a header, then all of its rows, with none cut in two, and then any stamp.
pub spec fn is_file(file: [List<u8>], serial: Serial?) -> Bool {
  end = if serial is none { file.size } else { file.size - 1 }
  header_in(bytes_of(file)) is some(header)
    and has_layout(bytes_of(file), header.layout, serial)
    and end > 0
    and file[0].size == header_size
    and (serial is none or stamp.is_for(file[end], serial))
    and every k in 1..end { file[k].size % header.layout.row_size() == 0 }
}

// Whether the bytes are these rows, one after another.
pub spec fn are_rows(bytes: [u8], size: Int, rows: [[u8]]) -> Bool {
  size > 0
    and bytes.size == rows.size * size
    and every y, row in rows { row == bytes[y * size..(y + 1) * size] }
}

pub proof fn starts_with_first(file: [List<u8>]) {
  require file.size > 0

  claim bytes_of(file) == file[0] + bytes_of(file[1..])
  claim if file[0].size >= header_size { header_in(bytes_of(file)) == header_in(file[0]) }
}

pub fn Header.encoded(self) -> List<u8> {
  claim result.size == header_size and header_in(result) == self

  var bytes = copy magic.bytes
  for extent in [@layout.width, @layout.height] { bytes.put_le16(u16(extent)) }
  bytes.extend([u8(@layout.cell_shift), u8(@layout.bits)])
  for number in [@gains.low, @gains.step, @offsets.low, @offsets.step] { bytes.put_le16(number) }
  bytes
}

// Returns the *neutral* file, which changes no drive.
pub fn neutral(layout: Layout) -> List<List<u8>> {
  claim is_file(result, none) and has_layout(bytes_of(result), layout, none)
  claim header_in(bytes_of(result)) == Header.neutral(layout)

  file: List<List<u8>> = [
    Header.neutral(layout).encoded(),
    List.filled(layout.rows() * layout.row_size(), u8(0)),
  ]
  proof starts_with_first(file)
  file
}

pub fn stamped(take file: List<List<u8>>, serial: Serial?) -> List<List<u8>> {
  proved require is_file(file, none)

  claim is_file(result, serial)
  claim old file == if serial is none { result } else { result[..result.size - 1] }
  claim header_in(bytes_of(result)) == header_in(bytes_of(old file))

  if serial is some(text) { file.push(stamp.encode(text)) }
  file
}

// A view of a file's bytes, which can't hold anything that wasn't stored.
pub type Correction {
  pub readonly header: Header,
  pub readonly serial: Serial?,
  pub readonly bytes: ProofOnly<List<u8>>,
  rows: List<[u8]>,
}
  claim header_in(@bytes) == @header and has_layout(@bytes, @header.layout, @serial)
  claim are_rows(@bytes[header_size..@header.layout.file_size()], @header.layout.row_size(), @rows)

pub fn decode(file: [List<u8>]) -> Correction? {
  claim if result is some(stored) { stored.bytes == bytes_of(file) }
  claim every serial: Serial? {
    if is_file(file, serial) { result is not none }
  }

  proof if file.size > 0 { starts_with_first(file) }
  first = try file.first()
  if first.size < header_size or not first.starts_with(magic) { return none }
  layout = Layout {
    width: try Extent.of(first.load_le16(4)),
    height: try Extent.of(first.load_le16(6)),
    cell_shift: try CellShift.of(first[8]),
    bits: try Bits.of(first[9]),
  }

  gains = Scale { low: first.load_le16(10), step: first.load_le16(12) }
  offsets = Scale { low: first.load_le16(14), step: first.load_le16(16) }
  header = Header { layout, gains, offsets }

  // Cells can hold any bytes, so only the header can tell whether the last piece is a stamp.
  var end = file.size, serial: Serial? = none
  if size_of(file) > layout.file_size() {
    end -= 1
    serial = try stamp.decode(file[end])
  }

  if size_of(file[..end]) != layout.file_size() { return none }
  rows = try rows_of(file[..end], layout.row_size())
  Correction { header, serial, bytes: proof_only(bytes_of(file)), rows }
}

// Returns none if a row is cut in two.
fn rows_of(file: [List<u8>], size: Size) -> List<[u8]>? {
  require size > 0, file.size > 0, file[0].size >= header_size

  claim if result is some(rows) {
    are_rows(file[0][header_size..] + bytes_of(file[1..]), size, rows)
  }

  claim if file[0].size == header_size and (every k in 1..file.size { file[k].size % size == 0 }) {
    result is not none
  }

  var rows = List<[u8]>()
  spec var cut: [u8] = []
  for k, piece in file {
    invariant cut == if k == 0 { [] } else { file[0][header_size..] + bytes_of(file[1..k]) }
    invariant are_rows(cut, size, rows)

    body = piece[(if k == 0 { header_size } else { 0 })..]
    if body.size % size != 0 { return none }
    for y in 0..body.size / size {
      row = body[y * size..(y + 1) * size]
      rows.push(row)
    }

    spec cut = cut + body
  }

  rows
}

// The cell in this column and row of a whole file.
pub spec fn cell_at(bytes: [u8], layout: Layout, column: Int, row: Int) -> u16 {
  cell_in(row_at(bytes, header_size, layout.row_size(), row), layout.bits, column)
}

pub spec fn row_at(bytes: [u8], start: Int, size: Int, row: Int) -> [u8] {
  from = start + row * size
  if 0 <= from <= from + size <= bytes.size { bytes[from..from + size] } else { [] }
}

// The gain and the offset that a cell stands for.
pub spec fn Header.trim(self, cell: u16) -> (u16, u16) {
  bits = @layout.bits
  (@gains.value(u8.wrap(cell & ((u16(1) << bits) - 1))), @offsets.value(u8.wrap(cell >> bits)))
}

// How a panel that holds this file drives the pixel at (x, y).
pub spec fn drive_at(bytes: [u8], x: Int, y: Int, level: u8) -> Drive {
  header = header_in(bytes) else return 0
  shift = header.layout.cell_shift
  (gain, offset) = header.trim(cell_at(bytes, header.layout, x >> shift, y >> shift))
  drive.drive(level, gain, offset)
}

// Whatever a file holds, every pixel keeps its black, and its levels in order.
pub proof fn no_file_reorders_levels(bytes: [u8], x: Size, y: Size, lower: u8, higher: u8) {
  require lower <= higher

  claim drive_at(bytes, x, y, 0) == 0
  claim drive_at(bytes, x, y, lower) <= drive_at(bytes, x, y, higher)
}

pub proof fn neutral_file_changes_no_drive(bytes: [u8], x: Size, y: Size, level: u8) {
  require header_in(bytes) is some(header) and header.is_neutral()

  claim drive_at(bytes, x, y, level) == level * drive_steps
}

// Unpacks a row of cells, each of which has its gain's code below its offset's.
pub fn Correction.read_row(self, index: Size, edit cells: [u16]) {
  claim cells.size >= @header.layout.columns()
  claim every x in 0..@header.layout.columns() {
    cells[x] == cell_at(@bytes, @header.layout, x, index)
  }

  unpack(@rows[index], @header.layout.bits, edit cells[..@header.layout.columns()])
}

// The cell at `x` in a row of the file, as the format describes it. It lies within three bytes.
pub spec fn cell_in(row: [u8], bits: Bits, x: Int) -> u16 {
  claim result < 1 << (2 * bits)

  at = x * 2 * bits
  nearby = byte_in(row, at / 8) | (byte_in(row, at / 8 + 1) << 8) | (byte_in(row, at / 8 + 2) << 16)
  u16.wrap((nearby >> at.floor_mod(8)) & cell_mask(bits))
}

spec fn byte_in(row: [u8], at: Int) -> u64 { u64(row.get(at) else 0) }

spec fn cell_mask(bits: Bits) -> u64 { (u64(1) << (2 * bits)) - 1 }

pub spec fn are_cells(cells: [u16], bits: Bits) -> Bool {
  every cell in cells { cell <= cell_mask(bits) }
}

pub spec fn row_has(row: [u8], bits: Bits, cells: [u16]) -> Bool {
  every x, cell in cells { cell_in(row, bits, x) == cell }
}

// Four cells take exactly `bits` bytes, so each group of four is one 64-bit store. A store's spare
// bytes are overwritten by the next.
pub simd fn pack(cells: [u16], bits: Bits, edit row: [u8]) {
  require row.size == (cells.size * 2 * bits).ceil_div(8)

  claim if are_cells(cells, bits) { row_has(row, bits, cells) }

  if bits == 4 {
    edit bytes = row[..cells.size]
    for x, cell in cells { bytes[x] = u8.wrap(cell) }
    return
  }

  if bits == 8 {
    edit pairs = row[..2 * cells.size]
    for x, cell in cells { pairs.store_le16(2 * x, cell) }

    return
  }

  whole_words = max(row.size - 8, 0) / bits
  for group in 0..whole_words {
    // The bytes before this group are final, whatever the last store left after them.
    invariant is_packed_up_to(row, group * bits, cells, bits)

    var word = u64(0)
    for k in 0..4 { word |= u64(cells[4 * group + k]) << (2 * bits * k) }
    row.store_le64(group * bits, word)
  }

  for at in whole_words * bits..row.size {
    invariant is_packed_up_to(row, at, cells, bits)

    var word = u64(0)
    for k in 0..4 {
      word |= u64(cells.get(at / bits * 4 + k) else 0) << (2 * bits * k)
    }

    row[at] = u8.wrap(word >> (8 * (at % bits)))
  }

  prove every x in 0..cells.size {
    if are_cells(cells, bits) { cell_in(row, bits, x) == cells[x] }
  } by {
    packed_cell_reads_back(row, cells, bits, x)
  }
}

simd fn unpack(row: [u8], bits: Bits, edit cells: [u16]) {
  require row.size == (cells.size * 2 * bits).ceil_div(8)

  claim row_has(row, bits, cells)

  if bits == 4 {
    for x, byte in row[..cells.size] { cells[x] = byte }
    return
  }

  if bits == 8 {
    pairs = row[..2 * cells.size]
    for x in 0..cells.size { cells[x] = pairs.load_le16(2 * x) }
    prove every x in 0..cells.size { cell_in(row, bits, x) == row.load_le16(2 * x) }

    return
  }

  mask = (u64(1) << (2 * bits)) - 1
  whole_words = max(row.size - 8, 0) / bits
  for group in 0..whole_words {
    invariant every x in 0..4 * group { cell_in(row, bits, x) == cells[x] }

    word = row.load_le64(group * bits)
    for k in 0..4 {
      invariant every x in 0..4 * group + k { cell_in(row, bits, x) == cells[x] }

      proof cell_is_in_word(row, bits, group, k)
      proof load_is_word(row, group * bits)
      cells[4 * group + k] = u16.wrap((word >> (2 * bits * k)) & mask)
    }
  }

  for x in 4 * whole_words..cells.size {
    invariant every done in 0..x { cell_in(row, bits, done) == cells[done] }

    at = x * 2 * bits
    var word = u64(0)
    for k in 0..3 { word |= u64(row.get(at / 8 + k) else 0) << (8 * k) }
    cells[x] = u16.wrap((word >> (at % 8)) & mask)
  }
}
