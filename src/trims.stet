// Holds the ideal trims until they can be rounded, which is only once they've all been seen. They
// are most of the program's memory, so they're packed, and their bytes are then reused for the
// file.
//
// A trim is kept as its distance from the least in its row. A cell has three bytes: the low byte of
// its gain, and a pair that has its offset above the rest of its gain. If a row's trims are spread
// too widely for that, the high bytes of its gains are kept apart.

part proofs/trims

import cpu/simd512
import ./histogram { range_of }
import ./layout { Extent }

// The gains and offsets of a row of cells, in the units of `drive`.
pub data TrimRow { gains: List<u16>, offsets: List<u16> } where gains.size == offsets.size

pub fn TrimRow.new(columns: Extent) -> TrimRow {
  TrimRow { gains: List.filled(columns, u16(0)), offsets: List.filled(columns, u16(0)) }
}

const cell_size = 3

type SharedBits = Int where 0 <= it <= 8

// `shared` is how many bits of each pair are the gain's. `high_bytes` is nearly always empty.
type Packing { least_gain: u16, least_offset: u16, shared: SharedBits, high_bytes: List<u8> }

// The rows of cells in one strip of the panel.
pub type TrimStrip {
  pub readonly columns: Extent,
  pub readonly trims: ProofOnly<List<TrimRow>> = proof_only([]),
  packings: List<Packing> = [],
  bytes: List<u8>,
}
  claim stores_from(0, @bytes, cell_size * @columns, @packings, @trims)

pub fn TrimStrip.new(columns: Extent, expected_rows: Size) -> TrimStrip {
  var bytes = List<u8>()
  bytes.reserve(expected_rows * cell_size * columns)
  TrimStrip { columns, bytes }
}

pub fn TrimStrip.rows(self) -> Size { @packings.size }

pub fn TrimStrip.push(edit self, row: TrimRow) {
  require row.gains.size == @columns

  claim @trims == old @trims + [row] and @columns == old @columns

  at = @bytes.size
  @bytes.grow_by(cell_size * @columns, 0)
  @packings.push(pack(row, edit @bytes[at..]))
  @trims = proof_only(@trims + [row])
}

pub fn TrimStrip.read(self, index: Size, edit row: TrimRow) {
  require index < @rows()

  claim row == @trims[index]

  unpack(@bytes.chunk(index, cell_size * @columns), @packings[index], edit row)
}

pub fn TrimStrip.replace(edit self, index: Size, row: TrimRow) {
  require index < @rows()

  claim @trims == (old @trims).with_item_at(index, row) and @columns == old @columns

  @packings[index] = pack(row, edit @bytes.chunk(index, cell_size * @columns))
  @trims = proof_only(@trims.with_item_at(index, row))
}

// Reads a strip's rows in order, and writes other bytes over those that have been read.
pub type Recycler {
  pub readonly trims: ProofOnly<List<TrimRow>>,
  pub readonly rows_read: Size = 0,
  written: Size = 0,
  row_size: Size,
  packings: List<Packing>,
  bytes: List<u8>,
}
  claim stores_from(@rows_read, @bytes, @row_size, @packings, @trims)
  claim @written <= @rows_read * @row_size and @written <= @bytes.size

pub spec fn Recycler.output(self) -> [u8] { @bytes[..@written] }

pub fn TrimStrip.recycle(take self) -> Recycler {
  claim result.trims == @trims and result.rows_read == 0 and result.output() == []

  TrimStrip { columns, trims, packings, bytes } = take self
  Recycler { trims, row_size: cell_size * columns, packings, bytes }
}

pub fn Recycler.read(edit self, edit row: TrimRow) {
  require @rows_read < @packings.size

  claim row == @trims[old @rows_read] and @rows_read == old @rows_read + 1
  claim @trims == old @trims and @output() == (old self).output()

  unpack(@bytes.chunk(@rows_read, @row_size), @packings[@rows_read], edit row)
  @rows_read += 1
}

pub fn Recycler.write(edit self, bytes: [u8]) {
  // So what's written never reaches a row that hasn't been read.
  require @written + bytes.size <= @rows_read * @row_size

  claim @output() == (old self).output() + bytes
  claim @trims == old @trims and @rows_read == old @rows_read

  @bytes[@written..@written + bytes.size].copy_from(bytes)
  @written += bytes.size
}

pub fn Recycler.finish(take self) -> List<u8> {
  claim result == @output()

  Recycler { written, bytes, .. } = take self
  var output = take bytes
  output.truncate(written)
  output
}

simd fn pack(row: TrimRow, edit stored: [u8]) -> Packing {
  require stored.size == cell_size * row.gains.size

  claim stores(stored, result, row)

  simd512.enable()
  (least_gain, most_gain) = range_of(row.gains)
  (least_offset, most_offset) = range_of(row.offsets)
  needed = ((most_gain - least_gain) >> 8).bit_width()
  fits = needed + (most_offset - least_offset).bit_width() <= 16
  shared = SharedBits(if fits { needed } else { 0 })
  mask = (u16(1) << shared) - 1
  columns = row.gains.size
  for x in 0..columns {
    invariant every done in 0..x {
      stored.load_le16(2 * done)
        == pair_of(row.gains[done] - least_gain, row.offsets[done] - least_offset, shared)
    }

    gain = row.gains[x] - least_gain
    stored.store_le16(2 * x, ((row.offsets[x] - least_offset) << shared) | ((gain >> 8) & mask))
  }

  spec pairs = stored[..2 * columns]
  for x, gain in row.gains { stored[2 * columns + x] = u8.wrap(gain - least_gain) }

  high_bytes: List<u8> = if fits { [] } else { row.gains.map(gain => u8((gain - least_gain) >> 8)) }

  packing = Packing { least_gain, least_offset, shared, high_bytes }
  prove every x in 0..columns {
    gain_in(stored, packing, x) == row.gains[x] and offset_in(stored, packing, x) == row.offsets[x]
  } by {
    (gain, offset) = (u16(row.gains[x] - least_gain), u16(row.offsets[x] - least_offset))
    prove stored.load_le16(2 * x) == pairs.load_le16(2 * x)

    pair_reads_back(gain, offset, shared)
  }

  packing
}

// Each sum gives back a u16 that was packed, so it never wraps. A guard would stop it vectorizing.
simd fn unpack(stored: [u8], packing: Packing, edit row: TrimRow) {
  require stored.size == cell_size * row.gains.size, packing.high_bytes.size <= row.gains.size

  claim stores(stored, packing, row)

  simd512.enable()
  Packing { least_gain, least_offset, shared, .. } = packing
  mask = (u16(1) << shared) - 1
  columns = row.gains.size
  for x in 0..columns {
    row.offsets[x] = least_offset +% (stored.load_le16(2 * x) >> shared)
  }

  for x, low in stored[2 * columns..] {
    row.gains[x] = least_gain +% (((stored.load_le16(2 * x) & mask) <<% 8) | low)
  }

  for x, byte in packing.high_bytes {
    invariant every done in 0..x { row.gains[done] == gain_in(stored, packing, done) }
    invariant every later in x..columns { row.gains[later] == low_gain_in(stored, packing, later) }

    row.gains[x] += u16(byte) << 8
  }
}
