// Why no bit of a trim is lost while it waits.

part of trims

spec fn pair_in(stored: [u8], x: Int) -> u16 { stored.le16(2 * x) else 0 }

spec fn offset_in(stored: [u8], packing: Packing, x: Int) -> u16 {
  packing.least_offset +% (pair_in(stored, x) >> packing.shared)
}

spec fn low_gain_in(stored: [u8], packing: Packing, x: Int) -> u16 {
  low = stored.get(2 * (stored.size / cell_size) + x) else 0
  packing.least_gain +% (((pair_in(stored, x) & ((u16(1) << packing.shared) - 1)) <<% 8) | low)
}

spec fn gain_in(stored: [u8], packing: Packing, x: Int) -> Int {
  Int(low_gain_in(stored, packing, x)) + 256 * Int(packing.high_bytes.get(x) else 0)
}

spec fn stores(stored: [u8], packing: Packing, row: TrimRow) -> Bool {
  opaque

  stored.size == cell_size * row.gains.size and every x in 0..row.gains.size {
    gain_in(stored, packing, x) == row.gains[x] and offset_in(stored, packing, x) == row.offsets[x]
  }
}

spec fn chunk_of(bytes: [u8], index: Int, size: Int) -> [u8] {
  from = index * size
  if 0 <= from <= from + size <= bytes.size { bytes[from..from + size] } else { [] }
}

spec fn stores_from(
  first: Int,
  bytes: [u8],
  size: Int,
  packings: [Packing],
  trims: [TrimRow],
) -> Bool {
  size > 0
    and 0 <= first <= packings.size == trims.size
    and bytes.size == packings.size * size
    and every y in first..trims.size { stores(chunk_of(bytes, y, size), packings[y], trims[y]) }
}

spec fn pair_of(gain: Int, offset: Int, shared: SharedBits) -> u16 {
  (u16.wrap(offset) <<% shared) | ((u16.wrap(gain) >> 8) & ((u16(1) << shared) - 1))
}

proof fn pair_reads_back(gain: u16, offset: u16, shared: SharedBits) {
  require offset < 1 << (16 - shared)

  spec pair = pair_of(gain, offset, shared)
  spec low = ((pair & ((u16(1) << shared) - 1)) <<% 8) | u8.wrap(gain)
  claim pair >> shared == offset
  claim if gain >> 8 < 1 << shared { low == gain }
  claim if shared == 0 { low + 256 * Int(gain >> 8) == gain }
}
