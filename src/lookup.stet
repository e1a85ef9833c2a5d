// Looks up a row of pixels in a table, eight at a time, with the processor's gather instruction.

import cpu/simd
import ./band { Floats, Ints, lanes }

pub const table_size = 65_536

pub simd fn look_up(table: [F32], indexes: [u16]) -> List<F32> {
  require table.size == table_size

  claim identical(result, indexes.map(index => table[index]))

  simd.enable_gathers()
  var found = List.filled(indexes.size, F32(0)), at: Size = 0
  while at + 8 <= indexes.size {
    var wanted = [u32(0); 8], got = [F32(0); 8]
    for k in 0..8 { wanted[k] = indexes[at + k] }
    for k in 0..8 { got[k] = table[wanted[k]] }
    for k in 0..8 { found[at + k] = got[k] }
    at += 8
  }

  for x in at..indexes.size { found[x] = table[indexes[x]] }
  found
}

// The caller has to be a `simd fn` that calls `simd.enable_gathers`.
pub inline fn gather(table: [F32], indexes: Ints) -> Floats {
  var found = [F32(0); lanes]
  for k in 0..lanes { found[k] = table[indexes[k]] }
  found
}
