// Looks up a row of pixels in a table, eight at a time, with the processor's gather instruction.

import cpu/simd

pub const table_size = 65_536

pub simd fn look_up(table: [F32], indexes: [u16]) -> List<F32> {
  require table.size == table_size

  claim identical(result, indexes.map(index => table[index]))

  simd.enable_gathers()
  var found = List.filled(indexes.size, F32(0)), at: Size = 0
  while at + 8 <= indexes.size {
    var wanted = [u32(0); 8], lanes = [F32(0); 8]
    for k in 0..8 { wanted[k] = indexes[at + k] }
    for k in 0..8 { lanes[k] = table[wanted[k]] }
    for k in 0..8 { found[at + k] = lanes[k] }
    at += 8
  }

  for x in at..indexes.size { found[x] = table[indexes[x]] }
  found
}
