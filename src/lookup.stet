// Looks up a block's row of pixels in a table, with the processor's gather instruction.

import ./band { Floats, Ints, lanes }

pub const table_size = 65_536

// The caller has to be a `simd fn` that calls `simd.enable_gathers`.
pub inline fn gather(table: [F32], indexes: Ints) -> Floats {
  require table.size == table_size

  claim every k in 0..lanes { identical(result[k], table[indexes[k]]) }

  var found = [F32(0); lanes]
  for k in 0..lanes { found[k] = table[indexes[k]] }
  found
}
