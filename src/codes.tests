// Builds correction files for the tests, from codes of their own choosing.

import ./correction { Header }

pub data CodeRow { gains: List<u8>, offsets: List<u8> }

pub fn encode(header: Header, codes_of: fn(Int) -> CodeRow) -> List<u8> {
  layout = header.layout
  var file = header.encoded()
  for index in 0..layout.rows() {
    codes = codes_of(index)
    cells = List.filled_by(layout.columns(), x => {
      u16(codes.gains[x]) | (u16(codes.offsets[x]) << layout.bits)
    })

    // The program packs a row over the trims that it came from, so it can't count on zeros.
    var row = List.filled(layout.row_size(), u8(0xff))
    correction.pack(cells, layout.bits, edit row)
    file.extend(row)
  }

  file
}
