// How fine a correction is, and how many bytes that takes.
//
// The panel is divided into square cells, whose pixels share one gain and one offset.

must not panic

pub const header_size = 18

// A panel's width or height in pixels. A correction's header has 16 bits for each.
pub type Extent = Int where 1 <= it <= 65_535

// A cell is `1 << shift` pixels on a side, so that a panel can find a pixel's cell by shifting.
pub type CellShift = Int where 0 <= it <= 6

// The size of a cell's gain, and also of its offset.
pub type Bits = Int where 4 <= it <= 8

pub data Layout { width: Extent, height: Extent, cell_shift: CellShift, bits: Bits }

pub fn Layout.cell_side(self) -> Extent { 1 << @cell_shift }

// The cells at the right and bottom edges may be cut short.
pub fn Layout.columns(self) -> Extent { @width.ceil_div(@cell_side()) }
pub fn Layout.rows(self) -> Extent { @height.ceil_div(@cell_side()) }

// The bytes in a row of cells, which is padded to a whole byte.
pub fn Layout.row_size(self) -> Size { (@columns() * 2 * @bits).ceil_div(8) }

// The header and the rows. A stamp comes on top of this.
pub fn Layout.file_size(self) -> Size { header_size + @rows() * @row_size() }

// Every pixel has a cell, and a file has no more bytes than its cells need.
pub proof fn nothing_is_missing_or_spare(layout: Layout) {
  spec (side, row_bits) = (1 << layout.cell_shift, layout.columns() * 2 * layout.bits)
  claim (layout.columns() - 1) * side < layout.width <= layout.columns() * side
  claim (layout.rows() - 1) * side < layout.height <= layout.rows() * side
  claim row_bits <= 8 * layout.row_size() < row_bits + 8
  claim layout.file_size() == 18 + layout.rows() * layout.row_size()
}

pub fn coarsest(width: Extent, height: Extent) -> Layout {
  Layout { width, height, cell_shift: 6, bits: 4 }
}

spec fn is_finer(a: Layout, b: Layout) -> Bool {
  a.cell_shift < b.cell_shift or (a.cell_shift == b.cell_shift and a.bits > b.bits)
}

// Returns the layout with the smallest cells, and then the most bits, whose file fits the budget
// with a stamp of this size.
pub fn finest(width: Extent, height: Extent, budget: Int, stamp_size: Size = 0) -> Layout? {
  claim if result is some(chosen) {
    chosen.width == width and chosen.height == height and chosen.file_size() + stamp_size <= budget
  }

  // Any layout that fits is matched or beaten.
  claim every cell_shift in 0..=6 {
    every bits in 4..=8 {
      other = Layout { width, height, cell_shift, bits }
      if other.file_size() + stamp_size <= budget {
        result is some(chosen) and not is_finer(other, chosen)
      }
    }
  }

  for cell_shift in 0..7 {
    for bits in reverse 4..9 {
      layout = Layout { width, height, cell_shift, bits }
      if layout.file_size() + stamp_size <= budget { return layout }
    }
  }

  none
}
