// Why the strips' bytes make up the whole file.

part of rounding

proof fn sizes_of_strips(pieces: [List<u8>], heights: [Int], row_size: Int) {
  require pieces.size == heights.size
  require every k, piece in pieces { piece.size == heights[k] * row_size }

  claim correction.bytes_of(pieces).size == heights.sum() * row_size

  if pieces.size > 0 {
    sizes_of_strips(pieces[..pieces.size - 1], heights[..pieces.size - 1], row_size)
  }
}
