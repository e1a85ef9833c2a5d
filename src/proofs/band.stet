// What a band holds at each stage of loading it.

part of band

spec fn Band.has_rows_of(self, capture: Int, image: [u8]) -> Bool {
  (start, from, size) = (capture * band_rows * 2 * @width, @top * 2 * @width, @rows * 2 * @width)
  0 <= start
    and start + size <= @bytes.size
    and from + size <= image.size
    and @bytes[start..start + size] == image[from..from + size]
}

// `index` counts through one capture's rows.
spec fn Band.stored(self, bytes: [u8], capture: Int, index: Int) -> u16 {
  reading_in(bytes, capture * band_rows * @width + index)
}

spec fn Band.has_cameras(self, bytes: [u8], images: Images) -> Bool {
  every capture in 0..Int(@captures) {
    every index in 0..@rows * @width {
      @stored(bytes, capture, index) == images.camera(capture, @top * @width + index)
    }
  }
}

spec fn Band.is_calibrated(self, from: Captures, images: Images) -> Bool {
  @has_cameras(@camera else @bytes, images) and every capture in 0..Int(@captures) {
    every index in 0..@rows * @width {
      @stored(@bytes, capture, index) == from.reading(images, capture, @top * @width + index)
    }
  }
}
