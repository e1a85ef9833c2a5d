// Why a band that's been read and calibrated has each pixel in its place.

part of band

spec fn Band.has_rows_of(self, capture: Int, image: [u8]) -> Bool {
  (start, from, size) = (capture * band_rows * 2 * @width, @top * 2 * @width, @rows * 2 * @width)
  0 <= start
    and start + size <= @bytes.size
    and from + size <= image.size
    and @bytes[start..start + size] == image[from..from + size]
}

// `index` counts through one capture's rows.
spec fn Band.stored(self, bytes: [u8], capture: Int, index: Int) -> u16 {
  reading_in(bytes, capture * band_rows * @width + index)
}

spec fn Band.has_cameras(self, bytes: [u8], images: Images) -> Bool {
  every capture in 0..Int(@captures) {
    every index in 0..@rows * @width {
      @stored(bytes, capture, index) == images.camera(capture, @top * @width + index)
    }
  }
}

spec fn Band.is_calibrated(self, from: Captures, images: Images) -> Bool {
  @has_cameras(@camera else @bytes, images) and every capture in 0..Int(@captures) {
    every index in 0..@rows * @width {
      @stored(@bytes, capture, index) == from.reading(images, capture, @top * @width + index)
    }
  }
}

proof fn rows_are_in_place(band: Band, from: Captures, images: Images) {
  require band.is_calibrated(from, images), band.clip == from.clip

  claim band.is_from(from, images)

  prove every capture in 0..Int(band.captures) {
    every row in 0..band.rows {
      every x in 0..band.width {
        place = (band.top + row) * band.width + x
        band.reading(capture, row, x) == from.reading(images, capture, place)
          and band.camera_reading(capture, row, x) == images.camera(capture, place)
      }
    }
  } by {
    index = row * band.width + x
    prove 0 <= index < band.rows * band.width
    prove band.reading(capture, row, x) == band.stored(band.bytes, capture, index)
    prove band.camera_reading(capture, row, x)
      == band.stored(band.camera else band.bytes, capture, index)
  }
}
