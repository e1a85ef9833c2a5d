import system { FakeDisk }
import ./pgm { Image }

with Fs, Disk, FileInfo, FileControl = FakeDisk.new()

fn readings_of(raster: Raster, top: Size) -> List<u16> {
  var rows = List.filled(2 * raster.format.width * (raster.format.height - top), u8(0))
  raster.read(top, edit rows)
  List.filled_by(rows.size / 2, x => rows.load_be16(2 * x))
}

test "rows are read from a file, as they are from memory" (
  rows: List<[u16; 3]>,
  most: u16,
  at: u8,
) {
  full_scale = max(most >> (at % 12), 1)
  readings = [0, 1, full_scale] + rows.flat_map(row => row.map(reading => min(reading, full_scale)))
  file = pgm.encode(Image { width: 3, height: rows.size + 1, full_scale, readings })
  io.save("capture", file)
  top = Int(at) % (rows.size + 1)
  expect readings_of(Raster.open("capture", "capture"), top) == readings[3 * top..]
  expect readings_of(Raster.of("capture", file), top) == readings[3 * top..]
}

test "a header's comments may be of any length" {
  comment = "#".repeat(usual_header_size - each(0..20))
  io.save("capture", "P5 {comment}\n2 1 255\nab")
  expect readings_of(Raster.open("capture", "capture"), 0) == [97, 98]
}

test "a reading that's too large is found when its row is read" {
  io.save("capture", concat(["P5 1 2 300\n", [1, 44, 1, 45]]))
  raster = Raster.open("capture", "capture")
  var row = [u8(0); 2]
  raster.read(0, edit row)
  expect raster.read(1, edit row) fails Malformed { problem: :above_full_scale, .. }
}

test "a capture that's written over is noticed, and one that's replaced is still read" {
  io.save("capture", "P5 2 1 255\nab")
  replaced = Raster.open("capture", "capture")
  io.save("capture", "P5 2 1 255\ncd")
  replaced.check_unchanged()
  expect readings_of(replaced, 0) == [97, 98]

  raster = Raster.open("capture", "capture")
  io.open_to_write("capture").write_at(12, "e")
  expect raster.check_unchanged() fails io.Error { reason: :changed, .. }
  io.open_to_write("capture").resize(12)
  expect readings_of(raster, 0) fails io.Error { reason: :changed, .. }
}

test "a tall sliver is read like any other capture" {
  readings = List.filled_by(2000, y => u16(y))
  io.save("capture", pgm.encode(Image { width: 1, height: 2000, full_scale: 65_535, readings }))
  expect readings_of(Raster.open("capture", "capture"), 7) == readings[7..]
}
