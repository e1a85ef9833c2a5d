// The readings of one image, which is a capture, the dark or the flat. They stay in its file, and
// each pass reads a few rows at a time. That's about as quick as keeping them in memory, since the
// system caches the file.

import cli
import cores
import io
import ./pgm { Format, Problem }

pub data Malformed { name: Text, problem: Problem }

// A file's `Stat` is from when it was opened.
type Source = file(io.File, io.Stat) | memory(List<u8>)

// `start` is where the first reading is.
pub type Raster { name: Text, pub readonly format: Format, start: Size, source: Source }

// This is enough for any header that doesn't have long comments.
const usual_header_size = 4096

// This holds the whole file, as it must for one that can only be read once, such as a pipe.
pub fn Raster.of(name: Str, take file: List<u8>) -> Raster {
  (format, start) = pgm.decode_header(file, file.size) catch problem {
    fail Malformed { name, problem }
  }

  raster = Raster { name, format, start, source: :memory(file) }
  raster.check_readings()
  raster
}

pub fn Raster.open(name: Str, path: Path) -> Raster {
  file = io.open(path)
  stat = file.stat()
  head = file.read_exact(0, min(stat.size, usual_header_size)) else fail file.error(:changed)
  (format, start) = pgm.decode_header(head, stat.size) catch problem {
    if problem is :bad_header and head.size < stat.size { return Raster.of(name, file.read_all()) }
    fail Malformed { name, problem }
  }

  // A tall sliver would take thousands of tiny reads.
  if format.width < 128 and format.height > 1024 { return Raster.of(name, file.read_all()) }
  Raster { name, format, start, source: :file(file, stat) }
}

// Fills `rows`, with two bytes for each reading and the higher first.
pub fn Raster.read(self, top: Size, edit rows: [u8]) {
  if @format.is_wide() {
    @read_bytes(@start + 2 * top * @format.width, edit rows)
  } else {
    var narrow = List.filled(rows.size / 2, u8(0))
    @read_bytes(@start + top * @format.width, edit narrow)
    pgm.widen(narrow, edit rows)
  }

  if @format.is_exceeded_by(rows) { fail Malformed { name: @name, problem: :above_full_scale } }
}

fn Raster.read_bytes(self, at: Size, edit bytes: [u8]) {
  match @source {
    :file(file, _) => if file.read_at(at, edit bytes) < bytes.size { fail file.error(:changed) }
    :memory(file) => bytes.copy_from(file[at..at + bytes.size])
  }
}

pub fn Raster.check_readings(self) {
  var row = List.filled(2 * @format.width, u8(0))
  for y in 0..@format.height { @read(y, edit row) }
}

// A correction mustn't mix two versions of an image.
pub fn Raster.check_unchanged(self) {
  if @source is :file(file, opened) and file.stat() != opened { fail file.error(:changed) }
}

pub fn open_all(files: [cli.File]) -> List<Raster> {
  // Pipes are read whole, and side by side.
  piped = cores.map(files, file => if is_stream(file) { io.read(file.path()) } else { none })
  var rasters = List<Raster>()
  for k, bytes in take piped {
    file = files[k]
    rasters.push(match take bytes {
      some(whole) => Raster.of("{file}", whole)
      none => Raster.open("{file}", file.path())
    })
  }

  rasters
}

// Fails at the first file that's faulty. A pipe can't be read again, so it's passed over.
pub fn check_all(files: [cli.File]) {
  for file in files {
    if not is_stream(file) { Raster.open("{file}", file.path()).check_readings() }
  }
}

fn is_stream(file: cli.File) -> Bool { io.stat(file.path()) is some(stat) and stat.kind != :file }
