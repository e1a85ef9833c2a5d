import system { FakeDisk }

with Fs, Disk, FileInfo, FileControl = FakeDisk.new()

type Failed {}

const pieces: List<List<u8>> = [[1, 2], [], [3]]

test "the old file stays until the check is over, however long that takes" {
  io.save("out", "old")
  seen = save_during("out", pieces, () => {
    _ = tasks.sleep(each(0s, 1h))
    io.read_text("out")
  })

  expect seen == "old" and io.read("out") == [1, 2, 3]
}

test "nothing is saved or left behind if the check fails" {
  io.save("out", "old")
  delay = each(0s, 1h)
  expect save_during<Int>("out", pieces, () => {
    _ = tasks.sleep(delay)
    fail Failed {}
  }) fails Failed {}

  expect io.read_text("out") == "old" and io.list_names(".") == ["out"]
}

fn nothing_after(delay: Duration) -> Int? {
  _ = tasks.sleep(delay)
  none
}

test "nothing is saved or left behind if the check returns none" {
  io.save("out", "old")
  delay = each(0s, 1h)
  expect save_during("out", pieces, () => nothing_after(delay)) is none
  expect io.read_text("out") == "old" and io.list_names(".") == ["out"]
}

test "a full disk fails the save, even though the check passed" {
  io.save("out", "old")
  Fs.free_bytes = 0
  expect save_during("out", pieces, () => 7) fails io.Error { reason: :full, .. }
  expect io.read_text("out") == "old"
}

test "a device is only written to once the check has passed" {
  expect save_during<Int>("/dev/full", pieces, () => fail Failed {}) fails Failed {}
  expect save_during("/dev/full", pieces, () => nothing_after(0s)) is none
  expect Fs.write never called and Disk.write_at never called
}
