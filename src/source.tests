import system { FakeDisk }

with Fs, Disk, FileInfo, FileControl = FakeDisk.new()

test "a file that's rewritten in place while it's read is refused" {
  io.save("grid", "1 2 3")
  source = Source.open("grid")
  io.open_to_write("grid").resize(2)
  expect source.read(0, 5) fails io.Error { reason: :changed, .. }
  expect source.fail_if_changed() fails io.Error { reason: :changed, .. }
}

test "saving a new file over one that's being read is harmless" {
  io.save("grid", "1 2 3")
  source = Source.open("grid")
  io.save("grid", "4")
  expect source.read(0, 5) == "1 2 3".bytes
  expect source.fail_if_changed() succeeds
}
