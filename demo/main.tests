import system { FakeDisk, FakeLog, FakeStdout }

with Fs, Disk, FileInfo, FileControl = FakeDisk.new()

test "the demo ends with a clean picture, and saves its snapshots" {
  var stdout = FakeStdout.new()
  code = with Console = edit stdout, Log = FakeLog.new() { main() }
  expect code == 0
  expect stdout.out.utf8_lossy().contains("the same as with no pointers: true")
  expect io.read("demo.bmp").size == 54 + 4 * 484 * 324
}
