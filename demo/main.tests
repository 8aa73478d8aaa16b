import system { FakeDisk, FakeLog, FakeStdout }

test "the demo's scrolls are found" with Fs, Disk, FileInfo, FileControl = FakeDisk.new() {
  var stdout = FakeStdout.new()
  code = with Console = edit stdout, Log = FakeLog.new() { main() }
  expect code == 0
  expect stdout.out.utf8_lossy().lines() == [
    "first: moved 0 rows, drew 1600 cells",
    "same: moved 0 rows, drew 0 cells",
    "up 1: moved 17 rows, drew 73 cells",
    "up 3: moved 17 rows, drew 68 cells",
    "down 2: moved 16 rows, drew 112 cells",
  ]

  expect io.read("console.ppm").size == "P6 960 480 255\n".size + 960 * 480 * 3
}
