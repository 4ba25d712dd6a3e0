import system { FakeLog, FakeStdout }

test "the picture has every frame of every morph" {
  var stdout = FakeStdout.new()
  code = with Console = edit stdout, Log = FakeLog.new() { main() }
  picture = stdout.out.utf8_lossy()
  expect code == 0 and picture.starts_with("<svg") and picture.count("<polygon") == 7 * frames
  expect picture.count("<path") == 6 * frames and picture.count(" Z") == 15 * frames
  expect not picture.lower_ascii().contains("nan")
}
