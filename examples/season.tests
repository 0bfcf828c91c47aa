import system { FakeLog, FakeStdout }

test "the season shows reports that are recovered, and one that's refused" {
  var stdout = FakeStdout.new()
  with Console = edit stdout, Log = FakeLog.new() { main() }
  printed = stdout.out.utf8_lossy()
  expect printed.contains("63  day=115 pressure=619.4kPa tilt=12.7\n")
  expect printed.contains("refused: the report failed its checksum\n")
  expect printed.ends_with("Recovered 117 of 120 reports. Puncturing saved 29% of the bits.\n")
}
