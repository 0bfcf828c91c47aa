import system { FakeLog, FakeStdout }

test "topping up delivers more reports than resending, in fewer bits" {
  set_time_limit(120s)
  var stdout = FakeStdout.new()
  with Console = edit stdout, Log = FakeLog.new() { expect main() == 0 }
  expect stdout.out.utf8_lossy()
    == "resend: delivered 629 of 1000 reports, and sent 1,864,356 bits\n"
      + "top_up: delivered 997 of 1000 reports, and sent 911,873 bits\n"
}
