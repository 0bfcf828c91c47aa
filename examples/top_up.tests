import system { FakeLog, FakeStdout }

test "topping up delivers more reports than resending, in fewer bits" {
  set_time_limit(120s)
  var stdout = FakeStdout.new()
  with Console = edit stdout, Log = FakeLog.new() { expect main() == 0 }
  expect stdout.out.utf8_lossy()
    == "resend: delivered 630 of 1000 reports, and sent 1,857,437 bits\n"
      + "top_up: delivered 995 of 1000 reports, and sent 908,724 bits\n"
}
