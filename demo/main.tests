import system { FakeLog, FakeStdout }

test "the rota is drawn on six pages, with each day whole on all three rows of them" {
  var stdout = FakeStdout.new()
  code = with Console = edit stdout, Log = FakeLog.new() { main() }
  picture = stdout.out.utf8_lossy()
  expect code == 0 and picture.count(">Page ") == 6
  for day in days { expect picture.count(">{day}<") == 3 }
}
