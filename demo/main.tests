import system { FakeLog, FakeStdout }

test "the rough reply is restored, and the broken one is reported" {
  var stdout = FakeStdout.new()
  code = with Console = edit stdout, Log = FakeLog.new() { main() }
  expect code == 0

  lines = stdout.out.utf8_lossy().lines().map(line => "{line}")
  expect lines.has("restored: Führen Sie `acme sync` aus, um Acme Cloud zu <b>sichern</b>.")
  expect lines.count(line => line.starts_with("restored:")) == 1
  expect lines.count(line => line.starts_with("problem:")) == 3
}
