import system { FakeLog, FakeStdout }

test "only the parts that fell back are sent again" {
  var stdout = FakeStdout.new()
  code = with Console = edit stdout, Log = FakeLog.new() { main() }
  expect code == 0
  expect stdout.out.utf8_lossy() == """
    attempt 1: [ZQX1]Tap [ZQX2]Save[ZQX3].
    attempt 1: Then quit.[ZQX4]
    attempt 1: [ZQX5]Bye.[ZQX6]
    "</b>" (bytes 14..18) is missing
    attempt 2: [ZQX1]Tap [ZQX2]Save[ZQX3].
    attempt 2: [ZQX5]Bye.[ZQX6]
    <p>TAP <b>SAVE</b>. THEN QUIT.</p><p>BYE.</p>

    """
}
