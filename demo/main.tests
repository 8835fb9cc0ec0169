import system { FakeLog, FakeStdout }

test "the demo searches each shape" {
  var stdout = FakeStdout.new()
  code = with Console = edit stdout, Log = FakeLog.new() { main() }
  expect code == 0
  expect stdout.out.utf8_lossy() == """
    The oldest reading is in slot 3.
    The nearest to minute 130 is in slot 4.
    It was warmest at 12:00.
    It was 12 degrees from 6:00 to 9:00.
    It was 12 degrees from 21:00 to 24:00.
    It was at least 15 degrees for 4 readings.
    Rainfall reached 100, 1,000 and 10,000 mm on days [34, 334, 3334].
    The temperatures aren't sorted: the items at positions [4, 6] contradict the declared shape.

    """
}
