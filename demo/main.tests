import system { FakeLog, FakeStdout }

test "week 3 is still compared with week 2 once a row comes between them" {
  var stdout = FakeStdout.new()
  code = with Console = edit stdout, Log = FakeLog.new() { main() }
  expect code == 0
  expect stdout.out.utf8_lossy().trim_end() == """
    At first: "rising" has 1 fragment
      limit   100
      week 1  130  edit=locked (closed)
      week 2   60
      week 3   80  fill=amber (rising)  icon=up (rising)
      week 4  120  fill=red (over limit)  icon=up (rising)
    With a new row: "rising" has 2 fragments
      limit   100
      week 1  130  edit=locked (closed)
      week 2   60
      repair   95  fill=amber (rising)  icon=up (rising)
      week 3   80  fill=amber (rising)  icon=up (rising)
      week 4  120  fill=red (over limit)  icon=up (rising)
    Without it again: "rising" has 1 fragment
      limit   100
      week 1  130  edit=locked (closed)
      week 2   60
      week 3   80  fill=amber (rising)  icon=up (rising)
      week 4  120  fill=red (over limit)  icon=up (rising)
    """
}
