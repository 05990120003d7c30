fn verdict(status: exec.ExitStatus, output: [u8], complete: Bool = true) -> Text {
  match judge(exec.RunResult { status, complete }, output) {
    :notice(notice) => "notice: {notice.utf8_lossy()}"
    :failed(failure) => failure.describe()
  }
}

test "a clean exit with output is a notice, which is kept as it is" {
  expect verdict(:exited(0), "  MIT\r\n\n") == "notice:   MIT\r\n\n"
}

test "no output, or only whitespace, is silence" {
  expect verdict(:exited(0), each("", "\n", " \t\r\n")) == "printed nothing"
}

test "an empty file that was saved with a byte-order mark is silence" {
  expect verdict(:exited(0), each("\u{feff}", "\u{feff}\r\n")) == "printed nothing"
  expect verdict(:exited(0), [0xff, 0xfe, '\r', 0, '\n', 0]) == "printed nothing"
}

test "output doesn't make up for a bad ending" {
  expect verdict(:exited(3), "MIT") == "crashed with exit code 3"
  expect verdict(:killed(11), "MIT") == "crashed with signal 11"
  expect verdict(:timed_out, "MIT") == "hung, and was stopped at the time limit"
  expect verdict(:canceled, "MIT") == "was stopped before it finished"
  expect verdict(:exited(0), "MIT", complete: false)
    == "left a process running, so its output may be cut short"
}

test "a script that didn't start says why" {
  expect verdict(:failed(:missing), "") == "couldn't be started: no such file or folder"
  expect verdict(:not_runnable, "") == "couldn't be started: it isn't a program, and has no #! line"
}
