fn verdict(status: exec.ExitStatus, output: [u8], complete: Bool = true) -> Text {
  match judge(exec.RunResult { status, complete }, output) {
    :notice(notice) => "notice: {notice.utf8_lossy()}"
    :failed(failure) => failure.describe()
  }
}

test "a clean exit with output is a notice, which is kept as it is" {
  expect verdict(:exited(0), "  MIT\r\n\n") == "notice:   MIT\r\n\n"
}

test "no output, or only whitespace, is silence" {
  expect verdict(:exited(0), each("", "\n", " \t\r\n")) == "printed nothing"
}

test "an empty file that was saved with a byte-order mark is silence" {
  expect verdict(:exited(0), each("\u{feff}", "\u{feff}\r\n")) == "printed nothing"
  expect verdict(:exited(0), [0xff, 0xfe, '\r', 0, '\n', 0]) == "printed nothing"
}

test "output doesn't make up for a bad ending" {
  expect verdict(:exited(3), "MIT") == "crashed with exit code 3"
  expect verdict(:killed(11), "MIT") == "crashed with signal 11"
  expect verdict(:timed_out, "MIT") == "hung, and was stopped at the time limit"
  expect verdict(:canceled, "MIT") == "was stopped before it finished"
  expect verdict(:exited(0), "MIT", complete: false)
    == "left a process running, so its output may be cut short"
}

test "a script that didn't start says why" {
  expect verdict(:failed(:missing), "") == "couldn't be started: no such file or folder"
  expect verdict(:not_runnable, "") == "couldn't be started: it isn't a program, and has no #! line"
}

type Encoding = utf8 | utf8_with_mark | utf16_le | utf16_be

fn encode(text: Str, encoding: Encoding) -> List<u8> {
  marked = "\u{feff}{text}"
  match encoding {
    :utf8 => copy text.bytes
    :utf8_with_mark => copy marked.bytes
    :utf16_le => marked.to_utf16().flat_map(unit => unit.le_bytes())
    :utf16_be => marked.to_utf16().flat_map(unit => unit.be_bytes())
  }
}

const blanks: List<Char> =
  " \t\r\n\u{b}\u{c}\u{85}\u{a0}\u{2003}\u{200b}\u{2028}\u{3000}".char_list()

test "in each encoding, whitespace is silence, and one visible character makes it a notice" (
  picks: List<u8>,
  encoding: Encoding,
) {
  blank = picks.map(pick => "{blanks[Int(pick) % blanks.size]}").join("")
  expect verdict(:exited(0), encode(blank, encoding)) == "printed nothing"

  // In UTF-16, both bytes of the dagger are an ASCII space.
  visible = each("a", "©", "†", "权", "🄯")
  output = encode(each("{visible}{blank}", "{blank}{visible}"), encoding)
  expect judge(exec.RunResult { status: :exited(0), complete: true }, output) == :notice(output)
}

test "output that's neither UTF-8 nor UTF-16 is a notice" {
  output: List<u8> = each(concat([[0xa9], " Acme\n"]), [0xff, 0xfe, 'a'], [0xff, 0xfe, 0, 0xd8])
  expect judge(exec.RunResult { status: :exited(0), complete: true }, output) == :notice(output)
}
