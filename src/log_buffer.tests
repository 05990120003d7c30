import exec { FakeExec, Scripts }

// All that standard error has been given so far.
fn written() -> Text {
  without_waiting = Net.write_some.calls.flat_map(call => {
    if call.result is some(:sent(count)) { copy call.args.bytes[..count] } else { [] }
  })

  (without_waiting + Stderr.write.calls.flat_map(call => copy call.args.bytes)).utf8_lossy()
}

test "a line that's cut, once or twice, carries on from where it was cut"
    with Exec, Scripts = FakeExec.new() {
  :ok(_reader, writer) = Exec.pipe() else panic("the fake makes pipes")
  var log = LogBuffer { stream: writer.id() }

  // The cuts leave at least the first line's newline, so both lines are left for `flush`.
  first_cut = each(0..=5)
  Net.write_some.answer_next(:sent(first_cut))
  Net.write_some.answer_next(:sent(each(0..=5 - first_cut)))
  for _ in 0..2 { Stderr.write.answer_next(:done) }

  log.line("first")
  log.line("second")
  log.flush()
  expect written() == "first\nsecond\n"
}

// Nothing provides standard error here, so how much of each write it takes is generated.
test "each line is written whole, once and in order, however little fits at a time" (
  numbers: List<u8>,
) {
  var log = LogBuffer.open()
  for number in numbers { log.line("line {number}") }
  log.flush()
  expect written() == numbers.map(number => "line {number}\n").join("")
}
