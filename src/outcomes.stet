// What came of running one component's script.
import exec

pub type Outcome = notice(List<u8>) | failed(Failure)

pub type Failure =
  | exit_code(Int)
  | signal(Int)
  | timed_out
  | silent
  | left_processes     // It exited with 0, but something that it started had to be killed.
  | not_started(Text)  // This holds the reason.
  | too_much_output
  | stopped

// `output` is all that the script wrote to its standard output.
pub fn judge(ending: exec.RunResult, output: [u8]) -> Outcome {
  claim (result is :notice(_))
    == (ending.status is :exited(0) and ending.complete and not is_blank(output))
  claim if result is :notice(notice) { notice == output }

  failure: Failure = match ending.status {
    :exited(0) if not ending.complete => :left_processes
    :exited(0) if is_blank(output) => :silent
    :exited(0) => return :notice(output)
    :exited(code) => :exit_code(code)
    :killed(signal) => :signal(signal)
    :timed_out => :timed_out
    :not_runnable => :not_started("it isn't a program, and has no #! line")
    :failed(reason) => :not_started("{reason}")
    :too_large => :too_much_output
    :needs_terminal | :canceled => :stopped
  }

  :failed(failure)
}

// Whether it's only whitespace and byte-order marks, in UTF-8 or in UTF-16 that begins with a mark.
fn is_blank(output: [u8]) -> Bool {
  claim if output.utf8() is some(text) { result == text.is_blank() }

  if output.utf8() is some(text) { return text.is_blank() }
  if output.size % 2 != 0 { return false }

  units = output.load_le16s(unit => unit)
  match units.first() {
    some(0xfeff) => Text.from_utf16(units).is_blank()
    some(0xfffe) => Text.from_utf16(units.map(unit => unit.swap_bytes())).is_blank()
    else => false
  }
}

// What the files and the summary have to say of a failure.
pub spec fn description(failure: Failure) -> [u8] {
  match failure {
    :exit_code(code) => "crashed with exit code ".bytes + signed_decimal(code)
    :signal(signal) => "crashed with signal ".bytes + signed_decimal(signal)
    :timed_out => "hung, and was stopped at the time limit".bytes
    :silent => "printed nothing".bytes
    :left_processes => "left a process running, so its output may be cut short".bytes
    :not_started(reason) => "couldn't be started: ".bytes + reason.bytes
    :too_much_output => "printed more than --max-output allows".bytes
    :stopped => "was stopped before it finished".bytes
  }
}

pub fn Failure.describe(self) -> Text {
  claim result.bytes == description(self)

  match self {
    :exit_code(code) => "crashed with exit code {code}"
    :signal(signal) => "crashed with signal {signal}"
    :timed_out => "hung, and was stopped at the time limit"
    :silent => "printed nothing"
    :left_processes => "left a process running, so its output may be cut short"
    :not_started(reason) => "couldn't be started: {reason}"
    :too_much_output => "printed more than --max-output allows"
    :stopped => "was stopped before it finished"
  }
}
