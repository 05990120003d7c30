// The rest of the pool is tested through the runner, in runner.tests.
import system { FakeLog }

with Log = FakeLog.new()

test "the log has the very end of a script's errors, in any encoding" {
  // This is the last 1,000 bytes of Latin-1 text, or of UTF-8 that's cut inside a character.
  earlier: List<u8> = each(List.filled(990, u8(0xe9)), concat([[0xa9], "é".repeat(494), " "]))
  ending = exec.RunResult { status: :exited(1), error: concat([earlier, "no LICENSE"]) }
  log_ending("a", ending, :failed(:exit_code(1)))
  expect Log.lines[0].ends_with(`no LICENSE" exit_code=1`)
}
