// A log that never holds up its caller. Lines that standard error has no room for wait in memory.
import exec { Exec }
import net { Net }
import system
import unix { Stderr }

// Without a `stream`, every line waits for `flush`.
pub type LogBuffer { stream: net.ConnId?, unsent: Deque<List<u8>> = Deque() }

pub fn LogBuffer.open() -> LogBuffer {
  LogBuffer { stream: if Exec.standard_stream(:error) is :ok(stream) { stream } else { none } }
}

pub LogBuffer is Log {
  fn line(edit self, line: LogLine) {
    @unsent.push_back(concat([line.unquoted(), "\n"]))
    @send_what_fits()
  }

  fn record(edit self, record: system.LogRecord) { @line(record.text()) }
  fn is_enabled(self, _level: system.LogLevel) -> Bool { true }
}

fn LogBuffer.send_what_fits(edit self) {
  // What was sent and what's left add up to what was waiting, so no byte is lost or sent twice.
  claim bytes_sent() + @unsent_bytes() == (old self).unsent_bytes()

  stream = @stream else return
  while @unsent.first() is some(line) {
    invariant bytes_sent() + @unsent_bytes() == (old self).unsent_bytes()

    spec lines = @unsent.items()
    :sent(count) = Net.write_some(stream, line) else return
    if count < line.size { return @unsent[0].remove_range(0, count) }
    _ = @unsent.pop_front()
    prove @unsent.items() == lines[1..]
  }
}

// The first line is set apart for the prover, since it's the only one that a write changes.
spec fn LogBuffer.unsent_bytes(self) -> [u8] {
  lines = @unsent.items()
  if lines.size == 0 { [] } else { lines[0] + lines[1..].flat_map(line => line) }
}

spec fn bytes_sent() -> [u8] {
  Net.write_some.calls.flat_map(call => {
    if call.result is some(:sent(count)) { call.args.bytes[..count] } else { [] }
  })
}

// Waits for the reader to take the rest. As with any log, it's lost if standard error is closed.
pub fn LogBuffer.flush(edit self) {
  while @unsent.pop_front() is some(line) { _ = Stderr.write(line) }
}
