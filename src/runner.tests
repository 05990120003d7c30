import exec { FakeExec, FakeStreams, Script, Scripts }
import net
import sim
import system { FakeDisk, FakeLog }
import tasks
import ./helpers { FewJobs, Seconds, prints }
import ./outcomes { Outcome }
import ./pool { Interrupted, Jobs }

with Exec, Scripts = FakeExec.new(), Net = FakeStreams.new(), Log = FakeLog.new()
with Fs, Disk, FileInfo, FileControl = FakeDisk.new()

// Runs the script "./NAME" for each name.
fn run_named(names: [Text], jobs: Jobs = 4, timeout: Duration = 1m) -> Outcomes {
  limits = Limits { jobs, timeout, max_output_bytes: 1 << 20 }
  run_all(Map.of(names, name => (copy name, Component { script: name })), ".", limits).ended
}

test "scripts that print at the same time each get their own output, without their errors" {
  Exec.register("./a", Script { steps: [:stdout("a1"), :sleep(2s), :stderr("hm"), :stdout("a2")] })
  Exec.register("./b", Script { steps: [:sleep(1s), :stdout("b1"), :sleep(2s), :stdout("b2")] })
  ended = run_named(["a", "b"])
  expect ended["a"] == :notice("a1a2".bytes) and ended["b"] == :notice("b1b2".bytes)
}

test "as many scripts run at once as are allowed, and no more" {
  (jobs, seconds) = each((1, 40), (2, 20), (3, 20), (4, 10), (99, 10))
  names: List<Text> = ["a", "b", "c", "d"]
  for name in names { Exec.register("./{name}", prints("MIT", after: 10s)) }
  began = Clock.monotonic()
  _ = run_named(names, jobs)
  expect (Clock.monotonic() - began).seconds() == seconds
}

test "a slow script doesn't hold up the other slots" {
  Exec.register("./slow", prints("MIT", after: 30s))
  for name in ["a", "b", "c"] { Exec.register("./{name}", prints("MIT", after: 10s)) }
  began = Clock.monotonic()
  _ = run_named(["slow", "a", "b", "c"], jobs: 2)
  expect (Clock.monotonic() - began).seconds() == 30
}

test "the time limit counts from a script's own start" {
  for name in ["a", "b"] { Exec.register("./{name}", prints("MIT", after: 9s)) }
  expect run_named(["a", "b"], jobs: 1, timeout: 10s)["b"] is :notice(_)
}

test "a script that hangs and ignores SIGTERM is killed, and the next one runs" {
  Exec.register("./a", Script { steps: [:stdout("half"), :sleep(24h)], ignores_signals: true })
  Exec.register("./b", prints("MIT", after: 0s))
  began = Clock.monotonic()
  ended = run_named(["a", "b"], jobs: 1, timeout: 10s)
  expect ended["a"] == :failed(:timed_out) and ended["b"] is :notice(_)
  expect (Clock.monotonic() - began).seconds() == 11
}

test "with no other script running, one that's refused for lack of open files fails at once" {
  Exec.register("./b", prints("MIT", after: 0s))
  Exec.spawn.answer_next(:failed(:too_many))
  _ = run_named(["a", "b"])
  expect Log.lines == [
    `info: starting component="a" script="./a"`,
    `warn: not started component="a" problem="couldn't be started: too many files are open"`,
    `info: starting component="b" script="./b"`,
    `info: exited component="b" exit_code=0`,
  ]
}

test "a script runs in its own folder" {
  (script, folder) = each(("x", "conf/"), ("../team/x", "conf/../team/"), ("/x", "/"))
  Exec.register("./x", prints("MIT", after: 0s))
  limits = Limits { jobs: 1, timeout: 1s, max_output_bytes: 100 }
  _ = run_all(Map.of_pairs([("a", Component { script })]), "conf", limits)
  expect Exec.start_settings[0].folder?.display() == folder
}

test "a cancel stops the running scripts, and starts no more" {
  for name in ["a", "b"] { Exec.register("./{name}", prints("MIT", after: 10s)) }
  expect tasks.limit_waits(1s, () => run_named(["a", "b"], jobs: 1)) fails Interrupted {}
  expect Exec.calls == [["./a"]] and Exec.signals.has(:term)
}

test "each start, exit and timeout is logged" {
  Exec.register("./good", prints("MIT", after: 1s))
  Exec.register("./bad", Script { code: 3, steps: [:stderr("no LICENSE")] })
  Exec.register("./slow", prints("MIT", after: 1h))
  _ = run_named(["good", "bad", "slow", "absent"], jobs: 1)
  expect Log.lines == [
    `info: starting component="good" script="./good"`,
    `info: exited component="good" exit_code=0`,
    `info: starting component="bad" script="./bad"`,
    `warn: exited component="bad" problem="crashed with exit code 3" stderr="no LICENSE" exit_code=3`,
    `info: starting component="slow" script="./slow"`,
    `warn: timed out component="slow" problem="hung, and was stopped at the time limit"`,
    `info: starting component="absent" script="./absent"`,
    `warn: not started component="absent" problem="couldn't be started: no such file or folder"`,
  ]
}

// Starting each of these programs takes this long, as on a busy machine or a slow disk.
type SlowExec { delays: Map<Text, Duration> }

SlowExec is Exec {
  fn spawn(self, run: exec.Command, options: exec.Start) -> Exec.spawn {
    if @delays.get(run.words()[0]) is some(delay) { _ = tasks.sleep(delay) }
    match exec.start(run, options) {
      :started(child) => :started(child)
      :not_runnable => :not_runnable
      :failed(reason) => :failed(reason)
    }
  }

  fn find(self, _run: exec.Command, _options: exec.Start) -> Exec.find { panic("unused") }
  fn replace(self, _run: exec.Command, _options: exec.Start) -> Exec.replace { panic("unused") }

  forward report_invalid, stream, wait, wait_without_reaping, defer_reaping, killed_leftovers
  forward wait_for_any, has_ended, resource_usage, signal, attach_to_task, pid, standard_stream
  forward inherited, open_stream, adopt_orphans, adopted, unreaped, take_adopted, signal_adopted
  forward reap, modes, set_modes, resize, window_size, control_line, line_status, foreground
  forward set_foreground, reclaim_foreground, pipe, open_terminal, terminal_name, from_file
  forward from_file_at_end, sandbox_replacement
}

// Runs "./first" with a time limit of 5s, and then spends 20s on starting other scripts.
fn outcome_among_slow_starts(first: Script) -> Outcome {
  // Otherwise a fake needs 2ms to answer, so a wait of 0s never sees anything.
  sim.set_max_delay(0ms)
  Exec.register("./first", first)
  var names: List<Text> = ["first"], delays = Map<Text, Duration>()
  for index in 0..20 {
    names.push("other{index}")
    delays["./other{index}"] = 1s
    Exec.register("./other{index}", prints("MIT", after: 0s))
  }

  ended = with Exec = SlowExec { delays } { run_named(names, jobs: 99, timeout: 5s) }
  ended["first"]
}

test "the time limit holds while other scripts are still being started" {
  expect outcome_among_slow_starts(prints("MIT", after: 10s)) == :failed(:timed_out)
}

test "a long notice is read as fast as it's printed, however slowly the others start" {
  long = "x".repeat(each(200_000, 1_000_000))  // Both are more than a pipe holds.
  expect outcome_among_slow_starts(Script { steps: [:stdout(long)] }) is :notice(notice)
    and notice.size == long.size
}

test "a cancel is noticed while scripts are still being started" {
  expect tasks.limit_waits(
    3500ms,
    () => outcome_among_slow_starts(prints("MIT", after: 1h)),
  ) fails Interrupted {}
  expect Exec.calls.size <= 4 and Exec.signals.has(:term)
}

// How long a script takes to start, and then to get to its printing.
data Timing { start: Seconds, run: Seconds, is_long: Bool }
type Timings = List<Timing> where it.size <= 6

test "a script's verdict is its own, however long any script takes to start" (
  timings: Timings,
  jobs: FewJobs,
) {
  sim.set_max_delay(0ms)
  names = List.filled_by(timings.size, index => "s{index}")
  var delays = Map<Text, Duration>(), expected: Outcomes = Map()
  for index, timing in timings {
    (name, notice) = (names[index], "x".repeat(if timing.is_long { 300_000 } else { 1 }))
    delays["./{name}"] = 1s * timing.start
    Exec.register("./{name}", prints(notice, after: 1s * timing.run))
    expected[name] = if timing.run <= 4 { :notice(notice.bytes) } else { :failed(:timed_out) }
  }

  ended = with Exec = SlowExec { delays } { run_named(names, jobs, timeout: 4500ms) }
  for name in names { expect ended[name] == expected[name] }
}

test "a start that's refused for lack of open files is tried again if a script ended meanwhile" {
  for name in ["a", "b"] { Exec.register("./{name}", prints("MIT", after: 2s)) }
  (ended, _) = tasks.all(
    () => with Exec = SlowExec { delays: Map.of_pairs([("./b", 5s)]) } { run_named(["a", "b"]) },
    () => {
      _ = tasks.sleep(1s)
      Exec.spawn.answer_next(:failed(:too_many))
    },
  )
  expect ended["b"] is :notice(_) and Exec.spawn.calls.size == 3
}
