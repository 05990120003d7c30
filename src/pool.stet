// The scripts that are running. They're read and timed here, and judged as they end.
part proofs/pool

import children { Children }
import cores
import exec
import file_details
import logging
import system
import tasks
import ./bundles { Outcomes }
import ./outcomes { Outcome }

pub type Jobs = Int where it >= 1
pub type ByteCount = Int where it >= 0

pub data Limits { jobs: Jobs, timeout: Duration, max_output_bytes: ByteCount }

// The task was canceled.
pub data Interrupted {}

// How long a script has to clean up, between SIGTERM and SIGKILL.
pub const grace = 1s

// How long a script's helpers, such as a `tee`, have to finish after the script itself has exited.
const linger = 1s

// The log cuts the end off a longer field, and the end of a script's errors says why it failed.
const max_logged_bytes = 1000

// What a running script has printed so far. None of it is kept once it's over the limit.
pub type Output = kept(List<u8>) | too_large

pub type Pool {
  pub readonly limits: Limits,
  processes: Children<Text>,
  pub readonly running: Map<Text, Output> = Map(),
  pub readonly ended: Outcomes = Map(),
}
  claim @running.size <= @limits.jobs
  claim every name, _ in @running { not @ended.has(name) }

  // However much a script prints, what's held of it has a limit.
  claim every _, output in @running {
    if output is :kept(bytes) { bytes.size <= @limits.max_output_bytes }
  }

  // Only the scripts' events change the pool. `collect` and `finish` each apply one of those.
  claim every method except [add, collect, finish] { @has_same_components(old self) }
  claim every method except [add, collect, finish] { @follows(old self) }

// Whether the component's own process was seen to end, in a way that fits the outcome.
pub spec fn has_ended(component: Str, outcome: Outcome) -> Bool {
  any Children<Text>.next(_) returned event {
    event is some(:exited(key, ending)) and key == component and fits(outcome, ending)
  }
}

spec fn fits(outcome: Outcome, ending: exec.RunResult) -> Bool {
  is_clean = ending.status is :exited(0) and ending.complete
  match outcome {
    :notice(notice) => is_clean and not (notice.utf8() is some(text) and text.is_blank())
    :failed(failure) => not is_clean or failure is :silent | :too_much_output
  }
}

// All that was read from the component's standard output, in order.
pub spec fn printed_by(component: Str) -> [u8] {
  Children<Text>.next.calls.flat_map(call => {
    if call.result is some(some(:output(key, bytes))) and key == component { bytes } else { [] }
  })
}

// The scripts get no input, so they need no room to queue it.
pub fn Pool.new(limits: Limits) -> Pool { Pool { limits, processes: Children<Text>.new(0) } }

pub fn Pool.into_outcomes(take self) -> Outcomes { take @ended }

// A script runs in its own folder, so that it works whichever manifest names it.
pub fn try_to_start(path: Str, args: [Text]) -> exec.StartResult {
  // A slow file is waited for here, since giving up on a start, after 30s or at a signal, holds up
  // the whole program for seconds. If the file can't be run, the start will say why.
  _ = file_details.open_regular_file(system.any_path(path)) catch _ {}

  (folder, some(file_name)) = path.cut_last('/') else panic("a located script has a folder")
  options = exec.Start {
    output: :pipe,
    error: :pipe,
    folder: system.any_path("{folder}/"),
    group: :tree(linger),  // A script has ended only when all that it started is gone too.
  }

  exec.start(exec.any_program("./{file_name}", args), options)
}

pub fn Pool.add(edit self, component: Str, take started: exec.StartResult) {
  proved require @running.size < @limits.jobs and not @has(component)

  if not @processes.add(component, started, @limits.timeout, exec.StopOptions { grace }) {
    panic("each component is started only once")
  }

  @running[component] = :kept([])
}

// Waits until some script prints or ends. Even with 0s, it handles what has happened so far.
pub fn Pool.wait(edit self, at_most: Duration) {
  tasks.limit_waits(at_most, () => @processes.wait())
  if tasks.is_canceled() { fail Interrupted {} }
  @handle_events()
}

pub fn Pool.stop(edit self) {
  @processes.stop_all()
  for component, _ in @running { logging.warn("stopped", [("component", "{component}")]) }
}

// Works on files or starts a script, however slow that is, while the running scripts are still read
// and timed.
pub fn Pool.watch_during<R: Owned>(edit self, work: concurrent fn() -> R) -> R {
  (_, done) = tasks.race(() => @watch(), () => some(cores.without_blocking(work)) catch _ { none })
  done else fail Interrupted {}
}

fn Pool.watch(edit self) {
  loop {
    invariant @follows(old self)

    @processes.wait()
    @handle_events()
    if tasks.is_canceled() { return }
  }
}

fn Pool.handle_events(edit self) {
  while @processes.next() is some(event) {
    invariant @has_same_components(old self)
    invariant @follows(old self)

    match event {
      :output(component, bytes) => @collect(component, bytes)
      :exited(component, ending) => @finish(component, ending)
      :error(_, _) | :writable(_) => {}  // The end of standard error comes with :exited.
    }
  }
}

fn Pool.collect(edit self, component: Str, bytes: [u8]) {
  claim if @held(component) is some(now) {
    (old self).held(component) is some(then) and now == then + bytes
  }

  claim every name: Text { name == component or @held(name) == (old self).held(name) }
  claim every name: Text { @has(name) == (old self).has(name) }

  edit output = @running.get(component) else panic("only a running script prints")
  if edit output is :kept(so_far) {
    so_far.extend(bytes)
    if so_far.size > @limits.max_output_bytes {
      output = :too_large
      @processes.stop(component)
    }
  }
}

fn Pool.finish(edit self, component: Str, ending: exec.RunResult) {
  claim every name: Text { @held(name) is none or @held(name) == (old self).held(name) }
  claim @ended.get(component) is some(outcome) and fits(outcome, ending)
  claim every name: Text {
    name == component or @ended.get(name) == (old @ended).get(name)
  }

  claim every name: Text { @has(name) == (old self).has(name) }

  output = @running.swap_remove(component) else panic("only a running script ends")
  outcome: Outcome = match output {
    :kept(bytes) => outcomes.judge(ending, bytes)
    :too_large => :failed(:too_much_output)
  }

  log_ending(component, ending, outcome)
  @ended[component] = outcome
}

fn log_ending(component: Str, ending: exec.RunResult, outcome: Outcome) {
  var fields: List<(LogLine, LogLine)> = [("component", "{component}")]
  if outcome is :failed(failure) { fields.push(("problem", "{failure.describe()}")) }
  if not ending.error.is_empty() {
    fields.push(("stderr", "{ending.error.utf8_lossy().last_bytes(max_logged_bytes)}"))
  }

  level: logging.Level = if outcome is :notice(_) { :info } else { :warn }
  match ending.status {
    :exited(code) => logging.log(level, "exited", fields, [("exit_code", code)])
    :killed(signal) => logging.log(level, "killed", fields, [("signal", signal)])
    :timed_out => logging.log(level, "timed out", fields)
    :not_runnable | :failed(_) => logging.log(level, "not started", fields)
    :needs_terminal | :too_large | :canceled => logging.log(level, "stopped", fields)
  }
}
