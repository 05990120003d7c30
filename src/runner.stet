// Runs the scripts side by side, and collects what came of each.
part proofs/runner

import children { Children }
import cores
import exec
import file_details
import logging
import system
import tasks
import ./bundles { Outcomes }
import ./cache { Cache, Miss }
import ./keeper { Keeper }
import ./manifest { Component, locate }
import ./outcomes { Outcome }

pub type Jobs = Int where it >= 1
pub type ByteCount = Int where it >= 0

pub data Limits { jobs: Jobs, timeout: Duration, max_output_bytes: ByteCount }

// `reused` has the components whose notices came from the cache, and is none without one.
pub data Results { ended: Outcomes, reused: Set<Text>? }

// The task was canceled.
pub data Interrupted {}

// How long a script has to clean up, between SIGTERM and SIGKILL.
pub const grace = 1s

// How long a script's helpers, such as a `tee`, have to finish after the script itself has exited.
const linger = 1s

// The log cuts the end off a longer field, and the end of a script's errors says why it failed.
const max_logged_bytes = 1000

// What a running script has printed so far. None of it is kept once it's over the limit.
pub type Output = kept(List<u8>) | too_large

pub type Pool {
  pub readonly limits: Limits,
  processes: Children<Text>,
  pub readonly running: Map<Text, Output> = Map(),
  pub readonly ended: Outcomes = Map(),
}
  claim @running.size <= @limits.jobs
  claim every name, _ in @running { not @ended.has(name) }

  // However much a script prints, what's held of it has a limit.
  claim every _, output in @running {
    if output is :kept(bytes) { bytes.size <= @limits.max_output_bytes }
  }

  // Only the scripts' events change the pool. `collect` and `finish` each apply one of those.
  claim every method except [add, collect, finish] { @has_same_components(old self) }
  claim every method except [add, collect, finish] { @follows(old self) }

type Run { pool: Pool, keeper: Keeper }
  claim every method except [take_turns] { @has_same_components(old self) }
  claim every method except [take_turns] { @pool.follows(old @pool) }
  claim every method {
    before keeper.keep(miss, notice, _) { (old @pool).leads_to(miss.name, notice) }
  }

// Gives each component its turn, in order, and returns once every script has ended.
fn Run.take_turns(edit self, components: Map<Text, Component>, base: Str) {
  proved require @is_new()
  claim @pool.fits_events()
  claim if succeeds { @is_done(components, old self) }

  for component, declared in components {
    invariant @pool.fits_events()
    invariant @agrees_with_calls(old self)
    invariant @has_reached(components, _rest)

    @wait_until_at_most(@pool.limits.jobs - 1)
    prove @pool.fits_events()
    if not @keeper.reuse(component, declared, edit @pool) {
      prove @pool.fits_events()
      started = @start(component, locate(declared.script, base), declared.filled_args())
      prove @pool.fits_events()
      @pool.add(component, started)
    }

    prove @pool.fits_events()

    // A script may have ended meanwhile, and its notice is kept before the next one starts.
    @advance(wait_at_most: 0s)
  }

  @wait_until_at_most(0)
}

// The components' paths are absolute, or start from `base`. If it's interrupted, the running
// scripts are stopped, and the accepted notices are still kept.
pub fn run_all(
  components: Map<Text, Component>,
  base: Str,
  limits: Limits,
  kept: Cache? = none,
) -> Results {
  // No component is started twice, or with any script or arguments but its own.
  claim before Run.start(_, component, _, _) { Run.start(_, component, _, _) never called }
  claim before Run.start(_, component, path, args) {
    components.get(component) is some(declared)
      and path == locate(declared.script, base)
      and if declared.args is some(own) { args == own.filled } else { args.is_empty() }
  }

  claim never uses exec.start except [Run.start]

  // This counts the scripts that were really started and seen to end, and not the pool's notes.
  claim before Run.start(_, _, _, _) { Run.start.calls.size - Pool.finish.calls.size < limits.jobs }

  claim before Pool.finish(_, component, _) {
    last Children<Text>.next(_) returned some(:exited(key, _)) and key == component
  }

  // Each script is put under the time limit, by its own name, before the next one starts.
  claim before Children<Text>.add(_, key, _, timeout, _) {
    last Run.start(_, component, _, _) returned _ and key == component and timeout == limits.timeout
  }

  claim before Run.start(_, _, _, _) { Run.start.calls.size == Children<Text>.add.calls.size }
  claim if succeeds { Run.start.calls.size == Children<Text>.add.calls.size }
  claim never uses Children.set_time_limit

  // No script is failed for lack of open files while another, which holds some, is still running.
  claim before Children<Text>.add(_, _, started, _, _) {
    if started is :failed(:too_many) { Children<Text>.add.calls.size == Pool.finish.calls.size }
  }

  // Unless its notice was reused, every script has ended, and a notice is exactly what it printed.
  claim if succeeds {
    every component, _ in components { result.ended.has(component) }
  }

  claim if succeeds {
    every component, outcome in result.ended {
      result.is_reused(component) or has_ended(component, outcome)
    }
  }

  claim if succeeds {
    every component, outcome in result.ended {
      if outcome is :notice(notice) {
        result.is_reused(component) or notice == printed_by(component)
      }
    }
  }

  // A reused notice is the cache's for that same component, whose script is never started.
  claim before keeper.look_up(component, declared, folder, _) {
    components.get(component) == declared
      and (declared.version is not none or declared.inputs.size > 0)
      and kept is some(given)
      and identical(folder, given)
      and Run.start(_, component, _, _) never called
  }

  claim if succeeds {
    every component: Text {
      if result.is_reused(component) {
        result.ended.get(component) is some(:notice(notice))
          and keeper.was_hit(component, notice)
          and Run.start(_, component, _, _) never called
      }
    }
  }

  claim if succeeds { (result.reused is none) == (kept is none) }

  // All that's ever kept is an accepted notice, for the component whose script printed it.
  claim before keeper.keep(miss, notice, _) {
    has_ended(miss.name, :notice(notice)) and notice == printed_by(miss.name)
  }

  claim never uses Cache.look_up except [keeper.look_up]
  claim never uses Miss.keep except [keeper.keep]

  var run = Run { pool: Pool.new(limits), keeper: Keeper.new(kept) }
  run.take_turns(components, base) catch e {
    run.pool.stop()
    run.keeper.keep_last_notices(edit run.pool)
    fail e
  }

  Results.of(take run.pool.ended, run.keeper.reused, has_cache: kept is not none)
}

fn Results.of(take ran: Outcomes, reused: Map<Text, List<u8>>, has_cache: Bool) -> Results {
  proved require has_cache or reused.is_empty()
  claim (result.reused is not none) == has_cache
  claim every name, _ in old ran { result.ended.has(name) }
  claim every name, _ in reused { result.ended.has(name) }

  claim every name: Text { result.is_reused(name) == reused.has(name) }
  claim every name: Text {
    if reused.get(name) is some(notice) {
      result.ended.get(name) is some(:notice(bytes)) and bytes == notice
    } else {
      result.ended.get(name) == (old ran).get(name)
    }
  }

  var ended = ran
  for name, notice in reused { ended[name] = :notice(notice) }
  Results { ended, reused: if has_cache { Set.of(reused.keys()) } else { none } }
}

spec fn Results.is_reused(self, component: Str) -> Bool {
  @reused is some(names) and names.has(component)
}

// Whether the component's own process was seen to end, in a way that fits the outcome.
spec fn has_ended(component: Str, outcome: Outcome) -> Bool {
  any Children<Text>.next(_) returned event {
    event is some(:exited(key, ending)) and key == component and fits(outcome, ending)
  }
}

spec fn fits(outcome: Outcome, ending: exec.RunResult) -> Bool {
  is_clean = ending.status is :exited(0) and ending.complete
  match outcome {
    :notice(notice) => is_clean and not (notice.utf8() is some(text) and text.is_blank())
    :failed(failure) => not is_clean or failure is :silent | :too_much_output
  }
}

// All that was read from the component's standard output, in order.
spec fn printed_by(component: Str) -> [u8] {
  Children<Text>.next.calls.flat_map(call => {
    if call.result is some(some(:output(key, bytes))) and key == component { bytes } else { [] }
  })
}

// The scripts get no input, so they need no room to queue it.
pub fn Pool.new(limits: Limits) -> Pool { Pool { limits, processes: Children<Text>.new(0) } }

// Works on files or starts a script, however slow that is, while the running scripts are still read
// and timed.
pub fn Pool.watch_during<R: Owned>(edit self, work: concurrent fn() -> R) -> R {
  (_, done) = tasks.race(() => @watch(), () => some(cores.without_blocking(work)) catch _ { none })
  done else fail Interrupted {}
}

fn Pool.watch(edit self) {
  loop {
    invariant @has_same_components(old self)
    invariant @follows(old self)

    @processes.wait()
    @handle_events()
    if tasks.is_canceled() { return }
  }
}

// If open files have run short, this tries again each time that another script ends and frees some.
fn Run.start(edit self, component: Str, path: Str, args: [Text]) -> exec.StartResult {
  // Only a start that was refused for that reason is repeated. After some others, as with :busy,
  // the script may have run.
  claim before exec.start(_, _) {
    every exec.start(_, _) returned earlier { earlier is :failed(:too_many) }
  }

  // The process gets these arguments after its own name, and no others. A command that has no words
  // was rejected, and never starts.
  claim before exec.start(command, _) {
    words = command.words()
    words.is_empty() or words[1..] == args
  }

  claim if succeeds {
    last exec.start(_, _) returned latest and identical(latest, result)
  }

  claim if succeeds and result is :failed(:too_many) { @pool.running.is_empty() }

  loop {
    invariant @has_same_components(old self)
    invariant @pool.follows(old @pool)

    // A script that ends during the attempt may have freed its files too late for it.
    others = @pool.running.size
    started = @pool.watch_during(() => try_to_start(path, args))
    if started is not :failed(:too_many) or others == 0 {
      logging.info("starting", [("component", "{component}"), ("script", "{path}")])
      return started
    }

    @wait_until_at_most(others - 1)
  }
}

// A script runs in its own folder, so that it works whichever manifest names it.
fn try_to_start(path: Str, args: [Text]) -> exec.StartResult {
  // A slow file is waited for here, since giving up on a start, after 30s or at a signal, holds up
  // the whole program for seconds. If the file can't be run, the start will say why.
  _ = file_details.open_regular_file(system.any_path(path)) catch _ {}

  (folder, some(file_name)) = path.cut_last('/') else panic("a located script has a folder")
  options = exec.Start {
    output: :pipe,
    error: :pipe,
    folder: system.any_path("{folder}/"),
    group: :tree(linger),  // A script has ended only when all that it started is gone too.
  }

  exec.start(exec.any_program("./{file_name}", args), options)
}

fn Pool.add(edit self, component: Str, take started: exec.StartResult) {
  proved require @running.size < @limits.jobs and not @has(component)

  if not @processes.add(component, started, @limits.timeout, exec.StopOptions { grace }) {
    panic("each component is started only once")
  }

  @running[component] = :kept([])
}

fn Run.wait_until_at_most(edit self, still_running: Int) {
  claim if succeeds { @pool.running.size <= still_running }

  while @pool.running.size > still_running {
    invariant @has_same_components(old self)
    invariant @pool.follows(old @pool)

    @advance(wait_at_most: forever)
  }
}

// Waits for the scripts, and keeps the notices of those that have ended. That isn't left for later,
// when their inputs may have changed.
fn Run.advance(edit self, wait_at_most: Duration) {
  @pool.wait(wait_at_most)
  @keeper.keep_notices(edit @pool)
}

// Waits until some script prints or ends. Even with 0s, it handles what has happened so far.
pub fn Pool.wait(edit self, at_most: Duration) {
  tasks.limit_waits(at_most, () => @processes.wait())
  if tasks.is_canceled() { fail Interrupted {} }
  @handle_events()
}

pub fn Pool.stop(edit self) {
  @processes.stop_all()
  for component, _ in @running { logging.warn("stopped", [("component", "{component}")]) }
}

fn Pool.handle_events(edit self) {
  while @processes.next() is some(event) {
    invariant @has_same_components(old self)
    invariant @follows(old self)

    match event {
      :output(component, bytes) => @collect(component, bytes)
      :exited(component, ending) => @finish(component, ending)
      :error(_, _) | :writable(_) => {}  // The end of standard error comes with :exited.
    }
  }
}

fn Pool.collect(edit self, component: Str, bytes: [u8]) {
  claim if @held(component) is some(now) {
    (old self).held(component) is some(then) and now == then + bytes
  }

  claim every name: Text { name == component or @held(name) == (old self).held(name) }
  claim every name: Text { @has(name) == (old self).has(name) }

  edit output = @running.get(component) else panic("only a running script prints")
  if edit output is :kept(so_far) {
    so_far.extend(bytes)
    if so_far.size > @limits.max_output_bytes {
      output = :too_large
      @processes.stop(component)
    }
  }
}

fn Pool.finish(edit self, component: Str, ending: exec.RunResult) {
  claim every name: Text { @held(name) is none or @held(name) == (old self).held(name) }
  claim @ended.get(component) is some(outcome) and fits(outcome, ending)
  claim every name: Text {
    name == component or @ended.get(name) == (old @ended).get(name)
  }

  claim every name: Text { @has(name) == (old self).has(name) }

  output = @running.swap_remove(component) else panic("only a running script ends")
  outcome: Outcome = match output {
    :kept(bytes) => outcomes.judge(ending, bytes)
    :too_large => :failed(:too_much_output)
  }

  log_ending(component, ending, outcome)
  @ended[component] = outcome
}

fn log_ending(component: Str, ending: exec.RunResult, outcome: Outcome) {
  var fields: List<(LogLine, LogLine)> = [("component", "{component}")]
  if outcome is :failed(failure) { fields.push(("problem", "{failure.describe()}")) }
  if not ending.error.is_empty() {
    fields.push(("stderr", "{ending.error.utf8_lossy().last_bytes(max_logged_bytes)}"))
  }

  level: logging.Level = if outcome is :notice(_) { :info } else { :warn }
  match ending.status {
    :exited(code) => logging.log(level, "exited", fields, [("exit_code", code)])
    :killed(signal) => logging.log(level, "killed", fields, [("signal", signal)])
    :timed_out => logging.log(level, "timed out", fields)
    :not_runnable | :failed(_) => logging.log(level, "not started", fields)
    :needs_terminal | :too_large | :canceled => logging.log(level, "stopped", fields)
  }
}
