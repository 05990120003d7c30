// The run: each component's notice is reused, or else its script is started once there's room.
part proofs/runner

import children { Children }
import exec
import logging
import ./bundles { Outcomes }
import ./cache { Cache, Miss }
import ./keeper { Keeper }
import ./manifest { Component, locate }
import ./pool { Limits, Pool, has_ended, printed_by }

// `reused` has the components whose notices came from the cache, and is none without one.
pub data Results { ended: Outcomes, reused: Set<Text>? }

// The scripts and the cache, together. Each wait for a script is followed by keeping notices.
type Run { pool: Pool, keeper: Keeper }
  claim every method except [take_turns] { @has_same_components(old self) }
  claim every method except [take_turns] { @pool.follows(old @pool) }
  claim every method {
    before keeper.keep(miss, notice, _) { (old @pool).leads_to(miss.name, notice) }
  }

// Gives each component its turn, in order, and returns once every script has ended.
fn Run.take_turns(edit self, components: Map<Text, Component>, base: Str) {
  proved require @is_new()
  claim @pool.fits_events()
  claim if succeeds { @is_done(components, old self) }

  for component, declared in components {
    invariant @pool.fits_events()
    invariant @agrees_with_calls(old self)
    invariant @has_reached(components, _rest)

    @wait_until_at_most(@pool.limits.jobs - 1)
    prove @pool.fits_events()
    if not @keeper.reuse(component, declared, edit @pool) {
      started = @start(component, locate(declared.script, base), declared.filled_args())
      @pool.add(component, started)
    }

    prove @pool.fits_events()

    // A script may have ended meanwhile, and its notice is kept before the next one starts.
    @advance(wait_at_most: 0s)
  }

  @wait_until_at_most(0)
}

fn Run.wait_until_at_most(edit self, still_running: Int) {
  claim if succeeds { @pool.running.size <= still_running }

  while @pool.running.size > still_running {
    invariant @pool.follows(old @pool)

    @advance(wait_at_most: forever)
  }
}

// Waits for the scripts, and keeps the notices of those that have ended. That isn't left for later,
// when their inputs may have changed.
fn Run.advance(edit self, wait_at_most: Duration) {
  @pool.wait(wait_at_most)
  @keeper.keep_notices(edit @pool)
}

// If open files have run short, this tries again each time that another script ends and frees some.
fn Run.start(edit self, component: Str, path: Str, args: [Text]) -> exec.StartResult {
  // Only a start that was refused for that reason is repeated. After some others, as with :busy,
  // the script may have run.
  claim before exec.start(_, _) {
    every exec.start(_, _) returned earlier { earlier is :failed(:too_many) }
  }

  // The process gets these arguments after its own name, and no others. A command that has no words
  // was rejected, and never starts.
  claim before exec.start(command, _) {
    words = command.words()
    words.is_empty() or words[1..] == args
  }

  claim if succeeds {
    last exec.start(_, _) returned latest and identical(latest, result)
  }

  claim if succeeds and result is :failed(:too_many) { @pool.running.is_empty() }

  loop {
    invariant @has_same_components(old self)
    invariant @pool.follows(old @pool)

    // A script that ends during the attempt may have freed its files too late for it.
    others = @pool.running.size
    started = @pool.watch_during(() => pool.try_to_start(path, args))
    if started is not :failed(:too_many) or others == 0 {
      logging.info("starting", [("component", "{component}"), ("script", "{path}")])
      return started
    }

    @wait_until_at_most(others - 1)
  }
}

// The components' paths are absolute, or start from `base`. If it's interrupted, the running
// scripts are stopped, and the accepted notices are still kept.
pub fn run_all(
  components: Map<Text, Component>,
  base: Str,
  limits: Limits,
  kept: Cache? = none,
) -> Results {
  // No component is started twice, or with any script or arguments but its own.
  claim before Run.start(_, component, _, _) { Run.start(_, component, _, _) never called }
  claim before Run.start(_, component, path, args) {
    components.get(component) is some(declared)
      and path == locate(declared.script, base)
      and if declared.args is some(own) { args == own.filled } else { args.is_empty() }
  }

  claim never uses exec.start except [Run.start]

  // This counts the scripts that were really started and seen to end, and not the pool's notes.
  claim before Run.start(_, _, _, _) { Run.start.calls.size - Pool.finish.calls.size < limits.jobs }

  claim before Pool.finish(_, component, _) {
    last Children<Text>.next(_) returned some(:exited(key, _)) and key == component
  }

  // Each script is put under the time limit, by its own name, before the next one starts.
  claim before Children<Text>.add(_, key, _, timeout, _) {
    last Run.start(_, component, _, _) returned _ and key == component and timeout == limits.timeout
  }

  claim before Run.start(_, _, _, _) { Run.start.calls.size == Children<Text>.add.calls.size }
  claim if succeeds { Run.start.calls.size == Children<Text>.add.calls.size }
  claim never uses Children.set_time_limit

  // No script is failed for lack of open files while another, which holds some, is still running.
  claim before Children<Text>.add(_, _, started, _, _) {
    if started is :failed(:too_many) { Children<Text>.add.calls.size == Pool.finish.calls.size }
  }

  // Unless its notice was reused, every script has ended, and a notice is exactly what it printed.
  claim if succeeds {
    every component, _ in components { result.ended.has(component) }
  }

  claim if succeeds {
    every component, outcome in result.ended {
      result.is_reused(component) or has_ended(component, outcome)
    }
  }

  claim if succeeds {
    every component, outcome in result.ended {
      if outcome is :notice(notice) {
        result.is_reused(component) or notice == printed_by(component)
      }
    }
  }

  // A reused notice is the cache's for that same component, whose script is never started.
  claim before keeper.look_up(component, declared, folder, _) {
    components.get(component) == declared
      and (declared.version is not none or declared.inputs.size > 0)
      and kept is some(given)
      and identical(folder, given)
      and Run.start(_, component, _, _) never called
  }

  claim if succeeds {
    every component: Text {
      if result.is_reused(component) {
        result.ended.get(component) is some(:notice(notice))
          and keeper.was_hit(component, notice)
          and Run.start(_, component, _, _) never called
      }
    }
  }

  claim if succeeds { (result.reused is none) == (kept is none) }

  // All that's ever kept is an accepted notice, for the component whose script printed it.
  claim before keeper.keep(miss, notice, _) {
    has_ended(miss.name, :notice(notice)) and notice == printed_by(miss.name)
  }

  claim never uses Cache.look_up except [keeper.look_up]
  claim never uses Miss.keep except [keeper.keep]

  var run = Run { pool: Pool.new(limits), keeper: Keeper.new(kept) }
  run.take_turns(components, base) catch e {
    run.pool.stop()
    run.keeper.keep_last_notices(edit run.pool)
    fail e
  }

  Results.of(run.pool.into_outcomes(), run.keeper.reused, has_cache: kept is not none)
}

fn Results.of(take ran: Outcomes, reused: Map<Text, List<u8>>, has_cache: Bool) -> Results {
  proved require has_cache or reused.is_empty()
  claim (result.reused is not none) == has_cache
  claim every name, _ in old ran { result.ended.has(name) }
  claim every name, _ in reused { result.ended.has(name) }

  claim every name: Text { result.is_reused(name) == reused.has(name) }
  claim every name: Text {
    if reused.get(name) is some(notice) {
      result.ended.get(name) is some(:notice(bytes)) and bytes == notice
    } else {
      result.ended.get(name) == (old ran).get(name)
    }
  }

  var ended = ran
  for name, notice in reused { ended[name] = :notice(notice) }
  Results { ended, reused: if has_cache { Set.of(reused.keys()) } else { none } }
}

spec fn Results.is_reused(self, component: Str) -> Bool {
  @reused is some(names) and names.has(component)
}
