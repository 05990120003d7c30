// One run's use of the cache: the notices that it reused, and those that it has still to keep.
// All the work on files is done under the pool's watch, so that a slow disk holds up no script.
import logging
import tasks
import ./bundles
import ./cache { Cache, Lookup, Miss }
import ./manifest { Component }
import ./pool { Pool }

// How long a run that's been interrupted may spend on keeping the notices that it had accepted.
pub const time_to_keep = 1m

// Without a cache, it reuses and keeps nothing.
pub type Keeper {
  pub readonly cache: Cache?,
  pub readonly reused: Map<Text, List<u8>> = Map(),
  misses: List<Miss> = [],  // Each stays until its script has ended and its notice is dealt with.
}
  claim @cache is not none or @reused.is_empty()

pub fn Keeper.new(take cache: Cache?) -> Keeper { Keeper { cache } }

pub spec fn Keeper.has_same_hits(self, earlier: Keeper) -> Bool {
  identical(@cache, earlier.cache) and identical(@reused, earlier.reused)
}

pub spec fn was_hit(component: Str, notice: [u8]) -> Bool {
  any look_up(name, _, _, _) returned lookup {
    name == component and lookup is :hit(found) and found == notice
  }
}

// Returns false if the component has no kept notice, so that its script has to run.
pub fn Keeper.reuse(edit self, component: Str, declared: Component, edit pool: Pool) -> Bool {
  claim pool.has_same_components(old pool)
  claim pool.follows(old pool)
  claim if succeeds and result {
    @reused.get(component) is some(notice) and was_hit(component, notice)
  }

  claim every name: Text {
    (succeeds and result and name == component) or @reused.get(name) == (old @reused).get(name)
  }

  folder = @cache else return false
  if not cache.can_keep(declared) { return false }

  match look_up(component, declared, folder, edit pool) {
    :hit(notice) => {
      logging.info("reused", [("component", "{component}")])
      @reused[component] = notice
      true
    }
    :miss(miss) => {
      @misses.push(miss)
      false
    }
  }
}

fn look_up(component: Str, declared: Component, folder: Cache, edit pool: Pool) -> Lookup {
  claim if succeeds {
    any Cache.look_up(of, name, as_declared, max_bytes) returned lookup {
      identical(of, folder)
        and name == component
        and as_declared == declared
        and max_bytes == pool.limits.max_output_bytes
        and identical(lookup, result)
    }
  }

  max_bytes = pool.limits.max_output_bytes
  pool.watch_during(() => folder.look_up(component, declared, max_bytes))
}

// Keeps the notices of the scripts that have ended. If it's interrupted, the rest are still misses.
pub fn Keeper.keep_notices(edit self, edit pool: Pool) {
  claim pool.has_same_components(old pool)
  claim pool.follows(old pool)
  claim before keep(miss, notice, _) { (old pool).leads_to(miss.name, notice) }

  while @misses.find_where(miss => pool.ended.has(miss.name)) is some(index) {
    invariant pool.follows(old pool)

    miss = @misses[index]
    if pool.ended[miss.name] is :notice(notice) { keep(miss, notice, edit pool) }
    _ = @misses.remove(index)
  }
}

// Does the same in a run that's been interrupted, and warns of those that there's no time for.
pub fn Keeper.keep_last_notices(edit self, edit pool: Pool) {
  tasks.uncanceled(time_to_keep, () => @keep_notices(edit pool)) catch _ {}
  for miss in @misses {
    if bundles.has_notice(miss.name, pool.ended) {
      log_not_kept(miss.name, "the run was stopped, and time ran out")
    }
  }
}

fn keep(miss: Miss, notice: [u8], edit pool: Pool) {
  claim before Miss.keep(of, bytes) { identical(of, miss) and bytes == notice }

  problem = pool.watch_during(() => miss.keep(notice))
  if problem is some(reason) { log_not_kept(miss.name, reason) }
}

fn log_not_kept(component: Str, reason: Str) {
  logging.warn("not kept", [("component", "{component}"), ("problem", "{reason}")])
}
