// What the pool's methods promise each other, on the way to the claims of `run_all`.
part of runner

// Whether the component is running or has ended.
spec fn Pool.has(self, component: Str) -> Bool { @running.has(component) or @ended.has(component) }

// What's held of a component's output, or none if that was thrown away.
spec fn Pool.held(self, component: Str) -> [u8]? {
  if @running.get(component) is some(output) {
    if output is :kept(bytes) { bytes } else { none }
  } else if @ended.get(component) is some(outcome) {
    if outcome is :notice(bytes) { bytes } else { none }
  } else {
    []
  }
}

// Whether each outcome, and all the output that's held, is what the scripts were seen to give.
spec fn Pool.fits_events(self) -> Bool {
  every name, outcome in @ended { has_ended(name, outcome) } and every name: Text {
    if @held(name) is some(bytes) { bytes == printed_by(name) }
  }
}

// Whether no component has been lost or added since `earlier`. This is apart from `follows`, since
// the prover makes far better use of a claim that asks about no calls.
pub spec fn Pool.has_same_components(self, earlier: Pool) -> Bool {
  @limits == earlier.limits
    and @running.size <= earlier.running.size
    and every name: Text { @has(name) == earlier.has(name) }
}

// Whether the outcomes and the output are `earlier`'s, with the events since then applied.
pub spec fn Pool.follows(self, earlier: Pool) -> Bool {
  @running.size + Pool.finish.calls.size == earlier.running.size
    and every name, outcome in @ended {
      earlier.ended.get(name) == outcome or has_ended(name, outcome)
    }
    and every name: Text {
      if @held(name) is some(now) {
        earlier.held(name) is some(then) and now == then + printed_by(name)
      }
    }
}

// Whether the component has this notice, once the events since this pool have been applied.
pub spec fn Pool.leads_to(self, component: Str, notice: [u8]) -> Bool {
  (@ended.get(component) == :notice(notice) or has_ended(component, :notice(notice)))
    and @held(component) is some(then)
    and notice == then + printed_by(component)
}

spec fn Run.is_new(self) -> Bool {
  @pool.running.is_empty() and @pool.ended.is_empty() and @keeper.reused.is_empty()
}

spec fn Run.has_same_components(self, earlier: Run) -> Bool {
  @pool.has_same_components(earlier.pool) and @keeper.has_same_hits(earlier.keeper)
}

spec fn Run.agrees_with_calls(self, new: Run) -> Bool {
  @pool.limits == new.pool.limits
    and identical(@keeper.cache, new.keeper.cache)
    and Run.start.calls.size == @pool.running.size + Pool.finish.calls.size
    and Run.start.calls.size == Children<Text>.add.calls.size
    and every name: Text {
      if Run.start(_, name, _, _) called { @pool.has(name) }
    }
    and every name: Text { not (@keeper.reused.has(name) and @pool.has(name)) }
    and every name, notice in @keeper.reused { keeper.was_hit(name, notice) }
}

// Whether each component but those in `rest` has had its turn.
spec fn Run.has_reached(
  self,
  components: Map<Text, Component>,
  rest: SpecMap<Text, Component>,
) -> Bool {
  every name, _ in components {
    rest.has(name) or @pool.has(name) or @keeper.reused.has(name)
  }
    and every name: Text {
      if @pool.has(name) or @keeper.reused.has(name) { not rest.has(name) }
    }
}

spec fn Run.is_done(self, components: Map<Text, Component>, new: Run) -> Bool {
  @agrees_with_calls(new)
    and every name, _ in components { @pool.ended.has(name) or @keeper.reused.has(name) }
}
