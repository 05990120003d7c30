// What the pool's methods promise, on the way to the claims of `runner.run_all`.
part of pool

// Whether the component is running or has ended.
pub spec fn Pool.has(self, component: Str) -> Bool {
  @running.has(component) or @ended.has(component)
}

// What's held of a component's output, or none if that was thrown away.
spec fn Pool.held(self, component: Str) -> [u8]? {
  if @running.get(component) is some(output) {
    if output is :kept(bytes) { bytes } else { none }
  } else if @ended.get(component) is some(outcome) {
    if outcome is :notice(bytes) { bytes } else { none }
  } else {
    []
  }
}

// Whether each outcome, and all the output that's held, is what the scripts were seen to give.
pub spec fn Pool.fits_events(self) -> Bool {
  every name, outcome in @ended { has_ended(name, outcome) } and every name: Text {
    if @held(name) is some(bytes) { bytes == printed_by(name) }
  }
}

// Whether no component has been lost or added since `earlier`. This is apart from `follows`, since
// the prover makes far better use of a claim that asks about no calls.
pub spec fn Pool.has_same_components(self, earlier: Pool) -> Bool {
  @limits == earlier.limits
    and @running.size <= earlier.running.size
    and every name: Text { @has(name) == earlier.has(name) }
}

// Whether the outcomes and the output are `earlier`'s, with the events since then applied.
pub spec fn Pool.follows(self, earlier: Pool) -> Bool {
  @running.size + Pool.finish.calls.size == earlier.running.size
    and every name, outcome in @ended {
      earlier.ended.get(name) == outcome or has_ended(name, outcome)
    }
    and every name: Text {
      if @held(name) is some(now) {
        earlier.held(name) is some(then) and now == then + printed_by(name)
      }
    }
}

// Whether the component has this notice, once the events since this pool have been applied.
pub spec fn Pool.leads_to(self, component: Str, notice: [u8]) -> Bool {
  (@ended.get(component) == :notice(notice) or has_ended(component, :notice(notice)))
    and @held(component) is some(then)
    and notice == then + printed_by(component)
}
