// What the pool's methods promise each other, on the way to the claims of `run_all`.
part of runner

// Whether the component is running or has ended.
spec fn Pool.has(self, component: Str) -> Bool { @running.has(component) or @ended.has(component) }

// What's held of a component's output, or none if that was thrown away.
spec fn Pool.held(self, component: Str) -> [u8]? {
  if @running.get(component) is some(output) {
    if output is :kept(bytes) { bytes } else { none }
  } else if @ended.get(component) is some(outcome) {
    if outcome is :notice(bytes) { bytes } else { none }
  } else {
    []
  }
}

// Whether this is `earlier` with the events since then applied, and no component lost or added.
spec fn Pool.follows(self, earlier: Pool) -> Bool {
  @limits == earlier.limits
    and every name: Text { @has(name) == earlier.has(name) }
    and @running.size + Pool.finish.calls.size == earlier.running.size
    and every name, outcome in @ended {
      earlier.ended.get(name) == outcome or has_ended(name, outcome)
    }
    and every name: Text {
      if @held(name) is some(now) {
        earlier.held(name) is some(then) and now == then + printed_by(name)
      }
    }
}
