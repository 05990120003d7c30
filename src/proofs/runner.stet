// What a run's methods promise each other, on the way to the claims of `run_all`.
part of runner

spec fn Run.is_new(self) -> Bool {
  @pool.running.is_empty() and @pool.ended.is_empty() and @keeper.reused.is_empty()
}

spec fn Run.has_same_components(self, earlier: Run) -> Bool {
  @pool.has_same_components(earlier.pool) and @keeper.has_same_hits(earlier.keeper)
}

spec fn Run.agrees_with_calls(self, new: Run) -> Bool {
  @pool.limits == new.pool.limits
    and identical(@keeper.cache, new.keeper.cache)
    and Run.start.calls.size == @pool.running.size + Pool.finish.calls.size
    and Run.start.calls.size == Children<Text>.add.calls.size
    and every name: Text {
      if Run.start(_, name, _, _) called { @pool.has(name) }
    }
    and every name: Text { not (@keeper.reused.has(name) and @pool.has(name)) }
    and every name, notice in @keeper.reused { keeper.was_hit(name, notice) }
}

// Whether each component but those in `rest` has had its turn.
spec fn Run.has_reached(
  self,
  components: Map<Text, Component>,
  rest: SpecMap<Text, Component>,
) -> Bool {
  every name, _ in components {
    rest.has(name) or @pool.has(name) or @keeper.reused.has(name)
  }
    and every name: Text {
      if @pool.has(name) or @keeper.reused.has(name) { not rest.has(name) }
    }
}

spec fn Run.is_done(self, components: Map<Text, Component>, new: Run) -> Bool {
  @agrees_with_calls(new)
    and every name, _ in components { @pool.ended.has(name) or @keeper.reused.has(name) }
}
