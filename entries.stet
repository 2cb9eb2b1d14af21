// Where to enter a circle. A starter that does without a service may only have been the one to
// close the circle because that service began first. If they begin the other way around, a request
// that can't do without is refused instead. So whatever starts them again has to begin where they
// did, which is the circle's *entry*. This is the record that order.stet finds it from.

import ./ids { Id }

// The services that each starter was refused, because its request would have closed a circle.
internal type CircleRefusals {
  // Those of the starts that are under way.
  pending: Map<Id, List<Id>> = Map(),
  // Those of each service's last start that succeeded. They outlast its generation, since the
  // starts that follow may fail before they get as far as asking.
  survived: Map<Id, List<Id>> = Map(),
}

internal fn CircleRefusals.new() -> CircleRefusals { CircleRefusals {} }

internal fn CircleRefusals.add(edit self, asker: Id, id: Id) {
  @pending.get_or_insert(asker, []).push_unique(id)
}

internal fn CircleRefusals.end_start(edit self, id: Id, has_succeeded: Bool) {
  if @pending.is_empty() and @survived.is_empty() { return }
  refused = @pending.swap_remove(id)
  if not has_succeeded { return }
  if refused is some(ids) { @survived[id] = ids } else { @survived.swap_remove(id) }
}

internal fn CircleRefusals.of(self, id: Id) -> List<Id> { @survived.get(id) else [] }

internal fn CircleRefusals.has_any(self, ids: [Id]) -> Bool { ids.any(id => @survived.has(id)) }
