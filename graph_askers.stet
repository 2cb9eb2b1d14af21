// Who asked for whom, which decides what a turn covers. Nothing here changes the graph.

part of graph

// A service's *askers* are those that need it, those that had no answer from it, and those whose
// requests for it have lapsed.
internal spec fn Graph.has_asked(self, asker: Id, id: Id) -> Bool {
  @needs(asker).has(id) or @unanswered(asker).has(id) or @lapsed(asker).has(id)
}

internal fn Graph.needed_by(self, id: Id) -> List<Id> {
  require id < @nodes.size
  claim every other in 0..@nodes.size { result.has(other) == @needs(other).has(id) }
  claim has_no_repeats(result) and every other in result { other < @nodes.size }

  @edges.ends[id].sources.filter_map(source => if @counts(source, id) { source } else { none })
}

internal fn Graph.is_needed(self, id: Id) -> Bool {
  require id < @nodes.size
  claim result == any other in 0..@nodes.size { @needs(other).has(id) }

  @edges.ends[id].sources.any(source => @counts(source, id))
}

// Whether an edge that's stored belongs to its source's present generation.
fn Graph.counts(self, source: Id, target: Id) -> Bool {
  match @nodes[source].stage {
    :idle => false
    :starting(count) => @edges.ends[source].targets[..count].has(target)
    :running | :failed(_) => true
  }
}

internal fn Graph.askers(self, id: Id) -> List<Id> {
  require id < @nodes.size
  claim every asker in result { asker < @nodes.size and @has_asked(asker, id) }

  var askers = @needed_by(id)
  @each_loose_asker(id, asker => askers.push(asker))
  askers
}

// An asker is *loose* if its request had no answer or has lapsed.
spec fn Graph.is_loose_asker(self, asker: Id, id: Id) -> Bool {
  @unanswered(asker).has(id) or @lapsed(asker).has(id)
}

// If both are so, it's visited twice. This makes no list, since a turn calls it for each service
// that it covers.
inline fn Graph.each_loose_asker(self, id: Id, visit: fn(Id)) {
  for asker in @unanswered_edges.ends[id].sources { visit(asker) }
  for asker in @lapsed_edges.ends[id].sources { visit(asker) }
}

// Returns these services and all of their askers, however indirect.
internal fn Graph.with_askers(self, roots: IdSet) -> IdSet {
  require every id in roots.members { id < @nodes.size }
  claim @has_all_askers(result.members) and @has_only_askers(result.members, roots.members)

  var found = roots, done = 0
  while done < found.members.size {
    invariant 0 <= done <= found.members.size and @has_only_askers(found.members, roots.members)
    invariant every at in 0..done { @has_askers_of(found.members, found.members[at]) }

    @add_askers(edit found, found.members[done])
    done += 1
  }

  found
}

fn Graph.add_askers(self, edit found: IdSet, id: Id) {
  require id < @nodes.size
  spec before = old found.members
  claim @has_askers_of(found.members, id) and @only_adds_askers(before, found.members, id)

  dependents = @edges.ends[id].sources
  for source in dependents {
    invariant every other in 0..@nodes.size {
      if @needs(other).has(id) { _rest.has(other) or found.members.has(other) }
    }

    // `counts` searches a starter's needs, so this skips it for one that has been found.
    if not found.has(source) and @counts(source, id) { found.add(source) }
  }

  @each_loose_asker(id, asker => { found.add(asker) })
}

spec fn Graph.only_adds_askers(self, before: [Id], after: [Id], id: Id) -> Bool {
  after.size >= before.size
    and (every at, kept in before { after[at] == kept })
    and every at in before.size..after.size {
      after[at] < @nodes.size and @has_asked(after[at], id)
    }
}

// Whether some service has had no answer from this one. A restart counts such a request even if it
// has lapsed. Recover doesn't, or it would undo the stop.
internal fn Graph.is_wanted(self, id: Id, even_if_lapsed: Bool) -> Bool {
  require id < @nodes.size
  claim result == any other in 0..@nodes.size {
    @unanswered(other).has(id) and (even_if_lapsed or not @lapsed(other).has(id))
  }

  askers = @unanswered_edges.ends[id].sources
  if even_if_lapsed { return not askers.is_empty() }
  askers.any(asker => not @lapsed_edges.ends[id].sources.has(asker))
}

// Whether one of these has a loose asker that isn't among them.
internal fn Graph.has_loose_asker_outside(self, ids: IdSet) -> Bool {
  require every id in ids.members { id < @nodes.size }
  claim result == any id in ids.members {
    any other in 0..@nodes.size {
      (@unanswered(other).has(id) or @lapsed(other).has(id)) and not ids.members.has(other)
    }
  }

  ids.members.any(id => not @loose_askers_outside(ids, id).is_empty())
}

fn Graph.loose_askers_outside(self, ids: IdSet, id: Id) -> List<Id> {
  require id < @nodes.size
  claim every asker in result { asker < @nodes.size }
  claim every other in 0..@nodes.size {
    result.has(other) == (@is_loose_asker(other, id) and not ids.members.has(other))
  }

  var outside = List<Id>()
  @each_loose_asker(id, asker => {
    invariant every other in outside {
      other < @nodes.size and @is_loose_asker(other, id) and not ids.members.has(other)
    }

    if not ids.has(asker) { outside.push(asker) }
  })

  outside
}

// Whether a service has settled, and had no answer from one that's now running.
fn Graph.has_missed_out(self, id: Id) -> Bool {
  @nodes[id].stage.is_settled() and @unanswered(id).any(target => @nodes[target].stage is :running)
}

// A service is *mendable* if it has missed out on one that its own restart would leave running.
internal fn Graph.mendable(self) -> IdSet {
  claim every id in result.members {
    id < @nodes.size and @nodes[id].stage.is_settled() and any target in @unanswered(id) {
      target < @nodes.size and @nodes[target].stage is :running
    }
  }

  ids = @all_ids().filter(id => @has_missed_out(id))

  // It has asked for that one, so its restart covers that one just if the two are in a circle.
  covered = @with_askers(IdSet.of(ids)).members
  circles = number_circles(covered, covered.flat_map(id => @askers(id).map(asker => (asker, id))))
  IdSet.of(ids.filter(id => @unanswered(id).any(target => {
    @nodes[target].stage is :running and circles.get(target) != circles.get(id)
  })))
}

// Gives two services the same number if each has asked for the other, however indirectly. Otherwise
// an asker has the higher one.
internal fn number_circles(ids: [Id], asks: [(Id, Id)]) -> Map<Id, Size> {
  var numbers = Map<Id, Size>()
  for number, circle in strongly_connected_components(ids, asks) {
    for id in circle { numbers[id] = number }
  }

  numbers
}

// None of these services needs itself or a later one.
internal spec fn Graph.has_needs_first(self, ids: [Id]) -> Bool {
  every at, id in ids {
    id < @nodes.size and every later in at..ids.size { not @needs(id).has(ids[later]) }
  }
}

// Whatever needs one of these services is one of them.
internal spec fn Graph.has_all_dependents(self, ids: [Id]) -> Bool {
  every id in ids { @has_dependents_of(ids, id) }
}

spec fn Graph.has_dependents_of(self, ids: [Id], id: Id) -> Bool {
  every other in 0..@nodes.size {
    if @needs(other).has(id) { ids.has(other) }
  }
}

// Whatever has asked for one of these services is one of them.
internal spec fn Graph.has_all_askers(self, ids: [Id]) -> Bool {
  every id in ids { @has_askers_of(ids, id) }
}

spec fn Graph.has_askers_of(self, ids: [Id], id: Id) -> Bool {
  every other in 0..@nodes.size {
    if @has_asked(other, id) { ids.has(other) }
  }
}

// These services begin with `roots`, and each of the others has asked for an earlier one.
internal spec fn Graph.has_only_askers(self, ids: [Id], roots: [Id]) -> Bool {
  ids.size >= roots.size
    and (every at, root in roots { ids[at] == root })
    and (every id in ids { id < @nodes.size })
    and every at in roots.size..ids.size {
      any earlier in 0..at { @has_asked(ids[at], ids[earlier]) }
    }
}
