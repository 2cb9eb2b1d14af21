// What becomes of a failure: it's counted or passed on, and then retried or left by a stop.

part of graph

// If a starter only passed on a need's failure, the two share one copy. So they fall due together,
// and a long circle or reason can reach very many services.
internal fn Graph.settle_failure(edit self, id: Id, take failure: Failure) {
  require id < @nodes.size, @nodes[id].stage is :starting(_)
  spec before = old self
  claim @has_settled_failure(before, id, failure)
  claim @nodes[id].failure_count
    == (before.next_failure_count(id, failure.error) else before.nodes[id].failure_count)
  claim every other in 0..@nodes.size { other == id or @nodes[other] == before.nodes[other] }

  original = @given_failure(id, failure.error)
  if original is none and is_countable(failure.error) { @nodes[id].failure_count += 1 }
  @settle(id, :failed(original else Frozen.of(failure)))
}

// The service has this error. It's due when the original is, or else when `failure` says.
internal spec fn Graph.has_settled_failure(self, before: Graph, id: Id, failure: Failure) -> Bool {
  id < min(@nodes.size, before.nodes.size)
    and @nodes[id].stage is :failed(kept)
    and kept.error == failure.error
    and kept.value == (before.given_failure(id, failure.error)?.value else failure)
}

// Returns the count that a service would have if it failed with this error, or none if that
// wouldn't be a failure of its own.
internal fn Graph.next_failure_count(self, id: Id, error: Error) -> Int? {
  require id < @nodes.size

  if not is_countable(error) or @given_failure(id, error) is not none { return none }
  @nodes[id].failure_count + 1
}

// Returns the failure with this error that a starter has been given. If there are several, it may
// be passing any of them on, so this is the last to fall due.
fn Graph.given_failure(self, id: Id, error: Error) -> Frozen<Failure>? {
  require id < @nodes.size
  claim if result is some(found) { found.error == error and @was_given(id, found) }
  claim every given: Frozen<Failure> {
    if given.error == error and @was_given(id, given) { lasts_as_long(result, given) }
  }

  var found: Frozen<Failure>? = none
  for at, need in @needs(id) {
    invariant every earlier in @needs(id)[..at] {
      if @nodes[earlier].stage is :failed(seen) and seen.error == error {
        lasts_as_long(found, seen)
      }
    }

    if @nodes[need].stage is :failed(given) { keep_last_due(edit found, given, error) }
  }

  spec from_needs = found
  retried = @retried.get(id) else []
  for at, given in retried {
    invariant if from_needs is some(seen) { lasts_as_long(found, seen) }
    invariant every seen in retried[..at] { seen.error != error or lasts_as_long(found, seen) }

    keep_last_due(edit found, given, error)
  }

  found
}

spec fn Graph.was_given(self, id: Id, failure: Frozen<Failure>) -> Bool {
  (@retried.get(id) is some(failures) and failures.has(failure)) or any need in @needs(id) {
    need < @nodes.size and @nodes[need].stage == :failed(failure)
  }
}

spec fn lasts_as_long(failure: Frozen<Failure>?, other: Frozen<Failure>) -> Bool {
  failure is some(kept)
    and (kept.due_at is not some(ours) or (other.due_at is some(theirs) and theirs <= ours))
}

fn keep_last_due(edit found: Frozen<Failure>?, given: Frozen<Failure>, error: Error) {
  if found is some(kept) and not given.outlasts(kept.value) { return }
  if given.error == error { found = given }
}

// Ends a failed generation. The services that were given its failure now have had no answer.
internal fn Graph.retry(edit self, id: Id) {
  require id < @nodes.size, @nodes[id].stage is :failed(_)
  spec before = old self
  claim @nodes[id].stage is :idle and @nodes[id].generation == before.nodes[id].generation + 1
  claim every other in 0..@nodes.size {
    other == id or @only_loses(before, other, id, before.needs(other).has(id))
  }

  askers = @needed_by(id)
  for at, asker in askers {
    invariant @nodes.size == before.nodes.size
      and every other in 0..@nodes.size { @only_loses(before, other, id, askers[..at].has(other)) }

    @take_back_failure(asker, id)
  }

  // allow(slow-guard): it reads the edges to this one service.
  @end_generation(id)
}

fn Graph.take_back_failure(edit self, asker: Id, id: Id) {
  proved require asker < @nodes.size and id < @nodes.size and @needs(asker).has(id)
  claim every other in 0..@nodes.size { @only_loses(old self, other, id, other == asker) }

  :failed(failure) = @nodes[id].stage else panic("only a failure is retried")
  @edges.remove(asker, id)
  _ = @unanswered_edges.add(asker, id)
  if @nodes[asker].stage is :starting(count) {
    @retried.get_or_insert(asker, []).push(failure)
    @nodes[asker].stage = :starting(count - 1)
  }
}

// The asker is as it was, except that if `is_lost`, it has had no answer from `id` instead of
// needing it.
internal spec fn Graph.only_loses(self, before: Graph, asker: Id, id: Id, is_lost: Bool) -> Bool {
  (was, node) = (before.nodes[asker], @nodes[asker])
  node == Node { ..was, stage: node.stage }
    and (node.stage == was.stage or (node.stage is :starting(_) and was.stage is :starting(_)))
    and (every other: Id {
      @needs(asker).has(other) == (before.needs(asker).has(other) and not (is_lost and other == id))
    })
    and every other: Id {
      @unanswered(asker).has(other)
        == (before.unanswered(asker).has(other) or (is_lost and other == id))
    }
}

// Lets the failures among these services outlast the running ones, which a stop is about to end.
internal fn Graph.spare_failures(edit self, ids: IdSet) {
  require every id in ids.members { id < @nodes.size }
  claim @has_lapsed(old self, ids.members, ids.members)

  for at, id in ids.members {
    invariant @has_lapsed(old self, ids.members[..at], ids.members)

    if @nodes[id].stage is :failed(_) { @lapse(id, ids) }
  }
}

fn Graph.lapse(edit self, id: Id, targets: IdSet) {
  require id < @nodes.size, @nodes[id].stage is :failed(_)
  claim @has_lapsed(old self, [id], targets.members)

  asked = @needs(id) + @unanswered(id)
  ending = IdSet.of(asked.filter(each => targets.has(each) and @nodes[each].stage is :running))
  @lapsed_edges.add_all(id, ending.members)
  @edges.remove_all(id, ending)
}

// All that has changed is that the requests of failed `askers` for running `targets` have lapsed.
internal spec fn Graph.has_lapsed(self, before: Graph, askers: [Id], targets: [Id]) -> Bool {
  @nodes == before.nodes and every asker in 0..@nodes.size {
    every id in 0..@nodes.size {
      lapses = askers.has(asker)
        and @has_failed(asker)
        and targets.has(id)
        and @nodes[id].stage is :running
      @needs(asker).has(id) == (before.needs(asker).has(id) and not lapses)
        and @lapsed(asker).has(id)
          == (before.lapsed(asker).has(id) or (before.has_asked(asker, id) and lapses))
    }
  }
}
