// Where each service is in its life, and who asked for whom. This module has no locks or waits.

import ./errors { Error }
import ./ids { Id, IdSet }

// A service has *settled* once it's running or has failed. That is its generation's outcome.
pub type Phase = idle | starting | running | failed(Error)

internal fn Phase.is_settled(self) -> Bool { self is :running | :failed(_) }

internal data Node {
  phase: Phase = :idle,
  generation: Int = 0,
  // How many starts had settled before this one did.
  settled_at: Int = 0,
  // The services whose outcomes this one's starter was given, and the same edges in reverse.
  needs: Set<Id> = Set(),
  needed_by: Set<Id> = Set(),
}

internal type Graph { internal readonly nodes: List<Node>, settled_count: Int = 0 }
  // Whatever a service needs has settled, and stays so for as long as it's needed.
  claim every id, node in @nodes {
    every need in node.needs {
      need < @nodes.size and @nodes[need].phase.is_settled() and @nodes[need].needed_by.has(id)
    }
  }

  // A service settles after all that it needs, so there are no circles of needs.
  claim every node in @nodes {
    if node.phase.is_settled() { node.settled_at < @settled_count }
  }
  claim every node in @nodes {
    every need in node.needs {
      if node.phase.is_settled() and need < @nodes.size {
        @nodes[need].settled_at < node.settled_at
      }
    }
  }

  claim every method {
    @nodes.size == old @nodes.size
      and every id, node in @nodes { may_follow((old @nodes)[id], node) }
  }

// Within a generation, a service that has begun is never idle again, its outcome never changes,
// and it loses none of its needs.
spec fn may_follow(before: Node, after: Node) -> Bool {
  if after.generation != before.generation { return after.generation > before.generation }
  keeps_phase = match before.phase {
    :idle => true
    :starting => after.phase is not :idle
    :running | :failed(_) => after.phase == before.phase
  }

  keeps_phase and every need in before.needs { after.needs.has(need) }
}

internal fn Graph.new(count: Size) -> Graph { Graph { nodes: List.filled(count, Node {}) } }

// Returns true if the caller is the one that has to build this generation.
internal fn Graph.try_begin(edit self, id: Id) -> Bool {
  require id < @nodes.size
  claim result == ((old @nodes)[id].phase is :idle)
  claim @nodes[id].phase is not :idle and @nodes[id].generation == (old @nodes)[id].generation

  if @nodes[id].phase is not :idle { return false }
  @nodes[id].phase = :starting
  true
}

// Records that the starter of `asker` has been given the outcome of `id`.
internal fn Graph.add_need(edit self, asker: Id, id: Id) {
  require asker < @nodes.size, id < @nodes.size
  require @nodes[asker].phase is :starting, @nodes[id].phase.is_settled()
  claim @nodes[asker].needs.has(id)

  @nodes[asker].needs.add(id)
  @nodes[id].needed_by.add(asker)
}

internal fn Graph.settle(edit self, id: Id, take outcome: Phase) {
  require id < @nodes.size, @nodes[id].phase is :starting, outcome.is_settled()

  @nodes[id].phase = outcome
  @nodes[id].settled_at = @settled_count
  @settled_count += 1
}

// Makes a service idle again, so that its next start belongs to a new generation.
internal fn Graph.end_generation(edit self, id: Id) {
  require id < @nodes.size, @nodes[id].needed_by.is_empty()
  claim @nodes[id].phase is :idle and @nodes[id].generation == (old @nodes)[id].generation + 1

  ended = replace(edit @nodes[id], Node { generation: @nodes[id].generation + 1 })
  for need in ended.needs { @nodes[need].needed_by.swap_remove(id) }
}

// Returns `id` and every service that depends on it, however indirectly.
internal fn Graph.with_dependents(self, id: Id) -> IdSet {
  var found = IdSet.of([id]), done = 0
  while done < found.members.size {
    for dependent in @nodes[found.members[done]].needed_by { found.add(dependent) }
    done += 1
  }

  found
}

// Returns those of `ids` that have settled, each after all that it needs. A starter can only be
// given an outcome that has already settled, so the order of settling is such an order.
internal fn Graph.in_start_order(self, ids: [Id]) -> List<Id> {
  var settled = ids.filter(id => @nodes[id].phase.is_settled())
  settled.sort_by_int(id => @nodes[id].settled_at)
  settled
}
