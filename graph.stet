// Where each service is in its life, and who asked for whom. This module has no locks or waits.
// This file has the records and their rules, and takes a generation from its start to its end.

part graph_askers, graph_failures

import graph { strongly_connected_components }
import ./edges { Edges }
import ./errors { Error }
import ./failures { Failure, is_countable }
import ./ids { Id, IdSet, has_no_repeats }

// A service has *settled* once it's running or has failed. That is its generation's outcome.
pub type Phase = idle | starting | running | failed(Error)

// A phase as it's stored. A service that's starting has the number of its needs so far.
internal type Stage = idle | starting(Size) | running | failed(Frozen<Failure>)

internal fn Stage.is_settled(self) -> Bool { self is :running | :failed(_) }

internal fn Stage.phase(self) -> Phase {
  match self {
    :idle => :idle
    :starting(_) => :starting
    :running => :running
    :failed(failure) => :failed(failure.error)
  }
}

internal data Node {
  stage: Stage = :idle,
  generation: Int = 0,
  // How many starts had settled before this one did.
  settled_at: Int = 0,
  // Whether one of this generation's own requests has ended in `:canceled`.
  has_canceled_request: Bool = false,
  // The number of its own failures since it last ran, in this generation and earlier ones.
  failure_count: Int = 0,
}

internal type Graph {
  internal readonly nodes: List<Node>,
  // From each service to those whose outcomes its starter was given. They outlast their generation,
  // and count again one by one as the next starter asks for the same. So a restart seldom writes
  // here, and every core can keep them in its cache.
  edges: Edges,
  // From each service to those that its present generation asked for, and had no answer from. These
  // aren't needs. They can form circles, and they outlast their targets' generations.
  unanswered_edges: Edges,
  // From each failed service to those that it asked for, and that have been stopped since. Its
  // request has *lapsed*: a restart of one still covers it, but it isn't a need any more, or a
  // reason for recover to start one. A need that lapses leaves `edges`, but a request with no
  // answer stays in `unanswered_edges`. So a request can be both unanswered and lapsed, and recover
  // then still restarts its asker once the service is running again.
  lapsed_edges: Edges,
  // The failures that a starter was given and that have been retried since. It may still pass one
  // on, so they're kept until its start ends.
  retried: Map<Id, List<Frozen<Failure>>> = Map(),
  internal readonly settled_count: Int = 0,
}
  claim @edges.ends.size == @nodes.size and @unanswered_edges.ends.size == @nodes.size
  claim every id, node in @nodes {
    if node.stage is :idle { @unanswered_edges.ends[id].targets.is_empty() }
  }
  claim @lapsed_edges.ends.size == @nodes.size
  claim every id, node in @nodes {
    node.stage is :failed(_) or @lapsed_edges.ends[id].targets.is_empty()
  }
  claim every id, node in @nodes {
    if node.stage is :starting(count) { count <= @edges.ends[id].targets.size }
  }

  // Whatever a service needs has settled, and stays so for as long as it's needed.
  claim every id, node in @nodes {
    every need in counted(node.stage, @edges.ends[id].targets) {
      need < @nodes.size and @nodes[need].stage.is_settled()
    }
  }

  // A service settles after all that it needs, so there are no circles of needs.
  claim every node in @nodes {
    if node.stage.is_settled() { node.settled_at < @settled_count }
  }
  claim every id, node in @nodes {
    every need in counted(node.stage, @edges.ends[id].targets) {
      if node.stage.is_settled() and need < @nodes.size {
        @nodes[need].settled_at < node.settled_at
      }
    }
  }

  claim every method {
    @nodes.size == old @nodes.size and every id in 0..@nodes.size { may_follow(old self, self, id) }
  }

  // Only `add_need` gives a service a need, so an edge that's left from an earlier generation never
  // counts by itself.
  claim every method except [add_need, retry, take_back_failure, spare_failures, lapse] {
    every id in 0..@nodes.size {
      if @nodes[id].generation == (old @nodes)[id].generation {
        @needs(id) == (old self).needs(id)
      } else {
        @needs(id).is_empty()
      }
    }
  }

  // A request with no answer counts until its asker's generation ends, and no longer.
  claim every method except [add_unanswered, retry, take_back_failure] {
    every id in 0..@nodes.size {
      if @nodes[id].generation == (old @nodes)[id].generation {
        @unanswered(id) == (old self).unanswered(id)
      } else {
        @unanswered(id).is_empty()
      }
    }
  }

  // The same goes for one that has lapsed.
  claim every method except [spare_failures, lapse] {
    every id in 0..@nodes.size {
      if @nodes[id].generation == (old @nodes)[id].generation {
        @lapsed(id) == (old self).lapsed(id)
      }
    }
  }

  // So a call can tell which outcomes came after it began.
  claim every method {
    @settled_count >= old @settled_count and every id, was in old @nodes {
      if @nodes[id].stage.is_settled() {
        if was.stage.is_settled() {
          @nodes[id].settled_at == was.settled_at
        } else {
          @nodes[id].settled_at >= old @settled_count
        }
      }
    }
  }

  // A count outlasts generations, and only changes as a start settles.
  claim every method except [settle, settle_failure] {
    every id in 0..@nodes.size { @nodes[id].failure_count == (old @nodes)[id].failure_count }
  }

// Within a generation, a service that has begun is never idle again, its outcome never changes,
// and it keeps the mark of a canceled request. It only loses a need that lapses, or that had failed
// and that it has then had no answer from.
spec fn may_follow(earlier: Graph, later: Graph, id: Id) -> Bool {
  (before, after) = (earlier.nodes[id], later.nodes[id])
  if after.generation != before.generation { return after.generation > before.generation }
  keeps_stage = match before.stage {
    :idle => true
    :starting(_) => after.stage is not :idle
    :running | :failed(_) => after.stage == before.stage
  }

  keeps_stage
    and (after.has_canceled_request or not before.has_canceled_request)
    and every need in earlier.needs(id) {
      later.needs(id).has(need)
        or later.lapsed(id).has(need)
        or (earlier.has_failed(need) and later.unanswered(id).has(need))
    }
}

spec fn Graph.has_failed(self, id: Id) -> Bool {
  id < @nodes.size and @nodes[id].stage is :failed(_)
}

internal fn Graph.new(count: Size) -> Graph {
  claim result.nodes.size == count
  claim every id, node in result.nodes { node.stage is :idle and result.needs(id).is_empty() }

  Graph {
    nodes: List.filled(count, Node {}),
    edges: Edges.new(count),
    unanswered_edges: Edges.new(count),
    lapsed_edges: Edges.new(count),
  }
}

internal fn Graph.all_ids(self) -> List<Id> { List.filled_by(@nodes.size, id => id) }

// Returns the services whose outcomes this generation's starter has been given.
internal fn Graph.needs(self, id: Id) -> [Id] { counted(@nodes[id].stage, @edges.ends[id].targets) }

// The same, but an idle service still has those of its last generation.
internal fn Graph.last_needs(self, id: Id) -> [Id] { @edges.ends[id].targets }

internal fn Graph.is_idle(self, id: Id) -> Bool { @nodes[id].stage is :idle }

internal fn Graph.is_running(self, id: Id) -> Bool { @nodes[id].stage is :running }

internal fn Graph.is_building(self, id: Id, generation: Int) -> Bool {
  @nodes[id].stage is :starting(_) and @nodes[id].generation == generation
}

fn counted(stage: Stage, targets: [Id]) -> [Id] {
  match stage {
    :idle => targets[..0]
    :starting(count) => targets[..count]
    :running | :failed(_) => targets
  }
}

internal fn Graph.unanswered(self, id: Id) -> [Id] { @unanswered_edges.ends[id].targets }

internal fn Graph.lapsed(self, id: Id) -> [Id] { @lapsed_edges.ends[id].targets }

// Returns true if the caller is the one that has to build this generation.
internal fn Graph.try_begin(edit self, id: Id) -> Bool {
  require id < @nodes.size
  claim result == ((old @nodes)[id].stage is :idle)
  claim @nodes[id].stage is not :idle and @nodes[id].generation == (old @nodes)[id].generation

  if @nodes[id].stage is not :idle { return false }
  @nodes[id].stage = :starting(0)
  true
}

// Records that the starter of `asker` has been given the outcome of `id`.
internal fn Graph.add_need(edit self, asker: Id, id: Id) {
  require asker < @nodes.size, id < @nodes.size
  require @nodes[asker].stage is :starting(_), @nodes[id].stage.is_settled()
  spec before = old self
  claim @needs(asker) == before.needs(asker) + if before.needs(asker).has(id) { [] } else { [id] }
  claim every other in 0..@nodes.size { other == asker or @needs(other) == before.needs(other) }

  :starting(count) = @nodes[asker].stage else panic("it's required")
  if @edges.ends[asker].targets.get(count) != id {
    @edges.cut(asker, count)
    if not @edges.add(asker, id) { return }
  }

  @nodes[asker].stage = :starting(count + 1)
}

// Records that the starter of `asker` gave up on `id`, or crashed while it was asking.
internal fn Graph.add_unanswered(edit self, asker: Id, id: Id) {
  require asker < @nodes.size, id < @nodes.size, @nodes[asker].stage is not :idle
  spec before = old self
  claim @nodes == before.nodes
  claim @unanswered(asker)
    == before.unanswered(asker) + if before.unanswered(asker).has(id) { [] } else { [id] }
  claim every other in 0..@nodes.size {
    other == asker or @unanswered(other) == before.unanswered(other)
  }

  _ = @unanswered_edges.add(asker, id)
}

internal fn Graph.note_cancel(edit self, asker: Id) {
  require asker < @nodes.size, @nodes[asker].stage is :starting(_)

  @nodes[asker].has_canceled_request = true
}

internal fn Graph.settle(edit self, id: Id, take outcome: Stage) {
  require id < @nodes.size, @nodes[id].stage is :starting(_), outcome.is_settled()
  claim every other, node in @nodes {
    node.failure_count
      == if other == id and outcome is :running { 0 } else { (old @nodes)[other].failure_count }
  }

  @edges.cut(id, @needs(id).size)
  if not @retried.is_empty() { @retried.swap_remove(id) }
  if outcome is :running { @nodes[id].failure_count = 0 }
  @nodes[id].stage = outcome
  @nodes[id].settled_at = @settled_count
  @settled_count += 1
}

// Makes a service idle again, so that its next start belongs to a new generation.
internal fn Graph.end_generation(edit self, id: Id) {
  require id < @nodes.size, not @is_needed(id)
  claim @nodes[id].stage is :idle and @nodes[id].generation == (old @nodes)[id].generation + 1
  claim every other in 0..@nodes.size { other == id or @nodes[other] == (old @nodes)[other] }

  @unanswered_edges.cut(id, 0)
  @lapsed_edges.cut(id, 0)
  if not @retried.is_empty() { @retried.swap_remove(id) }
  @nodes[id] = Node {
    generation: @nodes[id].generation + 1,
    failure_count: @nodes[id].failure_count,
  }
}
