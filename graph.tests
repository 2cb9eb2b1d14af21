import ./entries { CircleRefusals }
import ./order { in_settling_order, restart_order }

fn Graph.start(edit self, id: Id, needs: [Id]) {
  expect @try_begin(id)
  for need in needs { @add_need(id, need) }
  @settle(id, :running)
}

fn Graph.covered_by(self, id: Id) -> IdSet { @with_askers(IdSet.of([id])) }

// 0 needs 1 and 2, which both need 3. Nobody needs 4, and 5 hasn't started.
fn diamond() -> Graph {
  var graph = Graph.new(6)
  graph.start(3, [])
  graph.start(2, [3])
  graph.start(4, [])
  graph.start(1, [3])
  graph.start(0, [1, 2])
  graph
}

test "each generation has one builder" {
  var graph = Graph.new(1)
  expect graph.try_begin(0) and not graph.try_begin(0)
  graph.settle(0, :failed(Frozen.of(Failure { error: :failed(0, "no disk") })))
  expect not graph.try_begin(0)

  graph.end_generation(0)
  expect graph.nodes[0].generation == 1 and graph.try_begin(0)
}

test "dependents are found through other dependents" {
  expect diamond().covered_by(3).members.sorted() == [0, 1, 2, 3]
  expect diamond().covered_by(2).members.sorted() == [0, 2]
  expect diamond().covered_by(5).members.sorted() == [5]
}

test "a generation's edges end with it" {
  var graph = diamond()
  graph.end_generation(0)
  expect graph.needs(0).is_empty() and graph.covered_by(3).members.sorted() == [1, 2, 3]
}

test "the settling order has needs first, and leaves out what hasn't settled" {
  expect in_settling_order(diamond(), [0, 1, 2, 3, 4, 5]) == [3, 2, 4, 1, 0]
}

const few = 5

type Few = Int where 0 <= it < few
type Step = begin(Few) | need(Few, Few) | settle(Few) | end(Few)

// The plain version has just the edges that count.
fn depends_on(edges: [(Int, Int)], source: Int, target: Int) -> Bool {
  source == target or edges.any(edge => edge.0 == source and depends_on(edges, edge.1, target))
}

test "the edges that count are those of a plain list" (steps: List<Step>) {
  var graph = diamond(), edges: List<(Int, Int)> = [(2, 3), (1, 3), (0, 1), (0, 2)]
  for step in steps {
    match step {
      :begin(id) => _ = graph.try_begin(id)
      :need(asker, id) => if graph.nodes[id].stage.is_settled() {
        _ = graph.try_begin(asker)
        if graph.nodes[asker].stage is not :starting(_) { continue }
        graph.add_need(asker, id)
        edges.push_unique((asker, id))
      }
      :settle(id) => if graph.nodes[id].stage is :starting(_) { graph.settle(id, :running) }
      :end(id) => if not edges.any(edge => edge.1 == id) {
        graph.end_generation(id)
        edges.retain(edge => edge.0 != id)
      }
    }

    for id in 0..few {
      expect graph.needs(id).map(Int) == edges.filter(edge => edge.0 == id).map(edge => edge.1)
      sources = edges.filter(edge => edge.1 == id).map(edge => edge.0).sorted()
      expect graph.needed_by(id).map(Int).sorted() == sources
      expect graph.is_needed(id) == not sources.is_empty()
      closing = graph.covered_by(id)
      expect every other in 0..few { closing.has(other) == depends_on(edges, other, id) }
    }
  }
}

type Targets = List<Few> where it.size <= 2

data Asks { needs: Targets, unanswered: Targets }

// Returns a graph with these starts, and who asked for whom.
fn started(starts: [(Few, Asks)]) -> (Graph, List<(Id, Id)>) {
  var graph = Graph.new(few), edges = List<(Id, Id)>()
  for (id, asks) in starts {
    if not graph.try_begin(id) { continue }
    needs = asks.needs.filter(need => graph.nodes[need].stage.is_settled())
    for need in needs { graph.add_need(id, need) }
    for target in asks.unanswered { graph.add_unanswered(id, target) }
    for target in needs + asks.unanswered { edges.push((id, target)) }
    graph.settle(id, :running)
  }

  (graph, edges)
}

test "a restart starts each service before its askers, except in a circle" (
  starts: List<(Few, Asks)>,
  root: Few,
) {
  (graph, edges) = started(starts)
  closing = graph.covered_by(root)
  settled = in_settling_order(graph, closing.members)
  order = restart_order(graph, CircleRefusals.new(), root, closing.members, settled)
  expect order.sorted() == closing.members.sorted()
  for (asker, target) in edges {
    at = order.find(target) else continue

    // Starting any of these may start the asker.
    later = graph.covered_by(asker)
    expect later.has(target) or later.members.all(id => order[at..].has(id))
  }
}

test "a service is mendable unless its restart would stop all that it missed" (
  starts: List<(Few, Asks)>,
) {
  (graph, _) = started(starts)
  expect graph.mendable().members
    == graph.all_ids().filter(id => graph.unanswered(id).any(target => {
      graph.nodes[target].stage is :running and not graph.covered_by(id).has(target)
    }))
}

const down = Error.failed(1, "down")

// Service 1 fails, always with the same error, and 0's starter is given that.
fn Graph.give_failure(edit self, due_at: MonotonicTime) {
  expect @try_begin(1)
  @settle_failure(1, Failure { error: down, due_at })
  _ = @try_begin(0)
  @add_need(0, 1)
}

test "a starter that was given the same error twice passes on the one that's due last" {
  var graph = Graph.new(2)
  now = Clock.monotonic()
  graph.give_failure(now)
  graph.retry(1)
  graph.give_failure(now + 1s)
  if each(false, true) { graph.retry(1) }
  graph.settle_failure(0, Failure { error: down })
  expect graph.nodes[0].stage is :failed(failure) and failure.due_at == now + 1s
  expect graph.nodes.map(node => node.failure_count) == [0, 2]
}

test "a failure that was retried is forgotten with the generation that was given it" {
  var graph = Graph.new(2)
  graph.give_failure(Clock.monotonic())
  graph.retry(1)
  expect graph.next_failure_count(0, down) is none
  graph.end_generation(0)
  expect graph.try_begin(0) and graph.next_failure_count(0, down) == 1
}
