// The order in which a restart, recover or a plan starts services. It's worked out in three passes.
// 1. `in_settling_order` puts each service after its needs. A turn stops them in the reverse.
// 2. `with_askers_last` also puts it after those that it had no answer from, or has a lapsed
//    request for. A plan skips this pass, since it only lists needs.
// 3. `with_entries_first` begins each circle at its entry, which entries.stet explains.

import graph as graphs
import ./entries { CircleRefusals }
import ./graph { Graph, number_circles }
import ./ids { Id, IdSet, has_no_repeats }
import ./plans { Step }

// Returns what a restart starts, in order. `root` is the service that it named, if any. It covers
// `closing`, of which `settled` are those that it stops, in settling order.
internal fn restart_order(
  graph: Graph,
  refusals: CircleRefusals,
  root: Id?,
  closing: [Id],
  settled: [Id],
) -> List<Id> {
  proved require is_drained(graph, root, closing, settled)

  with_entries_first(graph, refusals, to_restart(graph, root, closing, settled))
}

// Returns what recover's first step starts, in order.
internal fn overdue_order(graph: Graph, refusals: CircleRefusals, now: MonotonicTime) -> List<Id> {
  with_entries_first(graph, refusals, overdue(graph, now))
}

// Returns the steps of a plan that starts the running services, and any others that a circle's
// starters would ask for.
internal fn plan_steps(graph: Graph, refusals: CircleRefusals) -> List<Step> {
  running = in_settling_order(graph, graph.all_ids()).filter(id => graph.is_running(id))
  if not refusals.has_any(running) { return steps_of(graph, running.chunks(1).list()) }
  all = running + reached_from(graph, refusals, running, _ => true)
  places = find_places(graph, refusals, all)
  order = all.sorted_by(id => places[id])
  steps_of(graph, order.chunks_by(id => places[id].circle))
}

// A circle's entry waits for all that the circle needs, and the rest follow it one by one.
fn steps_of(graph: Graph, circles: [[Id]]) -> List<Step> {
  var steps = List<Step>(), listed = IdSet.new()
  for circle in circles {
    var needs = circle.flat_map(id => graph.last_needs(id).filter(need => listed.has(need)))
    needs.sort()
    needs.dedup()
    for id in circle {
      steps.push(Step { id, needs: replace(edit needs, [id]) })
      listed.add(id)
    }
  }

  steps
}

// Returns those of `ids` that have settled, each after all that it needs. A starter can only be
// given an outcome that has already settled, so the order of settling is such an order.
internal fn in_settling_order(graph: Graph, ids: [Id]) -> List<Id> {
  claim every id in 0..graph.nodes.size {
    result.has(id) == (ids.has(id) and graph.nodes[id].stage.is_settled())
  }

  claim every id in result { id < graph.nodes.size }
  claim if has_no_repeats(ids) { has_no_repeats(result) }

  // Stopping goes from the end, so it comes to each dependent before what that needs.
  claim graph.has_needs_first(result)

  var settled = ids.filter(id => graph.nodes[id].stage.is_settled())
  settled.sort_by_int(id => graph.nodes[id].settled_at)
  settled
}

// A restart's services include its root and all their askers, and each has settled or is idle.
spec fn is_drained(graph: Graph, root: Id?, closing: [Id], settled: [Id]) -> Bool {
  (root is not some(named) or closing.has(named))
    and graph.has_all_askers(closing)
    and (every id in closing { id < graph.nodes.size })
    and (every id in settled { id < graph.nodes.size })
    and every id in 0..graph.nodes.size {
      settled.has(id) == (closing.has(id) and graph.nodes[id].stage is not :idle)
    }
}

internal spec fn is_worth_starting(graph: Graph, root: Id?, id: Id) -> Bool {
  root == id
    or graph.nodes[id].stage is not :idle
    or any other in 0..graph.nodes.size { graph.unanswered(other).has(id) }
}

// Returns those of a restart's services that are worth starting, each before its askers.
fn to_restart(graph: Graph, root: Id?, closing: [Id], settled: [Id]) -> List<Id> {
  proved require is_drained(graph, root, closing, settled)
  claim every id in result { closing.has(id) }
  claim every id in 0..graph.nodes.size {
    result.has(id) == (closing.has(id) and is_worth_starting(graph, root, id))
  }

  wanted = closing.filter(id => graph.is_wanted(id, even_if_lapsed: true))
  roots: List<Id> = if root is some(id) { [id] } else { [] }
  idle = (roots + wanted).filter(id => graph.nodes[id].stage is :idle)
  has_lapsed = closing.any(id => not graph.lapsed(id).is_empty())

  // This only saves time. In the usual restart nothing is idle and every request is a need, so
  // `settled` already has askers last, and the search would return it as it is.
  if wanted.is_empty() and idle.is_empty() and not has_lapsed { return copy settled }
  with_askers_last(graph, settled + idle)
}

// A service is *overdue* if its failure is due, or it's idle and some service had no answer from
// it since it was last stopped.
fn is_overdue(graph: Graph, id: Id, now: MonotonicTime) -> Bool {
  match graph.nodes[id].stage {
    :idle => graph.is_wanted(id, even_if_lapsed: false)
    :failed(failure) => failure.is_due(now)
    :starting(_) | :running => false
  }
}

// Returns the overdue services, each before its askers.
fn overdue(graph: Graph, now: MonotonicTime) -> List<Id> {
  claim every id, node in graph.nodes {
    result.has(id)
      == ((node.stage is :failed(failure) and failure.is_due(now))
        or (node.stage is :idle and any other in 0..graph.nodes.size {
          graph.unanswered(other).has(id) and not graph.lapsed(other).has(id)
        }))
  }

  ids = IdSet.of(graph.all_ids().filter(id => is_overdue(graph, id, now)))
  with_askers_last(graph, graph.with_askers(ids).members).filter(id => ids.has(id))
}

type Visit = enter(Id) | leave(Id)

// Puts each of these services before its askers and all of theirs, except for an asker that it's in
// a circle with. An order that's already like that is kept.
fn with_askers_last(graph: Graph, ids: [Id]) -> List<Id> {
  proved require graph.has_all_askers(ids)
  claim every id: Id { result.has(id) == ids.has(id) }

  // A depth-first search leaves a service after its askers. It has its own stack, since a chain may
  // be very long.
  var stack = ids.map(id => Visit.enter(id)), seen = IdSet.new(), order = List<Id>()
  while stack.pop() is some(visit) {
    invariant every id: Id {
      seen.members.has(id) == (order.has(id) or stack.has(:leave(id)))
    }

    invariant every id: Id {
      ids.has(id) == (seen.members.has(id) or stack.has(:enter(id)))
    }

    match visit {
      :enter(id) => if seen.add(id) {
        stack.push(:leave(id))
        stack.append(graph.askers(id).map(asker => Visit.enter(asker)))
      }
      :leave(id) => order.push(id)
    }
  }

  order.reverse()
  order
}

// Takes services to start, causes first, and puts each circle's entry ahead of the rest of it. That
// adds any idle ones that the circle's starters would ask for.
fn with_entries_first(graph: Graph, refusals: CircleRefusals, ids: [Id]) -> List<Id> {
  claim every id in ids { result.has(id) }
  claim every id in result { ids.has(id) or (refusals.has_any(ids) and graph.is_idle(id)) }

  if not refusals.has_any(ids) { return copy ids }
  all = ids + reached_from(graph, refusals, ids, id => graph.is_idle(id))
  places = find_places(graph, refusals, all)
  all.sorted_by(id => places[id])
}

// Returns the other services that would be started if these were given what they were refused.
fn reached_from(
  graph: Graph,
  refusals: CircleRefusals,
  ids: [Id],
  would_start: fn(Id) -> Bool,
) -> List<Id> {
  known = IdSet.of(ids)
  reached = graphs.reachable(ids.flat_map(id => refusals.of(id)), id => {
    if known.has(id) or not would_start(id) { [] } else { graph.last_needs(id) + refusals.of(id) }
  })

  reached.keys().filter(id => not known.has(id) and would_start(id))
}

// Services start in the order of their places. One that isn't in a circle is one by itself here.
data Place {
  // Counts the circles that also go through requests with no answer, or that have lapsed.
  wider_circle: Size,
  circle: Size,
  // The entry is needed by no other service in its circle. If a stop has left several like that,
  // it's the first to have been refused, which is where the circle was entered before the stop.
  is_needed: Bool,
  first_refusal: Size,
}

Place is Ordered

fn find_places(graph: Graph, refusals: CircleRefusals, ids: [Id]) -> Map<Id, Place> {
  needs = ids.flat_map(id => graph.last_needs(id).map(need => (id, need)))
  refused_asks = ids.flat_map(id => refusals.of(id).map(refused => (id, refused)))
  others = ids.flat_map(id => (graph.unanswered(id) + graph.lapsed(id)).map(other => (id, other)))

  // The service that was refused was waiting for its asker, even if it has no such need now.
  asks = needs + refused_asks + refused_asks.map(((asker, id)) => (id, asker))
  (circles, wider) = (number_circles(ids, asks), number_circles(ids, asks + others))
  needed = Set.of(needs.filter(((id, need)) => circles[id] == circles[need]).map(edge => edge.1))
  var first_refusals = Map<Id, Size>()
  for at, (_, refused) in reverse refused_asks { first_refusals[refused] = at }
  Map.of(
    ids,
    id => (
      id,
      Place {
        wider_circle: wider[id],
        circle: circles[id],
        is_needed: needed.has(id),
        first_refusal: first_refusals.get(id) else refused_asks.size,
      },
    ),
  )
}
