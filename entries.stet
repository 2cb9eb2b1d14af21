// Where to enter a circle. A starter that does without a service may only have been the one to
// close the circle because that service began first. If they begin the other way around, a request
// that can't do without is refused instead. So whatever starts them again has to begin where they
// did, which is the circle's *entry*.

import graph as graphs
import ./graph { Graph, number_circles }
import ./ids { Id, IdSet }
import ./plans { Step }

// The services that each starter was refused, because its request would have closed a circle.
internal type Refusals {
  // Those of the starts that are under way.
  pending: Map<Id, List<Id>> = Map(),
  // Those of each service's last start that succeeded. They outlast its generation, since the
  // starts that follow may fail before they get as far as asking.
  survived: Map<Id, List<Id>> = Map(),
}

internal fn Refusals.new() -> Refusals { Refusals {} }

internal fn Refusals.add(edit self, asker: Id, id: Id) {
  @pending.get_or_insert(asker, []).push_unique(id)
}

internal fn Refusals.end_start(edit self, id: Id, has_succeeded: Bool) {
  if @pending.is_empty() and @survived.is_empty() { return }
  refused = @pending.swap_remove(id)
  if not has_succeeded { return }
  if refused is some(ids) { @survived[id] = ids } else { @survived.swap_remove(id) }
}

fn Refusals.of(self, id: Id) -> List<Id> { @survived.get(id) else [] }

// Takes services to start, causes first, and puts each circle's entry ahead of the rest of it. That
// adds any idle ones that the circle's starters would ask for.
internal fn Refusals.start_order(self, graph: Graph, ids: [Id]) -> List<Id> {
  claim every id in ids { result.has(id) }
  claim every id in result { ids.has(id) or (@has_any(ids) and graph.is_idle(id)) }

  if not @has_any(ids) { return copy ids }
  all = ids + @reached_from(graph, ids, id => graph.is_idle(id))
  places = @places(graph, all)
  all.sorted_by(id => places[id])
}

// Takes the running services in start order, and returns a plan's steps. They include any
// other services that a circle's starters would ask for.
internal fn Refusals.steps(self, graph: Graph, running: [Id]) -> List<Step> {
  if not @has_any(running) { return steps_of(graph, running.chunks(1).list()) }
  all = running + @reached_from(graph, running, _ => true)
  places = @places(graph, all)
  order = all.sorted_by(id => places[id])
  steps_of(graph, order.chunks_by(id => places[id].circle))
}

// A circle's entry waits for all that the circle needs, and the rest follow it one by one.
fn steps_of(graph: Graph, circles: [[Id]]) -> List<Step> {
  var steps = List<Step>(), listed = IdSet.new()
  for circle in circles {
    var needs = circle.flat_map(id => graph.last_needs(id).filter(need => listed.has(need)))
    needs.sort()
    needs.dedup()
    for id in circle {
      steps.push(Step { id, needs: replace(edit needs, [id]) })
      listed.add(id)
    }
  }

  steps
}

internal fn Refusals.has_any(self, ids: [Id]) -> Bool { ids.any(id => @survived.has(id)) }

// Returns the other services that would be started if these were given what they were refused.
fn Refusals.reached_from(self, graph: Graph, ids: [Id], would_start: fn(Id) -> Bool) -> List<Id> {
  known = IdSet.of(ids)
  reached = graphs.reachable(ids.flat_map(id => @of(id)), id => {
    if known.has(id) or not would_start(id) { [] } else { graph.last_needs(id) + @of(id) }
  })

  reached.keys().filter(id => not known.has(id) and would_start(id))
}

// Services start in the order of their places. One that isn't in a circle is one by itself here.
data Place {
  // Counts the circles that also go through requests with no answer, or that have lapsed.
  wider_circle: Size,
  circle: Size,
  // The entry is needed by no other service in its circle. If a stop has left several like that,
  // it's the first to have been refused, which is where the circle was entered before the stop.
  is_needed: Bool,
  first_refusal: Size,
}

Place is Ordered

fn Refusals.places(self, graph: Graph, ids: [Id]) -> Map<Id, Place> {
  needs = ids.flat_map(id => graph.last_needs(id).map(need => (id, need)))
  refusals = ids.flat_map(id => @of(id).map(refused => (id, refused)))
  others = ids.flat_map(id => (graph.unanswered(id) + graph.lapsed(id)).map(other => (id, other)))

  // The service that was refused was waiting for its asker, even if it has no such need now.
  asks = needs + refusals + refusals.map(((asker, id)) => (id, asker))
  (circles, wider) = (number_circles(ids, asks), number_circles(ids, asks + others))
  needed = Set.of(needs.filter(((id, need)) => circles[id] == circles[need]).map(edge => edge.1))
  var first_refusals = Map<Id, Size>()
  for at, (_, refused) in reverse refusals { first_refusals[refused] = at }
  Map.of(
    ids,
    id => (
      id,
      Place {
        wider_circle: wider[id],
        circle: circles[id],
        is_needed: needed.has(id),
        first_refusal: first_refusals.get(id) else refusals.size,
      },
    ),
  )
}
