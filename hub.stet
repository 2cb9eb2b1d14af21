// The registry's central state, behind one lock. Each operation is one short step, and the waits
// and the calls of the starter come between them.

import tasks
import ./errors { Error }
import ./graph { Graph, Id }
import ./holds { Holder, Holds, Ticket }
import ./waits { Waits }

// What a request has to do next.
internal type Progress<V> =
  | running(V)
  | failed(Error)
  // Build this generation.
  | build(Int)
  | wait(tasks.Notify)

// How a call of the starter ended.
internal type Ending<V> = started(V) | failed(Error) | abandoned

// V is a pointer to a running service.
internal port Hub<V: Copy + Owned> {
  // Returns the number of services. It can only be called once.
  open(key: tasks.Notify) -> Size
  admit(holder: Holder, id: Id) -> Ticket fails Error
  poll(ticket: Ticket, may_build: Bool) -> Progress<V>
  finish(id: Id, take ending: Ending<V>)

  // Lines up every service to be stopped.
  commit()
  next_to_stop() -> (Id, V)?
}

// What cleanups call, since they can't name a port that has a type parameter. Each operation is
// safe to repeat.
internal port HubCleanup {
  release(key: tasks.Notify, ticket: Ticket)
  report_crash(key: tasks.Notify, id: Id, generation: Int)
}

internal locked type HubState<V: Copy + Owned> {
  // Identifies the registry, once it's open.
  key: tasks.Notify? = none,
  graph: Graph,
  // A service has a value exactly while it's running.
  values: List<V?>,
  // A request has a hold from its admission until it fails or its handle is dropped.
  holds: Holds = Holds.new(),
  // Has an edge for each hold of a starter's.
  waits: Waits = Waits.new(),
  // The keys to wake when starts end. A start that nobody waits for doesn't have one.
  wakes: Map<Id, tasks.Notify> = Map(),
  // The last of these stops first.
  to_stop: List<Id> = [],
}

internal fn HubState.new(count: Size) -> HubState<V> {
  HubState { graph: Graph.new(count), values: List.filled_by(count, _ => none) }
}

pub HubState<V> is Hub<V> {
  fn open(edit self, key: tasks.Notify) -> Size {
    if @key is not none { panic("each call of registry.run needs a `with` of its own") }
    @key = key
    @values.size
  }

  fn admit(edit self, holder: Holder, id: Id) -> Ticket fails Error {
    if holder is :starter(asker) { @waits.add(asker, id) }
    @holds.add(holder, id)
  }

  fn poll(edit self, ticket: Ticket, may_build: Bool) -> Progress<V> {
    hold = @holds.get(ticket) else panic("a request keeps its hold while it polls")
    id = hold.service
    if may_build and @graph.try_begin(id) { return :build(@graph.nodes[id].generation) }
    if not @graph.nodes[id].phase.is_settled() {
      return :wait(@wakes.get_or_insert_by(id, () => tasks.Notify.new()))
    }

    if hold.holder is :starter(asker) { @graph.add_need(asker, id) }
    if @graph.nodes[id].phase is :failed(error) { return :failed(error) }
    :running(@values[id] else panic("a running service has a value"))
  }

  fn finish(edit self, id: Id, take ending: Ending<V>) { @end_start(id, ending) }

  fn commit(edit self) {
    @to_stop = @graph.in_start_order(List.filled_by(@values.size, id => id))
  }

  fn next_to_stop(edit self) -> (Id, V)? {
    while @to_stop.pop() is some(id) {
      @graph.end_generation(id)
      if @values[id].take() is some(value) { return (id, value) }
    }

    none
  }
}

pub HubState<V> is HubCleanup {
  fn release(edit self, key: tasks.Notify, ticket: Ticket) {
    check_key(@key, key)
    hold = @holds.remove(ticket) else return
    if hold.holder is :starter(asker) { @waits.remove(asker, hold.service) }
  }

  fn report_crash(edit self, key: tasks.Notify, id: Id, generation: Int) {
    check_key(@key, key)
    if @graph.nodes[id].phase is :starting and @graph.nodes[id].generation == generation {
      @end_start(id, :failed(:crashed(id)))
    }
  }
}

fn HubState.end_start(edit self, id: Id, take ending: Ending<V>) {
  match take ending {
    :started(value) => {
      @graph.settle(id, :running)
      @values[id] = value
    }
    :failed(error) => @graph.settle(id, :failed(error))
    :abandoned => @graph.end_generation(id)
  }

  if @wakes.swap_remove(id) is some(wake) { wake.wake_all() }
}

// A port's calls go to the nearest `with`, which may be another registry's.
internal fn check_key(own: tasks.Notify?, given: tasks.Notify) {
  if own != given { panic("a registry was used inside the `with` of another") }
}
