// The registry's central state, behind one lock. Each operation is one short step, and the waits
// and the calls of the starter come between them.

import tasks
import ./debts { Debt, Debts }
import ./entries { CircleRefusals }
import ./errors { Error }
import ./failures { Failure }
import ./graph { Graph, Node }
import ./holds { Hold, Holds, Ticket }
import ./ids { Id, IdSet }
import ./order { in_settling_order, is_worth_starting, overdue_order, plan_steps, restart_order }
import ./plans { Step }
import ./waits { Waits }

// Who makes a request. The starts of a restart or a recover have its client's key, but they never
// become handles, so they don't put that client in a turn's way.
internal type Holder = client(tasks.Notify) | starter(Id) | restart(tasks.Notify) | warmup

// A running service. V is a pointer to it.
internal data Grant<V> { service: V, generation: Int }

// The services that a lane wants, and those of them that it's to get.
internal type Order<V> = List<(Id, Grant<V>?)>

// What a request has to do next. Once it has its outcome, its hold has ended, unless a client is
// being given the service.
internal type Progress<V> =
  // `turn_count` is the number of turns so far, which a lane needs in order to keep the grant. It's
  // none if a turn is closing the service.
  | running(grant: Grant<V>, turn_count: Int?)
  // The service is running, and the request didn't want it.
  | started
  | failed(Error)
  | build(generation: Int)
  | wait(tasks.Notify)

internal type Admission<V> =
  | admitted(Ticket, Progress<V>)
  // The request has to wait for the turn that has this key.
  | closing(tasks.Notify)
  // The request would have retried a failure, but it's canceled.
  | canceled

// A call of the package, with all the starts under it. It's known by how many starts had settled
// when it began, since the clock may not tick between that and a failure.
internal data Call {
  settled_count: Int,
  // The key of the warm-up's step that this part of the call is under.
  step_key: tasks.Notify? = none,
}

internal data Request { holder: Holder, id: Id, call: Call }

// How a call of the starter ended.
internal type Ending<V> = started(V) | failed(Failure) | abandoned

// What a turn is for, which decides the services that it covers.
internal type Scope =
  // This service and its askers are stopped, and then started again.
  | restart(Id)
  // The same without the starts. It only ends the generations that are running.
  | stop(Id)
  // Recover's second step, which restarts the services that are mendable.
  | recover
  | shutdown
  // This covers nothing, and only keeps other turns out while the lanes are restocked.
  | restock

// A restart, a stop or a shutdown that's under way. They take turns. First one *drains*, which is
// to wait until nobody uses any service that it's closing. Then it *commits*, and stops them all.
internal data Turn {
  // This is woken when the whole call is over, which for a restart is after its starts. A
  // shutdown's is also woken as it commits.
  key: tasks.Notify,
  scope: Scope,
  closing: IdSet,
  // This is none until the commit. The last of them stops first.
  to_stop: List<Id>? = none,
}

// What a turn has to do next, once its lanes have drained.
internal type Verdict =
  | wait
  // A service outside the turn has had no answer from one inside, or its request has lapsed. It or
  // its askers may have handles in any lane, so the turn has to begin again to cover them.
  | widen
  // Stop the services. A restart then starts these, in this order.
  | committed(List<Id>)

// One service's records, copied so that a status can be made from them outside the lock.
internal data Snapshot { node: Node, needs: List<Id>, needed_by: List<Id>, unanswered: List<Id> }

internal port Hub<V: Copy + Owned> {
  // Returns the number of services. It can only be called once.
  open(key: tasks.Notify) -> Size

  // Panics unless this is that registry's hub.
  check(key: tasks.Notify)

  // Returns a service that's running and isn't closing, and the number of turns so far.
  try_get(id: Id) -> (Grant<V>, Int)?

  // The same for a starter, which then depends on the service. It doesn't wait, so it needs no
  // hold.
  try_need(key: tasks.Notify, asker: Id, id: Id) -> V?

  begin_call(key: tasks.Notify) -> Call

  // This is also where a failure that's due is retried.
  admit(
    key: tasks.Notify,
    request: Request,
    held_in_lane: [Id],
    may_build: Bool,
    now: MonotonicTime,
  ) -> Admission<V> fails Error

  poll(request: Request, ticket: Ticket, may_build: Bool) -> Progress<V>
  finish(request: Request, ticket: Ticket, take ending: Ending<V>) -> Progress<V>

  // Records, for the rest of its start, that one of a starter's requests has ended in `:canceled`.
  note_cancel(asker: Id)
  has_canceled_request(asker: Id) -> Bool

  // Records that a starter's request would have closed a circle.
  note_refusal(asker: Id, id: Id)

  // Returns the count that this error would give a service that's starting, if it's its own.
  next_failure_count(id: Id, error: Error) -> Int?

  // Returns what recover's first step starts, in order.
  overdue(now: MonotonicTime) -> List<Id>

  // Whether its second step has anything to restart.
  has_mendable() -> Bool
  has_shut_down() -> Bool

  // Returns what the turn closes and the number of turns so far, or none if another is under way.
  // Repeating the call before the commit widens the turn, which then counts as a new one.
  begin_turn(key: tasks.Notify, turn_key: tasks.Notify, scope: Scope) -> (IdSet, Int)? fails Error

  // Returns a service that the client is keeping the turn from stopping.
  blocked_by(client: tasks.Notify, held_in_lane: [Id]) -> Id?

  // Call this once the lanes have drained. It commits the turn if the hub has too, and the turn
  // covers all that it should.
  commit() -> Verdict
  next_to_stop() -> (Id, V)?

  // Fills in those of these services that are running.
  fill(take order: Order<V>) -> Order<V>

  status(key: tasks.Notify, id: Id) -> Snapshot

  // Returns the steps of a plan that starts the running services.
  steps(key: tasks.Notify) -> List<Step>
}

// What cleanups call, since they can't name a port that has a type parameter. Each operation is
// safe to repeat.
internal port HubCleanup {
  // If a starter's hold is still live, its request has had no answer.
  release(key: tasks.Notify, ticket: Ticket)

  // The same for a request that was never admitted.
  withdraw(key: tasks.Notify, request: Request)
  report_crash(key: tasks.Notify, id: Id, generation: Int)
  abandon(key: tasks.Notify, id: Id, generation: Int)
  end_turn(key: tasks.Notify, turn_key: tasks.Notify)

  // Returns the newest hold or start that a warm-up's step still has. Once there's none, the step
  // is forgotten.
  last_debt(key: tasks.Notify, step_key: tasks.Notify) -> Debt?
}

internal locked type HubState<V: Copy + Owned> {
  // Identifies the registry, once it's open. It's woken whenever a turn has news.
  key: tasks.Notify? = none,
  internal readonly graph: Graph,
  internal readonly values: List<V?>,
  // A request has a hold from its admission until its outcome, or until its handle is dropped.
  internal readonly holds: Holds<Holder> = Holds.new(),
  // How many of those are on each service.
  hold_counts: List<Size>,
  waits: Waits = Waits.new(),
  refusals: CircleRefusals = CircleRefusals.new(),
  debts: Debts = Debts.new(),
  // The keys to wake when starts end. A start that nobody waits for doesn't have one.
  wakes: Map<Id, tasks.Notify> = Map(),
  internal readonly turn: Turn? = none,
  internal readonly turn_count: Int = 0,
  is_shut_down: Bool = false,
}
  claim @values.size == @graph.nodes.size
  claim every id, node in @graph.nodes { (@values[id] is not none) == (node.stage is :running) }

  claim @hold_counts.size == @values.size
  claim every id, count in @hold_counts { count == @holds.count_on(id) }

  // The waits that can be blamed for a circle are just the starters' requests that are under way.
  claim every asker: Id {
    every id: Id { @waits.count(asker, id) == @holds.count(:starter(asker), id) }
  }

  // Nobody is left with a key for a start that's over.
  claim every id, _ in @wakes {
    id < @values.size and not @graph.nodes[id].stage.is_settled()
  }

  // A turn closes every dependent of what it closes, and waits for just the holds on those.
  claim if @turn is some(turn) {
    (every id in turn.closing.members { id < @values.size })
      and @graph.has_all_dependents(turn.closing.members)
  }
  claim if @turn is some(turn) {
    every slot in @holds.slots {
      slot.is_recalled == (slot.hold is some(hold) and turn.closing.members.has(hold.service))
    }
  }

  claim if @turn is some(turn) {
    match turn.scope {
      :restart(root) | :stop(root) => turn.closing.members.has(root)
      :recover | :shutdown => true
      :restock => turn.closing.members.is_empty()
    }
  }

  // Once it has committed, none of them is starting, and nobody holds one.
  claim every id, node in @graph.nodes {
    if node.stage is :starting(_) { not @is_stopping(id) }
  }
  claim every slot in @holds.slots {
    if slot.hold is some(hold) { not @is_stopping(hold.service) }
  }
  claim if @turn is some(turn) and turn.to_stop is some(to_stop) {
    every id in to_stop { turn.closing.members.has(id) }
  }
  claim if @turn is some(turn) and turn.scope is :stop(_) and turn.to_stop is some(to_stop) {
    every id in to_stop { @graph.nodes[id].stage is not :failed(_) }
  }

  // Those that it has yet to come to are in order, and it's done with the rest.
  claim if @turn is some(turn) and turn.to_stop is some(to_stop) {
    @graph.has_needs_first(to_stop)
      and @graph.has_all_dependents(to_stop)
      and every id in turn.closing.members { to_stop.has(id) or @is_done_with(id) }
  }

  // A service is only built when it's idle, and it's idle only once in a generation.
  claim every method {
    every id, was in old @graph.nodes {
      node = @graph.nodes[id]
      node.generation > was.generation
        or (node.generation == was.generation and (was.stage is :idle or node.stage is not :idle))
    }
  }

  // A start only ends when its builder finishes, crashes or abandons it, so two never overlap.
  claim every method except [finish, report_crash, abandon, end_start] {
    @keeps_starts(old self, [])
  }

  // An outcome lasts until a turn that has committed stops the service. Only `admit` can end one
  // sooner, by a retry, and its own claims say when.
  claim every method { @values.size == old @values.size }
  claim every method except [admit] {
    every id in 0..@values.size {
      if not (old self).is_stopping(id) { keeps_outcome(old self, self, id) }
    }
  }

  claim every method except [admit, next_to_stop] {
    every id in 0..@values.size { keeps_outcome(old self, self, id) }
  }

  // Apart from a retry, only a restart or a shutdown ends a failure.
  claim every method except [admit] {
    every id, was in old @graph.nodes {
      if was.stage is :failed(_) and not keeps_outcome(old self, self, id) {
        (old @turn)?.scope is some(:restart(_) | :recover | :shutdown)
      }
    }
  }

  // A service only gets a need by asking, as these methods' own claims say.
  claim every method except [try_need, admit, poll, finish, advance, add_need] {
    every id in 0..@values.size {
      every need in @graph.needs(id) { (old @graph).needs(id).has(need) }
    }
  }

  // A canceled request is remembered until its asker's generation ends.
  claim every method {
    every id, was in old @graph.nodes {
      if was.has_canceled_request and @graph.nodes[id].generation == was.generation {
        @graph.nodes[id].has_canceled_request
      }
    }
  }

  // A request with no answer counts until its asker's generation ends, and only these methods
  // record one.
  claim every method except [admit, release, withdraw, add_unanswered] {
    every id, was in old @graph.nodes {
      if @graph.nodes[id].generation == was.generation {
        @graph.unanswered(id) == (old @graph).unanswered(id)
      } else {
        @graph.unanswered(id).is_empty()
      }
    }
  }

  // No service leaves a turn that's under way. Until it begins again, one only joins it if its
  // starter is given one of the turn's services, so one that's running never does.
  claim every method except [begin_turn] {
    if old @turn is some(was) and @turn is some(turn) {
      (every id in was.closing.members { turn.closing.members.has(id) })
        and every id in turn.closing.members {
          was.closing.members.has(id)
            or (@graph.nodes[id].stage is :starting(_)
              and any need in @graph.needs(id) { was.closing.members.has(need) })
        }
    }
  }
  claim every method except [begin_turn, commit, end_turn] {
    @turn_count == old @turn_count
      and @is_draining() == (old self).is_draining()
      and (@turn is none) == (old @turn is none)
  }

  // A turn keeps its owner and its scope, and a shutdown is for good.
  claim every method except [begin_turn, end_turn] {
    @turn?.key == (old @turn)?.key and @turn?.scope == (old @turn)?.scope
  }
  claim every method except [commit] { @is_shut_down == old @is_shut_down }

  // Those that wait for a turn are woken whenever it ends, or begins to refuse them.
  claim every method {
    if @is_shut_down != old @is_shut_down or (@turn is none and old @turn is not none) {
      announce called
    }
  }

  // A hold only ends by its own ticket.
  claim every method except [admit, poll, finish, advance, release, end_hold] {
    @holds.keeps_holds(old @holds, [])
  }

  // Nothing stops under a hold, and all who hold a start get the same outcome.
  claim every method {
    every slot in old @holds.slots {
      if slot.hold is some(hold) and hold.service < @values.size {
        keeps_outcome(old self, self, hold.service)
      }
    }
  }

internal spec fn HubState.is_draining(self) -> Bool { @turn is some(turn) and turn.to_stop is none }

internal spec fn HubState.is_stopping(self, id: Id) -> Bool {
  @turn is some(turn) and turn.to_stop is not none and turn.closing.members.has(id)
}

// The service is idle, or it's a failure that a stop has left.
spec fn HubState.is_done_with(self, id: Id) -> Bool {
  id < @graph.nodes.size
    and (@graph.nodes[id].stage is :idle
      or (@graph.nodes[id].stage is :failed(_) and @turn?.scope is some(:stop(_))))
}

// These are the turn's services that are worth starting. Any others are idle, and are only there if
// one of the turn's has done without in a circle.
spec fn HubState.restarts_just(self, ids: [Id], root: Id?) -> Bool {
  every id in 0..@values.size {
    if @is_stopping(id) and is_worth_starting(@graph, root, id) {
      ids.has(id)
    } else {
      not ids.has(id)
        or (@graph.is_idle(id) and @turn is some(turn) and @refusals.has_any(turn.closing.members))
    }
  }
}

spec fn HubState.is_in_the_way(self, client: tasks.Notify, held_in_lane: [Id], id: Id) -> Bool {
  @is_closing(id)
    and (held_in_lane.has(id)
      or @holds.slots.any(slot => slot.hold == Hold { holder: Holder.client(client), service: id }))
}

// The failure is due, came before the request's call began and has no waiter. If it's in a turn,
// that has yet to stop anything, and the request is a starter's.
spec fn HubState.is_retryable(self, request: Request, now: MonotonicTime) -> Bool {
  request.id < @graph.nodes.size
    and @graph.nodes[request.id].stage is :failed(failure)
    and failure.is_due(now)
    and @graph.nodes[request.id].settled_at < request.call.settled_count
    and (every slot in @holds.slots { slot.hold?.service != request.id })
    and not @is_stopping(request.id)
    and (request.holder is :starter(_) or not @is_closing(request.id))
}

// Every start that was under way still is, unless it's one of these services'.
spec fn HubState.keeps_starts(self, before: HubState<V>, ended: [Id]) -> Bool {
  @graph.nodes.size == before.graph.nodes.size and every id, was in before.graph.nodes {
    if was.stage is :starting(_) and not ended.has(id) {
      @graph.nodes[id].stage is :starting(_) and @graph.nodes[id].generation == was.generation
    }
  }
}

// If the service had settled, it has the same generation, the same outcome and the same value.
internal spec fn keeps_outcome<V: Copy + Owned>(
  earlier: HubState<V>,
  later: HubState<V>,
  id: Id,
) -> Bool {
  not earlier.graph.nodes[id].stage.is_settled()
    or (later.graph.nodes[id] == earlier.graph.nodes[id]
      and identical(later.values[id], earlier.values[id]))
}

// A request gets its generation's outcome if there is one. It only builds a service that was idle
// or has a new generation, and it keeps its hold for as long as it builds, waits or has a handle.
spec fn HubState.is_answer(
  self,
  before: HubState<V>,
  request: Request,
  ticket: Ticket,
  may_build: Bool,
  progress: Progress<V>,
) -> Bool {
  if request.id >= min(@values.size, before.values.size) { return false }
  (id, node) = (request.id, @graph.nodes[request.id])
  if not @records_need(before, request.holder, id, node.stage.is_settled()) { return false }
  is_held = @is_held_for(request, ticket)
  match progress {
    :running(grant, turn_count) => @is_current(id, grant)
      and request.holder is :client(_) | :starter(_)
      and is_held == (request.holder is :client(_))
      and turn_count == if @is_closing(id) { none } else { some(@turn_count) }
    :started => node.stage is :running and request.holder is :restart(_) | :warmup and not is_held
    :failed(error) => node.stage is :failed(kept) and kept.error == error and not is_held
    :build(generation) => may_build
      and (before.graph.nodes[id].stage is :idle or before.graph.nodes[id].generation < generation)
      and node.stage is :starting(_)
      and node.generation == generation
      and is_held
    :wait(wake) => (node.stage is :starting(_) or (node.stage is :idle and not may_build))
      and @wakes.get(id) == wake
      and is_held
  }
}

// A starter depends on the service once it has been given the outcome, and no other need is new.
spec fn HubState.records_need(
  self,
  before: HubState<V>,
  holder: Holder,
  id: Id,
  is_given: Bool,
) -> Bool {
  before.values.size == @values.size and every asker in 0..@values.size {
    is_new = is_given and holder == :starter(asker)
    (not is_new or @graph.needs(asker).has(id)) and every need in @graph.needs(asker) {
      before.graph.needs(asker).has(need) or (is_new and need == id)
    }
  }
}

// If the request is a starter's, it's recorded as having had no answer. No other request is, and
// none is forgotten.
spec fn HubState.records_unanswered(self, before: HubState<V>, request: Hold<Holder>?) -> Bool {
  before.values.size == @values.size and every asker in 0..@values.size {
    every id: Id {
      is_new = request == Hold { holder: Holder.starter(asker), service: id }
        and not before.graph.is_idle(asker)
      @graph.unanswered(asker).has(id) == (before.graph.unanswered(asker).has(id) or is_new)
    }
  }
}

// The service is running, and this is its present generation.
internal spec fn HubState.is_current(self, id: Id, grant: Grant<V>) -> Bool {
  id < @values.size
    and identical(@values[id], some(grant.service))
    and @graph.nodes[id].generation == grant.generation
}

internal fn HubState.new(count: Size) -> HubState<V> {
  HubState {
    graph: Graph.new(count),
    values: List.filled_by(count, _ => none),
    hold_counts: List.filled(count, 0),
  }
}

pub HubState<V> is Hub<V> {
  internal fn open(edit self, key: tasks.Notify) -> Size {
    if @key is not none { panic("each call of registry.run needs a `with` of its own") }
    @key = key
    @values.size
  }

  fn check(self, key: tasks.Notify) { check_key(@key, key) }

  internal fn try_get(edit self, id: Id) -> (Grant<V>, Int)? {
    claim identical(self, old self)
    claim (result is none) == (@is_shut_down or @is_closing(id) or not @graph.is_running(id))
    claim if result is some((grant, turn_count)) {
      @is_current(id, grant) and turn_count == @turn_count
    }

    if @is_shut_down or @is_closing(id) { return none }
    (try @grant(id), @turn_count)
  }

  internal fn try_need(edit self, key: tasks.Notify, asker: Id, id: Id) -> V? {
    claim if result is not none { identical(result, @values[id]) and not @is_closing(id) }
    claim @records_need(old self, :starter(asker), id, result is not none)

    check_key(@key, key)
    if @values[id] is none or @is_closing(id) { return none }
    @graph.add_need(asker, id)
    @values[id]
  }

  fn begin_call(edit self, key: tasks.Notify) -> Call {
    claim result.settled_count == @graph.settled_count

    check_key(@key, key)
    Call { settled_count: @graph.settled_count }
  }

  internal fn admit(
    edit self,
    key: tasks.Notify,
    request: Request,
    held_in_lane: [Id],
    may_build: Bool,
    now: MonotonicTime,
  ) -> Admission<V> fails Error {
    spec before = old self
    claim @holds.keeps_holds(before.holds, [])
    claim (fails :shut_down) == before.is_shut_down
    claim if fails {
      identical(self, before) and (fails :shut_down or fails :circle(_))
    }

    claim if fails :circle(ids) {
      request.holder is :starter(asker) and @waits.names_circle(ids, asker, request.id)
    }

    claim if succeeds {
      match result {
        :admitted(ticket, progress) => @is_answer(before, request, ticket, may_build, progress)
        :closing(_) => before.is_closing(request.id) and identical(self, before)
        :canceled => not may_build and before.is_retryable(request, now) and identical(self, before)
      }
    }

    // A retry builds the next generation, and stops nothing. All that changes for the others is
    // that those that needed the failure have now had no answer.
    spec is_retry = may_build and before.is_retryable(request, now)
    claim identical(@values, before.values)
    claim if succeeds and is_retry {
      result is :admitted(_, :build(generation))
        and generation == before.graph.nodes[request.id].generation + 1
        and @graph.unanswered(request.id).is_empty()
    }

    claim every id in 0..@values.size {
      (succeeds and is_retry and id == request.id) or keeps_outcome(before, self, id)
    }

    claim every asker in 0..@values.size {
      if not (succeeds and is_retry) {
        @graph.unanswered(asker) == before.graph.unanswered(asker)
      } else {
        asker == request.id or every id: Id {
          @graph.unanswered(asker).has(id)
            == (before.graph.unanswered(asker).has(id)
              or (id == request.id and before.graph.needs(asker).has(id)))
        }
      }
    }

    // Only a client is ever given a failure that a patient request would have retried.
    claim if succeeds and result is :admitted(_, :failed(_)) and before.is_retryable(request, now) {
      request.holder is :client(_)
    }

    // A turn that's draining never holds up a client that it's waiting for.
    claim every id: Id {
      if request.holder is :client(client) | :restart(client)
          and before.is_draining()
          and before.is_in_the_way(client, held_in_lane, id) {
        if succeeds { result is not :closing(_) }
      }
    }

    // Nor does it hold up a starter or a warm-up, which such a client may be waiting for.
    claim if succeeds and before.is_draining() and request.holder is :starter(_) | :warmup {
      result is not :closing(_)
    }

    check_key(@key, key)
    if @is_shut_down { fail :shut_down }
    is_closing = @is_closing(request.id)
    if is_closing and not @lets_through(request.holder, held_in_lane) {
      return :closing(@turn?.key else panic("only a turn closes a service"))
    }

    // A client may still be told of the old failure, since nothing is built on what it's told.
    is_retryable = @may_retry(request, now)
    if is_retryable and not may_build and not request.lends() { return :canceled }
    if request.holder is :starter(asker) { @waits.add(asker, request.id) }
    if is_retryable and may_build { @graph.retry(request.id) }
    ticket = @holds.add(request.holder, request.id, is_recalled: is_closing)
    @hold_counts[request.id] += 1
    if request.call.step_key is some(step_key) { @debts.add(step_key, :hold(ticket)) }
    :admitted(ticket, @advance(request, ticket, may_build))
  }

  internal fn poll(edit self, request: Request, ticket: Ticket, may_build: Bool) -> Progress<V> {
    claim @is_answer(old self, request, ticket, may_build, result)
    claim @holds.keeps_holds(old @holds, [ticket])

    @check_ticket(request, ticket)
    @advance(request, ticket, may_build)
  }

  internal fn finish(
    edit self,
    request: Request,
    ticket: Ticket,
    take ending: Ending<V>,
  ) -> Progress<V> {
    claim match ending {
      :started(value) => identical(@values[request.id], some(value))
      :failed(failure) => @graph.has_settled_failure(old @graph, request.id, failure)
      :abandoned => @graph.nodes[request.id].stage is :idle
    }

    claim @is_answer(old self, request, ticket, false, result)
    claim @keeps_starts(old self, [request.id])
    claim @holds.keeps_holds(old @holds, [ticket])

    @check_ticket(request, ticket)
    @end_start(request.id, ending)

    // Only a builder that was canceled leaves the service idle.
    @advance(request, ticket, may_build: false)
  }

  internal fn note_cancel(edit self, asker: Id) {
    claim asker < @values.size and @graph.nodes[asker].has_canceled_request

    @graph.note_cancel(asker)
  }

  fn has_canceled_request(edit self, asker: Id) -> Bool { @graph.nodes[asker].has_canceled_request }

  internal fn note_refusal(edit self, asker: Id, id: Id) { @refusals.add(asker, id) }

  fn next_failure_count(edit self, id: Id, error: Error) -> Int? {
    @graph.next_failure_count(id, error)
  }

  fn overdue(edit self, now: MonotonicTime) -> List<Id> { overdue_order(@graph, @refusals, now) }

  fn has_mendable(edit self) -> Bool { not @graph.mendable().members.is_empty() }

  fn has_shut_down(edit self) -> Bool { @is_shut_down }

  internal fn begin_turn(
    edit self,
    key: tasks.Notify,
    turn_key: tasks.Notify,
    scope: Scope,
  ) -> (IdSet, Int)? fails Error {
    claim fails == (@is_shut_down and scope is not :shutdown)
    claim if succeeds {
      (result is none)
        == (old @turn is some(was)
          and (was.key != turn_key or was.scope != scope or was.to_stop is not none))
    }

    claim every id: Id {
      if (old self).is_closing(id) { @is_closing(id) }
    }

    claim if succeeds and result is some((ids, turn_count)) {
      @turn is some(turn)
        and turn.key == turn_key
        and turn.scope == scope
        and turn.closing.members == ids.members
        and turn.to_stop is none
        and turn_count == @turn_count
        and @turn_count == old @turn_count + 1
        and match scope {
          :restart(id) | :stop(id) => @graph.has_all_askers(ids.members)
            and if old @turn is some(was) {
              @graph.has_only_askers(ids.members, was.closing.members)
            } else {
              @graph.has_only_askers(ids.members, [id])
            }
          :recover => @graph.has_all_askers(ids.members)
            and if old @turn is some(was) {
              @graph.has_only_askers(ids.members, was.closing.members)
            } else {
              @graph.has_only_askers(ids.members, @graph.mendable().members)
            }
          :shutdown => every id in 0..@values.size { ids.members.has(id) }
          :restock => ids.members.is_empty()
        }
    } else {
      identical(self, old self)
    }

    check_key(@key, key)
    if @is_shut_down and scope is not :shutdown { fail :shut_down }
    if @turn is some(turn) and not turn.may_widen(turn_key, scope) { return none }
    closing = match scope {
      :restart(id) | :stop(id) => @graph.with_askers(@turn?.closing else IdSet.of([id]))
      :recover => @graph.with_askers(@turn?.closing else @graph.mendable())
      :shutdown => IdSet.of(@graph.all_ids())
      :restock => IdSet.new()
    }

    @holds.recall(closing)
    @turn = Turn { key: turn_key, scope, closing }
    @turn_count += 1
    (closing, @turn_count)
  }

  fn blocked_by(edit self, client: tasks.Notify, held_in_lane: [Id]) -> Id? {
    claim every id: Id {
      if result == id { @is_in_the_way(client, held_in_lane, id) }
    }

    claim every id: Id {
      if @is_in_the_way(client, held_in_lane, id) { result is not none }
    }

    @closing_held_by(client, held_in_lane)
  }

  internal fn commit(edit self) -> Verdict {
    claim if @turn is not none {
      (result is :wait)
        == @holds.slots.any(slot => slot.hold is some(hold) and @is_closing(hold.service))
    }

    claim if result is :committed(_) {
      every id in 0..@values.size { @is_stopping(id) == (old self).is_closing(id) }
    } else {
      identical(self, old self)
    }

    // Once it has drained, it commits just if it leaves out no service that has asked for its own.
    claim if result is not :wait and @turn is some(turn) {
      (result is :committed(_)) == @graph.has_all_askers(turn.closing.members)
    }

    // A restart starts what it stops. Of its idle services, it starts the one that was named and
    // those that gave someone no answer.
    claim if result is :committed(ids) and @turn?.scope is some(:restart(root)) {
      @restarts_just(ids, root)
    }

    claim if result is :committed(ids) and @turn?.scope is some(:recover) {
      @restarts_just(ids, none)
    }

    claim @is_shut_down
      == (old @is_shut_down or (result is :committed(_) and @turn?.scope is some(:shutdown)))

    if @holds.has_recalled() { return :wait }
    edit turn = @turn else panic("the caller has the turn")
    if @graph.has_loose_asker_outside(turn.closing) { return :widen }
    if turn.closing.members.any(id => @graph.nodes[id].stage is :starting(_)) {
      panic("a service that's starting is held by its builder")
    }

    to_stop = match turn.scope {
      :restart(_) | :recover | :shutdown | :restock =>
        in_settling_order(@graph, turn.closing.members)
      :stop(_) => {
        @graph.spare_failures(turn.closing)
        running = turn.closing.members.filter(id => @graph.is_running(id))
        prove @graph.has_all_dependents(running)  // No failure needs one of them any more.
        in_settling_order(@graph, running)
      }
    }

    prove @graph.has_all_dependents(to_stop)

    to_start: List<Id> = match turn.scope {
      :restart(root) => restart_order(@graph, @refusals, root, turn.closing.members, to_stop)
      :recover => restart_order(@graph, @refusals, none, turn.closing.members, to_stop)
      :stop(_) | :shutdown | :restock => []
    }

    turn.to_stop = to_stop
    if turn.scope is :shutdown {
      @is_shut_down = true

      // A service's `stop` may wait for those that are about to be refused. Some are lingering.
      announce(@key)
      turn.key.wake_all()
    }

    :committed(to_start)
  }

  internal fn next_to_stop(edit self) -> (Id, V)? {
    spec before = old self

    // It gives up one service that was running, and only if no other that's running needs it.
    claim if result is some((id, value)) {
      before.is_stopping(id)
        and identical(before.values[id], some(value))
        and @values[id] is none
        and every other in 0..@values.size {
          not (before.graph.is_running(other) and before.graph.needs(other).has(id))
        }
    }

    // None goes without being given up, and none of the turn's is left at the end.
    claim every id in 0..@values.size {
      (result is some((stopped, _)) and stopped == id) or identical(@values[id], before.values[id])
    }

    claim if result is none {
      every id in 0..@values.size {
        if @is_stopping(id) { @is_done_with(id) }
      }
    }

    edit turn = @turn else panic("the caller has the turn")
    edit to_stop = turn.to_stop else panic("the caller has committed")
    while to_stop.pop() is some(id) {
      invariant @graph.has_needs_first(to_stop) and @graph.has_all_dependents(to_stop)

      prove not @graph.is_needed(id)  // So the check in the next call never fails.

      // allow(slow-guard): every stop checks that the service has no dependent.
      @graph.end_generation(id)
      if @values[id].take() is some(value) { return (id, value) }
    }

    none
  }

  internal fn fill(edit self, take order: Order<V>) -> Order<V> {
    for edit line in order { line.1 = @grant(line.0) }
    order
  }

  fn status(self, key: tasks.Notify, id: Id) -> Snapshot {
    check_key(@key, key)
    Snapshot {
      node: @graph.nodes[id],
      needs: copy @graph.needs(id),
      needed_by: @graph.needed_by(id),
      unanswered: copy @graph.unanswered(id),
    }
  }

  fn steps(self, key: tasks.Notify) -> List<Step> {
    check_key(@key, key)
    plan_steps(@graph, @refusals)
  }
}

pub HubState<V> is HubCleanup {
  internal fn release(edit self, key: tasks.Notify, ticket: Ticket) {
    claim ticket.slot < @holds.slots.size and @holds.get(ticket) is none
    claim @holds.keeps_holds(old @holds, [ticket])
    claim ticket.slot < old @holds.slots.size
      and @records_unanswered(old self, (old @holds).get(ticket))

    check_key(@key, key)

    // This is one step, so a turn that's waiting for the hold can't commit without hearing of it.
    if @holds.get(ticket) is some(hold) { @add_unanswered(hold.holder, hold.service) }
    @end_hold(ticket)
  }

  internal fn withdraw(edit self, key: tasks.Notify, request: Request) {
    claim @records_unanswered(old self, Hold { holder: request.holder, service: request.id })

    check_key(@key, key)
    @add_unanswered(request.holder, request.id)
  }

  internal fn report_crash(edit self, key: tasks.Notify, id: Id, generation: Int) {
    // It ends that generation's start if that's still under way, and never a later one.
    claim id < @values.size and {
      node = (old @graph).nodes[id]
      if node.stage is :starting(_) and node.generation == generation {
        @graph.nodes[id].stage is :failed(failure) and failure.error == :crashed(id)
      } else {
        identical(self, old self)
      }
    }

    claim @keeps_starts(old self, [id])

    check_key(@key, key)
    if @graph.is_building(id, generation) {
      @end_start(id, :failed(Failure { error: :crashed(id) }))
    }
  }

  internal fn abandon(edit self, key: tasks.Notify, id: Id, generation: Int) {
    // Likewise, but the generation has no outcome.
    claim id < @values.size and {
      node = (old @graph).nodes[id]
      if node.stage is :starting(_) and node.generation == generation {
        @graph.nodes[id].stage is :idle
      } else {
        identical(self, old self)
      }
    }

    claim @keeps_starts(old self, [id])

    check_key(@key, key)
    if @graph.is_building(id, generation) { @end_start(id, :abandoned) }
  }

  internal fn end_turn(edit self, key: tasks.Notify, turn_key: tasks.Notify) {
    // A caller that gave up in the queue doesn't end the turn that it was waiting for.
    claim if (old @turn)?.key == turn_key { @turn is none } else { identical(self, old self) }

    check_key(@key, key)
    if @turn?.key != turn_key { return }
    @turn = none
    announce(@key)
  }

  internal fn last_debt(edit self, key: tasks.Notify, step_key: tasks.Notify) -> Debt? {
    check_key(@key, key)
    @debts.last_unpaid(step_key, debt => match debt {
      :hold(ticket) => @holds.get(ticket) is not none
      :start(id, generation) => @graph.is_building(id, generation)
    })
  }
}

fn Turn.may_widen(self, key: tasks.Notify, scope: Scope) -> Bool {
  @key == key and @scope == scope and @to_stop is none
}

fn HubState.grant(self, id: Id) -> Grant<V>? {
  Grant { service: try @values[id], generation: @graph.nodes[id].generation }
}

internal fn HubState.is_closing(self, id: Id) -> Bool {
  @turn is some(turn) and turn.closing.has(id)
}

fn HubState.closing_held_by(self, client: tasks.Notify, held_in_lane: [Id]) -> Id? {
  (@holds.recalled_from(:client(client)) + held_in_lane).first_where(id => @is_closing(id))
}

// Whether a request for a closing service gets the old generation. A turn mustn't hold up those
// that it may be waiting for: the clients that hold a closing service, and the starters and
// warm-ups that such a client may wait for. Other clients wait, so that the turn drains. After the
// commit it only waits for `Starter.stop`.
fn HubState.lets_through(self, holder: Holder, held_in_lane: [Id]) -> Bool {
  @turn?.to_stop is none and match holder {
    :client(client) | :restart(client) => @closing_held_by(client, held_in_lane) is not none
    :starter(_) | :warmup => true
  }
}

// A hold on a failed service is a waiter's, which has yet to get the failure. A starter can't leave
// the failure to a turn, which may give up and leave its service without the need.
fn HubState.may_retry(self, request: Request, now: MonotonicTime) -> Bool {
  claim result == @is_retryable(request, now)

  node = @graph.nodes[request.id]
  node.stage is :failed(failure)
    and failure.is_due(now)
    and node.settled_at < request.call.settled_count
    and @hold_counts[request.id] == 0
    and (not @is_closing(request.id) or (request.holder is :starter(_) and @turn?.to_stop is none))
}

fn HubState.is_held_for(self, request: Request, ticket: Ticket) -> Bool {
  ticket.slot < @holds.slots.size
    and @holds.get(ticket) == Hold { holder: request.holder, service: request.id }
}

fn HubState.check_ticket(self, request: Request, ticket: Ticket) {
  if not @is_held_for(request, ticket) {
    panic("a request keeps its hold until it has its outcome")
  }
}

fn HubState.advance(edit self, request: Request, ticket: Ticket, may_build: Bool) -> Progress<V> {
  proved require @is_held_for(request, ticket)
  claim @is_answer(old self, request, ticket, may_build, result)
  claim @holds.keeps_holds(old @holds, [ticket])
  claim request.id < @values.size
    and (may_build or @graph.nodes[request.id] == (old @graph).nodes[request.id])
  claim if may_build and (old @graph).nodes.get(request.id) is some(was) and was.stage is :idle {
    result is :build(generation) and generation == was.generation
  }

  id = request.id
  if may_build and @graph.try_begin(id) {
    generation = @graph.nodes[id].generation
    if request.call.step_key is some(step_key) { @debts.add(step_key, :start(id, generation)) }
    return :build(generation)
  }

  if not @graph.nodes[id].stage.is_settled() {
    return :wait(@wakes.get_or_insert_by(id, () => tasks.Notify.new()))
  }

  if request.holder is :starter(asker) { @add_need(asker, id) }
  prove @is_held_for(request, ticket) and @holds.keeps_holds(old @holds, [])

  if not (request.lends() and @graph.is_running(id)) { @end_hold(ticket) }
  if @graph.nodes[id].stage is :failed(failure) { return :failed(failure.error) }
  if not request.wants_service() { return :started }
  grant = @grant(id) else panic("a running service has a value")
  :running(grant, turn_count: if @is_closing(id) { none } else { @turn_count })
}

// A restart or a warm-up only asks that a service starts.
fn Request.wants_service(self) -> Bool { @holder is :client(_) | :starter(_) }

// Whether the request ends in a handle, which keeps its hold.
internal fn Request.lends(self) -> Bool { @holder is :client(_) }

fn HubState.end_hold(edit self, ticket: Ticket) {
  claim ticket.slot < @holds.slots.size and @holds.get(ticket) is none
  claim @holds.keeps_holds(old @holds, [ticket])
  claim identical(self, HubState {
    ..old self,
    holds: @holds,
    hold_counts: @hold_counts,
    waits: @waits,
  })

  was_awaited = @holds.has_recalled()
  hold = @holds.remove(ticket) else return
  @hold_counts[hold.service] -= 1
  if was_awaited and not @holds.has_recalled() { announce(@key) }
  if hold.holder is :starter(asker) { @waits.remove(asker, hold.service) }
}

fn HubState.add_need(edit self, asker: Id, id: Id) {
  proved require not @is_stopping(id)
  claim @records_need(old self, :starter(asker), id, true)
  claim @holds.keeps_holds(old @holds, [])

  @graph.add_need(asker, id)

  // A new dependent of a closing service has to stop with it.
  if edit @turn is some(turn) and turn.closing.has(id) and turn.closing.add(asker) {
    @holds.recall(turn.closing)
    announce(@key)
  }
}

// Cleanups run newest first, so even after a panic a request ends before its asker's start does. If
// they're skipped, it lasts until its step's debts are paid, when the asker may be idle again.
fn HubState.add_unanswered(edit self, holder: Holder, id: Id) {
  if holder is :starter(asker) and not @graph.is_idle(asker) { @graph.add_unanswered(asker, id) }
}

fn HubState.end_start(edit self, id: Id, take ending: Ending<V>) {
  require id < @graph.nodes.size, @graph.nodes[id].stage is :starting(_)
  claim identical(@holds, old @holds) and @keeps_starts(old self, [id])
  claim match ending {
    :started(value) => identical(@values[id], some(value))
    :failed(failure) => @graph.has_settled_failure(old @graph, id, failure)
    :abandoned => @graph.nodes[id].stage is :idle
  }

  @refusals.end_start(id, ending is :started(_))
  match take ending {
    :started(value) => {
      @graph.settle(id, :running)
      @values[id] = value
    }
    :failed(failure) => @graph.settle_failure(id, failure)
    // allow(slow-guard): it reads the edges to this one service.
    :abandoned => @graph.end_generation(id)
  }

  if not @wakes.is_empty() and @wakes.swap_remove(id) is some(wake) { wake.wake_all() }
}

// A port's calls go to the nearest `with`, which may be another registry's.
internal fn check_key(own: tasks.Notify?, given: tasks.Notify) {
  if own != given { panic("a registry was used inside the `with` of another") }
}

internal fn announce(key: tasks.Notify?) { (key else panic("the registry is open")).wake_all() }
