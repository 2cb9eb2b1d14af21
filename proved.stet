// A proof that no service stops under a handle, however the threads' calls interleave.
//
// The hub and each lane have their own locks, so a run is some sequence of their operations. System
// has the real hub and a real lane, and a method for each step that a thread can take, which may
// come in any order and with any arguments. One lane stands for them all, since lanes never call
// each other. Nothing runs this but its tests, and the package's users can't import it.

import tasks
import ./errors { Error }
import ./holds { Ticket }
import ./hub { Ending, Grant, HubState, Order, Progress, Request, Scope }
import ./ids { Id, IdSet }
import ./lanes { Lane }

// What a thread keeps between two steps.
data Handle { ticket: Ticket, id: Id, grant: Grant<Int> }
data Offer { id: Id, grant: Grant<Int>, turn_count: Int }

// How far the thread that has the turn has got with the lane.
type Stage = no_turn | begun(IdSet, Int) | recalled | drained | filled(Order<Int>)

pub type System {
  key: tasks.Notify,
  hub: HubState<Int>,
  lane: Lane<Int>,
  stage: Stage = :no_turn,
  // Every handle that has ever been given out. One is live until its ticket is spent.
  lane_handles: List<Handle> = [],
  hub_handles: List<Handle> = [],
  // These may reach the lane at any later time.
  offers: List<Offer> = [],
}
  // A live handle's service is running, and is the very one that the handle has.
  claim every handle in @lane_handles {
    handle.ticket.slot < @lane.holds.slots.size
      and (@lane.holds.get(handle.ticket) is none or @hub.is_current(handle.id, handle.grant))
  }
  claim every handle in @hub_handles {
    handle.ticket.slot < @hub.holds.slots.size
      and (@hub.holds.get(handle.ticket) is none or @hub.is_current(handle.id, handle.grant))
  }

  // The rest say why. A handle's ticket is for its own service, and a turn will wait for it.
  claim every handle in @hub_handles { @hub.holds.is_or_was_for(handle.ticket, handle.id) }
  claim every handle in @lane_handles {
    @lane.holds.is_or_was_for(handle.ticket, handle.id)
      and (@lane.holds.get(handle.ticket) is none
        or @is_safe(handle.id, @lane.will_sweep(handle.id) or @lane.is_awaited(handle.ticket)))
  }

  // What the lane has is running, and a turn will take it away before stopping it.
  claim every id: Id {
    every grant: Grant<Int> {
      if @lane.has(id, grant) {
        @hub.is_current(id, grant) and @is_safe(id, @lane.will_sweep(id))
      }
    }
  }

  // The same goes for an offer, unless the lane will refuse it.
  claim every offer in @offers {
    offer.turn_count < @lane.turn_count
      or (offer.turn_count <= @hub.turn_count
        and @hub.is_current(offer.id, offer.grant)
        and @is_safe(offer.id, false)
        and (offer.turn_count < @hub.turn_count or not @hub.is_closing(offer.id)))
  }

  claim @lane.turn_count <= @hub.turn_count
  claim match @stage {
    :no_turn => @hub.turn is none
    :begun(_, turn_count) => turn_count == @hub.turn_count and @hub.is_draining()
    :recalled => @hub.is_draining()
    :drained => @hub.turn is not none
    :filled(order) => closes_nothing(@hub) and @hub.is_draining() and every line in order {
      if line.1 is some(grant) { @hub.is_current(line.0, grant) }
    }
  }

// Either no turn is closing the service, or that turn has yet to deal with it in the lane.
spec fn System.is_safe(self, id: Id, is_known_to_lane: Bool) -> Bool {
  not @hub.is_closing(id) or match @stage {
    :begun(closing, _) => closing.members.has(id)
    :recalled => is_known_to_lane
    :no_turn | :drained | :filled(_) => false
  }
}

pub fn System.new(count: Size) -> System {
  key = tasks.Notify.new()
  var hub = HubState<Int>.new(count), lane = Lane<Int>.new()
  lane.open(0, key, hub.open(key))
  System { key, hub, lane }
}

// The steps of `Client.get` and of a handle's cleanup.

pub fn System.hold(edit self, client: tasks.Notify, id: Id) -> Ticket {
  (kept, ticket) = @lane.hold(0, @key, client, id)
  if kept is some(grant) {
    @lane_handles.push(Handle { ticket, id, grant: grant.value })
  }

  ticket
}

// The hub is only asked while the lane's hold is live.
pub fn System.try_get(edit self, ticket: Ticket) {
  hold = @lane.holds.get(ticket) else return
  (grant, turn_count) = @hub.try_get(hold.service) else return
  @lane_handles.push(Handle { ticket, id: hold.service, grant })
  @offers.push(Offer { id: hold.service, grant, turn_count })
}

pub fn System.offer(edit self, at: Size) {
  offer = @offers[at]
  @lane.offer(0, offer.id, Frozen.of(offer.grant), offer.turn_count)
}

pub fn System.release_in_lane(edit self, ticket: Ticket) { @lane.release(0, @key, ticket) }

pub fn System.release_all_in_lane(edit self, tickets: [Ticket]) {
  @lane.release_all(0, @key, tickets)
}

pub fn System.release_in_hub(edit self, ticket: Ticket) { @hub.release(@key, ticket) }

// The steps of `Registry.settle` and `Needs.get`.

pub fn System.admit(
  edit self,
  request: Request,
  held_in_lane: [Id],
  may_build: Bool,
  now: MonotonicTime,
) -> Ticket? fails Error {
  :admitted(ticket, progress) =
    @hub.admit(@key, request, held_in_lane, may_build, now) else return none
  note(edit @hub_handles, edit @offers, request, ticket, progress)
  ticket
}

pub fn System.poll(edit self, request: Request, ticket: Ticket, may_build: Bool) {
  note(edit @hub_handles, edit @offers, request, ticket, @hub.poll(request, ticket, may_build))
}

pub fn System.finish(edit self, request: Request, ticket: Ticket, ending: Ending<Int>) {
  note(edit @hub_handles, edit @offers, request, ticket, @hub.finish(request, ticket, ending))
}

fn note(
  edit handles: List<Handle>,
  edit offers: List<Offer>,
  request: Request,
  ticket: Ticket,
  progress: Progress<Int>,
) {
  :running(grant, turn_count) = progress else return
  if request.holder is not :client(_) { return }
  handles.push(Handle { ticket, id: request.id, grant })
  if turn_count is some(count) {
    offers.push(Offer { id: request.id, grant, turn_count: count })
  }
}

pub fn System.try_need(edit self, asker: Id, id: Id) { _ = @hub.try_need(@key, asker, id) }

pub fn System.report_crash(edit self, id: Id, generation: Int) {
  @hub.report_crash(@key, id, generation)
}

pub fn System.withdraw(edit self, request: Request) { @hub.withdraw(@key, request) }

pub fn System.note_cancel(edit self, asker: Id) { @hub.note_cancel(asker) }

pub fn System.note_refusal(edit self, asker: Id, id: Id) { @hub.note_refusal(asker, id) }

pub fn System.abandon(edit self, id: Id, generation: Int) { @hub.abandon(@key, id, generation) }

pub fn System.last_debt(edit self, step_key: tasks.Notify) { _ = @hub.last_debt(@key, step_key) }

// What a refresh or a waiting client asks its lane, which may have that do its chore.

pub fn System.recall_after(edit self, turn_count: Int) {
  _ = @lane.recall_after(0, @key, turn_count)
}

pub fn System.recalled_from(edit self, client: tasks.Notify) { _ = @lane.recalled_from(0, client) }

// The steps of a turn. Each waits for its stage, as stopping.stet's claims say that a client's
// do. The turn may end at any of them, or begin again to widen.

pub fn System.begin_turn(edit self, turn_key: tasks.Notify, scope: Scope) fails Error {
  (closing, turn_count) = @hub.begin_turn(@key, turn_key, scope) else return
  @stage = :begun(closing, turn_count)
}

pub fn System.recall(edit self) {
  :begun(closing, turn_count) = @stage else return
  @stage = if @lane.recall(0, Frozen.of(closing), turn_count) { :recalled } else { :drained }
}

pub fn System.drain(edit self) {
  if @stage is :recalled and not @lane.has_recalled(0) { @stage = :drained }
}

pub fn System.commit(edit self) {
  if @stage is :drained { _ = @hub.commit() }
}

pub fn System.next_to_stop(edit self) -> Id? {
  // Nobody has a handle to the service that's about to be stopped.
  claim every handle in @lane_handles {
    if result == handle.id { @lane.holds.get(handle.ticket) is none }
  }

  claim every handle in @hub_handles {
    if result == handle.id { @hub.holds.get(handle.ticket) is none }
  }

  @hub.next_to_stop()?.0
}

pub fn System.take_order(edit self) -> Order<Int> { @lane.take_order(0) }

pub fn System.fill(edit self, take order: Order<Int>) {
  if @stage is :begun(_, _) and closes_nothing(@hub) { @stage = :filled(@hub.fill(order)) }
}

pub fn System.restock(edit self) {
  if @stage is :filled(order) { @lane.restock(0, order) }
}

pub fn System.end_turn(edit self, turn_key: tasks.Notify) {
  @hub.end_turn(@key, turn_key)
  if @hub.turn is none { @stage = :no_turn }
}

fn closes_nothing(hub: HubState<Int>) -> Bool {
  hub.turn is some(turn) and turn.closing.members.is_empty()
}
