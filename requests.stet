// Asking for a service: the first requester builds it, and the others wait.

part of registry

// That's time for a restart to start a few thousand quick services.
const max_linger = 2ms

// One thread's way in to the registry, which costs next to nothing to make. A restart takes all of
// a client's handles to be one job's, so tasks should share a client only if they share a job.
pub type Client<S: Starter> { registry: read Registry<S>, key: tasks.Notify, lane: LaneId }

// Returns a new client. Any number will do for `thread`, but lookups are fastest if each thread
// always passes its own, counting from 0.
pub fn Registry.client(self, thread: Int = 0) -> Client<S> uses tasks {
  Client { registry: self, key: tasks.Notify.new(), lane: u8(thread.floor_mod(lane_count)) }
}

// A borrowed service, which won't stop until the handle is dropped. It borrows from the registry,
// so it can't outlast that.
pub type Handle<S: Starter> {
  anchor: read Anchor,
  grant: Frozen<Grant<Frozen<S.Service>>>,
  reservation: Reservation,
}

pub fn Handle.service(self) -> read S.Service { @grant.service.value }

// Counts from 0, and goes up whenever a restart, a stop, a retry or a canceled start ends a
// generation.
pub fn Handle.generation(self) -> Int { @grant.generation }

// Returns a handle to a service. If nobody has started it yet, or its failure is due, this call
// starts it.
// It's inline because a call of a function that may wait would add a quarter to a repeat lookup.
pub inline fn Client.get(self, id: Int) -> Handle<S> fails Error
    uses Clock.monotonic, Hub, HubCleanup, Lanes, LaneCleanup, Warmups, tasks {
  service = @registry.checked(id)
  (kept, ticket) = Lanes<Frozen<S.Service>>.hold(@lane, @registry.key, @key, service)
  reservation = Reservation { registry_key: @registry.key, lane: @lane, ticket }
  grant = kept else return @get_into_lane(service, reservation)
  Handle { anchor: @registry.anchor, grant, reservation }
}

fn Client.get_into_lane(self, id: Id, take reservation: Reservation) -> Handle<S> fails Error {
  (granted, turn_count) = Hub<Frozen<S.Service>>.try_get(id) else {
    _ = take reservation
    return @get_from_hub(id)
  }

  Handle { anchor: @registry.anchor, grant: @share_with_lane(id, granted, turn_count), reservation }
}

fn Client.get_from_hub(self, id: Id) -> Handle<S> fails Error {
  request = Request { holder: :client(@key), id, call: @registry.begin_call() }
  (reservation, outcome) = @registry.settle(request, () => @held_in_lane())
  :running(granted, turn_count) = take outcome else panic("it wanted the service")
  Handle { anchor: @registry.anchor, grant: @share_with_lane(id, granted, turn_count), reservation }
}

fn Client.share_with_lane(
  self,
  id: Id,
  take granted: Grant<Frozen<S.Service>>,
  turn_count: Int?,
) -> Frozen<Grant<Frozen<S.Service>>> {
  // This gives the lane a reference count of its own, which other lanes don't compete for.
  grant = Frozen.of(granted)
  if turn_count is some(count) { Lanes<Frozen<S.Service>>.offer(@lane, id, grant, count) }
  grant
}

// The services in its lane that a turn may be waiting for this client to drop.
fn Client.held_in_lane(self) -> List<Id> { Lanes<Frozen<S.Service>>.recalled_from(@lane, @key) }

// What a starter asks for other services through. Several of its tasks may ask at once.
pub type Needs<S: Starter> { registry: read Registry<S>, asker: Id, call: Call }

// Returns a service, as `Client.get` does, and records that the one being started depends on it.
// The new service may keep the result, since it will be stopped first. If the request is given up,
// the new service doesn't depend on this one, but is still restarted with it.
pub fn Needs.get(self, id: Int) -> Frozen<S.Service> fails Error
    uses Clock.monotonic, Hub, HubCleanup, LaneCleanup, Warmups, tasks {
  service = @registry.checked(id)
  if Hub<Frozen<S.Service>>.try_need(@registry.key, @asker, service) is some(value) { return value }
  request = Request { holder: :starter(@asker), id: service, call: @call }
  (reservation, outcome) = @registry.settle(request, () => []) catch error {
    if error is :canceled { Hub<Frozen<S.Service>>.note_cancel(@asker) }
    fail error
  }

  reservation.cancel_cleanup()
  :running(granted, _) = take outcome else panic("it wanted the service")
  granted.service
}

// Keeps a service's generation from being stopped. A request has one before it waits, so that a
// waiter that's slow to wake still gets the outcome that the others did.
unique type Reservation { registry_key: tasks.Notify, lane: LaneId?, ticket: Ticket }
  cleanup release(registry_key, lane, ticket)

fn release(registry_key: tasks.Notify, lane: LaneId?, ticket: Ticket) {
  if lane is some(number) {
    LaneCleanup.release(number, registry_key, ticket)
  } else {
    HubCleanup.release(registry_key, ticket)
  }
}

// Stands in for a reservation until a request is admitted, so that the hub still hears if a starter
// gives up or crashes before then.
unique type Deferral { registry_key: tasks.Notify, request: Request }
  cleanup HubCleanup.withdraw(registry_key, request)

// If a panic or a limit stops a starter, this tells its waiters.
unique type Attempt { registry_key: tasks.Notify, id: Id, generation: Int }
  cleanup HubCleanup.report_crash(registry_key, id, generation)

// If a panic or a limit ends the `stop` of a service that isn't kept, this lets a waiter build.
unique type Discard { registry_key: tasks.Notify, id: Id, generation: Int }
  cleanup HubCleanup.abandon(registry_key, id, generation)

fn Registry.begin_call(self) -> Call { Hub<Frozen<S.Service>>.begin_call(@key) }

fn Registry.checked(self, id: Int) -> Id fails Error {
  if 0 <= id < @count { id } else { fail :unknown(id) }
}

// Waits or builds until the service has an outcome, and fails unless it's running. By then the hub
// has ended the reservation's hold, unless that's for a handle.
fn Registry.settle(
  self,
  request: Request,
  held_in_lane: fn() -> List<Id>,
) -> (Reservation, Progress<Frozen<S.Service>>) fails Error {
  (ticket, first) = @admit(request, held_in_lane)
  reservation = Reservation { registry_key: @key, lane: none, ticket }
  var progress = first
  loop {
    match progress {
      :running(_, _) | :started => return (reservation, progress)
      :failed(error) => fail error
      // allow(may-not-terminate): a starter's requests lead back here, but circles are refused.
      :build(generation) => progress = @build(request, ticket, generation)
      :wait(wake) => {
        if has_given_up(request.call) { fail :canceled }
        wait_for(wake)
        wait_for_clearance(request.call)
        progress = Hub<Frozen<S.Service>>.poll(request, ticket, may_build: not tasks.is_canceled())
      }
    }
  }
}

fn Registry.admit(
  self,
  request: Request,
  held_in_lane: fn() -> List<Id>,
) -> (Ticket, Progress<Frozen<S.Service>>) fails Error {
  // What the holder has in its lane only matters if the service is closing, which is rare.
  if clearance(request.call) is :go and @try_admit(request, []) is :admitted(ticket, progress) {
    return (ticket, progress)
  }

  deferral = Deferral { registry_key: @key, request }
  admitted = @wait_to_admit(request, held_in_lane) catch error {
    // The request that closes a circle doesn't count as having had no answer.
    if error is :circle(_) { deferral.cancel_cleanup() }
    fail error
  }

  deferral.cancel_cleanup()
  admitted
}

fn Registry.wait_to_admit(
  self,
  request: Request,
  held_in_lane: fn() -> List<Id>,
) -> (Ticket, Progress<Frozen<S.Service>>) fails Error {
  var may_linger = request.lends()
  loop {
    wait_for_clearance(request.call)
    match @try_admit(request, held_in_lane()) {
      :admitted(ticket, progress) => return (ticket, progress)
      :closing(turn_key) => if replace(edit may_linger, false) {
        linger(turn_key)
      } else {
        wait_for(@key)
      }
      :canceled => fail :canceled
    }
  }
}

fn Registry.try_admit(self, request: Request, held_in_lane: [Id]) -> Admission<Frozen<S.Service>>
    fails Error {
  Hub<Frozen<S.Service>>.admit(
    @key,
    request,
    held_in_lane,
    may_build: not tasks.is_canceled(),
    now: Clock.monotonic(),
  ) catch error {
    if error is :circle(_) and request.holder is :starter(asker) {
      Hub<Frozen<S.Service>>.note_refusal(asker, request.id)
    }

    fail error
  }
}

// Gives a restart a moment to start its services again by itself. Quick starts take several times
// as long if other threads join in, since they only compete for the hub.
fn linger(turn_key: tasks.Notify) fails Error {
  if turn_key.wait(max_linger) is not :woke and tasks.is_canceled() { fail :canceled }
}

// Returns the error if a service couldn't be had, and only fails if the caller is canceled.
fn Registry.try_start(
  self,
  holder: Holder,
  id: Id,
  call: Call,
  held_in_lane: fn() -> List<Id>,
) -> Error? fails Error {
  require holder is :restart(_) | :warmup

  {
    (reservation, _) = @settle(Request { holder, id: @checked(id), call }, held_in_lane)
    reservation.cancel_cleanup()
  } catch error {
    if error is :canceled { fail error }
    return error
  }

  none
}

fn Registry.build(
  self,
  request: Request,
  ticket: Ticket,
  generation: Int,
) -> Progress<Frozen<S.Service>> {
  id = request.id
  attempt = Attempt { registry_key: @key, id, generation }
  ending: Ending<Frozen<S.Service>> = {
    needs = Needs { registry: self, asker: id, call: request.call }
    @keep_or_stop(request, generation, @starter.start(id, needs))
  } catch error {
    @failed_ending(request, error)
  }

  progress = Hub<Frozen<S.Service>>.finish(request, ticket, ending)
  attempt.cancel_cleanup()
  progress
}

// Decides what becomes of a service that its starter has just returned. It isn't kept if the
// builder's own cancel may have cost it a need, since the other requesters would have waited.
fn Registry.keep_or_stop(
  self,
  request: Request,
  generation: Int,
  take service: S.Service,
) -> Ending<Frozen<S.Service>> {
  id = request.id
  is_spoiled = has_given_up(request.call) and Hub<Frozen<S.Service>>.has_canceled_request(id)
  if not is_spoiled { return :started(Frozen.of(service)) }

  // The start is still under way, so its needs can't stop and the next generation can't begin.
  discard = Discard { registry_key: @key, id, generation }
  as_cleanup(() => @starter.stop(id, service))
  discard.cancel_cleanup()
  :abandoned
}

fn Registry.failed_ending(self, request: Request, take error: Error) -> Ending<Frozen<S.Service>> {
  // The builder's own deadline says nothing about the service, so a waiter gets to try.
  if has_given_up(request.call) { return :abandoned }
  id = request.id

  // The starter's own time limit ran out. Its waiters mustn't think that they were canceled.
  if error is :canceled { error = :failed(id, "a service that it needs took too long") }

  ended_at = Clock.monotonic()
  count =
    Hub<Frozen<S.Service>>.next_failure_count(id, error) else return :failed(Failure { error })
  pause = @starter.pause(id, error, count)
  :failed(Failure.new(error, ended_at, pause))
}

fn clearance(call: Call) -> Clearance {
  if call.step_key is some(step_key) { Warmups.clearance(step_key) } else { :go }
}

// Keeps a request from beginning a start that a limit around its warm-up would crash.
fn wait_for_clearance(call: Call) fails Error {
  loop {
    match clearance(call) {
      :go => return
      :wait(warmup_key) => wait_for(warmup_key)
      :cut_short => fail :canceled
    }
  }
}

// A warm-up that a limit has cut short counts as canceled, even before its tasks are.
fn has_given_up(call: Call) -> Bool { tasks.is_canceled() or clearance(call) is :cut_short }

fn wait_for(wake: tasks.Notify) fails Error {
  if wake.wait() is not :woke { fail :canceled }
}
