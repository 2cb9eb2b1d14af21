// Asking for a service: the first requester builds it, and the others wait.

part of registry

// One thread's way in to the registry. The tasks of one job may share a client.
pub type Client<S: Starter> { registry: read Registry<S>, key: tasks.Notify }

// Returns a new client.
pub fn Registry.client(self) -> Client<S> uses tasks {
  Client { registry: self, key: tasks.Notify.new() }
}

// A borrowed service, which won't stop until the handle is dropped. A handle borrows its client,
// so it can't outlast the registry.
pub type Handle<S: Starter> {
  client: read Client<S>,
  value: Frozen<S.Service>,
  reservation: Reservation,
}

pub fn Handle.service(self) -> read S.Service { @value.value }

// Returns a handle to a service. If nobody has started it yet, this call does.
pub fn Client.get(self, id: Int) -> Handle<S> fails Error uses Hub, HubCleanup, tasks {
  service = @registry.checked(id)
  reservation = @registry.reserve(:client(@key), service)
  Handle { client: self, value: @registry.outcome(service, reservation), reservation }
}

// What a starter asks for other services through. Several of its tasks may ask at once.
pub type Needs<S: Starter> { registry: read Registry<S>, asker: Id }

// Returns a service, as `Client.get` does, and records that the one being started depends on it.
// The new service may keep the result, since it will be stopped first.
pub fn Needs.get(self, id: Int) -> Frozen<S.Service> fails Error uses Hub, HubCleanup, tasks {
  service = @registry.checked(id)
  reservation = @registry.reserve(:starter(@asker), service)
  @registry.outcome(service, reservation)
}

// Keeps a service's generation from being stopped. A request has one before it waits, so that a
// waiter that's slow to wake still gets the outcome that the others did.
unique type Reservation { key: tasks.Notify, ticket: Ticket }
  cleanup HubCleanup.release(key, ticket)

// If a panic or a limit stops a starter, this tells its waiters.
unique type Attempt { key: tasks.Notify, id: Id, generation: Int }
  cleanup HubCleanup.report_crash(key, id, generation)

fn Registry.checked(self, id: Int) -> Id fails Error {
  if 0 <= id < @count { id } else { fail :unknown(id) }
}

fn Registry.reserve(self, holder: Holder, id: Id) -> Reservation fails Error {
  loop {
    if Hub<Frozen<S.Service>>.admit(holder, id) is some(ticket) {
      return Reservation { key: @key, ticket }
    }

    wait_for(@key)
  }
}

fn Registry.outcome(self, id: Id, reservation: Reservation) -> Frozen<S.Service> fails Error {
  loop {
    match Hub<Frozen<S.Service>>.poll(reservation.ticket, may_build: not tasks.is_canceled()) {
      :running(value) => return value
      :failed(error) => fail error
      :build(generation) => @build(Attempt { key: @key, id, generation })
      :wait(wake) => wait_for(wake)
    }
  }
}

fn Registry.build(self, take attempt: Attempt) {
  id = attempt.id
  ending: Ending<Frozen<S.Service>> = {
    :started(Frozen.of(@starter.start(id, Needs { registry: self, asker: id })))
  } catch error {
    failed_ending(id, error)
  }

  Hub<Frozen<S.Service>>.finish(id, ending)
  attempt.cancel_cleanup()
}

fn failed_ending<V>(id: Id, error: Error) -> Ending<V> {
  // The builder's own deadline says nothing about the service, so a waiter gets to try.
  if tasks.is_canceled() { return :abandoned }

  // The starter's own time limit ran out. Its waiters mustn't think that they were canceled.
  if error is :canceled {
    return :failed(:failed(id, "a service that it needs took too long"))
  }

  :failed(error)
}

fn wait_for(wake: tasks.Notify) fails Error {
  if wake.wait() is not :woke { fail :canceled }
}
