// Restarts, stops and shutdowns.

part of registry

// Stops a service and all that depend on it, and starts them again. It also starts one that's idle,
// or that failed, whatever its pause. A service that asked for one of these and had no answer is
// restarted like a dependent. A circle that one of them does without begins where it did before.
//
// It first waits for their handles to be dropped, and new requests for them wait for it. If it's
// canceled then, nothing has been stopped, unless the last handle is dropped before it hears of the
// cancel. If any of them fails to start, it still tries the rest, and then fails with the first
// error.
pub fn Client.restart(self, id: Int) fails Error
    uses Clock.monotonic, Hub, HubCleanup, Lanes, LaneCleanup, Warmups, tasks {
  service = @registry.checked(id)
  if tasks.is_canceled() { fail :canceled }
  var first_error: Error? = none
  @renew(:restart(service), @registry.begin_call(), (_, error) => {
    if first_error is none { first_error = error }
  })

  if first_error is some(error) { fail error }
}

// Stops a scope's services and starts them again, and reports how each start ended.
fn Client.renew(self, scope: Scope, call: Call, report: fn(Id, Error?)) fails Error {
  all_clear = AllClear { turn_key: tasks.Notify.new() }
  (to_start, lanes) = @take_turn(scope, all_clear.turn_key, _ => {})
  for id in to_start { report(id, @try_start(id, call)) }
  @restock(lanes)
}

fn Client.try_start(self, id: Id, call: Call) -> Error? fails Error {
  @registry.try_start(:restart(@key), id, call, () => @held_in_lane())
}

// Gives the lanes the new generations of what they had, which saves each from asking the hub for
// them one by one. If another turn is under way, they'll just have to.
fn Client.restock(self, lanes: [LaneId]) {
  // A lane only gets what the hub filled in during a turn that stops nothing, and is still under
  // way.
  claim before Hub<Frozen<S.Service>>.fill(_) {
    Hub<Frozen<S.Service>>.begin_turn(scope: :restock) returned some(_)
      and HubCleanup.end_turn never called
  }

  claim before Lanes<Frozen<S.Service>>.restock(_, order) {
    last Hub<Frozen<S.Service>>.fill returned filled
      and identical(filled, order)
      and HubCleanup.end_turn never called
  }

  guard = TurnGuard { registry_key: @registry.key, turn_key: tasks.Notify.new() }

  // This only fails if the registry has shut down.
  begun = Hub<Frozen<S.Service>>.begin_turn(@registry.key, guard.turn_key, :restock) catch _ {
    return
  }

  if begun is none { return }
  for lane in lanes {
    order = Lanes<Frozen<S.Service>>.take_order(lane)
    Lanes<Frozen<S.Service>>.restock(lane, Hub<Frozen<S.Service>>.fill(order))
  }
}

// Stops the running services that a restart would cover, and returns them in the order of their
// numbers. Each starts on its next use. Those that have failed keep their failures.
//
// If it's canceled before it has begun to stop services, nothing has changed. After that it
// finishes, and doesn't fail.
pub fn Client.stop(self, id: Int) -> List<Int> fails Error
    uses Hub, HubCleanup, Lanes, LaneCleanup, tasks {
  // It starts nothing, and retries nothing.
  claim never uses Registry.build
  claim never uses Hub.admit

  service = @registry.checked(id)
  if tasks.is_canceled() { fail :canceled }
  all_clear = AllClear { turn_key: tasks.Notify.new() }
  var stopped = List<Int>()
  _ = @take_turn(:stop(service), all_clear.turn_key, each => stopped.push(each))
  stopped.sorted()
}

// Waits as `restart` does, and then stops every service for good. `run` calls this as it ends, so
// it's only needed to shut down while other threads are still making requests.
pub fn Client.shut_down(self) fails Error uses Hub, HubCleanup, Lanes, LaneCleanup, tasks {
  all_clear = AllClear { turn_key: tasks.Notify.new() }
  _ = @take_turn(:shutdown, all_clear.turn_key, _ => {})
}

// Wakes the requests that are lingering, however a restart, a stop or a shutdown ends.
unique type AllClear { turn_key: tasks.Notify } cleanup wake_all(turn_key)

fn wake_all(key: tasks.Notify) { key.wake_all() }

// Lets requests in again, however a turn ends. Whatever it didn't get to stop is still running,
// and so is all that those services need.
unique type TurnGuard { registry_key: tasks.Notify, turn_key: tasks.Notify }
  cleanup HubCleanup.end_turn(registry_key, turn_key)

// Stops a scope's services, and reports each one that was running. Returns the services that a
// restart should then start, in order, and the lanes that are in use.
fn Client.take_turn(
  self,
  scope: Scope,
  turn_key: tasks.Notify,
  report: fn(Id),
) -> (List<Id>, List<LaneId>) fails Error {
  _guard = TurnGuard { registry_key: @registry.key, turn_key }
  committed = @commit_turn(turn_key, scope)

  // A limit can stop a task as it enters `as_cleanup`, waits or edits shared state. So none of
  // those may come between the hub giving a service up and the call of its `stop`.
  as_cleanup(() => {
    while Hub<Frozen<S.Service>>.next_to_stop() is some((id, value)) {
      @registry.starter.stop(id, value.value)
      report(id)
    }
  })

  committed
}

// Takes a turn as far as its commit, and returns what `take_turn` does.
fn Client.commit_turn(self, turn_key: tasks.Notify, scope: Scope) -> (List<Id>, List<LaneId>)
    fails Error {
  // The turn is wider each time around, and lets no request in meanwhile.
  loop {
    if @try_commit_turn(turn_key, scope) is some(committed) { return committed }
  }
}

// Returns none if the turn has to widen.
fn Client.try_commit_turn(self, turn_key: tasks.Notify, scope: Scope) -> (List<Id>, List<LaneId>)?
    fails Error {
  // It commits only once every lane has been recalled, and has drained if it's in use.
  claim before Hub<Frozen<S.Service>>.commit() {
    every lane in 0..lane_count {
      Lanes<Frozen<S.Service>>.recall(lane) returned false
        or (Lanes<Frozen<S.Service>>.recall(lane) returned true
          and Lanes<Frozen<S.Service>>.has_recalled(lane) returned false)
    }
  }

  claim before Lanes<Frozen<S.Service>>.recall(_) {
    Lanes<Frozen<S.Service>>.has_recalled never called
  }

  lanes = @begin_turn(turn_key, scope)
  (try @drain(lanes, scope), lanes)
}

// Returns the lanes that have to drain.
fn Client.begin_turn(self, turn_key: tasks.Notify, scope: Scope) -> List<LaneId> fails Error {
  claim before Lanes<Frozen<S.Service>>.recall(_, closing, turn_count) {
    last Hub<Frozen<S.Service>>.begin_turn returned begun
      and begun is some((ids, count))
      and closing.members == ids.members
      and turn_count == count
  }

  claim if succeeds {
    every lane in 0..lane_count {
      Lanes<Frozen<S.Service>>.recall(lane) returned false
        or (Lanes<Frozen<S.Service>>.recall(lane) returned true and result.has(u8(lane)))
    }
  }

  // The wake comes after the last recall.
  claim if succeeds { announce called }
  claim before Lanes<Frozen<S.Service>>.recall(_) { announce never called }

  loop {
    if Hub<Frozen<S.Service>>.begin_turn(@registry.key, turn_key, scope)
        is some((ids, turn_count)) {
      closing = Frozen.of(ids)
      var lanes = List<LaneId>()

      // Its own lane comes first, so that other threads have time to sweep theirs.
      for n in 0..lane_count {
        invariant every lane in 0..lane_count {
          if (lane - Int(@lane)).floor_mod(lane_count) < n {
            Lanes<Frozen<S.Service>>.recall(lane) returned false
              or (Lanes<Frozen<S.Service>>.recall(lane) returned true and lanes.has(u8(lane)))
          }
        }

        lane = u8((Int(@lane) + n) % lane_count)
        if Lanes<Frozen<S.Service>>.recall(lane, closing, turn_count) { lanes.push(lane) }
      }

      // A client that's waiting may now be one that this turn waits for. It can't tell for sure
      // until its lane has stopped giving out the closing services, so this comes last.
      announce(@registry.key)
      return lanes
    }

    @wait_for_news()
  }
}

fn Client.drain(self, lanes: [LaneId], scope: Scope) -> List<Id>? fails Error {
  claim before Hub<Frozen<S.Service>>.commit() {
    every lane in lanes { Lanes<Frozen<S.Service>>.has_recalled(lane) returned false }
  }

  // A lane that has drained stays so, since only the hub gives out a closing service.
  for lane in lanes {
    while Lanes<Frozen<S.Service>>.has_recalled(lane) { @wait_for_news() }
  }

  loop {
    // A wait that has been woken doesn't report a cancel that follows the wake. Only a stop looks
    // for one here, so that its `:canceled` always means that nothing has changed. A restart,
    // recover or a shutdown commits in spite of it, which README.md lists among the limits.
    if scope is :stop(_) and tasks.is_canceled() { fail :canceled }
    match Hub<Frozen<S.Service>>.commit() {
      :committed(to_start) => return to_start
      :widen => return none
      :wait => @wait_for_news()
    }
  }
}

// Waits for the turn that's under way, whoever's it is, unless that is waiting for this client.
fn Client.wait_for_news(self) fails Error {
  if Hub<Frozen<S.Service>>.blocked_by(@key, @held_in_lane()) is some(id) { fail :holding(id) }

  wait_for(@registry.key)
}
