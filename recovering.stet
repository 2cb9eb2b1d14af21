// Mending what failures and requests with no answer have left behind.

part of registry

// A server calls this every second or so. It takes two steps.
// 1. It starts each service whose failure is due, and each idle one that some service had no answer
//    from, causes first. It doesn't undo a stop, and running services stay available meanwhile.
// 2. It restarts, together, the running or failed services that had no answer from one that's now
//    running. It doesn't pick a service whose restart would stop every such one too. This step
//    waits for handles as `restart` does, but only if it has something to restart.
//
// Returns the services that it set out to start, in the order of their numbers, with the error of
// each that didn't. It only fails with `:canceled`, `:shut_down` or `:holding`, and what it has
// started then stays.
pub fn Client.recover(self) -> List<(Int, Error?)> fails Error
    uses Clock.monotonic, Hub, HubCleanup, Lanes, LaneCleanup, Warmups, tasks {
  call = @registry.begin_call()
  var errors = Map<Int, Error?>()
  for id in Hub<Frozen<S.Service>>.overdue(Clock.monotonic()) { errors[id] = @try_start(id, call) }

  if tasks.is_canceled() { fail :canceled }
  if Hub<Frozen<S.Service>>.has_mendable() {
    @renew(:recover, call, (id, error) => { errors[id] = error })
  }

  if Hub<Frozen<S.Service>>.has_shut_down() { fail :shut_down }
  errors.map((id, error) => (id, error)).sorted_by(((id, _)) => id)
}
