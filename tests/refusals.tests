// No call that a shutdown refuses waits for a service's stop.

import cores
import registry { Error }
import sim
import tasks
import ./calls { Call }
import ./world { Instance, Lives, Script, Witness, ask, in_world, pass, quick, tolerating }

with Witness = Lives.new(), registry.Services = registry.new<Instance>(3)

type RefusedCall = Call where it is not :shut_down

// The shutdown waits from 1 ms to 10 ms.
type Delay = Int where 2 <= it <= 12

test "whatever a shutdown refuses, it refuses as soon as it begins to stop services" (
  calls: [(RefusedCall, Delay); 2],
  is_held_in_lane: Bool,
) {
  sim.set_max_delay(0ms)

  // The calls are about service 0. Service 1 goes without 2, so recover has something to restart.
  scripts = [Script { stop_takes: 1h }, Script { ..tolerating([2]), patience: 0ms }, quick]
  in_world(scripts, services => {
    for id in [1, 2] { _ = ask(services, id) }
    if is_held_in_lane { _ = ask(services, 0) }
    client = services.client()
    var held = some(client.get(0))
    began = Clock.monotonic()
    _ = simulate(
      only: [],
      () => tasks.all(
        () => {
          pass(10ms)
          _ = held.take()
        },
        () => {
          pass(1ms)
          services.client().shut_down()
        },
        () => cores.map([0, 1], thread => {
          (call, delay) = calls[thread]
          pass(1ms * delay)
          call.make(services, 0, thread) catch Error(error) { expect error == :shut_down }
          expect Clock.monotonic() - began <= 1ms * max(delay, 10)
        }),
      ),
    )
  })
}
