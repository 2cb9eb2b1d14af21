// What a shutdown waits for, and whom it refuses.

import cores
import registry { Error }
import sim
import tasks
import ./calls { Call }
import ./world { Instance, Lives, Script, Witness, ask, borrow, in_world, pass, quick, tolerating }

with Witness = Lives.new(), registry.Services = registry.new<Instance>(3)

test "a shutdown waits for starts and handles, and then refuses everything" {
  in_world([Script { needs: [1], takes: 1m }, Script {}], services => {
    _ = tasks.all(
      () => borrow(services, 0, 1h),
      () => {
        pass(1s)
        services.client().shut_down()
        expect Witness.stops() == [0, 1]
      },
    )

    expect ask(services, 0) == :refused(:shut_down)
    expect services.client().restart(0) fails :shut_down
    expect services.client().shut_down() succeeds
  })
}

test "a request waits for a shutdown that's draining, and is refused only if that goes ahead" {
  goes_ahead = each(true, false)
  in_world([Script {}, Script {}], services => {
    before = ask(services, 1)
    (_, _, outcome) = tasks.all(
      () => borrow(services, 0, 1h),
      () => {
        pass(1m)
        patience = if goes_ahead { forever } else { 10m }
        tasks.limit_waits(patience, () => services.client().shut_down()) catch :canceled {}
      },
      () => {
        pass(2m)
        ask(services, 1)
      },
    )

    expect outcome == if goes_ahead { :refused(:shut_down) } else { before }
  })
}

test "a shutdown whose stop panics still refuses the services that it left running" {
  sim.allow_panics(1)
  in_world([Script { needs: [1], stop_panics: true }, Script {}], services => {
    for id in [0, 1] { _ = ask(services, id) }
    expect tasks.isolated(() => services.client().shut_down()) fails tasks.StopReport { .. }
    expect ask(services, 1) == :refused(:shut_down)
    expect services.client().restart(1) fails :shut_down
    expect Witness.stops() == [0]
  })

  expect Witness.stops() == [0, 1]
}

// No call that a shutdown refuses waits for a service's stop.
type RefusedCall = Call where it is not :shut_down

// The shutdown waits from 1 ms to 10 ms.
type Delay = Int where 2 <= it <= 12

test "whatever a shutdown refuses, it refuses as soon as it begins to stop services" (
  calls: [(RefusedCall, Delay); 2],
  is_held_in_lane: Bool,
) {
  sim.set_max_delay(0ms)

  // The calls are about service 0. Service 1 goes without 2, so recover has something to restart.
  scripts = [Script { stop_takes: 1h }, Script { ..tolerating([2]), patience: 0ms }, quick]
  in_world(scripts, services => {
    for id in [1, 2] { _ = ask(services, id) }
    if is_held_in_lane { _ = ask(services, 0) }
    client = services.client()
    var held = some(client.get(0))
    began = Clock.monotonic()
    _ = simulate(
      only: [],
      () => tasks.all(
        () => {
          pass(10ms)
          _ = held.take()
        },
        () => {
          pass(1ms)
          services.client().shut_down()
        },
        () => cores.map([0, 1], thread => {
          (call, delay) = calls[thread]
          pass(1ms * delay)
          call.make(services, 0, thread) catch Error(error) { expect error == :shut_down }
          expect Clock.monotonic() - began <= 1ms * max(delay, 10)
        }),
      ),
    )
  })
}
