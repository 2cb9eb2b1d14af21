// A stop ends no failure.

import registry { Error, Registry }
import sim
import tasks
import ./world {
  Instance, Lives, Script, Witness, World, ask, in_world, inspect, needing, outage, pass, slow,
  tolerating,
}

with Witness = Lives.new(), registry.Services = registry.new<Instance>(4)

fn generations(services: Registry<World>, ids: [Int]) -> List<Int> {
  ids.map(id => services.status(id).generation)
}

test "stops don't defeat a pause, and a restart still does" {
  in_world([Script { ending: :breaks, pause: 1h }], services => {
    client = services.client()
    for _ in 0..10 {
      expect ask(services, 0) == :refused(:failed(0, "attempt 0")) and client.stop(0).is_empty()
    }

    status = services.status(0)
    expect status.phase is :failed(_) and status.generation == 0 and status.failure_count == 1
    expect Witness.starts() == [0]
    expect client.restart(0) fails :failed(0, "attempt 1")
  })
}

test "a crash or a circle outlasts a stop" {
  crashes = each(true, false)
  sim.allow_panics(Int(crashes))
  in_world([if crashes { Script { ending: :panics } } else { needing([0]) }], services => {
    tasks.isolated(() => { _ = ask(services, 0) }) catch tasks.StopReport(_) {}
    expect services.client().stop(0).is_empty()
    expect ask(services, 0) == :refused(if crashes { :crashed(0) } else { :circle([0, 0]) })
    expect Witness.starts() == [0] and services.status(0).generation == 0
  })
}

test "a stop leaves each failure its count and its due time, and stops those that did without" {
  sim.set_max_delay(0ms)
  in_world(outage(:breaks), services => {
    for id in [0, 3] { _ = ask(services, id) }
    expect services.client().stop(1) == [2, 3]
    expect generations(services, [0, 1, 2, 3]) == [0, 0, 1, 1]
    expect [0, 1].map(id => services.status(id).failure_count) == [0, 1]

    // Each of the two stops took 1 ms.
    expect [0, 1].all(id => services.status(id).due_in == 98ms)
  })
}

test "a failure outlasts the stop of its need, until it's due or that need is restarted" {
  sim.set_max_delay(0ms)
  restarts = each(false, true)
  scripts = [Script {}, Script { needs: [0], ending: :breaks_first(1), pause: 100ms }, needing([1])]
  in_world(scripts, services => {
    client = services.client()
    expect ask(services, 2) == :refused(:failed(1, "attempt 1"))
    expect client.stop(0) == [0] and Witness.stops() == [0]
    expect ask(services, 2) == :refused(:failed(1, "attempt 1")) and client.recover().is_empty()
    expect Witness.starts() == [2, 1, 0]

    if restarts {
      client.restart(0)
    } else {
      pass(100ms)
      expect ask(services, 2) is :got(_)
    }

    expect [0, 1, 2].all(id => services.status(id).phase == :running)
    expect generations(services, [0, 1, 2]) == [1, 1, 1]
  })
}

test "a service that did without is given the same failure after a stop" {
  in_world([Script { ending: :breaks }, tolerating([0])], services => {
    _ = ask(services, 1)
    expect services.client().stop(0) == [1]
    expect inspect(services, 1) == (1, []) and services.status(1).needs == [0]
    expect Witness.starts() == [1, 0, 1]
  })
}

test "a stopped need's next generation gives recover no reason to start the failed service" {
  in_world([Script {}, Script { needs: [0], ending: :breaks }], services => {
    client = services.client()
    _ = ask(services, 1)
    _ = client.stop(0)
    expect ask(services, 0) is :got(_) and client.recover().is_empty()
    expect client.restart(0) fails :failed(1, _)
  })
}

test "recover doesn't undo a stop for the sake of a failed service that had no answer" {
  sim.set_max_delay(0ms)
  in_world([slow, Script { needs: [0], patience: 20ms }], services => {
    client = services.client()
    expect ask(services, 1) is :refused(:failed(1, _)) and ask(services, 0) is :got(_)
    expect client.stop(0) == [0] and client.recover().is_empty()

    // The reason that it had before the stop comes back with the service.
    _ = ask(services, 0)
    expect client.recover() == [(1, none)]
  })
}

test "a service that joins a restart brings a failed one that needed it before a stop" {
  sim.set_max_delay(0ms)
  scripts = [Script {}, needing([0]), Script { needs: [1], ending: :breaks_first(1) }]
  in_world(scripts, services => {
    _ = ask(services, 2)
    expect services.client().stop(1) == [1]
    _ = tasks.all(
      () => ask(services, 1),
      () => {
        client = services.client()
        _held = client.get(0)
        pass(1s)
      },
      () => {
        pass(1ms)
        services.client().restart(0)
      },
    )

    expect services.status(2).phase == :running
  })
}
