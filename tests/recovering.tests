// Recover starts what's overdue, and then restarts the services that went without.

import cores
import registry { Error, Registry }
import sim
import tasks
import ./generated { Id, Millis, Service, scripts_of }
import ./world {
  Instance, Lives, Script, Witness, World, ask, ask_after, in_world, inspect, needing, outage, pass,
  quick, slow, tolerating,
}

with Witness = Lives.new(), registry.Services = registry.new<Instance>(8)

// What a call of `recover` returned, and what it had the starter do.
data Recovery { report: List<(Int, Error?)> = [], stops: List<Int> = [], starts: List<Int> = [] }

fn recover(services: Registry<World>) -> Recovery {
  (stop_count, start_count) = (Witness.stops().size, Witness.starts().size)
  report = services.client().recover()
  Recovery { report, stops: Witness.stops()[stop_count..], starts: Witness.starts()[start_count..] }
}

fn started(ids: [Int]) -> List<(Int, Error?)> { ids.map(id => (id, none)) }

// Service 1 is too slow for 2, which does without it.
fn slow_start() -> List<Script> {
  var scripts = outage(:succeeds)
  scripts[1].takes = 100ms
  scripts[2].patience = 20ms
  scripts
}

test "recover restarts the services that went without one that has been retried" {
  sim.set_max_delay(0ms)
  in_world(outage(:breaks_first(1)), services => {
    client = services.client()
    held = client.get(3)
    pass(150ms)
    expect client.get(1).generation() == 1
    expect client.recover() fails :holding(3)
    expect Witness.stops().is_empty()
    _ = take held

    expect recover(services) == Recovery { report: started([2, 3]), stops: [3, 2], starts: [2, 3] }
    expect services.status(1).generation == 1 and services.status(2).needs == [1]
    expect recover(services) == Recovery {}
  })
}

test "recover starts the failures that are due, causes first" {
  sim.set_max_delay(0ms)
  in_world(outage(:breaks_first(2)), services => {
    expect ask(services, 0) is :refused(_) and ask(services, 3) is :got(_)
    expect recover(services) == Recovery {}
    pass(150ms)
    error = some(Error.failed(1, "attempt 4"))
    expect recover(services) == Recovery { report: [(0, error), (1, error)], starts: [1, 0] }
    pass(250ms)
    expect recover(services)
      == Recovery { report: started([0, 1, 2, 3]), stops: [3, 2], starts: [1, 0, 2, 3] }
  })
}

test "running services stay available while recover starts one that gave no answer" {
  sim.set_max_delay(0ms)
  in_world(slow_start(), services => {
    expect ask(services, 3) is :got(_) and services.status(1).phase == :idle
    (recovery, lookup_count) = tasks.all(
      () => recover(services),
      () => {
        var count = 0
        while services.status(1).phase != :running {
          began = Clock.monotonic()
          expect inspect(services, 3).0 == 0 and Clock.monotonic() == began
          count += 1
          pass(5ms)
        }

        count
      },
    )

    expect recovery.report == started([1, 2, 3]) and lookup_count >= 20
    expect inspect(services, 2) == (1, [1])
  })
}

test "recover doesn't restart a service if that would stop the one that it went without" {
  sim.set_max_delay(0ms)
  var scripts = slow_start()
  scripts[1].needs = [each(2, 3)]
  in_world(scripts, services => {
    _ = ask(services, 3)
    expect recover(services) == Recovery { report: started([1]), starts: [1] }
    expect recover(services) == Recovery {}
  })
}

test "recover does restart it if it also went without another" {
  sim.set_max_delay(0ms)
  var scripts = slow_start() + [slow]
  scripts[1].needs = [2]
  scripts[2].needs = [1, 4]
  in_world(scripts, services => {
    _ = ask(services, 3)
    expect recover(services).report == started([1, 2, 3, 4])
    expect inspect(services, 2) == (1, [4]) and Witness.stops() == [1, 3, 2]
    expect recover(services) == Recovery {}
  })
}

test "circles, crashes and failures with no pause are left to a restart" {
  sim.set_max_delay(0ms)
  sim.allow_panics(1)
  stuck = [needing([5]), needing([4]), Script { ending: :panics }]
  scripts = outage(:breaks)
    + stuck.map(script => Script { ..script, pause: 100ms })
    + [Script { ending: :breaks }]
  in_world(scripts, services => {
    expect tasks.isolated(() => ask(services, 6)) fails tasks.StopReport { .. }
    outcomes = [4, 5, 6, 7].map(id => ask(services, id))
    pass(1s)
    expect [4, 5, 6, 7].map(id => ask(services, id)) == outcomes
    expect recover(services) == Recovery {} and Witness.starts() == [6, 4, 5, 7]
    expect Witness.pauses() == [(7, 1)]
    expect [4, 5, 6, 7].map(id => services.status(id).failure_count) == [0, 0, 0, 1]
    expect [4, 5, 6, 7].all(id => services.status(id).due_in is none)

    expect ask(services, 1) == :refused(:failed(1, "attempt 4"))
    expect services.client().restart(1) fails :failed(1, "attempt 5")
    expect services.status(1).failure_count == 2 and services.status(1).due_in == 200ms
  })
}

test "the second step ignores a pause, and reports a failure without failing" {
  sim.set_max_delay(0ms)
  var scripts = outage(:breaks_first(1))
  scripts[2] = Script { ..scripts[2], ending: :breaks, pause: 1h }
  in_world(scripts, services => {
    _ = ask(services, 2)
    pass(100ms)
    expect recover(services)
      == Recovery { report: [(1, none), (2, Error.failed(2, "attempt 3"))], starts: [1, 2] }
    expect services.status(2).failure_count == 2
  })
}

test "a service that's in both steps is reported once, with its last outcome" {
  sim.set_max_delay(0ms)
  var scripts = outage(:breaks_first(1))
  scripts[3].ending = :breaks_first(2)
  in_world(scripts, services => {
    _ = ask(services, 3)
    pass(100ms)
    expect recover(services)
      == Recovery { report: started([1, 2, 3]), stops: [2], starts: [1, 3, 2, 3] }
  })
}

test "with nothing to do, recover waits for no handle and no other restart" {
  sim.set_max_delay(0ms)
  in_world(outage(:breaks), services => {
    client = services.client()
    _held = client.get(3)
    _ = tasks.all(
      () => { expect client.recover().is_empty() },
      () => {
        expect tasks.limit_waits(50ms, () => services.client().restart(3)) fails :canceled
      },
    )
  })
}

test "recover doesn't wait for a restart that's waiting for its caller's handle" {
  sim.set_max_delay(0ms)
  in_world(outage(:breaks_first(1)), services => {
    _ = ask(services, 3)  // Then the handle comes from the lane.
    client = services.client()
    var held = some(client.get(3))
    pass(100ms)
    _ = tasks.all(
      () => {
        expect client.recover() == [(1, some(Error.failed(1, "attempt 2")))]
        _ = held.take()
      },
      () => services.client().restart(1),
    )

    expect Witness.starts() == [3, 2, 1, 1, 2, 3]
  })
}

test "a recover that's canceled keeps what it has started, and the next one finishes" {
  sim.set_max_delay(0ms)
  in_world(slow_start(), services => {
    client = services.client()
    held = client.get(3)
    expect tasks.limit_waits(50ms, () => recover(services)) fails :canceled
    expect services.status(1).phase == :idle
    expect tasks.limit_waits(1s, () => recover(services)) fails :canceled
    expect services.status(1).phase == :running and Witness.stops().is_empty()
    _ = take held
    expect tasks.limit_waits(0ms, () => recover(services)) fails :canceled
    expect recover(services) == Recovery { report: started([2, 3]), stops: [3, 2], starts: [2, 3] }
  })
}

test "recover fails if the registry shuts down, before it or during it" {
  sim.set_max_delay(0ms)
  in_world(slow_start(), services => {
    _ = ask(services, 3)
    _ = tasks.all(
      () => { expect recover(services) fails :shut_down },
      () => {
        pass(50ms)
        services.client().shut_down()
      },
    )

    expect recover(services) fails :shut_down
  })
}

test "threads that recover at once start and restart each service once" {
  var scripts = outage(:breaks_first(1)) + [tolerating([1, 3])]
  scripts[1].pause = 1h
  in_world(scripts, services => {
    _ = ask(services, 4)
    pass(1h)
    _ = simulate(only: [], () => cores.map([0, 1, 2], thread => services.client(thread).recover()))
    expect Witness.starts() == [4, 1, 3, 2, 1, 2, 3, 4] and Witness.stops() == [4, 3, 2]
  })
}

const few = 4

type Failures = Int where 0 <= it <= 2

data Outage { failures: Failures, pause: Millis<30> }

fn with_outages(drawn: [Service<few, 30>], outages: [Outage]) -> List<Script> {
  var scripts = scripts_of(drawn, :earlier, [:asks_at_once, :is_tolerant, :patience, :hesitates])
  for id, each in outages {
    scripts[id].ending = :breaks_first(each.failures)
    scripts[id].pause = 1ms * each.pause
  }

  scripts
}

test "no mix of requests and stops starts a failed service early" (
  drawn: [Service<few, 30>; few],
  outages: [Outage; few],
  callers: [(Id<few>, Id<few>, Millis<30>); 6],
) {
  set_time_limit(120s)
  sim.set_max_delay(0ms)
  in_world(with_outages(drawn, outages), services => {
    _ = simulate(only: [], () => cores.map(callers, ((wanted, unwanted, delay)) => {
      _ = ask_after(services, 3ms * delay, wanted)
      _ = services.client().stop(unwanted)
    }))

    expect not Witness.has_early_start()
  })
}

test "no request retries early, and once an outage is over, recover makes every service whole" (
  drawn: [Service<few, 30>; few],
  outages: [Outage; few],
  callers: [(Id<few>, Millis<30>); 8],
) {
  set_time_limit(120s)
  sim.set_max_delay(0ms)
  scripts = with_outages(drawn, outages)
  in_world(scripts, services => {
    _ = simulate(
      only: [],
      () => cores.map(callers, ((id, delay)) => ask_after(services, 3ms * delay, id)),
    )
    expect not Witness.has_early_start()

    // Only a time limit can have a service stopped, by spoiling it.
    if drawn.all(service => service.patience is none) { expect Witness.stops().is_empty() }

    // Each service can take a round for each failure, one to be found and one to be mended.
    for _ in 0..4 * few {
      pass(1s)
      _ = recover(services)
    }

    expect recover(services) == Recovery {}
    for (id, _) in callers { expect services.status(id).phase == :running }
    for id, script in scripts {
      status = services.status(id)
      if status.phase is :idle { continue }
      expect status.phase == :running and status.unanswered.is_empty()
      expect inspect(services, id).1.sorted() == script.needs.sorted()
    }
  })
}
