// A stop is a restart without the starts, so it leaves its services idle.

import cores
import registry
import sim
import tasks
import ./world {
  Instance, Lives, Script, Witness, ask, in_world, inspect, needing, pass, state, use,
}

with Witness = Lives.new(), registry.Services = registry.new<Instance>(4)

// Service 1 needs 0, 2 needs 1, and 3 needs 0.
fn tree() -> List<Script> { [Script {}, needing([0]), needing([1]), needing([0])] }

test "a stop covers the dependents, starts nothing, and leaves the other services running" {
  in_world(tree(), services => {
    for id in [2, 3] { _ = ask(services, id) }
    expect services.client().stop(1) == [1, 2] and Witness.stops() == [2, 1]
    expect [1, 2].all(id => state(services, id) == (:idle, 1))
    expect [0, 3].all(id => state(services, id) == (:running, 0))
    expect services.status(0).needed_by == [3] and services.record().to_text() == "0:\n3: 0\n"
    expect services.client().recover().is_empty()
  })

  expect Witness.stops() == [2, 1, 3, 0] and Witness.starts() == [2, 1, 0, 3]
}

test "a stopped service starts on its next use, without its dependents" {
  in_world(tree(), services => {
    for id in [2, 3] { _ = ask(services, id) }
    client = services.client()
    _ = client.stop(1)
    expect inspect(services, 1) == (1, [0]) and Witness.starts() == [2, 1, 0, 3, 1]
    expect state(services, 2) == (:idle, 1)
    expect client.stop(1) == [1]
    expect client.stop(1).is_empty()
    expect state(services, 1) == (:idle, 2) and state(services, 2) == (:idle, 1)
  })
}

test "a stop leaves an idle service alone, and refuses one that's unknown or shut down" {
  in_world(tree(), services => {
    client = services.client()
    expect client.stop(2).is_empty() and state(services, 2) == (:idle, 0)
    expect client.stop(4) fails :unknown(4)
    expect client.stop(-1) fails :unknown(-1)
    client.shut_down()
    expect client.stop(0) fails :shut_down
    expect Witness.starts().is_empty()
  })
}

test "a stop changes nothing if it would wait for its caller's handle, or runs out of time" {
  in_world(tree(), services => {
    client = services.client()
    _held = client.get(2)
    expect client.stop(0) fails :holding(2)
    expect tasks.limit_waits(20ms, () => services.client().stop(0)) fails :canceled
    expect client.stop(3).is_empty()
    expect Witness.stops().is_empty() and [0, 1, 2].all(id => state(services, id) == (:running, 0))
  })
}

test "a stop waits for a handle, and a request that waited for it starts what it asks for" {
  sim.set_max_delay(0ms)
  in_world(tree(), services => {
    _ = ask(services, 2)
    _ = tasks.all(
      () => {
        client = services.client()
        use(client.get(2), () => {
          pass(100ms)
          expect Witness.stops().is_empty()
        })
      },
      () => {
        pass(20ms)
        expect services.client().stop(1) == [1, 2]
      },
      () => {
        pass(50ms)
        expect inspect(services, 2) == (1, [1])
      },
    )

    expect Witness.starts() == [2, 1, 0, 2, 1]
  })
}

test "a stop waits for a cache to be refreshed, whose next lookup starts the service" {
  in_world(tree(), services => {
    client = services.client(1)
    var cache = client.cache()

    // Then the handle comes from the lane.
    if each(false, true) { _ = ask(services, 1, thread: 1) }
    expect cache.get(1).generation() == 0
    _ = tasks.all(
      () => {
        pass(1m)
        expect Witness.stops().is_empty()
        cache.refresh()
      },
      () => { expect services.client().stop(1) == [1] },
    )

    expect Witness.starts() == [1, 0]
    expect cache.get(1).generation() == 1 and Witness.starts() == [1, 0, 1]
  })
}

test "a stop of an idle service stops one that had no answer from it" {
  sim.set_max_delay(0ms)
  var scripts = tree()
  scripts[1].takes = 100ms
  scripts[2].patience = 20ms
  scripts[2].is_tolerant = true
  in_world(scripts, services => {
    expect ask(services, 2) is :got(_) and state(services, 1) == (:idle, 1)
    expect services.client().stop(1) == [2] and Witness.stops() == [2]
    expect services.client().recover().is_empty()
    expect Witness.starts() == [2, 1] and [1, 2].all(id => state(services, id) == (:idle, 1))
  })
}

test "a stop by a caller that's already canceled stops nothing" {
  in_world(tree(), services => {
    _ = ask(services, 0)
    expect tasks.limit_waits(0ms, () => services.client().stop(0)) fails :canceled
    expect Witness.stops().is_empty()
  })
}

test "a stop that's canceled just as the last handle is dropped stops nothing" {
  in_world(tree(), services => {
    _ = ask(services, 0)
    client = services.client()
    expect tasks.cancel_when(
      () => services.client().stop(0),
      () => use(client.get(0), () => pass(1s)) catch _ { panic("it's running") },
    ) fails :canceled

    expect Witness.stops().is_empty()
  })
}

test "a stop that's canceled once it has begun to stop services finishes, and returns them" {
  in_world(tree().map(script => Script { ..script, stop_takes: 1s }), services => {
    _ = ask(services, 2)
    expect tasks.limit_waits(500ms, () => services.client().stop(0)) == [0, 1, 2]
    expect Witness.stops() == [2, 1, 0]
  })
}

test "threads that stop at once return each service once between them" {
  in_world(tree(), services => {
    for id in [2, 3] { _ = ask(services, id) }
    stopped = simulate(only: [], () => cores.map([0, 1, 1], id => services.client(id).stop(id)))
    expect stopped.flat_map(ids => ids).sorted() == [0, 1, 2, 3]
    expect Witness.stops().size == 4 and Witness.starts().size == 4
  })
}

test "a restart and a shutdown wait their turns behind a stop" {
  sim.set_max_delay(0ms)
  is_restart = each(true, false)
  in_world(tree().map(script => Script { ..script, stop_takes: 1s }), services => {
    for id in [2, 3] { _ = ask(services, id) }
    _ = tasks.all(
      () => { expect services.client().stop(1) == [1, 2] },
      () => {
        pass(500ms)
        if is_restart { services.client().restart(0) } else { services.client().shut_down() }
      },
    )

    expect Witness.stops() == [2, 1, 3, 0]
    expect [1, 2].all(id => state(services, id) == (:idle, 1))
  })
}

test "a stop that's queued behind a shutdown fails" {
  sim.set_max_delay(0ms)
  in_world(tree(), services => {
    _ = ask(services, 1)
    _ = tasks.all(
      () => {
        client = services.client()
        use(client.get(1), () => pass(1s))
      },
      () => {
        pass(10ms)
        services.client().shut_down()
      },
      () => {
        pass(20ms)
        expect services.client().stop(3) fails :shut_down
      },
    )
  })
}

test "a stop covers a service that comes to need its own while it waits" {
  sim.set_max_delay(0ms)
  in_world(tree(), services => {
    _ = ask(services, 0)
    _ = tasks.all(
      () => {
        client = services.client()
        use(client.get(0), () => pass(1s))
      },
      () => {
        pass(1ms)
        expect services.client().stop(0) == [0, 1]
      },
      () => {
        pass(2ms)
        _ = ask(services, 1)
        expect Witness.stops().is_empty()
      },
    )
  })
}
