// Restarts, and how they take turns with shutdowns.

import cores
import registry { Error, Registry }
import sim
import tasks
import ./world {
  Instance, Lives, Script, Witness, World, ask, borrow, in_world, needing, pass, quick, use,
}

with Witness = Lives.new(), registry.Services = registry.new<Instance>(4)

fn restart_after(services: Registry<World>, delay: Duration, id: Int) {
  pass(delay)
  services.client().restart(id)
}

test "a restart covers the dependents, and leaves the other services alone" {
  in_world([needing([1]), needing([2]), Script {}, needing([2])], services => {
    for id in [0, 3] { _ = ask(services, id) }
    services.client().restart(1)
    expect Witness.stops() == [0, 1] and Witness.starts() == [0, 1, 2, 3, 1, 0]
    expect ask(services, 0) == :got(Instance { id: 0, serial: 5 })
  })
}

test "a restart starts a service that's idle, and refuses one that's unknown" {
  in_world([Script {}], services => {
    services.client().restart(0)
    expect Witness.starts() == [0]
    expect services.client().restart(4) fails :unknown(4)
  })
}

test "a restart retries a failure, and those that went without it" {
  in_world([Script { needs: [1], is_tolerant: true }, Script { ending: :breaks }], services => {
    _ = ask(services, 0)
    expect services.client().restart(1) fails :failed(1, "attempt 2")
    expect Witness.starts() == [0, 1, 1, 0] and Witness.stops() == [0]
  })
}

test "a restart waits for a dependent's handle, and new requests wait for the restart" {
  sim.set_max_delay(0ms)
  in_world([needing([1]), Script {}], services => {
    _ = ask(services, 1)
    (_, _, late) = tasks.all(
      () => borrow(services, 0, 1h),
      () => restart_after(services, 1m, 1),
      () => {
        pass(2m)
        expect Witness.stops().is_empty()
        ask(services, 1)
      },
    )

    expect late == :got(Instance { id: 1, serial: 2 })
  })
}

test "a client that a restart is waiting for can still get what it needs to finish" {
  in_world([needing([1]), Script {}, needing([1])], services => {
    _ = tasks.all(
      () => restart_after(services, 1s, 1),
      () => {
        client = services.client()
        use(client.get(0), () => pass(0s))
        held = client.get(0)
        pass(2s)
        expect client.get(1).service().serial == 1 and client.get(2).service().serial == 2
        use(held, () => pass(1s))
      },
    )

    // 2 started during the restart, on the old generation of 1, so it was restarted too.
    expect Witness.stops() == [2, 0, 1] and Witness.starts() == [0, 1, 2, 1, 0, 2]
  })
}

test "handles that always overlap don't hold a restart off" {
  in_world([Script {}], services => {
    tasks.cancel_when(
      () => restart_after(services, 1s, 0),
      () => tasks.each_index(3, n => {
        while not tasks.is_canceled() {
          borrow(services, 0, 70ms + 10ms * n) catch _ {}
        }
      }),
    )

    expect Witness.stops() == [0]
  })
}

test "a restart that would wait for its caller's own handle fails" {
  in_world([needing([1]), Script {}, Script {}], services => {
    _ = ask(services, 2)
    client = services.client()
    if each(false, true) { _ = ask(services, 0) }  // Then the handle comes from the lane.
    _held = client.get(0)
    expect client.restart(1) fails :holding(0)
    expect client.shut_down() fails :holding(0)
    expect Witness.stops().is_empty() and ask(services, 1) is :got(_)
    expect client.restart(2) succeeds
  })
}

test "of two clients that restart what the other holds, one fails and one succeeds" {
  in_world([Script {}, Script {}], services => {
    for id in [0, 1] { _ = ask(services, id) }
    errors = simulate(only: [], () => tasks.map([0, 1], id => {
      client = services.client()
      _held = client.get(id)
      pass(1h)
      client.restart(1 - id) catch error { return some(error) }
      none
    }))

    expect errors == [some(Error.holding(0)), none] or errors == [none, some(Error.holding(1))]
  })
}

test "a restart or a shutdown that runs out of time stops nothing" {
  is_restart = each(true, false)
  in_world([needing([1]), Script {}], services => {
    holder = services.client()
    _held = holder.get(1)
    before = ask(services, 0)
    client = services.client()
    expect tasks.limit_waits(1s, () => if is_restart {
      client.restart(1)
    } else {
      client.shut_down()
    }) fails :canceled

    expect Witness.stops().is_empty() and ask(services, 0) == before
  })
}

test "a panic gives back its handles" {
  sim.allow_panics(1)
  in_world([Script {}], services => {
    tasks.isolated(() => {
      client = services.client()
      _held = client.get(0)
      panic("a bad request")
    }) catch tasks.StopReport(_) {}

    expect services.client().restart(0) succeeds
  })
}

test "after a panic in a stop, the services that weren't reached still run" {
  sim.allow_panics(1)
  in_world([Script { needs: [1], stop_panics: true }, Script {}], services => {
    _ = ask(services, 0)
    expect tasks.isolated(() => services.client().restart(1)) fails tasks.StopReport { .. }
    expect ask(services, 1) == :got(Instance { id: 1, serial: 1 })
  })

  expect Witness.stops() == [0, 1]
}

test "threads that borrow and restart at once all succeed" {
  in_world([needing([1]), Script {}], services => {
    simulate(only: [], () => {
      _ = cores.map([0, 1, 2, 3], n => {
        for _ in 0..2 {
          if n < 2 { borrow(services, n, 1ms) } else { services.client().restart(n - 2) }
        }
      })
    })
  })
}

test "a restart also waits for a handle that was taken while it drained" {
  in_world([needing([1]), Script {}], services => {
    _ = tasks.all(
      () => restart_after(services, 1s, 1),
      () => {
        client = services.client()
        first = client.get(0)
        pass(2s)
        second = client.get(1)
        _ = take first
        use(second, () => pass(1m))
      },
    )
  })
}

test "a waiting task is let through once its job holds a service that joined the restart" {
  in_world([Script { needs: [1], takes: 1m }, Script {}], services => {
    _ = tasks.all(
      () => borrow(services, 1, 2m),
      () => restart_after(services, 1s, 1),
      () => {
        client = services.client()
        var handles = List<registry.Handle<World>>()
        _ = tasks.all(
          () => handles.push(client.get(0)),
          () => {
            pass(2s)
            expect client.get(1).generation() == 0
          },
        )
      },
    )
  })
}

test "a request that waited for a restart's stops isn't kept waiting by its other starts" {
  sim.set_max_delay(0ms)
  in_world([Script { needs: [1], takes: 1h }, Script { takes: 0ms }], services => {
    _ = ask(services, 0)
    began = Clock.monotonic()
    _ = tasks.all(
      () => services.client().restart(1),
      () => {
        pass(1ms)
        expect ask(services, 1) == :got(Instance { id: 1, serial: 2 })
        expect Clock.monotonic() - began <= 4ms
      },
    )
  })
}

test "a restart by a caller that's already canceled stops nothing" {
  in_world([Script {}], services => {
    _ = ask(services, 0)
    expect tasks.limit_waits(0ms, () => services.client().restart(0)) fails :canceled
    expect Witness.stops().is_empty()
  })
}

test "a restart that's canceled after its stops leaves the rest to start on their next use" {
  in_world([needing([1]), Script { takes: 1m }], services => {
    _ = ask(services, 0)
    expect tasks.limit_waits(1s, () => services.client().restart(1)) fails :canceled
    expect Witness.stops() == [0, 1] and Witness.starts() == [0, 1, 1]
    expect [0, 1].all(id => services.status(id).phase is :idle) and ask(services, 0) is :got(_)
  })
}

test "a restart's starts pass a shutdown that's waiting for the same client's handle" {
  in_world([needing([1]), Script { takes: 1m }, Script {}], services => {
    for id in [0, 2] { _ = ask(services, id) }
    _ = tasks.all(
      () => {
        client = services.client()
        _held = client.get(2)
        expect client.restart(1) succeeds
      },
      () => {
        pass(30s)
        services.client().shut_down()
      },
    )

    expect Witness.stops() == [0, 1, 0, 1, 2]
  })
}

test "a client that has no handle can restart or shut down during a restart of its own" {
  is_restart = each(true, false)
  in_world([Script { takes: 1m }], services => {
    client = services.client()
    _ = tasks.all(
      () => client.restart(0),
      () => {
        pass(30s)
        if is_restart { client.restart(0) } else { client.shut_down() }
      },
    )

    expect Witness.stops() == [0]
  })
}

test "a shutdown that's queued behind a restart refuses nobody until its turn comes" {
  sim.set_max_delay(0ms)
  in_world([quick, quick, quick], services => {
    began = Clock.monotonic()
    _ = tasks.all(
      () => borrow(services, 0, 300ms),
      () => {
        restart_after(services, 10ms, 0)
        expect Clock.monotonic() - began >= 300ms
      },
      () => {
        pass(20ms)
        services.client().shut_down()
        expect Witness.starts() == [0, 1, 0] and Witness.stops() == [0, 0, 1]
      },
      () => {
        pass(30ms)
        expect services.client().get(1).generation() == 0 and Clock.monotonic() - began == 30ms
      },
    )

    expect ask(services, 1) == :refused(:shut_down)
  })
}
