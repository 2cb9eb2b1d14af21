import cores
import registry
import sim
import tasks
import ./world {
  Instance, Lives, Outcome, Script, Witness, ask, ask_after, in_world, needing, trio,
}

with Witness = Lives.new(), registry.Services = registry.new<Instance>(4)

test "services start on first use, and stop before what they need" {
  in_world([needing([1, 2]), needing([2]), Script {}, Script {}], services => {
    expect Witness.starts().is_empty()
    expect ask(services, 0) == :got(Instance { id: 0, serial: 0 })
    expect ask(services, 2) == :got(Instance { id: 2, serial: 2 })
  })

  expect Witness.starts() == [0, 1, 2] and Witness.stops() == [0, 1, 2]
}

test "a number that isn't registered is refused" {
  id = each(-1, 4, Int.min_value(), Int.max_value())
  in_world([needing([id])], services => {
    expect ask(services, id) == :refused(:unknown(id))
    expect ask(services, 0) == :refused(:unknown(id))
  })
}

test "threads that ask at once share one start and its outcome" {
  ending = each(world.Ending.succeeds, :breaks)
  in_world([Script { ending }], services => {
    outcomes = simulate(only: [], () => cores.map([0, 0, 0], id => ask(services, id)))
    expected: Outcome = if ending is :succeeds {
      :got(Instance { id: 0, serial: 0 })
    } else {
      :refused(:failed(0, "attempt 0"))
    }

    expect outcomes.all(outcome => outcome == expected) and ask(services, 0) == expected
  })

  expect Witness.starts() == [0]
}

test "a failure reaches dependents with its cause, and what did start is still stopped" {
  in_world([needing([1, 2]), Script {}, Script { ending: :breaks }], services => {
    expect ask(services, 0) == :refused(:failed(2, "attempt 2"))
  })

  expect Witness.stops() == [1]
}

test "services are stopped when the body fails" {
  expect in_world([Script {}], services => {
    _ = ask(services, 0)
    _ = services.client().get(9)
  }) fails :unknown(9)

  expect Witness.stops() == [0]
}

test "no service is stopped when the body panics" {
  sim.allow_panics(1)
  expect tasks.isolated(() => in_world(trio(), services => {
    expect ask(services, 1) is :got(_)
    panic("the body broke")
  })) fails tasks.StopReport { reason: :panic, .. }

  expect Witness.starts() == [1, 0] and Witness.stops().is_empty()
}

test "services are stopped when the body runs out of time" {
  tasks.limit_waits(1s, () => in_world([needing([1]), Script {}], services => {
    _ = ask(services, 0)
    expect tasks.sleep(1h) is :timed_out
  }))

  expect Witness.stops() == [0, 1]
}

test "a waiter that gives up doesn't disturb the start" {
  sim.set_max_delay(0ms)
  in_world([Script { takes: 1s }], services => {
    outcomes = tasks.all(() => ask(services, 0), () => ask_after(services, 1ms, 0, patience: 5ms))
    expect outcomes == (:got(Instance { id: 0, serial: 0 }), :refused(:canceled))
  })
}

test "if the builder gives up, its waiters share the next generation" {
  sim.set_max_delay(0ms)
  in_world([Script { takes: 1s }], services => {
    (builder, first, second) = tasks.all(
      () => ask_after(services, 0ms, 0, patience: 5ms),
      () => ask_after(services, 1ms, 0),
      () => ask_after(services, 2ms, 0),
    )

    expect builder == :refused(:canceled)
    expect first == :got(Instance { id: 0, serial: 1 }) and second == first
  })
}

test "a caller that's already canceled starts nothing" {
  in_world([Script {}], services => {
    expect ask_after(services, 0ms, 0, patience: 0ms) == :refused(:canceled)
  })

  expect Witness.starts().is_empty()
}

test "a starter's own time limit is its failure, and not its requester's" {
  in_world([Script { needs: [1], patience: 5ms }, Script { takes: 1s }], services => {
    expect ask(services, 0) == :refused(:failed(0, "a service that it needs took too long"))
    expect ask(services, 1) is :got(_)
  })
}

test "a starter's panic is reported to its waiters" {
  sim.set_max_delay(0ms)
  sim.allow_panics(1)
  in_world([Script { ending: :panics }], services => {
    (builder, waiter) = tasks.all(
      () => tasks.isolated(() => some(ask(services, 0))) catch tasks.StopReport(_) { none },
      () => ask_after(services, 1ms, 0),
    )

    expect builder is none and waiter == :refused(:crashed(0)) and ask(services, 0) == waiter
  })
}

test "a panic ends every start that its call had under way, even as a restart drains" {
  sim.allow_panics(1)
  in_world([needing([2, 1]), Script { ending: :panics }, Script {}], services => {
    _ = ask(services, 2)
    simulate(only: [], () => {
      _ = cores.map(
        [0, 1, 2],
        thread => tasks.isolated(() => if thread < 2 {
          // Once it has been restarted, 0 only passes on the failure of 1.
          outcome = ask(services, 0)
          expect outcome == :refused(:crashed(0))
            or (outcome == :refused(:crashed(1)) and services.status(0).generation == 1)
        } else {
          _ = tasks.sleep(15ms)
          services.client().restart(2) catch :crashed(_) {}
        }) catch tasks.StopReport(_) {},
      )
    })

    expect services.status(1).phase == :failed(:crashed(1))
    dependent = services.status(0)
    expect dependent.phase == :failed(:crashed(if dependent.generation == 0 { 0 } else { 1 }))
    expect ask(services, 2) is :got(_)
  })
}
