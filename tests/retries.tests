// A request for a failure that's due builds the next generation.

import cores
import registry { Plan }
import sim
import tasks
import ./world {
  Instance, Lives, Script, Witness, ask, ask_after, in_world, inspect, outage, pass, quick, slow,
  tolerating,
}

with Witness = Lives.new(), registry.Services = registry.new<Instance>(5)

// Service 1 always fails, and is due again at once.
fn without_pause() -> List<Script> {
  var scripts = outage(:breaks)
  scripts[1].pause = 0ms
  scripts
}

test "a failure is retried by the first request after its pause, which grows with its count" {
  sim.set_max_delay(0ms)
  in_world(outage(:breaks_first(2)), services => {
    expect ask(services, 0) == :refused(:failed(1, "attempt 1"))
    expect [0, 1].map(id => services.status(id).failure_count) == [0, 1]
    expect [0, 1].all(id => services.status(id).due_in == 100ms)
    pass(50ms)
    expect ask(services, 0) == :refused(:failed(1, "attempt 1"))
    pass(1s)
    expect Witness.starts() == [0, 1]

    expect ask(services, 0) == :refused(:failed(1, "attempt 3"))
    expect [0, 1].all(id => services.status(id).generation == 1)
    pass(150ms)
    expect ask(services, 0) == :refused(:failed(1, "attempt 3"))
    expect Witness.starts() == [0, 1, 0, 1]

    pass(100ms)
    expect inspect(services, 0) == (2, [1]) and services.status(1).generation == 2
    expect [0, 1].all(id => services.status(id).failure_count == 0)
    expect Witness.pauses() == [(1, 1), (1, 2)]
  })
}

test "with a pause of zero, waiters still share a failure, and a call retries it just once" {
  sim.set_max_delay(0ms)
  var scripts = without_pause()
  scripts[2].needs = [1, 1, 1]
  in_world(scripts, services => {
    outcomes = tasks.map_index(50, _ => ask(services, 1))
    expect outcomes.all(outcome => outcome == :refused(:failed(1, "attempt 0")))
    expect Witness.starts() == [1]
    expect ask(services, 2) is :got(_) and Witness.starts() == [1, 2, 1]
  })
}

test "a failure isn't retried until its last waiter has had it" {
  sim.set_max_delay(0ms)
  in_world(without_pause(), services => {
    // The builder asks again before the waiter has woken.
    (twice, waiter) =
      tasks.all(() => [ask(services, 1), ask(services, 1)], () => ask_after(services, 1ms, 1))
    expect twice == [waiter, waiter] and Witness.starts() == [1]
    expect ask(services, 1) != waiter
  })
}

test "threads that ask once a failure is due share one start" {
  var scripts = outage(each(world.Ending.breaks, :breaks_first(1)))
  scripts[1].pause = 1h
  in_world(scripts, services => {
    _ = ask(services, 0)
    pass(1h)
    _ = simulate(only: [], () => cores.map([0, 1, 0, 3], id => ask(services, id, id)))
    expect Witness.starts().sorted() == [0, 0, 1, 1, 2, 3]
  })
}

test "a retry stops nothing, and those that had the failure now have had no answer" {
  sim.set_max_delay(0ms)
  in_world(outage(:breaks_first(1)), services => {
    client = services.client()
    _held = client.get(3)
    _ = ask(services, 0)
    pass(150ms)
    expect client.get(1).generation() == 1 and Witness.stops().is_empty()
    for status in [services.status(0), services.status(2)] {
      expect status.generation == 0 and status.needs.is_empty() and status.unanswered == [1]
    }

    expect services.status(0).phase is :failed(_) and services.status(2).phase == :running
    expect services.status(1).needed_by.is_empty()
  })
}

test "a starter may pass a failure on after it has been retried" {
  sim.set_max_delay(0ms)
  var scripts = outage(:breaks_first(1))
  scripts[0].hesitates = 300ms
  in_world(scripts, services => {
    (first, _) = tasks.all(
      () => ask(services, 0),
      () => {
        pass(200ms)
        expect ask(services, 1) is :got(_) and services.status(0).phase == :starting
      },
    )

    expect first == :refused(:failed(1, "attempt 1"))
    expect Witness.pauses() == [(1, 1)] and services.status(0).failure_count == 0
    expect inspect(services, 0) == (1, [1])
  })
}

test "a starter keeps its other needs when a failure that it was given is retried" {
  sim.set_max_delay(0ms)
  scripts = [
    quick,
    Script { ending: :breaks_first(1), pause: 0ms },
    tolerating([1, 0, 3, 4, 1]),
    slow,
    quick,
  ]
  in_world(scripts, services => {
    _ = tasks.all(
      () => ask(services, 2),
      () => {
        pass(50ms)
        expect ask(services, 1) is :got(_) and services.status(2).needs == [0]
      },
    )

    expect services.status(2).needs == [0, 1, 3, 4] and services.status(2).unanswered == [1]
  })
}

test "a failure isn't retried while a restart or a shutdown covers it" {
  sim.set_max_delay(0ms)
  shuts_down = each(false, true)
  in_world(without_pause(), services => {
    (client, other) = (services.client(), services.client(1))
    _held = client.get(3)
    _ = tasks.all(
      () => {
        expect tasks.limit_waits(1s, () => if shuts_down {
          other.shut_down()
        } else {
          other.restart(1)
        }) fails :canceled
      },
      () => {
        pass(1ms)
        expect client.get(1) fails :failed(1, "attempt 2")
        expect Witness.starts() == [3, 2, 1]

        // This one waits until the turn has given up.
        expect ask(services, 1) == :refused(:failed(1, "attempt 3"))
      },
    )
  })
}

test "a request that waits for a restart doesn't retry that restart's failure" {
  sim.set_max_delay(0ms)
  var scripts = without_pause()
  scripts[1].takes = 0ms
  scripts[2].stop_takes = 2ms
  in_world(scripts, services => {
    _ = ask(services, 2)
    (_, outcome) = tasks.all(
      () => {
        services.client().restart(1) catch _ {}
      },
      () => ask_after(services, 1ms, 1),
    )
    expect outcome == :refused(:failed(1, "attempt 2")) and Witness.starts() == [2, 1, 1, 2]
  })
}

test "a warm-up and a restart each retry a failure once" {
  var scripts = without_pause()
  scripts[3] = tolerating([2, 1])
  plan = Plan.parse("1:\n0: 1\n2: 1\n3: 2\n")
  in_world(scripts, services => {
    _ = ask(services, 1)
    expect services.prepare(plan).run(max_tasks: 1).map(((id, _)) => id) == [0, 1]
    expect services.status(1).failure_count == 2
    services.client().restart(2)
    expect services.status(1).failure_count == 3
  })
}

test "a request that's already canceled leaves a due failure alone" {
  in_world(without_pause(), services => {
    first = ask(services, 1)
    expect tasks.limit_waits(0ms, () => ask(services, 1)) == first
    expect services.status(1).generation == 0
  })
}
