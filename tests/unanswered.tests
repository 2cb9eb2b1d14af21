// A restart covers the services that asked for one of its own and got no answer.

import cores
import registry { Registry }
import sim
import tasks
import ./generated { Id, Millis, Service, scripts_of, time_limit }
import ./world {
  Instance, Lives, Script, Witness, World, ask, ask_after, borrow, in_world, inspect, needing,
  quick, restart_and_check, slow, stop_and_check,
}

const count = 4

with Witness = Lives.new(), registry.Services = registry.new<Instance>(count)

// It gives each of these 20 ms, and then does without.
fn impatient_for(needs: [Int]) -> Script {
  Script { ..quick, needs: copy needs, patience: 20ms, is_tolerant: true }
}

// Returns the services that a restart stopped, and those that it started.
fn restart(services: Registry<World>, id: Int) -> (List<Int>, List<Int>) {
  (stop_count, start_count) = (Witness.stops().size, Witness.starts().size)
  services.client().restart(id)
  (copy Witness.stops()[stop_count..], copy Witness.starts()[start_count..])
}

test "a restart mends a service that went without, and its dependents" {
  sim.set_max_delay(0ms)
  in_world([impatient_for([1]), slow, needing([0])], services => {
    expect ask(services, 2) is :got(_) and inspect(services, 0) == (0, [])
    expect services.status(0).needs.is_empty() and services.status(1).needed_by.is_empty()
    expect services.status(1).phase == :idle
    expect restart(services, 1) == ([2, 0], [1, 0, 2])
    expect inspect(services, 0) == (1, [1])
  })
}

test "a restart would wait for the handles of those that went without" {
  sim.set_max_delay(0ms)
  in_world([impatient_for([1]), slow, needing([0])], services => {
    client = services.client()
    _held = client.get(2)
    expect client.restart(1) fails :holding(2)
    expect Witness.stops().is_empty()
  })
}

test "a restart mends a service that ran out of time, though its need has started since" {
  sim.set_max_delay(0ms)
  in_world([Script { ..impatient_for([1]), is_tolerant: false }, slow], services => {
    expect ask(services, 0) is :refused(:failed(0, _))
    expect ask(services, 1) is :got(_) and services.status(0).phase is :failed(_)
    services.client().restart(1)
    expect inspect(services, 0) == (1, [1])
  })
}

test "a restart mends the services that crashed along with it" {
  sim.allow_panics(1)
  in_world([needing([1]), Script { ending: :panics_once }, needing([0])], services => {
    expect tasks.isolated(() => ask(services, 2)) fails tasks.StopReport { .. }
    for id in 0..3 { expect services.status(id).phase == :failed(:crashed(id)) }
    services.client().restart(1)
    for id in 0..3 {
      expect services.status(id).phase == :running and services.status(id).generation == 1
    }
  })
}

test "two services that have asked for each other stop in the order of their needs" {
  sim.set_max_delay(0ms)
  in_world([impatient_for([1]), Script { ..slow, needs: [0] }], services => {
    expect ask(services, 0) is :got(_) and ask(services, 1) is :got(_)
    expect services.record().to_text() == "0:\n1: 0\n"
    expect restart(services, each(0, 1)).0 == [1, 0]
    expect [0, 1].all(id => services.status(id).phase == :running)
  })
}

test "a request that ran out of time behind a restart's stops counts for the next restart" {
  sim.set_max_delay(0ms)
  in_world([impatient_for([1]), Script { stop_takes: 1s }], services => {
    _ = ask(services, 1)
    _ = tasks.all(
      () => services.client().restart(1),
      () => {
        _ = tasks.sleep(1ms)
        expect inspect(services, 0) == (0, [])
      },
    )

    services.client().restart(1)
    expect inspect(services, 0) == (1, [1])
  })
}

test "a later answer doesn't cancel an earlier request that had none" {
  sim.set_max_delay(0ms)
  in_world([impatient_for([1, 1]), Script { takes: 30ms }], services => {
    _ = tasks.all(() => ask(services, 1), () => ask_after(services, 1ms, 0))
    expect services.status(0).needs == [1] and services.status(0).unanswered == [1]
    expect services.client().recover() == [(0, none)]
    expect services.client().recover().is_empty()
  })
}

test "the request that closes a circle doesn't bring its asker into a restart" {
  in_world([needing([1]), Script { needs: [0], is_tolerant: true }], services => {
    _ = ask(services, 0)
    expect restart(services, 0) == ([0], [0])
  })
}

test "a request that closes a circle counts for nothing, even if a restart had kept it waiting" {
  sim.set_max_delay(0ms)
  scripts = [
    Script { ..slow, needs: [1], is_tolerant: true },
    Script { ..impatient_for([0]), stop_takes: 1s },
  ]
  in_world(scripts, services => {
    _ = ask(services, 1)
    _ = simulate(only: [], () => cores.map([0, 1], id => if id == 0 {
      _ = ask(services, 0)
    } else {
      services.client().restart(1)
    }))

    // Either may have asked first, and that one now needs the other.
    first = if services.status(0).needs == [1] { 0 } else { 1 }
    expect restart(services, first) == ([first], [first])
  })
}

test "restarting the asker doesn't start the service that it gave up on" {
  sim.set_max_delay(0ms)
  in_world([impatient_for([1]), slow], services => {
    _ = ask(services, 0)
    services.client().restart(0)
    expect inspect(services, 0) == (1, []) and services.status(1).phase == :idle
  })
}

// 0 gives up on 1 before the restart of 3 begins, and 1 only comes to need 3 after that.
test "a service that joins a restart brings those that had no answer from it" {
  sim.set_max_delay(0ms)
  in_world([impatient_for([1]), Script { ..slow, needs: [3] }, needing([0]), quick], services => {
    (_, _, _, (stops, starts)) = tasks.all(
      () => borrow(services, 3, 1s, after: 0ms, from_lane: true),
      () => ask(services, 1),
      () => borrow(services, 2, 2s, after: 1ms, from_lane: true),
      () => {
        _ = tasks.sleep(50ms)
        restart(services, 3)
      },
    )

    expect stops == [1, 2, 0, 3] and starts == [3, 1, 0, 2]
    expect inspect(services, 0) == (1, [1]) and inspect(services, 2) == (1, [0])
  })
}

// As above, but 1's requester gives up before the restart has drained.
test "a service that joined a restart and then went idle still starts before its askers" {
  sim.set_max_delay(0ms)
  in_world([impatient_for([1]), Script { ..slow, needs: [3, 2] }, slow, quick], services => {
    (_, _, _, (stops, starts)) = tasks.all(
      () => borrow(services, 3, 1s, after: 0ms, from_lane: true),
      () => tasks.limit_waits(150ms, () => ask(services, 1)),
      () => borrow(services, 0, 0s, after: 1ms, from_lane: true),
      () => {
        _ = tasks.sleep(50ms)
        restart(services, 3)
      },
    )

    expect stops == [0, 3] and starts == [2, 3, 1, 2, 0] and inspect(services, 0) == (1, [1])
  })
}

// The restart can begin before the hub has heard that the panic ended the other two starts.
test "a restart that follows a crash at once covers all that crashed with it" {
  sim.allow_panics(1)
  in_world([needing([1]), Script { takes: 1h, ending: :panics_once }, needing([0])], services => {
    _ = simulate(only: [], () => cores.map([0, 1], thread => if thread == 0 {
      expect tasks.isolated(() => ask(services, 2)) fails tasks.StopReport { .. }
    } else {
      _ = tasks.sleep(30m)
      expect ask(services, 1) == :refused(:crashed(1))
      services.client().restart(1)
    }))

    for id in 0..3 { expect services.status(id).phase == :running }
  })
}

// Each service takes as long to stop as to start.
fn with_panics(drawn: [Service<count, 30>], panics_once: [Bool]) -> List<Script> {
  var scripts = scripts_of(drawn, :anywhere, [:asks_at_once, :is_tolerant, :patience])
  for id in 0..count {
    scripts[id].stop_takes = scripts[id].takes
    if panics_once[id] { scripts[id].ending = :panics_once }
  }

  scripts
}

data Caller { id: Id<count>, restarts: Bool, delay: Millis<30>, patience: Millis<30>? }

fn Caller.run(self, services: Registry<World>) {
  _ = tasks.sleep(1ms * @delay)
  tasks.isolated(() => tasks.limit_waits(time_limit(@patience), () => if @restarts {
    restart_and_check(services, services.client(), @id) catch _ {}
  } else {
    _ = ask(services, @id)
  })) catch tasks.StopReport(_) {}
}

// Returns `id` and the services whose present generations asked for it, however indirectly.
fn with_askers(services: Registry<World>, id: Int) -> List<Int> {
  var found: List<Int> = [id]
  for at in 0..count {
    target = found.get(at) else break
    for asker in services.status(target).needed_by { found.push_unique(asker) }
    for (asker, generation) in Witness.unanswered_by(target) {
      if services.status(asker).generation == generation { found.push_unique(asker) }
    }
  }

  found
}

test "a restart renews just the services that asked for its own, however their requests ended" (
  drawn: [Service<count, 30>; count],
  panics_once: [Bool; count],
  callers: [Caller; 4],
  root: Id<count>,
) {
  set_time_limit(120s)
  sim.allow_panics(panics_once.count(does => does))
  in_world(with_panics(drawn, panics_once), services => {
    _ = simulate(only: [], () => cores.map(callers, caller => caller.run(services)))

    covered = with_askers(services, root)
    before = List.filled_by(count, id => services.status(id))
    Caller { id: root, restarts: true, delay: 0, patience: none }.run(services)
    for id, was in before {
      if was.phase is :idle { continue }
      expect (services.status(id).generation > was.generation) == covered.has(id)
    }
  })
}

test "a stop ends just the running generations that a restart would, and starts nothing" (
  drawn: [Service<count, 30>; count],
  panics_once: [Bool; count],
  callers: [Caller; 4],
  root: Id<count>,
) {
  set_time_limit(120s)
  sim.allow_panics(panics_once.count(does => does))
  in_world(with_panics(drawn, panics_once), services => {
    _ = simulate(only: [], () => cores.map(callers, caller => caller.run(services)))

    (covered, starts) = (with_askers(services, root), Witness.starts())
    before = List.filled_by(count, id => services.status(id))
    running = covered.filter(id => Witness.is_running(id)).sorted()
    expect stop_and_check(services, services.client(), root) == running
    expect Witness.starts() == starts
    for id, was in before {
      now = services.status(id)
      is_ended = covered.has(id) and was.phase is :running
      expect (now.phase, now.generation)
        == if is_ended {
          (registry.Phase.idle, was.generation + 1)
        } else {
          (was.phase, was.generation)
        }
    }
  })
}
