// Which failures are counted, and when they fall due.

import registry { Error, Needs, Starter }
import sim
import tasks
import ./world { Instance, Lives, Script, Witness, ask, in_world, outage, pass, quick, slow }

with Witness = Lives.new(), registry.Services = registry.new<Instance>(4)

test "a failure that's passed on isn't counted, and falls due with the original" {
  sim.set_max_delay(0ms)
  in_world(outage(:breaks), services => {
    _ = ask(services, 1)
    pass(30ms)
    _ = ask(services, 0)
    expect [0, 1].map(id => services.status(id).failure_count) == [0, 1]
    expect [0, 1].all(id => services.status(id).due_in == 70ms)
    pass(1s)
    expect [0, 1].all(id => services.status(id).due_in == 0ms)
    expect Witness.pauses() == [(1, 1)]
  })
}

test "a starter that's given a failure and fails for a reason of its own is counted" {
  sim.set_max_delay(0ms)
  var scripts = outage(:breaks)
  scripts[2] = Script { ..scripts[2], ending: :breaks, pause: 7ms }
  in_world(scripts, services => {
    _ = ask(services, 2)
    expect Witness.pauses() == [(1, 1), (2, 1)] and services.status(2).due_in == 7ms
  })
}

test "a negative pause is zero, and no pause is never" {
  pause = each(some(-1h), none)
  in_world([Script { ending: :breaks, pause }], services => {
    _ = ask(services, 0)
    expect services.status(0).due_in == pause.map(_ => 0ms)
    expect services.status(0).failure_count == 1
  })
}

test "a count lasts through restarts and cancels, until the service runs" {
  sim.set_max_delay(0ms)
  in_world(outage(:breaks_first(3)), services => {
    client = services.client()
    _ = ask(services, 1)
    expect tasks.limit_waits(5ms, () => client.restart(1)) fails :canceled
    expect services.status(1).failure_count == 1 and services.status(1).due_in is none
    expect client.restart(1) fails :failed(1, _)
    expect services.status(1).failure_count == 2 and services.status(1).due_in == 200ms
    client.restart(1)
    expect services.status(1).failure_count == 0 and services.status(1).due_in is none
    expect Witness.pauses() == [(1, 1), (1, 2)]
  })
}

test "running out of its own time is a starter's own failure" {
  sim.set_max_delay(0ms)
  in_world([Script { ..quick, needs: [1], patience: 20ms, pause: 5ms }, slow], services => {
    expect ask(services, 0) is :refused(:failed(0, _))
    expect Witness.pauses() == [(0, 1)] and services.status(0).due_in == 5ms
  })
}

// It takes 30 ms to choose a pause for service 0, and panics for the others.
type Ditherer {}

Ditherer is Starter {
  Service = Instance

  fn start(self, id: Int, _needs: Needs<Ditherer>) -> Instance fails Error {
    fail :failed(id, "down")
  }

  fn pause(self, id: Int, error: Error, _count: Int) -> Duration? {
    expect error == :failed(id, "down")
    if id > 0 { panic("it can't decide") }
    pass(30ms)
    100ms
  }
}

test "a pause counts from the end of the start, however long it takes to choose" {
  sim.set_max_delay(0ms)
  registry.run(Ditherer {}, services => {
    expect services.client().get(0) fails :failed(0, _)
    expect services.status(0).due_in == 70ms
  })
}

test "a panic in choosing a pause is a crash" {
  sim.allow_panics(1)
  registry.run(Ditherer {}, services => {
    expect tasks.isolated(() => { _ = services.client().get(1) }) fails tasks.StopReport { .. }
    status = services.status(1)
    expect status.phase == :failed(:crashed(1)) and status.failure_count == 0
    expect status.due_in is none
  })
}
