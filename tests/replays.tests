// A circle in which one service does without only comes out whole if it's entered at the right
// service. Warm-ups, restarts and recover have to find that one.

import cores
import random
import registry { Plan, Registry }
import sim
import ./world {
  Instance, Lives, Script, Witness, World, ask, in_world, inspect, needing, pass, quick, tolerating,
  warm_up,
}

const count = 5

with Witness = Lives.new(), registry.Services = registry.new<Instance>(count)

// The settings, the metrics, a logger that can do without those, and a service that needs it.
fn metered() -> List<Script> {
  [Script {}, needing([0, 2]), tolerating([0, 1]), needing([2])]
}

fn are_running(services: Registry<World>, ids: [Int]) -> Bool {
  ids.all(id => services.status(id).phase == :running)
}

test "a healthy run's recording starts a circle that the logger does without" {
  (thread_count, last) = (each(1, 4), each(2, 3))
  var text = ""
  with registry.Services = registry.new<Instance>(count) {
    in_world(metered(), services => {
      for id in [1, last] { expect ask(services, id) is :got(_) }
      text = services.record().to_text()
    })
  }

  plan = Plan.parse(text)
  in_world(metered(), services => {
    expect simulate(only: [], () => warm_up(services, plan, Size(thread_count))).is_empty()
    expect are_running(services, [0, 1, 2, last])
  })
}

test "restarts of the settings leave that circle running" {
  in_world(metered(), services => {
    _ = ask(services, 1)
    for _ in 0..2 {
      services.client().restart(0)
      expect are_running(services, [0, 1, 2])
    }
  })
}

test "a circle in which nobody does without still fails" {
  var scripts = metered()
  scripts[2].is_tolerant = false
  in_world(scripts, services => {
    expect ask(services, 1) == :refused(:circle([2, 1, 2]))
    expect services.client().restart(0) fails :circle([1, 2, 1])
  })
}

test "recover enters the circle in the same place, after an outage of the settings" {
  sim.set_max_delay(0ms)
  var scripts = metered()
  scripts[0] = Script { ending: :breaks_first(1), pause: 100ms }
  scripts[1].is_tolerant = true
  in_world(scripts, services => {
    _ = ask(services, 1)
    pass(1s)
    expect services.client().recover() == [(0, none), (1, none), (2, none)]
    expect inspect(services, 1).1 == [0, 2]
  })
}

test "recover's first step enters a circle whose services have all failed in the same place" {
  sim.set_max_delay(0ms)
  scripts = [
    Script { ending: :breaks_on(2), pause: 100ms },
    needing([2]),
    Script { ..tolerating([0, 1]), insists_on: [0] },
  ]
  in_world(scripts, services => {
    _ = ask(services, 1)
    expect are_running(services, [0, 1, 2])
    expect services.client().restart(0) fails :failed(0, _)
    failure = services.status(0).phase
    expect failure is :failed(:failed(0, _))
    expect [1, 2].all(id => services.status(id).phase == failure)
    pass(150ms)
    expect services.client().recover() == [(0, none), (1, none), (2, none)]
    expect are_running(services, [0, 1, 2])
  })
}

test "a restart still finds the entry after starts that failed before they got to the circle" {
  var scripts = metered()
  scripts[0].ending = :breaks_on(2)
  scripts[1].needs = [2]
  scripts[2].insists_on = [0]
  in_world(scripts, services => {
    _ = ask(services, 1)
    expect services.client().restart(0) fails :failed(0, _)
    expect [1, 2].all(id => services.status(id).phase is :failed(:failed(0, _)))
    services.client().restart(0)
    expect are_running(services, [0, 1, 2])
  })
}

test "a restart still mends a circle that was entered at the wrong service" {
  in_world(metered(), services => {
    _ = ask(services, 2)
    expect services.status(1).phase == :failed(:circle([1, 2, 1]))
    services.client().restart(1)
    expect are_running(services, [1, 2])
  })
}

test "a circle is entered in the same place, even if that service has been stopped" {
  in_world(metered(), services => {
    _ = ask(services, 1)
    expect services.client().stop(1) == [1]
    expect services.record().to_text() == "0:\n1: 0\n2: 1\n"
    services.client().restart(0)
    expect are_running(services, [0, 1, 2])
  })
}

test "if a stop has given a circle two entries, a restart takes the older" {
  scripts = [tolerating([2]), needing([2]), tolerating([0, 3]), tolerating([1])]
  in_world(scripts, services => {
    _ = ask(services, 1)
    _ = services.client().stop(2)
    for id in [0, 1] { expect ask(services, id) is :got(_) }
    services.client().restart(3)
    expect are_running(services, [0, 1, 2, 3])
  })
}

test "a circle that two threads entered at once is restarted whole, if it came out whole" {
  in_world(metered(), services => {
    _ = simulate(only: [], () => cores.map([1, 2], id => ask(services, id)))
    if has_failure(services) { return }
    services.client().restart(0)
    expect are_running(services, [0, 1, 2])
  })
}

test "a circle only holds up the steps that need it, and its plan is safe once it's stale" {
  sim.set_max_delay(0ms)
  var scripts = (metered() + [quick]).map(script => Script { ..script, takes: 1s }), text = ""
  scripts[4].takes = 4s
  with registry.Services = registry.new<Instance>(count) {
    in_world(scripts, services => {
      for id in [1, 3, 4] { _ = ask(services, id) }
      text = services.record().to_text()
    })
  }

  // Now it's the logger that can't do without, and the metrics don't ask for it.
  if each(false, true) {
    scripts[1].needs = [0]
    scripts[2].is_tolerant = false
  }

  plan = Plan.parse(text)
  in_world(scripts, services => {
    began = Clock.monotonic()
    expect warm_up(services, plan, 1).is_empty() and Clock.monotonic() - began == 4s
  })
}

fn random_scripts(edit rng: random.Rng) -> List<Script> {
  List.filled_by(count, _ => Script {
    needs: List.filled_by(rng.below(3), _ => rng.below(count)),
    takes: 1ms * rng.below(3),
    is_tolerant: rng.below(4) > 0,
  })
}

// Makes a few requests and then stops, and returns false if any service fails. A request after a
// stop could enter circles that overlap in two places, which is the exception to rule 7 in
// NOTES.md.
fn run_healthily(services: Registry<World>, edit rng: random.Rng) -> Bool {
  for _ in 0..1 + rng.below(5) { _ = ask(services, rng.below(count)) }
  for _ in 0..rng.below(3) { _ = services.client().stop(rng.below(count)) }
  not has_failure(services)
}

fn has_failure(services: Registry<World>) -> Bool {
  List.filled_by(count, id => services.status(id)).any(status => status.phase is :failed(_))
}

// Returns each running service, and what it needs.
fn running(services: Registry<World>) -> List<(Int, List<Int>)> {
  List
    .filled_by(count, id => id)
    .filter(id => are_running(services, [id]))
    .map(id => (id, services.status(id).needs))
}

// A service may gain one that it did without, if that's now running by the time it asks.
fn expect_as_whole(services: Registry<World>, healthy: [(Int, List<Int>)]) {
  expect not has_failure(services)
  for (id, needs) in healthy {
    expect are_running(services, [id]) and needs.all(need => services.status(id).needs.has(need))
  }
}

test "restarts and warm-ups leave every service of a healthy run as whole as it was" (seed: u32) {
  set_time_limit(120s)
  var rng = random.new(seed)
  for _ in 0..10 {
    scripts = random_scripts(edit rng)
    var healthy = List<(Int, List<Int>)>(), text = ""
    with registry.Services = registry.new<Instance>(count) {
      in_world(scripts, services => {
        if not run_healthily(services, edit rng) { return }
        healthy = running(services)
        text = services.record().to_text()
        for (id, _) in healthy {
          services.client().restart(id)
          expect_as_whole(services, healthy)
        }
      })
    }

    plan = Plan.parse(text)
    with registry.Services = registry.new<Instance>(count) {
      in_world(scripts, services => {
        expect warm_up(services, plan, Size(1 + rng.below(3))).is_empty()
        expect_as_whole(services, healthy)
      })
    }
  }
}
