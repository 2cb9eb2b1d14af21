// A circle in which one service does without only comes out whole if it's entered at the right
// service. Warm-ups, restarts and recover have to find that one.

import cores
import registry { Error, Plan, Registry }
import sim
import ./world {
  Instance, Lives, Script, Witness, World, ask, in_world, inspect, needing, pass, tolerating,
}

const count = 5

with Witness = Lives.new(), registry.Services = registry.new<Instance>(count)

// The settings, the metrics, a logger that can do without those, and a service that needs it.
fn metered() -> List<Script> {
  [Script {}, needing([0, 2]), tolerating([0, 1]), needing([2])]
}

fn are_running(services: Registry<World>, ids: [Int]) -> Bool {
  ids.all(id => services.status(id).phase == :running)
}

fn warm_up(services: Registry<World>, plan: Plan, thread_count: Size) -> List<(Int, Error)> {
  warmup = services.prepare(plan)
  cores.map(List.filled(thread_count, 0), _ => warmup.run()).flatten()
}

test "a healthy run's recording starts a circle that the logger does without" {
  (thread_count, last) = (each(1, 4), each(2, 3))
  var text = ""
  with registry.Services = registry.new<Instance>(count) {
    in_world(metered(), services => {
      for id in [1, last] { expect ask(services, id) is :got(_) }
      text = services.record().to_text()
    })
  }

  plan = Plan.parse(text)
  in_world(metered(), services => {
    expect simulate(only: [], () => warm_up(services, plan, Size(thread_count))).is_empty()
    expect are_running(services, [0, 1, 2, last])
  })
}

test "restarts of the settings leave that circle running" {
  in_world(metered(), services => {
    _ = ask(services, 1)
    for _ in 0..2 {
      services.client().restart(0)
      expect are_running(services, [0, 1, 2])
    }
  })
}

test "a circle in which nobody does without still fails" {
  var scripts = metered()
  scripts[2].is_tolerant = false
  in_world(scripts, services => {
    expect ask(services, 1) == :refused(:circle([2, 1, 2]))
    expect services.client().restart(0) fails :circle([1, 2, 1])
  })
}

test "recover enters the circle in the same place, after an outage of the settings" {
  sim.set_max_delay(0ms)
  var scripts = metered()
  scripts[0] = Script { ending: :breaks_first(1), pause: 100ms }
  scripts[1].is_tolerant = true
  in_world(scripts, services => {
    _ = ask(services, 1)
    pass(1s)
    expect services.client().recover() == [(0, none), (1, none), (2, none)]
    expect inspect(services, 1).1 == [0, 2]
  })
}
