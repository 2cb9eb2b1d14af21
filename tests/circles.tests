import cores
import registry
import sim
import tasks
import ./world { Instance, Lives, Script, Witness, ask, in_world, needing }

with Witness = Lives.new(), registry.Services = registry.new<Instance>(4)

expect "{registry.Error.circle([2, 0, 2])}" == "services wait in a circle: 2 -> 0 -> 2"

test "a service that asks for itself is a circle" {
  in_world([needing([0])], services => { expect ask(services, 0) == :refused(:circle([0, 0])) })
}

test "a circle on one thread names only its own services" {
  in_world([needing([1]), needing([2]), needing([3]), needing([1])], services => {
    expect ask(services, 0) == :refused(:circle([3, 1, 2, 3]))
  })
}

test "threads that enter a circle at different services all fail with the same circle" {
  in_world([needing([1]), needing([2]), needing([0])], services => {
    outcomes = simulate(only: [], () => cores.map([0, 1, 2], id => ask(services, id)))
    expect outcomes[0] is :refused(:circle([0, 1, 2, 0] | [1, 2, 0, 1] | [2, 0, 1, 2]))
    expect outcomes.all(outcome => outcome == outcomes[0])
  })

  expect Witness.starts().sorted() == [0, 1, 2]
}

test "a circle is found through any of a starter's tasks" {
  scripts = [Script { needs: [1, 2], asks_at_once: true }, Script { takes: 1h }, needing([0])]
  in_world(scripts, services => {
    outcomes = simulate(only: [], () => cores.map([0, 2], id => ask(services, id)))
    expect outcomes.all(outcome => outcome is :refused(:circle([0, 2, 0] | [2, 0, 2])))
  })
}

test "a diamond isn't a circle" {
  scripts = [Script { needs: [1, 2], asks_at_once: true }, needing([3]), needing([3]), Script {}]
  in_world(scripts, services => {
    outcomes = simulate(only: [], () => cores.map([0, 1, 2, 3], id => ask(services, id)))
    expect outcomes.all(outcome => outcome is :got(_))
  })
}

test "a starter may carry on without the service that would close a circle" {
  in_world([needing([1]), Script { needs: [0], is_tolerant: true }], services => {
    expect ask(services, 0) is :got(_)
  })

  expect Witness.stops() == [0, 1]
}

test "a wait that was given up isn't part of a circle" {
  sim.set_max_delay(0ms)

  // 0 gives up on 1 at 15 ms, and is still starting when 1 asks for it at 20 ms.
  impatient = Script { needs: [1, 2, 2], patience: 5ms, is_tolerant: true }
  in_world([impatient, Script { needs: [0], takes: 20ms }, Script { takes: 1h }], services => {
    expect tasks.map([0, 1], id => ask(services, id)).all(outcome => outcome is :got(_))
  })

  expect Witness.stops() == [1, 0]
}
