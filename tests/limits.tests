// Warm-ups under a limit on memory.

import registry { Plan }
import sim
import tasks
import ./world { Instance, Lives, Script, Witness, ask, in_world, needing, slow }

const count = 5
const limits = tasks.Limits { memory: 64 << 20 }

with Witness = Lives.new(), registry.Services = registry.new<Instance>(count)

test "under a limit, a starter's panic still only crashes its own start" {
  sim.allow_panics(1)
  plan = Plan.parse("0:\n1:\n2: 0\n3:\n")
  in_world([slow, slow, needing([0]), Script { ending: :panics }], services => {
    errors = tasks.isolated(limits: limits, () => services.prepare(plan).run())
    for id in 0..3 { expect ask(services, id) is :got(_) }
    expect ask(services, 3) == :refused(:crashed(3)) and errors == [(3, :crashed(3))]
  })
}
