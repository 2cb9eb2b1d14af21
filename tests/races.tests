// Races that are only a step or two wide. Each test has just the two threads that make one, so that
// the simulation reaches it.

import cores
import registry
import ./world { Instance, Lives, Script, Witness, ask, in_world, use }

with Witness = Lives.new(), registry.Services = registry.new<Instance>(2)

test "a lane doesn't keep a service that it fetched just before a restart" {
  (asker, restarters_lane) = (each(0, 1), each(0, 1))
  in_world([Script { takes: 0ms }], services => {
    // It's running, but the asker's lane doesn't have it yet.
    _ = ask(services, 0, thread: 5)
    simulate(only: [], () => {
      _ = cores.map([0, 1], thread => if thread == asker {
        client = services.client(0)
        use(client.get(0), () => {})
      } else {
        services.client(restarters_lane).restart(0)
      })
    })

    expect ask(services, 0) == :got(Instance { id: 0, serial: 1 })
  })
}

// Until its lane has been recalled, a client can't see that the restart is waiting for its handle.
// It goes to sleep, and only the wake that follows the recall tells it.
test "a client that queues behind a restart learns that it's in the way" {
  first = each(0, 1)
  in_world([Script { takes: 0ms }, Script { takes: 0ms }], services => {
    // With these, the handles below come from the lanes.
    for id in [0, 1] { _ = ask(services, id, thread: id) }
    has_restarted = simulate(only: [], () => cores.map([first, 1 - first], id => {
      client = services.client(id)
      _held = client.get(id)
      client.restart(1 - id) catch error {
        expect error == :holding(id)
        return false
      }

      true
    }))

    expect has_restarted.has(true)
  })
}
