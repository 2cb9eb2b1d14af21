# registry
A Stet package for services that start on first use. The first thread to ask for a service builds it while the others wait. A circular wait fails with the circle named, a service can be restarted with its dependents, and everything stops in a safe order.

Add it with `stet add DIR you/registry`, and grant it `may use tasks`.

```stet
import cores
import you/registry { Error, Needs, Starter }

const settings = 0
const database = 1

type App {}

App is Starter {
  Service = Text  // For services of several kinds, use a variant.

  fn start(self, id: Int, needs: Needs<App>) -> Text fails Error {
    if id == settings { return "shop.db" }
    // allow(may-not-terminate): the registry refuses circles.
    "a connection to {needs.get(settings).value}"
  }

  fn stop(self, _id: Int, service: Text) { Console.print("closing {service}") }
}

fn main() {
  with registry.Services = registry.new<Text>(2) {
    registry.run(App {}, services => cores.each(4, thread => {
      client = services.client(thread)
      handle = client.get(database)
      Console.print(handle.service())
    }))
  }
}
```

demo/main.stet also shows a circle, a restart and a warm-up.

| Call | What it does |
|-|-|
| `registry.run(starter, body)` | Opens the registry. When `body` returns or fails, it stops the services, dependents first. |
| `services.client(thread)` | Makes a client for one thread or job. |
| `client.get(id)` | Returns a handle, after starting the service if nobody has. It won't stop until the handle is dropped. |
| `needs.get(id)` | The same for a starter, which then depends on that service. To report its own trouble, a starter writes `fail :failed(id, "why")`. |
| `client.cache()` | Keeps handles, so that `cache.get(id)` takes no lock. Call `refresh()` between jobs and `clear()` before going idle, or it holds up restarts. |
| `client.restart(id)` | Waits for the handles to a service and its dependents, stops them, and starts them again. |
| `client.shut_down()` | The same for every service, and for good. |
| `services.status(id)` | Gives a service's phase and generation, what it needs and what needs it. |
| `services.record()` | Returns this run as a `Plan`, to save by `to_text()` and read by `Plan.parse(text)`. |
| `services.prepare(plan)` | Returns a warm-up. Each thread that calls its `run()` helps to start the plan's services. |

**Use one client for all of a job's handles.** During a restart, a client that holds one of the affected services can still get the others, so that it can finish. Other clients wait. So a job that holds a handle from one client and asks through a second may wait for itself, and the registry can't see that. A cache's handles count too, so clear a thread's cache before that thread asks through another client. Nor can the registry see waits on your own locks or queues.

## Speed
Measured on a virtual machine with four cores, by the programs in bench/ and by test/threads.stet.

| | 1 thread | 4 threads at once |
|-|-|-|
| A repeat lookup in a cache | about 1 ns | about 1 ns |
| Getting and dropping a handle | about 30 ns | about 60 ns |

bench/server.stet is five lives of a server with 5,000 services, in which four threads make 160 million lookups and 1,000 restarts. It takes 2.2 to 2.4 s and 13 MB, or 1.5 s without the restarts.

Threads that pass the same number to `client` share a lock, and a handle then takes 300 ns or more. Warming up, restarting and stopping 100,000 services takes under a second in all. A service's needs start on its own stack, where a chain of 50,000 fits and one of a million panics. A warm-up starts the needs first, so it doesn't nest.

## What's proved
These are about the registry's books, in graph.stet, edges.stet, waits.stet, holds.stet and ids.stet.
- A start is granted exactly when the service is idle, and it isn't idle again in that generation. Once a generation has succeeded or failed, that record never changes.
- A service that's recorded as a need is never idle or starting while the dependent's generation lasts. That rests on a check at every stop, which panics if there's a dependent. A need's start always ends before its dependent's. A service's direct dependents are exactly those that have it as a need.
- A starter's wait is refused exactly when the recorded waits lead back to it, and the route that the search finds is made of recorded waits.
- A table of holds never puts a new hold over a live one, a second release changes no hold, and the table knows exactly whether a restart is still waiting for one of them.

## What's only tested
All that involves threads: that the locks and waits keep those books correctly, that waiters get the same outcome, that nothing stops under a handle, that each service that started stops once and in order, and that nobody waits forever. Simulations check these on generated services, with circles, failures, deadlines and restarts, and test/threads.stet races real threads with restarts. Panics, plans and warm-ups have tests of their own. Finding all that a restart covers is only tested too: tests/plain.tests compares one task's requests, restarts and recordings with those of a plain registry.
