# registry
A Stet package for services that start on first use. The first thread to ask for a service builds it while the others wait. A circular wait fails with the circle named, a failed start can be retried, a service can be restarted or stopped with its dependents, and everything stops in a safe order.

Add it with `stet add DIR you/registry`, and grant it `may use Clock.monotonic, tasks`.

```stet
import cores
import you/registry { Error, Needs, Starter }

const settings = 0
const database = 1

type App {}

App is Starter {
  Service = Text  // For services of several kinds, use a variant.

  fn start(self, id: Int, needs: Needs<App>) -> Text fails Error {
    if id == settings { return "shop.db" }
    // allow(may-not-terminate): the registry refuses circles.
    "a connection to {needs.get(settings).value}"
  }

  fn stop(self, _id: Int, service: Text) { Console.print("closing {service}") }
}

fn main() {
  with registry.Services = registry.new<Text>(2) {
    registry.run(App {}, services => cores.each(4, thread => {
      client = services.client(thread)
      handle = client.get(database)
      Console.print(handle.service())
    }))
  }
}
```

demo/main.stet also shows a circle, a restart and a warm-up.

| Call | What it does |
|-|-|
| `registry.run(starter, body)` | Opens the registry. When `body` returns or fails, it stops the services, dependents first. |
| `services.client(thread)` | Makes a client for one thread or job. |
| `client.get(id)` | Returns a handle, after starting the service if nobody has. It won't stop until the handle is dropped. |
| `needs.get(id)` | The same for a starter, which then depends on that service. To report its own trouble, a starter writes `fail :failed(id, "why")`. |
| `client.cache()` | Keeps handles, so that `cache.get(id)` takes no lock. Call `refresh()` between jobs and `clear()` before going idle, or it holds up restarts and stops. |
| `client.restart(id)` | Waits for the handles to a service and its dependents, stops them, and starts them again. A service that asked for one of them, and had no answer, is restarted too. |
| `client.stop(id)` | A restart without the starts. The running services are left idle, and each starts on its next use. Those that have failed keep their failures and their pauses. Returns the ones that it stopped, in order of number. |
| `client.recover()` | Starts the services whose failures are due, and restarts those that went without. See below. |
| `client.shut_down()` | Waits for all handles, and stops every service for good. Waiting requests fail as it begins to stop services, so a `stop` may wait for the jobs that made them. |
| `services.status(id)` | Gives a service's phase and generation, what it needs, what needs it and what it had no answer from, its count of failures, and the time until its failure is due. |
| `services.record()` | Returns this run as a `Plan`, to save by `to_text()` and read by `Plan.parse(text)`. |
| `services.prepare(plan)` | Returns a warm-up. Each thread that calls its `run()` helps to start the plan's services, and gets the errors that it met. A starter's panic is returned as that service's `:crashed`, and the other steps go on. A limit ends it, as below. |

**Use one client for all of a job's handles.** During a restart or a stop, a client that holds one of the affected services can still get the others, so that it can finish. Other clients wait. So a job that holds a handle from one client and asks through a second may wait for itself, and the registry can't see that. A cache's handles count too, so clear a thread's cache before that thread asks through another client. Nor can the registry see waits on your own locks or queues.

**A starter may do without a need on any error.** If one of its requests ended in `:canceled`, and its requester has given up by the time it returns, the service is stopped at once and the next requester builds it again.

**That includes a circle.** If the metrics need the logger, and the logger asks for them and does without, then a request for the metrics starts both, but one for the logger leaves the metrics failed. So ask for the metrics first. Warm-ups, restarts and recover then begin that circle at the same service, its *entry*. Rule 17 in NOTES.md has the one case where that isn't enough.

**A limit can lose a start, or cut a stop short.** If a limit on processor time or memory stops a request or an `isolated` call just as a starter returns, the outcome is `:crashed`. Nobody is given that service, and its `stop` isn't called. Once a service is running, its `stop` is called, but a limit can end that at any wait or change of shared state. So start and restart services that must be stopped outside such limits.

**A limit around a warm-up ends it.** Only the starts that were under way may crash, and the services that it hadn't reached stay idle. You hear of it in one of two ways, so handle both. If the limit stops one of the warm-up's steps, `run` fails with `:canceled`, though `tasks.is_canceled()` is false. If it stops your own call, that fails with a `tasks.StopReport`.

```stet fragment
limits = tasks.Limits { memory: 64 << 20 }
errors = tasks.isolated(limits: limits, () => warmup.run()) catch _ {
  Log.line("the warm-up was cut short, so the rest will start on first use")
  []
}
```

If the memory is too full for a stopped step's cleanups, Stet tries them for 5 s or more and then skips them, including the starter's own. The warm-up waits for that, and then reports the step's starts as `:crashed` by itself. So that it can, put the limit on the nearest `isolated` call around `run`. With another in between, the warm-up's cleanups may be skipped too. Its starts are then left until it's dropped, or if that call had prepared it, until the body of `registry.run` ends.

## Recovering from failures
A failure stands until a restart covers the service, unless the starter has a `pause`. That's given the service, its error and its *count*, which is the number of its own failures since it last ran. Once the pause has passed, the failure is *due*, and the next request starts the service again. A need's failure that's passed on unchanged falls due with the original. Circles and crashes never do.

A retry stops nothing, so a service that did without carries on that way. It has had *no answer*, like one that gave up or crashed while it was asking. To mend those, call `recover` every second or so, from a client that holds no handles.

```stet
import tasks
import you/registry { Error, Needs, Registry, Starter }

const database = 0
const pages = 1

type Site { outage_ends: MonotonicTime }

Site is Starter {
  Service = Text

  fn start(self, id: Int, needs: Needs<Site>) -> Text fails Error {
    if id == pages {
      // allow(may-not-terminate): the registry refuses circles.
      source = needs.get(database) catch _ { return "a stale page" }
      return "a page from {source.value}"
    }

    if Clock.monotonic() < @outage_ends { fail :failed(id, "connection refused") }
    "the database"
  }

  fn pause(self, _id: Int, _error: Error, count: Int) -> Duration? { min(500ms * count, 30s) }
}

fn serve(services: Registry<Site>) fails Error {
  for _ in 0..4 {
    Console.print(services.client().get(pages).service())
    status = services.status(database)
    if status.due_in is some(time) {
      Console.print("  the database's failure {status.failure_count} is due in {time}")
    }

    _ = tasks.sleep(800ms)
  }
}

// Its client holds no handles, so this only fails when the server stops.
fn keep_recovering(services: Registry<Site>) fails Error {
  client = services.client()
  while tasks.sleep(1s) is :woke {
    for (id, error) in client.recover() {
      Console.print(if error is some(why) { "  {why}" } else { "  service {id} is back" })
    }
  }
}

fn main() {
  with registry.Services = registry.new<Text>(2) {
    registry.run(Site { outage_ends: Clock.monotonic() + 1.5s }, services => {
      tasks.cancel_when(
        () => serve(services),
        () => {
          keep_recovering(services) catch _ {}
        },
      )
    })
  }
}
```

That's demo/server.stet. `recover` takes two steps.
1. It starts each service whose failure is due, and each idle one that some service had no answer from, causes first. It doesn't undo a stop. Running services stay available.
2. It restarts, together, the running or failed services that had no answer from one that's now running. It doesn't pick a service whose restart would stop every such one too. This step waits for handles as any restart does.

It returns the services that it set out to start, with the error of each that didn't. It only fails with `:canceled`, `:shut_down` or `:holding`. A starter's panic reaches it as it would any requester, so call it in `tasks.isolated` to outlive one.

## Speed
Measured on a virtual machine with four cores, by the programs in bench/ and by test/threads.stet.

| | 1 thread | 4 threads at once |
|-|-|-|
| A repeat lookup in a cache | about 1 ns | about 1 ns |
| Getting and dropping a handle | about 30 ns | about 60 ns |

bench/server.stet is five lives of a server with 5,000 services, in which four threads make 160 million lookups and 1,000 restarts. It takes 2.2 to 2.4 s and 14 MB, or 1.5 s without the restarts.

Threads that pass the same number to `client` share a lock, and a handle then takes 300 ns or more. Warming up, restarting and stopping 100,000 services takes under a second in all. A warm-up makes each step in `tasks.isolated`, and keeps track of what it has under way, which cost about 1.5 µs together. As any use of `isolated` does, it also adds a check to each of the program's loops, which is about 0.2 ns in a loop of cache lookups. A service's needs start on its own stack, where a chain of 50,000 fits and one of a million panics. A warm-up starts the needs first, so it only nests within a circle.

With nothing to do, `recover` only looks through the services under the registry's main lock, which a repeat lookup doesn't take. That's about 15 µs for 5,000 services, and 0.5 ms for 100,000. Recovering 100,000 takes under a second. Its result has a copy of the error for each service that failed.

Three things take time that grows with the square of a chain's length. Naming a circle of 50,000 services takes 1.6 s. A chain of 40,000 that starts on a service while that is being restarted takes 1.8 s. And if 20,000 tasks each start one link of a chain, and each waits for the one before, they take 4.5 s. Retrying all of one service's needs grows with the square of their number, and takes 0.5 s for 100,000. So does a limit on memory that stops thousands of a warm-up's steps at once, which takes about 4 s with a `max_tasks` of 8,000.

## What's proved
The proofs are about the registry's *records*: which services are running, who asked for whom, and who has a handle. They hold in whatever order threads reach those records. That your calls then act on them is mostly only tested, as the next section says.

A *generation* is one life of a service, and its *outcome* is the service or its failure. A *turn* is a restart, a stop, recover's second step or a shutdown, for as long as it's waiting for handles or stopping services. It *covers* the services that it acts on.

- **One start.** At most one request is told to start each generation of a service. The next generation can't begin until that start has finished, crashed or been given up.
- **One outcome.** Every request that's answered from a generation gets the same outcome. It lasts until all that were waiting for it have had it or given up. A crash that's reported late doesn't spoil a later generation.
- **No service stops under a handle.** Until a handle is dropped, its service is running, in the handle's generation. That holds even if a turn gives up, or comes to cover more services while it waits.
- **Circles.** Starters never wait for each other in a circle. A request is only blamed for one if it really would close it, and its error names the route.
- **Needs.** A generation needs exactly the services whose outcomes its starter was given, less any failures that have been retried since. If it has failed, it also loses those that a stop has stopped, and its requests for them have *lapsed*.
- **Requests with no answer.** A starter has had no answer from a service just if it gave up or crashed while it was asking, or the failure that it was given has been retried. That's remembered until the starter's generation ends, and isn't a need.
- **What a turn covers.** By the time it stops anything, a restart or a stop covers the service that was named, and every service that needs a covered one, had no answer from it or has a lapsed request for it. Nothing else joins it. A shutdown covers every service.
- **Stopping.** Each running service that a turn covers is handed over to be stopped exactly once, and never while a running service needs it. Once the last has been, all that the turn covers are idle, apart from the failures that a stop leaves.
- **What a restart starts.** It sets out to start the service that was named, the covered ones that weren't idle, and any covered one that a service had no answer from. It adds no others unless a covered one did without in a circle, and then only idle ones. Which those are, and the order, are only tested.
- **A stop starts nothing,** and ends no failure. What it returns is only tested.
- **Turns.** One turn runs at a time, and no other caller can end it. Only a shutdown closes the registry, and no request gets in once that has begun to stop services.
- **Retries.** A request that isn't canceled retries a failure just if that is due, came before the request's call began, has no waiter left and isn't covered by a turn. A starter's request also does so under a turn that's still waiting for handles. If the request is canceled, only a client is given that failure. Only a restart, recover's second step or a shutdown can end a failure otherwise. A retry changes no other service's outcome.
- **Counts and pauses.** A failure is due just when its pause has passed. A need's failure that's passed on unchanged falls due with the original, or with the last of several that are equal. A count only changes as a start succeeds or fails, and success makes it 0. Which failures add to it, and passing on one that has been retried since, are only tested.
- **Recover.** Its first step lists just the services whose failures are due, and the idle ones that a service had no answer from, unless that request has lapsed. It adds idle ones for circles as a restart does. Its second step only picks running or failed services that had no answer from a running one, and covers and starts what a restart of those would. That it picks all that it should is only tested.
- **Caches.** `clear` leaves no handle in a cache. `refresh` drops every handle that it's told a turn is waiting for.

## Where the proofs stop
They take the locks for granted, and say nothing about a call that panics. Generic code is proved for the types of service that this project's own programs use. These join the proved parts together, and are only tested.
- **That each call does what the records say.** It calls `start` only when it's told to, passes the outcome on, and calls `stop` for each service that's handed over. It asks for the turn that you wanted, widens that when it's told to, and keeps it until its last `stop`.
- **That each call tells the records the truth:** which starter is asking, what time it is, when the call began, whether it's canceled, and which requests had no answer. It asks the starter for one pause for each of a service's own failures.
- **That a handle is on record** from before its lookup is answered until it's dropped, in a cache too. A lookup takes the steps that proved.stet gives it, and `refresh` hears of every turn that's waiting for one of its handles.
- **What a cancel does.** Nobody should be given a service that went without a need because its requester was canceled, and a turn that's canceled while it waits for handles should change nothing. Neither is proved. tests/impatience.tests races cancels to check the first, and REVIEWS.md has a case in which a restart or a shutdown breaks the second.

## What's checked as it runs
Each of these panics, and ends the process.
- One registry is used inside another's `with`, or two calls of `run` share one. test/misuse.sh tries each call that reaches the registry's state.
- The registry's own code breaks a rule that the proofs rest on: a request goes on when it's no longer on record, a turn begins to stop services while one of them is starting, a starter is given a service after its start has ended, a service is kept for repeat lookups where none was ever made, or a generation ends while it has a dependent.

The compiler refuses a handle or a client that would outlast `run`, and test/misuse.sh checks that it does.

## What's only tested
- **That nobody waits forever.** Simulations check it on generated services, with circles, failures, deadlines, retries, restarts, stops and recovers, and on the narrow races in tests/races.tests. Two parts are proved. A turn sends a wake once it has marked the handles that it wants back, again as a shutdown begins to stop services, and when it ends. And while it waits for those handles, it doesn't hold up starters, warm-ups or a client that's known to have one. That each waiting call then hears of a shutdown at once is tested by tests/refusals.tests, and on real threads by test/closing.stet.
- **Real threads.** test/threads.stet races them with restarts and stops that overlap and run out of time. test/giving_up.stet races impatient callers, and restarts a chain of 100,000 requests that had no answer. test/outages.stet races retries and recover, recovers 100,000 services at once, and stops as many around their failures. test/limits.stet stops threads by a limit on processor time, and checks that the registry carries on, and calls `stop` for every service that anyone was given. It also stops a warm-up by a limit on memory.
- **Limits around a warm-up.** tests/limits.tests checks on generated services that no start begins once a limit has been reached, and test/warm_limits.stet tries real limits on memory and processor time. test/full_memory.stet draws warm-ups in which Stet skips cleanups, and checks that no start or hold is left.
- **Where a circle is entered.** tests/replays.tests restarts and warms up random healthy runs, and expects each service back with all that it had. test/entries.stet does so on real threads, with 100,000 services.
- **Memory.** test/failures.stet spreads long failures through 10,000 services, under a limit. test/nightly.stet checks that a stop frees a service.
- **The rest:** cancels, panics, starting services again after a restart, what a stop or recover returns, statuses, plans and warm-ups. tests/plain.tests compares one task's requests, retries, restarts, stops, recovers and recordings with those of a plain registry. Its starters never give up, so tests/unanswered.tests works out from outside what a restart or a stop should cover after generated timeouts and panics. tests/recovering.tests checks that generated threads never retry early, even with stops, and that recover makes every service whole once an outage is over.
