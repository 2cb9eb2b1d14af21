# registry
This Stet package starts a program's services on first use. The first thread to ask for a service builds it, and any others that ask meanwhile wait and get the same result. If services would wait for each other in a circle, the request fails and names the circle, so your program doesn't hang. At the end, each service stops before the ones that it needs.

You can also restart or stop a service along with its dependents, retry one that has failed, and record a run so that the next one starts its services in parallel.

## A first program
Add the package with `stet add DIR you/registry`, and put `may use Clock.monotonic, tasks` below its entry in your package.stet.

Services are numbered from 0, and you write one *starter* that builds any of them. In this program two threads ask for the catalog, which needs the settings.

```stet
import cores
import you/registry { Error, Needs, Starter }

const settings = 0
const catalog = 1

type Shop {}

Shop is Starter {
  Service = Text  // For services of several kinds, use a variant.

  fn start(self, id: Int, needs: Needs<Shop>) -> Text fails Error {
    Console.print("starting service {id}")
    if id == settings { return "euros" }

    // allow(may-not-terminate): the registry refuses circles.
    "prices in {needs.get(settings).value}"
  }

  fn stop(self, id: Int, _service: Text) { Console.print("stopping service {id}") }
}

fn main() {
  with registry.Services = registry.new<Text>(2) {
    registry.run(Shop {}, services => cores.each(2, thread => {
      client = services.client(thread)
      handle = client.get(catalog)
      Console.print(handle.service())
    }))
  }
}
```

It prints these lines. Each service starts once, and the catalog stops first.

```text
starting service 1
starting service 0
prices in euros
prices in euros
stopping service 1
stopping service 0
```

That program is demo/first.stet, and demo/main.stet goes on to a circle, a restart and a warm-up.

## Getting services
- `registry.new<Service>(count)` makes the state for the services 0 to `count - 1`, and `registry.run(starter, body)` opens it. When `body` returns or fails, the running services are stopped.
- `services.client(thread)` makes a *client*, which costs next to nothing. Lookups are fastest if each thread passes its own number.
- `client.get(id)` returns a *handle* to a service, after starting it if nobody has. The service won't stop until the handle is dropped.
- `needs.get(id)` is how a starter asks for another service, which becomes one of its *needs*. A starter reports its own trouble with `fail :failed(id, "why")`. It may also catch a need's error and *do without* that service.
- `client.cache()` keeps handles, so that a repeat `cache.get(id)` takes no lock. Call `refresh()` between jobs and `clear()` before the thread goes idle, or the cache will hold up restarts, stops and shutdowns.

**Use one client for all of a job's handles,** including those in its cache. During a restart or a stop, a client that holds one of the affected services can still get the others, so that it can finish. Other clients have to wait.

## Restarting and stopping
A service that isn't starting, running or failed is *idle*. Each of its lives is a *generation*, and they count from 0.

- `client.restart(id)` waits until nobody has a handle to the service or its dependents. Then it stops them and starts them again.
- `client.stop(id)` is a restart without the starts. It leaves the running services idle until their next use, and returns them in order of number. Those that have failed stay as they are.
- `client.shut_down()` waits for all handles, and stops every service for good. You only need it while other threads are still making requests. Their requests fail with `:shut_down` as it begins to stop services, so a starter's `stop` may wait for the jobs that made them.

A starter that gives up or crashes while it's asking for a service has had *no answer* from it. A restart or a stop treats that starter's service as a dependent too.

## Recovering from failures
A failure is given to everyone who asks for the service, until the service is restarted. To have it retried by itself, give your starter a `pause`. That's given the service, its error and its *count*, which is the number of its own failures since it last ran.

```stet fragment
fn pause(self, _id: Int, _error: Error, count: Int) -> Duration? { min(500ms * count, 30s) }
```

Once the pause has passed, the failure is *due*, and the next request starts the service again. A need's failure that's passed on unchanged falls due with the original. Circles and crashes never fall due.

A retry stops nothing, so a service that did without carries on that way, and now counts as having had no answer. To mend such services, call `client.recover()` every second or so, from a client that holds no handles. It takes two steps.
1. It starts each service whose failure is due, and each idle one that some service had no answer from, causes first. It doesn't undo a stop, and running services stay available.
2. It restarts, together, the running or failed services that had no answer from one that's now running. It doesn't pick a service whose restart would stop every such one too. This step waits for handles as any restart does.

It returns the services that it set out to start, with the error of each that didn't. It only fails with `:canceled`, `:shut_down` or `:holding`. A starter's panic reaches it as it would any requester, so call it in `tasks.isolated` to outlive one. demo/server.stet is a whole server that rides out an outage this way.

`services.status(id)` tells you how a service is doing, without starting it. It gives the phase and the generation, what the service needs, what needs it, what it had no answer from, its count, and the time until its failure is due.

## Warming up
`services.record()` returns the running services and their needs as a `Plan`. Save its `to_text()`, and have the next run start those services in parallel, ahead of their first use.

```stet fragment
plan = registry.Plan.parse(saved_text)
warmup = services.prepare(plan)
cores.each(cores.count(), _ => {
  for (id, error) in warmup.run() { Log.line("service {id}: {error}") }
})
```

Each thread that calls `run` helps with the plan's steps, and is given the errors that it met. A starter's panic is returned as that service's `:crashed`, and the other steps go on. A plan is only a hint, so a stale one is safe.

## Doing without a need
A starter may do without a need on any error, and two errors are worth knowing about.

If one of its requests ended in `:canceled`, and its own requester has given up by the time it returns, the service is stopped at once. The next requester builds it again, so one impatient caller doesn't spoil it for the rest.

If the error is a circle, it matters which service was asked for first. Say that the metrics need the logger, and the logger asks for them and does without. A request for the metrics starts both, but one for the logger leaves the metrics failed. So ask for the metrics first. Warm-ups, restarts and recover then begin that circle at the same service, which is its *entry*.

## Limits
**What it can't do**
- A service can't be or hold a file or a connection, or any other value that has a `cleanup`. `registry.new` doesn't compile for such a type.
- The registry can't see waits on your own locks or queues. Nor can it see that a job which holds a handle from one client, or from a cache, and asks through a second client may be waiting for itself during a restart or a stop.
- If circles overlap and were entered in different places, a warm-up or a restart may leave a service failed with a circle, or without a need. Rule 7 in NOTES.md says when.

**Waits and deadlines**
- One start that hangs holds up recover.
- A shutdown waits for a whole warm-up.
- A stop that's waiting for a handle holds up other restarts, even of unrelated services.
- A restart or a shutdown can go ahead after its deadline, if a handle's holder was computing on the same thread. So can recover's second step.
- After a cancel, the services' stops have 5 s in which they can still wait. That time counts from the cancel, so a body of `registry.run` that winds down slowly leaves them none.

**Panics**
- A panic in the body of `registry.run` stops no service.
- A panic in a starter's `stop` as `registry.run` ends skips the remaining stops.

**Limits on processor time and memory**
- One caller's limit on processor time can crash a service for everyone, until a restart. That happens if the caller is stopped while it's building the service, and a limit on memory does the same.
- If a limit strikes just as a starter returns, the service has crashed too. Nobody is given it, and its `stop` isn't called. A limit can also end a `stop` at any wait or change of shared state. So start and restart services that must be stopped outside such limits.
- Outside a warm-up, a memory limit around a nested `isolated` call can leave a service starting forever. Requests for it then wait, and so does the end of `registry.run`.
- A limit around a warm-up ends it. Only the starts that were under way may crash, and the services that it hadn't reached stay idle. If the limit stops one of the steps, `run` fails with `:canceled`, though `tasks.is_canceled()` is false. If it stops your own call, that fails with a `tasks.StopReport`. So handle both.
  ```stet fragment
  limits = tasks.Limits { memory: 64 << 20 }
  errors = tasks.isolated(limits: limits, () => warmup.run()) catch _ {
    Log.line("the warm-up was cut short, so the rest will start on first use")
    []
  }
  ```
- A starter that catches the stop of an `isolated` call of its own can hide that limit, and the warm-up then goes on.
- If the memory is too full for a stopped step's cleanups, Stet tries them for 5 s or more and then skips them, including the starter's own. The warm-up waits for that, and then reports the step's starts as `:crashed` by itself. So that it can, put the limit on the nearest `isolated` call around `run`. With another in between, the starts may be left until the warm-up is dropped, or if that call had prepared it, until the body of `registry.run` ends.

**Very many services**
- A service's needs start on its own stack, where a chain of 50,000 fits and one of a million panics. A warm-up starts the needs first, so it only nests within a circle.
- Stopping 100,000 services one by one took 36 s if a cache had started them, and otherwise 0.13 s.
- A chain of 20,000 services warmed up in 66 s with as many tasks, and in 1.4 s with the default `max_tasks` of 16. A limit on memory that stops thousands of steps at once is slow too, and takes about 4 s with a `max_tasks` of 8,000.
- Three things take time that grows with the square of a chain's length. Naming a circle of 50,000 services takes 1.6 s. A chain of 40,000 that starts on a service while that is being restarted takes 1.8 s. And if 20,000 tasks each start one link of a chain, and each waits for the one before, they take 4.5 s.
- Retrying all of one service's needs grows with the square of their number, and takes 0.5 s for 100,000.

## Speed
These times were measured on a virtual machine with four cores, by the programs in bench/ and by test/threads.stet.

| | 1 thread | 4 threads at once |
|-|-|-|
| A repeat lookup in a cache | about 1 ns | about 1 ns |
| Getting and dropping a handle | about 30 ns | about 60 ns |

Threads that pass the same number to `client` share a lock, and a handle then takes 300 ns or more.

bench/server.stet is five lives of a server with 5,000 services, in which four threads make 160 million lookups and 1,000 restarts. It takes 2.2 to 2.4 s and 14 MB, or 1.5 s without the restarts.

Warming up, restarting and stopping 100,000 services takes under a second in all. A warm-up makes each step in `tasks.isolated`, and keeps track of what it has under way, which cost about 1.5 µs together. As any use of `isolated` does, it also adds a check to each of the program's loops, which is about 0.2 ns in a loop of cache lookups.

With nothing to do, `recover` only looks through the services under the registry's main lock, which a repeat lookup doesn't take. That's about 15 µs for 5,000 services, and 0.5 ms for 100,000. Recovering 100,000 takes under a second. Its result has a copy of the error for each service that failed.

## What's proved
The proofs are about the registry's *records*: which services are running, who asked for whom, and who has a handle. They hold in whatever order threads reach those records. That your calls then act on them is mostly only tested, as the next section says.

A generation's *outcome* is its service or its failure. A *turn* is a restart, a stop, recover's second step or a shutdown, for as long as it's waiting for handles or stopping services. It *covers* the services that it acts on.

- **One start.** At most one request is told to start each generation of a service. The next generation can't begin until that start has finished, crashed or been given up.
- **One outcome.** Every request that's answered from a generation gets the same outcome. It lasts until all that were waiting for it have had it or given up. A crash that's reported late doesn't spoil a later generation.
- **No service stops under a handle.** Until a handle is dropped, its service is running, in the handle's generation. That holds even if a turn gives up, or comes to cover more services while it waits.
- **Circles.** Starters never wait for each other in a circle. A request is only blamed for one if it really would close it, and its error names the route.
- **Needs.** A generation needs exactly the services whose outcomes its starter was given, less any failures that have been retried since. If it has failed, it also loses those that a stop has stopped, and its requests for them have *lapsed*.
- **Requests with no answer.** A starter has had no answer from a service just if it gave up or crashed while it was asking, or the failure that it was given has been retried. That's remembered until the starter's generation ends, and isn't a need.
- **What a turn covers.** By the time it stops anything, a restart or a stop covers the service that was named, and every service that needs a covered one, had no answer from it or has a lapsed request for it. Nothing else joins it. A shutdown covers every service.
- **Stopping.** Each running service that a turn covers is handed over to be stopped exactly once, and never while a running service needs it. Once the last has been, all that the turn covers are idle, apart from the failures that a stop leaves.
- **What a restart starts.** It sets out to start the service that was named, the covered ones that weren't idle, and any covered one that a service had no answer from. It adds no others unless a covered one did without in a circle, and then only idle ones. Which those are, and the order, are only tested.
- **A stop starts nothing,** and ends no failure. What it returns is only tested.
- **Turns.** One turn runs at a time, and no other caller can end it. Only a shutdown closes the registry, and no request gets in once that has begun to stop services.
- **Retries.** A request that isn't canceled retries a failure just if that is due, came before the request's call began, has no waiter left and isn't covered by a turn. A starter's request also does so under a turn that's still waiting for handles. If the request is canceled, only a client is given that failure. Only a restart, recover's second step or a shutdown can end a failure otherwise. A retry changes no other service's outcome.
- **Counts and pauses.** A failure is due just when its pause has passed. A need's failure that's passed on unchanged falls due with the original, or with the last of several that are equal. A count only changes as a start succeeds or fails, and success makes it 0. Which failures add to it, and passing on one that has been retried since, are only tested.
- **Recover.** Its first step lists just the services whose failures are due, and the idle ones that a service had no answer from, unless that request has lapsed. It adds idle ones for circles as a restart does. Its second step only picks running or failed services that had no answer from a running one, and covers and starts what a restart of those would. That it picks all that it should is only tested.
- **Caches.** `clear` leaves no handle in a cache. `refresh` drops every handle that it's told a turn is waiting for.

## Where the proofs stop
They take the locks for granted, and say nothing about a call that panics. Generic code is proved for the types of service that this project's own programs use. These join the proved parts together, and are only tested.
- **That each call does what the records say.** It calls `start` only when it's told to, passes the outcome on, and calls `stop` for each service that's handed over. It asks for the turn that you wanted, widens that when it's told to, and keeps it until its last `stop`.
- **That each call tells the records the truth:** which starter is asking, what time it is, when the call began, whether it's canceled, and which requests had no answer. It asks the starter for one pause for each of a service's own failures.
- **That a handle is on record** from before its lookup is answered until it's dropped, in a cache too. A lookup takes the steps that proved.stet gives it, and `refresh` hears of every turn that's waiting for one of its handles.
- **What a cancel does.** Nobody should be given a service that went without a need because its requester was canceled, and a turn that's canceled while it waits for handles should change nothing. Neither is proved. tests/impatience.tests races cancels to check the first, and the second has an exception, under Limits.

## What's checked as it runs
Each of these panics, and ends the process.
- One registry is used inside another's `with`, or two calls of `run` share one. test/misuse.sh tries each call that reaches the registry's state.
- The registry's own code breaks a rule that the proofs rest on: a request goes on when it's no longer on record, a turn begins to stop services while one of them is starting, a starter is given a service after its start has ended, a service is kept for repeat lookups where none was ever made, or a generation ends while it has a dependent.

The compiler refuses a handle or a client that would outlast `run`, and test/misuse.sh checks that it does.

## What's only tested
- **That nobody waits forever,** apart from the cases under Limits. Simulations check it on generated services, with circles, failures, deadlines, retries, restarts, stops and recovers, and on the narrow races in tests/races.tests. Two parts are proved. A turn sends a wake once it has marked the handles that it wants back, again as a shutdown begins to stop services, and when it ends. And while it waits for those handles, it doesn't hold up starters, warm-ups or a client that's known to have one. That each waiting call then hears of a shutdown at once is tested by tests/shutdowns.tests, and on real threads by test/closing.stet.
- **Real threads.** test/threads.stet races them with restarts and stops that overlap and run out of time. test/giving_up.stet races impatient callers, and restarts a chain of 100,000 requests that had no answer. test/outages.stet races retries and recover, recovers 100,000 services at once, and stops as many around their failures. test/limits.stet stops threads by a limit on processor time, and checks that the registry carries on, and calls `stop` for every service that anyone was given.
- **Limits around a warm-up.** tests/warm_limits.tests checks on generated services that no start begins once a limit has been reached, and test/warm_limits.stet tries real limits on memory and processor time. That script also draws warm-ups in which Stet skips cleanups, and checks that no start or hold is left.
- **Where a circle is entered.** tests/replays.tests restarts and warms up random healthy runs, and expects each service back with all that it had. test/entries.stet does so on real threads, with 100,000 services.
- **Memory.** test/failures.stet spreads long failures through 10,000 services, under a limit. test/nightly.stet checks that a stop frees a service.
- **The rest:** cancels, panics, starting services again after a restart, what a stop or recover returns, statuses, plans and warm-ups. tests/plain.tests compares one task's requests, retries, restarts, stops, recovers and recordings with those of a plain registry. Its starters never give up, so tests/unanswered.tests works out from outside what a restart or a stop should cover after generated timeouts and panics. tests/recovering.tests checks that generated threads never retry early, even with stops, and that recover makes every service whole once an outage is over.
