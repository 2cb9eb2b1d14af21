# Reviews

## 2027-01-08, of 918bcc1
I read the package, and tried it from tests and built programs that aren't committed. I tried deadlines against retries, restarts, stops and shutdowns; a shutdown on four threads; panics in a warm-up and in a `stop`; and chains, stars and fans of 100,000 services, with and without a cache. Nothing went wrong when a chain overflowed an `isolated` call's stack, at 41 different depths, and recover came to rest on each of 9,000 random sets of services with circles and time limits. I saw no service start twice in a generation or stop under a handle, and no wrong result from `client.stop`.

### Bugs, worst first

**1. One impatient caller spoils a service for everyone, if its need has a failure that's due.**
- Input: service 0 fails once with "connection refused", has a pause of 100 ms, and would succeed after that. Service 1 sleeps for 50 ms, ignores how the sleep ended, asks for 0, and returns "a stale page" on any error. Get 0, which fails, and wait 300 ms. Then one task gets 1 with a limit of 20 ms, and 10 ms later another gets 1 with no limit.
- Right: the patient task gets a 1 that has 0, by rule 8 of NOTES.md: "Nobody is given a service that went without a need because its requester was canceled." It does if the first task has no limit, or if 0 had never been asked for.
- Seen: both tasks get the stale page, which went without on "connection refused" though 0 wasn't tried again. So do later callers, even once 0 is running, until someone calls recover or a restart.
- NOTES.md's smaller rules (a canceled request retries nothing, and "any other service that a starter returns is kept") lead here, but contradict rule 8.

**2. A restart or a shutdown can go ahead after its time ran out while it was waiting for a handle.**
- Input: two tasks on one thread, with service 0 running. One gets 0, sleeps for 10 ms, computes for 200 ms without waiting, and drops the handle. At 1 ms the other calls `restart(0)` in `tasks.limit_waits(20ms, …)`. The deadline passes 190 ms before the handle is dropped.
- Right: `:canceled`, with 0 still running in generation 0. NOTES.md says that a turn "stops nothing until all of its services are unused, so one that's canceled before then changes nothing", and the comment on `restart` says the same. `stop(0)` in its place does just that.
- Seen, on each run: the restart stops 0, doesn't start it again, and fails with `:canceled`. It's left idle in generation 1. `shut_down()` in its place succeeds, and stops everything for good.

**3. A request that's waiting for a shutdown may not fail until every service has stopped.**
- Input: one running service, whose `stop` takes 1 s, and four threads of `cores.each`. One holds a handle for 100 ms, one calls `shut_down()` at 20 ms, and two call `get(0)` at 50 ms.
- Right: both requests fail at 100 ms. NOTES.md says that they "fail with `:shut_down` once it begins to stop services".
- Seen: in 20 runs, 20 of the 40 requests failed only at 1,100 ms, when the `stop` had returned. That matters to a service whose `stop` waits for its jobs to end, since they're waiting for it.

**4. Once a cache has started many services, every later stop is slow, even after `clear`.**
- Input: 300,000 services with no needs. Get each through one cache, clear the cache, and then `stop` each in turn.
- Right: about 0.2 s, as it takes if they were got by `client.get`. No handle is left in either case, and README.md doesn't list this among the things that grow with the square.
- Seen: 83 s. It's 2.5 s for 50,000, and 10 s for 100,000, against 0.05 s without the cache. It's also 10 s if, in place of the cache, one starter had asked for all 100,000 at once.

### For the owner to decide
NOTES.md or README.md allows each of these. I saw each, and it could hurt a user.
- **Should one panic in a warm-up break healthy services?** Services 0 and 1 take 100 ms, 2 needs 0, and 3 panics after 10 ms. After an `isolated` warm-up of all four, requests for 0, 1 and 2 fail with `:crashed`, and recover returns nothing. With no plan, and an `isolated` request for 3, all three start. That follows the rule on starts "that the same call had under way", but rule 7 says that a plan only changes how soon services start.
- **Should a stop wipe out a pause?** This is NOTES.md's first open question. With a pause of an hour, ten rounds of `get(0)` and `stop(0)` call a failing starter ten times with no pause between them. Each stop returns nothing, as if it had changed nothing.
- **Should a stop that's waiting hold everyone else up?** While one idle thread's cache has service 0, `stop(0)` waits, and so do other clients' requests for 0 and a restart of an unrelated service. Both ran out of a 10-minute limit. A nightly stop with no time limit of its own can cause an outage that way.
- **Should one panic in a `stop` skip the rest?** If that happens as `run` ends, the services that weren't reached are never stopped, and nothing is left to call. Rule 5 doesn't give that exception.
- **A thread that mixes its cache with a new client** waits for itself during a stop, as it does during a restart. The owner has accepted that for restarts.

## 2027-01-08, of 7175522
The code is the same as in the review above, so I looked elsewhere, with built programs that aren't committed. I replayed recordings, parsed odd plans, varied `max_tasks`, ran a shutdown and a recover beside slow starts, restarted under 50,000 jobs, and built README.md's two samples in a project that had added the package. Chains of 50,000 fit in a task, a thread and an `isolated` call. I also raced requests, caches, restarts, stops, recovers and warm-ups at random on four threads, with circles, panics, nested `isolated` calls, and limits on time and memory. In over a million starts, that found only bug 2.

### Bugs, worst first

**1. Warming up from a healthy run's own recording can leave a service failed.**
- Input: service 0 is the settings, which 1 and 2 both need. Service 1, the metrics, needs 2. Service 2, the logger, asks for 1 and does without on any error, as NOTES.md allows. Get 1, and all three run. The recording is `0:`, `2: 0`, `1: 0 2`. In a fresh registry, run a warm-up of that plan on one thread, and then get 1.
- Right: 1 is running, as it is without the plan. Rule 7 says that "a recorded run only changes how soon services start", and this one isn't even stale.
- Seen: the warm-up reports `:circle([1, 2, 1])` for 1, and later requests for 1 fail with it. Recover returns nothing.
- A restart does the same. In the first, healthy run, `restart(0)` fails with that circle and leaves 1 failed. A second `restart(0)` brings it back.

**2. A memory limit can leave a service starting forever.**
- Input: service 0 asks for 50,000 others in turn, each a list of 1,000 bytes. Call `get(0)` in a plain `tasks.isolated`, inside another that has `Limits { memory: 16 << 20 }`. Catch the stop, and use the registry again.
- Right: 0 has failed with `:crashed(0)`, by NOTES.md's rule on limits, and rule 6 says that nobody is left waiting. Without the inner `isolated`, no service is left starting.
- Seen, on each run: 0 stays `:starting`. `get(0)`, `restart(0)` and `shut_down()` each wait until their time runs out. `run` never returns, no service is stopped, and the process ends with "Deadlock: every task is waiting for another one".
- It's the same with limits of 1 and 64 MB, and with services of 100 to 8,000 bytes, but not of 10,000 or more. The random race also hung, and only when it had both memory limits and starters that ask from `isolated` calls.
- The log says "the cleanup of a ./registry.Attempt wasn't run: the work that was running cleanups was stopped too", so the fault may be the toolchain's. test/limits.stet only tries limits on processor time.

**3. If a canceled program takes over 5 s to wind down, its services' stops can't save anything.**
- Input: one running service, whose `stop` sleeps for 10 ms and then calls `io.save`. Call `run` with a limit of 50 ms. Once canceled, its body spends 6 s finishing its work in `tasks.uncanceled`, and returns.
- Right: the file is saved. NOTES.md says that "after a cancel, the stops that are left share 5 s in which they can still wait", and this one needs 10 ms. It's saved if the body takes 4 s.
- Seen: the stop gets no time at all. Its sleep is cut off, and the save fails with "it was stopped". The runtime logs a line, but `run` succeeds.

**4. A large `max_tasks` makes a warm-up take minutes.**
- Input: a chain of 50,000 services, each of which needs the one before and sleeps for 10 µs. Warm it up from its exact plan, on one thread, with `max_tasks: 50_000`, which is what `tasks.unlimited` comes to.
- Right: about 3.3 s, as it takes with the default of 16, since the same starts are made in the same order. README.md doesn't list this among the things that grow with the square, and offers a warm-up as the way to start a long chain.
- Seen: 192 s. For 20,000 services it's 24 to 31 s, against 1.3 s.

### For the owner to decide
NOTES.md or README.md allows each of these, or is silent. I saw each, and it could hurt a user.
- **Should one start that hangs keep recover from mending anything?** Service 0 hangs, and 1 gave it 20 ms and did without. Unrelated to those, 3 did without 2, whose failure is due and which would now start. Ten recovers with a limit of 200 ms each spent it all on 0, and never tried 2. Once a request had started 2, another still didn't restart 3. README.md's sample gives recover no limit, so there the first call would wait as long as 0 does.
- **Should a shutdown wait for a whole warm-up?** With 10 of a plan's 1,000 services running, each taking about 100 ms, `shut_down()` took 6 s. The warm-up started the other 990 meanwhile, only for them to be stopped.
- **Should one caller's limit break a service for everyone?** A request with 100 ms of processor time was the first to ask for a service that takes 300 ms to build. That left it `:crashed`, and neither its pause nor recover ended that. A caller that runs out of waiting time leaves the start to the next one.
- **Should a service be able to hold a file or a connection?** `registry.new` doesn't compile for `io.File`, `net.Conn`, `net.MovableConn` or a type with a `cleanup`. README.md doesn't say so, and its first sample and the ticket both speak of services that hold connections.
