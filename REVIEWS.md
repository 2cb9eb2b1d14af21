# Reviews

## 2027-01-08, of 918bcc1
I read the package, and tried it from tests and built programs that aren't committed. I tried deadlines against retries, restarts, stops and shutdowns; a shutdown on four threads; panics in a warm-up and in a `stop`; and chains, stars and fans of 100,000 services, with and without a cache. Nothing went wrong when a chain overflowed an `isolated` call's stack, at 41 different depths, and recover came to rest on each of 9,000 random sets of services with circles and time limits. I saw no service start twice in a generation or stop under a handle, and no wrong result from `client.stop`.

### Bugs, worst first

**1. One impatient caller spoils a service for everyone, if its need has a failure that's due.**
- Input: service 0 fails once with "connection refused", has a pause of 100 ms, and would succeed after that. Service 1 sleeps for 50 ms, ignores how the sleep ended, asks for 0, and returns "a stale page" on any error. Get 0, which fails, and wait 300 ms. Then one task gets 1 with a limit of 20 ms, and 10 ms later another gets 1 with no limit.
- Right: the patient task gets a 1 that has 0, by rule 8 of NOTES.md: "Nobody is given a service that went without a need because its requester was canceled." It does if the first task has no limit, or if 0 had never been asked for.
- Seen: both tasks get the stale page, which went without on "connection refused" though 0 wasn't tried again. So do later callers, even once 0 is running, until someone calls recover or a restart.
- NOTES.md's smaller rules (a canceled request retries nothing, and "any other service that a starter returns is kept") lead here, but contradict rule 8.

**2. A restart or a shutdown can go ahead after its time ran out while it was waiting for a handle.**
- Input: two tasks on one thread, with service 0 running. One gets 0, sleeps for 10 ms, computes for 200 ms without waiting, and drops the handle. At 1 ms the other calls `restart(0)` in `tasks.limit_waits(20ms, …)`. The deadline passes 190 ms before the handle is dropped.
- Right: `:canceled`, with 0 still running in generation 0. NOTES.md says that a turn "stops nothing until all of its services are unused, so one that's canceled before then changes nothing", and the comment on `restart` says the same. `stop(0)` in its place does just that.
- Seen, on each run: the restart stops 0, doesn't start it again, and fails with `:canceled`. It's left idle in generation 1. `shut_down()` in its place succeeds, and stops everything for good.

**3. A request that's waiting for a shutdown may not fail until every service has stopped.**
- Input: one running service, whose `stop` takes 1 s, and four threads of `cores.each`. One holds a handle for 100 ms, one calls `shut_down()` at 20 ms, and two call `get(0)` at 50 ms.
- Right: both requests fail at 100 ms. NOTES.md says that they "fail with `:shut_down` once it begins to stop services".
- Seen: in 20 runs, 20 of the 40 requests failed only at 1,100 ms, when the `stop` had returned. That matters to a service whose `stop` waits for its jobs to end, since they're waiting for it.

**4. Once a cache has started many services, every later stop is slow, even after `clear`.**
- Input: 300,000 services with no needs. Get each through one cache, clear the cache, and then `stop` each in turn.
- Right: about 0.2 s, as it takes if they were got by `client.get`. No handle is left in either case, and README.md doesn't list this among the things that grow with the square.
- Seen: 83 s. It's 2.5 s for 50,000, and 10 s for 100,000, against 0.05 s without the cache. It's also 10 s if, in place of the cache, one starter had asked for all 100,000 at once.

### For the owner to decide
NOTES.md or README.md allows each of these. I saw each, and it could hurt a user.
- **Should one panic in a warm-up break healthy services?** Services 0 and 1 take 100 ms, 2 needs 0, and 3 panics after 10 ms. After an `isolated` warm-up of all four, requests for 0, 1 and 2 fail with `:crashed`, and recover returns nothing. With no plan, and an `isolated` request for 3, all three start. That follows the rule on starts "that the same call had under way", but rule 7 says that a plan only changes how soon services start.
- **Should a stop wipe out a pause?** This is NOTES.md's first open question. With a pause of an hour, ten rounds of `get(0)` and `stop(0)` call a failing starter ten times with no pause between them. Each stop returns nothing, as if it had changed nothing.
- **Should a stop that's waiting hold everyone else up?** While one idle thread's cache has service 0, `stop(0)` waits, and so do other clients' requests for 0 and a restart of an unrelated service. Both ran out of a 10-minute limit. A nightly stop with no time limit of its own can cause an outage that way.
- **Should one panic in a `stop` skip the rest?** If that happens as `run` ends, the services that weren't reached are never stopped, and nothing is left to call. Rule 5 doesn't give that exception.
- **A thread that mixes its cache with a new client** waits for itself during a stop, as it does during a restart. The owner has accepted that for restarts.
