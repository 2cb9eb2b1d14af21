# Notes

## Rules that must always hold
1. A service starts at most once per generation.
2. Everyone who waits for a start gets the same outcome, even with a pause of zero.
3. A request that would close a circular wait fails with the circle named, and no other request is blamed for one.
4. No service stops while a dependent or a borrowed handle is still live.
5. Every service that started is stopped exactly once, and each one that a stop returns has been stopped. These are the exceptions.
   - A limit on processor time or memory can lose a service's `stop` if it strikes just as the starter returns, and can cut a `stop` short.
   - A panic in the body of `run` stops nothing, and one in a `stop` as `run` ends skips the remaining stops.
   - A `stop` can't wait once 5 s have passed since a cancel, however many of those the body took.
   - `run` doesn't get to its stops while a service is left starting, as in rule 6.
6. Nobody is left waiting by a start that failed, panicked or was canceled, or by a warm-up, however that ends. So the registry can still shut down. The exception is a limit on memory around a nested `isolated` call.
   - Outside a warm-up, it can leave a service starting forever.
   - If that call is between the limit and a warm-up's `run`, starts may be left until the warm-up is dropped, or if that call had prepared it, until the body of `registry.run` ends. Ending them sooner could break rule 4.
7. A recorded run only changes how soon services start, and a stale one breaks none of these rules. Neither a healthy run's recording nor a restart leaves a healthy service failed or without a need, so long as the starters behave as they did and nobody else is making requests.
   - The exception is overlapping circles that were entered in different places, where rules 3 and 11 win. It takes two services that were each done without in one knot of circles, and either callers that raced into it, or a stop or a restart of part of it. No request is refused or retried to mend that.
8. A caller's cancel never leaves a healthy service failed, and nobody is given a service that went without a need because of one. A limit on processor time or memory isn't a cancel, and can crash a service for everyone until a restart.
9. After a restart succeeds, no service is left over from a generation that had asked for the restarted one, and given up or crashed before that restart began.
10. No restart waits forever because two services have asked for each other.
11. Only a restart starts a failed service again before its failure is due, and however many ask once it's due, they share one start. A stop doesn't count as a restart.
12. A retry stops nothing, and recover stops only what its second step covers. A stop starts nothing, and stops only what a restart of that service would.
13. No request that a shutdown will refuse waits for a service's stop.
14. A limit around a warm-up fails no service whose start wasn't under way when it was reached. The exception is a limit that a starter hides, by catching the stop of an `isolated` call of its own. And a crash still reaches any service that's started later and needs the crashed one.

## Other rules
README.md explains the terms that these use.

### Starts
- No service can be added once a registry has been made, and nothing starts in the background.
- A service's failure reaches its dependents' requesters unchanged, so it names the service or the circle that caused it. A starter that catches it is still restarted along with the service that failed.
- If a starter fails and its requester has been canceled, that generation ends with no outcome, and a waiter builds the next. If it fails with `:canceled` though its requester wasn't canceled, as under a time limit of its own, the outcome is `:failed`.
- A service that's stopped at once because its requester gave up is stopped by that requester, while its needs still run, and the requester then gets `:canceled`. That may overlap other stops. The generation ends with no outcome, even if the stop panics. Any other service that a starter returns is kept, however late.
- If a panic or a limit stops a starter inside a request or an `isolated` call, the outcome is `:crashed` for each start that the call had under way. Each step of a warm-up is such a call, but a panic around the whole warm-up reaches all of its steps.

### Failures and retries
- A pause counts from when `start` returned. No pause means never, and a negative one is zero. A panic in `pause` is a crash of that start.
- A failure that equals one that the starter was given isn't the service's own, and falls due with that one even if it has been retried since. Circles, crashes and generations with no outcome leave the count alone.
- A request that's already canceled, and isn't a client's, ends in `:canceled` where it would have retried a failure, as it would for an idle service.
- No start under a call retries a failure that came after that call began. A call is a client's `get`, `restart` or `recover`, or one thread's `run` of a warm-up.
- A retry waits for no handle.
- A restart ignores the pauses of the services that it covers, and doesn't reset their counts.

### Requests with no answer
- Such a request has no say in the order of stopping, and a plan doesn't list it.
- A later answer doesn't cancel an earlier request that had none, since the registry can't tell what the starter did in between. The status then has that service in both lists, and recover restarts the asker once.
- The request that closes a circle is neither a need nor a request with no answer. To retry a whole circle, restart the service that's named first in it.
- If Stet skips the cleanups of a request that had yet to be admitted, its starter still crashes, but the request isn't remembered as having had no answer.

### Restarts, stops and shutdowns
- These take turns. One that's canceled before all of its services are unused changes nothing, except that a restart, recover's second step or a shutdown goes ahead if the last handle is dropped before it hears of the cancel. Once it has begun to stop services, a canceled restart leaves the rest idle, and a canceled stop finishes and returns them.
- One fails with `:holding` if it, or the one that it's queued behind, would wait for a handle that the calling client has, or that another of its tasks is getting.
- A service that comes to need one that's being restarted or stopped is covered too, and so are those that had no answer from it. A request that's given up once the turn has begun to stop services is left to the next.
- Services stop one at a time, in the reverse of the order in which their starts ended. If a `stop` panics, that service counts as stopped, and those that weren't reached keep running.
- A restart starts its services one at a time, each before those that had no answer from it. Where such requests and needs form a circle, they start in any order, apart from the rule on entries below.
- A service may run out of time again if only it is restarted, or if another request starts it before the restart has started what it had no answer from. Recover mends both.
- A request that has to wait for a restart may wait up to 2 ms longer, so that a quick restart can start its services by itself.
- A failure that a stop leaves keeps its generation, error, count and due time. Its requests for the services that were stopped lapse, whether or not they were answered, and its status no longer lists those as needs.
- A service that a stop has left idle needs nothing, so a restart doesn't reach a failed service through it. Say that a failed report needed the database, which needed the settings. Once the database has been stopped, a restart of it covers the report, but one of the settings doesn't.
- A stop doesn't keep a service idle. A request that had to wait for it goes on, and starts what it asks for. So does a restart, a recover or a warm-up that still has starts to make.
- New requests wait while a shutdown waits for handles. The restarts, stops and recovers that are queued behind it fail when those requests do. A shutdown that's itself still queued refuses nobody.
- `refresh` may drop handles that no turn is waiting for. Only `clear` is sure to drop them all.

### Recover
- Its first step lists its services once, as it begins, and waits as any request would for one that another caller's restart covers. Its second step picks when its turn comes, so several recovers at once restart each service once.
- If a request that had no answer has also lapsed, recover still restarts its asker once the service is running again.
- Its result is in order of number, and a service that's in both steps has the second's outcome. It fails if it's canceled or the registry has shut down, even with nothing to do.

### Circles that a service does without
- A circle's entry starts after all that the circle needs. The entry is remembered until the service that did without next starts successfully. A plain request still begins where it's told to.
- If the entry is idle, a restart or recover starts it too, with the idle services that it last needed, and reports their errors.
- If the entry wasn't running, a plan still has it and what it last needed. An entry's line lists all that its circle needed, and each of the rest lists just the line before. A plan that doesn't list a circle this way still loads, but can't say where to begin it.

### Warm-ups
- If a helper is canceled or stopped, its steps go to the other helpers, or to the next call of `run`. So a call that returns has seen the whole plan start or fail.
- With 800 steps or more left, a second thread waits 1 ms before it helps, and goes on waiting while the others make 400 starts a millisecond.
- When a limit stops a step, including the process's limit on memory, that call's other starts are canceled, so each is kept, crashes or ends with no outcome. The warm-up's other calls in the same unit of work end too, even later ones, since they share the limit. Helpers in other units go on.
- Once a step has been stopped, the requests under its helper's other steps wait until its cleanups have run, unless they're for running services. Only then is it known whether a panic or a limit stopped it.
- A starter can't hide a limit if Stet skipped its `isolated` call's cleanups for lack of memory.

### One registry inside another's `with`
- Making a client or a cache, a repeat lookup in a cache and dropping a warm-up don't panic there, and such a warm-up's memory is only freed with its registry's. If the two have different types of service, `status`, `record`, `prepare` and a `refresh` that drops nothing reach the right registry, and work.
