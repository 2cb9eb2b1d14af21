# Notes

## Rules that must always hold
1. A service starts at most once per generation.
2. Everyone who waits for a start gets the same outcome, even with a pause of zero.
3. A request that would close a circular wait fails with the circle named, and no other request is blamed for one.
4. No service stops while a dependent or a borrowed handle is still live.
5. Every service that started is stopped exactly once. The exceptions are limits and panics. A limit on processor time or memory can lose a service's `stop` if it strikes just as the starter returns, and can cut a `stop` short. A panic in the body of `run` stops nothing, and one in a `stop` as `run` ends skips the remaining stops. And nothing is stopped while rule 6's exception keeps `run` from ending.
6. Nobody is left waiting by a start that failed, panicked or was canceled. The exception is a limit on memory around a nested `isolated` call, which outside a warm-up can leave a service starting forever. Rule 19 covers warm-ups.
7. A recorded run only changes how soon services start. A stale one breaks none of these rules.
8. Nobody is given a service that went without a need because its requester was canceled.
9. After a restart succeeds, no service is left over from a generation that had asked for the restarted one, and given up or crashed before that restart began.
10. No restart waits forever because two services have asked for each other.
11. Only a restart starts a failed service again before its failure is due, and however many ask once it's due, they share one start. A stop doesn't count as one.
12. A retry never stops a service, and recover stops only what its second step covers.
13. A stop starts nothing, and stops only what a restart of that service would.
14. Each service that a stop returns has been stopped exactly once, and isn't stopped again at shutdown unless it has started since.
15. No request that a shutdown will refuse waits for a service's stop.
16. Another caller's cancel never leaves a healthy service failed, or without a need.
17. Nor does a healthy run's recording, so long as the starters behave as they did and nobody else is making requests. The same goes for a restart. The exception is overlapping circles that were entered in different places, where rules 3 and 11 win: a warm-up or a restart may leave a service failed with a circle, or without a need.
18. A limit around a warm-up fails no service whose start wasn't under way when it was reached. The exception is a limit that a starter hides, by catching the stop of an `isolated` call of its own. And a crash still reaches any service that's started later and needs the crashed one.
19. However a warm-up ends, it leaves no service starting, and the registry can still shut down. The exception is a limit on memory with another `isolated` call between it and the warm-up's `run`. Starts may then be left until the warm-up is dropped, or if that call had prepared it, until the body of `registry.run` ends.

## Other rules
- A registry has the services 0 to `count - 1`, fixed when it's made. There are no gaps, and none can be added later.
- A failure is its generation's outcome, and later requesters get it too, until it's retried or a restart covers the service.
- A service's *count* is the number of its own failures since it last ran. The starter is asked once for each of them how long it stands. It's *due* once that pause has passed, counting from when `start` returned. No pause means never, and a negative one is zero. A panic in `pause` is a crash of that start.
- A failure that equals one that the starter was given isn't the service's own, and falls due when that one does, even if that has been retried since. If it equals several, it goes by the last to fall due. Circles and crashes aren't counted, and never fall due. A generation with no outcome leaves the count alone.
- The next request for a due failure ends that generation and builds the next, whoever makes it, unless it's already canceled. Then a client gets the old failure, and any other request ends in `:canceled`, as it would for an idle service. Nothing starts in the background.
- A call, with all the starts under it, never retries a failure that came after it began. A call is a client's `get`, `restart` or `recover`, or one thread's `run` of a warm-up.
- A failure isn't retried while one of its waiters has yet to get it, or while a restart or a shutdown that covers it is waiting for handles or stopping services. The exception is a starter's request while that's still waiting, since it may give up (rule 16).
- A retry stops nothing and waits for no handle. Each service that was given the old failure stays as it is, and now counts as having had no answer.
- If a starter fails and its requester has been canceled, that generation ends with no outcome, and a waiter builds the next.
- A service isn't kept if one of its starter's requests ended in `:canceled`, for whatever reason, and its requester is canceled by the time the starter returns. The requester stops it while its needs still run, and then gets `:canceled`. The generation ends with no outcome, even if that stop panics. Any other service that a starter returns is kept, however late.
- A service's failure reaches its dependents' requesters unchanged, so it names the service or the circle that caused it. A starter may catch it and carry on, and is then restarted along with the service that failed.
- A starter's request has *no answer* if it gives up or crashes before it has the outcome. That's remembered until the asker's generation ends, whatever becomes of the service that it asked for. It isn't a need: it has no say in the order of stopping, a plan doesn't list it, and a status lists it separately.
- A later answer doesn't cancel an earlier request that had none, since the registry can't tell what the starter did in between. If a starter has no answer from a service, asks again and gets it, its status has that service in both lists, and recover restarts it once.
- A restart covers each service that needs a covered one, had no answer from it, or has a lapsed request for it. It waits for their handles, stops them and starts them again.
- A restart starts a covered service before those that had no answer from it, even if it was idle. Where such requests and needs form a circle, they start in any order, apart from the rule on entries below.
- Entries aside, a restart doesn't start a service that it doesn't cover, even if a covered one had no answer from it. So restarting only the asker may have it give up again. Recover mends that.
- Other requests don't wait until a restart has started what they had no answer from. So one can start the asker early, which may run out of time again. Recover mends that too.
- A restart ignores the pauses of the services that it covers, and doesn't reset their counts.
- A *stop*, by `client.stop`, is a restart without the starts. What these rules say of a restart's covering, waiting, stopping and failing goes for it too. The running services that it covers are left idle in a new generation, and each starts on its next use.
- A stop ends no failure: not a service's own, one that's passed on, a circle or a crash. Each keeps its generation, error, count and due time.
- If a failed service had asked for one that a stop stops, that request *lapses*. A later restart or stop of that one still covers the failed service, but its status no longer lists the need.
- A service that a stop has left idle needs nothing, so a restart doesn't reach a failed service through it. Say that a failed report needed the database, which needed the settings. Once the database has been stopped, a restart of it covers the report, but one of the settings doesn't.
- A stop gives recover no new reason to start a service, so recover starts none for a request that has lapsed. If that request had no answer, recover still restarts its asker once the service is running again.
- A stop returns the running services that it stopped, in order of number, and not those that had failed or were idle.
- A stop that's canceled once it has begun to stop services finishes, and returns them. So its `:canceled` always means that nothing has changed.
- A stop doesn't keep a service idle. A request that had to wait for it goes on, and starts what it asks for. So does a restart, a recover or a warm-up that still has starts to make.
- Recover first starts each service whose failure is due, and each idle one that some service had no answer from, causes first. It lists them once, as it begins, and waits as any request would for one that another caller's restart covers.
- Recover then restarts, together, the running or failed services that had no answer from one that's now running. It doesn't pick one whose restart would also stop every running service that it had no answer from. It picks when its turn comes, so several recovers at once restart each service once.
- Recover returns the services that it set out to start, in order of number. One that's in both steps has the second's outcome. It fails if it's canceled or the registry has shut down, even with nothing to do.
- The request that closes a circle is neither a need nor a request with no answer. To retry a whole circle, restart the service that's named first in it.
- If a service did without because its request closed a circle, a warm-up, a restart and recover begin that circle at its *entry*, which is the service that was asked for first. The entry starts after all that the circle needs. That's remembered until the service next starts successfully. A plain request still begins where it's told to.
- Rule 17's exception takes two services that were each done without in one knot of circles, and either callers that raced into it, or a stop or a restart of part of it. Such a run can be healthy though no order of requests would start it all the same way again. No request is refused or retried to mend that.
- If the entry is idle, a restart or recover starts it too, with the idle services that it last needed, and reports their errors. The circle's starters would ask for them anyway.
- If a panic or a limit stops a starter inside a request or an `isolated` call, that generation's outcome is `:crashed`. So is that of each start that the same call had under way. Each step of a warm-up is such a call, so a starter's panic doesn't reach the other steps. A panic around the whole warm-up does.
- If a limit on memory or processor time stops a warm-up's step, that ends the call of `run`, with `:canceled`. So does the process's limit on memory. Its other starts that are under way are canceled, so each is kept, crashes or ends with no outcome. It also ends that warm-up's other calls in the same unit of work, even later ones, since they share the limit. Helpers in other units go on, and pass a crash on to the services that need it, as a request would.
- Once a step has been stopped, the requests under its helper's other steps wait until its cleanups have run, unless they're for running services. Only then is it known whether a panic or a limit stopped it.
- If Stet skips the cleanups of a request that had yet to be admitted, its starter still crashes, but the request isn't remembered as having had no answer.
- If a starter catches the stop of an `isolated` call of its own, the warm-up doesn't hear of it, since the limit may have been the starter's. It does end if Stet skipped that call's cleanups for lack of memory.
- If a starter fails with `:canceled` though its requester wasn't canceled, as under a time limit of its own, the outcome is `:failed`.
- Restarts, stops and shutdowns take turns. One stops nothing until all of its services are unused, so one that's canceled before then changes nothing. The exception is that a restart or a shutdown can go ahead after its deadline, if a handle's holder was computing on the same thread.
- A restart or a shutdown fails with `:holding` if it, or the one that it's queued behind, would wait for a handle that the calling client has, or that another of its tasks is getting.
- A service that comes to depend on one that's being restarted is restarted too, and so are those that had no answer from it. A request that's given up once a restart has begun to stop services is left to the next.
- A request that has to wait for a restart may wait up to 2 ms longer, so that a quick restart can start its services by itself.
- A restart starts its services again one at a time, though other requests may start some of them meanwhile.
- A thread that mixes its cache with new clients can wait for itself: a new client may wait for a restart that's waiting for the cache, and then neither ends.
- `refresh` drops the handles that a restart or a shutdown is waiting for, and may drop others. Only `clear` is sure to drop them all.
- In a warm-up with 800 steps or more left, a second thread waits 1 ms before it helps, and goes on waiting while the others make 400 starts a millisecond.
- If a warm-up's helper is canceled or stopped, its steps go to the other helpers, or to the next call of `run`. So a call that returns has seen the whole plan start or fail. Each call only reports the failures that it met itself.
- A restart that's canceled after it has stopped its services leaves the rest idle, to start on their next use.
- New requests wait while a shutdown waits for handles, and fail with `:shut_down` as soon as it begins to stop services. So do the restarts, stops and recovers that are queued behind it. A shutdown that's itself still queued refuses nobody.
- A restart or a shutdown stops services one at a time, in the reverse of the order in which their starts ended. The stop of a service that isn't kept may overlap others. After a cancel, the stops that are left can still wait until 5 s have passed since that cancel.
- If a starter's `stop` panics, that service counts as stopped, and those that weren't reached keep running. A panic that ends the body of `run` stops nothing.
- A plan has the services that were running when it was recorded. If one did without in a circle whose entry wasn't running, it also has that and what it last needed. An entry's line lists all that its circle needed, and each of the rest lists just the line before. A plan that was saved without entries still loads, but can't say where to begin a circle.
- Each `run` needs a `with` of its own, and a call that reaches one registry's state inside another's `with` panics. Making a client or a cache, a repeat lookup in a cache and dropping a warm-up aren't checked, and such a warm-up's memory is only freed with its registry's. If the two have different types of service, `status`, `record`, `prepare` and a `refresh` that drops nothing reach the right registry, and work.
