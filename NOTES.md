# Notes

## Open questions
- **Must a service be stopped if a limit stops its requester just as its starter returns?** Rule 5 says so, but today it isn't. If a limit, such as on processor time, stops an `isolated` call after the starter's last step and before the hub hears of it, the outcome is `:crashed` and `stop` is never called. A limit can also cut a `stop` short, and that service counts as stopped. A cleanup can't carry a service, whose type is generic, and no way is known for a package to put a limit off. So start and restart services that must be stopped outside such limits. The alternative is to run starters and stops in tasks of the registry's own, but the spec has the first requester build.
- **Should a restart also cover a service that asked for it, but never got an answer?** Here it doesn't, since an edge is only recorded with an outcome. So if 0 asks for 1, and runs out of time or crashes along with it, restarting 1 leaves 0 as it is, whether it failed or went without. The alternative is an edge for each request, but those can form circles, and so can't give the order of stopping.
- **What does "register numbered services" allow?** Here a registry has the services 0 to `count - 1`, fixed when it's made. There are no gaps, and none can be added later.
- **Is a failed start tried again?** Here it isn't: the failure is that generation's outcome, and later requesters get it too, until someone restarts the service.
- **What if the first requester gives up while it's building?** Here, if the starter then fails, that generation ends with no outcome, and a waiter builds the next. Otherwise one impatient caller would break the service for all. If the starter catches the cancel and succeeds without a need, that service is kept. The alternative is to stop it and build again.
- **May a thread mix its cache with new clients?** The tuning ticket's load does. A new client can wait for a restart that's waiting for the same thread's cache, and then neither ends. That rule is unchanged, so bench/server.stet clears the cache before it turns to new clients.

## Rules that must always hold
1. A service starts at most once per generation.
2. Everyone who waits for a start gets the same outcome.
3. A request that would close a circular wait fails with the circle named, and no other request is blamed for one.
4. No service stops while a dependent or a borrowed handle is still live.
5. Every service that started is stopped exactly once.
6. Nobody is left waiting by a start that failed, panicked or was canceled.
7. A recorded run only changes how soon services start. A stale one breaks none of these rules.

## Other rules
- A service's failure reaches its dependents' requesters unchanged, so it names the service or the circle that caused it. A starter may catch it and carry on, and is then restarted along with the service that failed.
- The request that closes a circle leaves no edge. To retry a whole circle, restart the service that's named first in it.
- If a panic or a limit stops a starter inside a request or an `isolated` call, that generation's outcome is `:crashed`. So is that of each start that the same call had under way.
- If a starter fails with `:canceled` though its requester wasn't canceled, as under a time limit of its own, the outcome is `:failed`.
- Restarts and shutdowns take turns. One stops nothing until all of its services are unused, so one that's canceled before then changes nothing.
- A restart or a shutdown fails with `:holding` if it, or the one that it's queued behind, would wait for a handle that the calling client has, or that another of its tasks is getting.
- A service that comes to depend on one that's being restarted is restarted too.
- A request that has to wait for a restart may wait up to 2 ms longer, so that a quick restart can start its services by itself.
- A restart starts its services again one at a time, though other requests may start some of them meanwhile.
- `refresh` drops the handles that a restart or a shutdown is waiting for, and may drop others. Only `clear` is sure to drop them all.
- In a warm-up with 800 steps or more left, a second thread waits 1 ms before it helps, and goes on waiting while the others make 400 starts a millisecond.
- If a warm-up's helper is canceled or stopped, its steps go to the other helpers, or to the next call of `run`. So a call that returns has seen the whole plan start or fail. Each call only reports the failures that it met itself.
- A restart that's canceled after it has stopped its services leaves the rest idle, to start on their next use.
- New requests wait while a shutdown waits for handles, and fail with `:shut_down` once it begins to stop services.
- Services stop one at a time, in the reverse of the order in which their starts ended. After a cancel, the stops that are left share 5 s in which they can still wait.
- If a stop panics, that service counts as stopped, and those that weren't reached keep running. A panic that ends the body of `run` stops nothing.
- A plan has only the services that were running when it was recorded.
- Each `run` needs a `with` of its own, and a call that reaches one registry's state inside another's `with` panics. Making a client or a cache, a repeat lookup in a cache and dropping a warm-up aren't checked, and such a warm-up's memory is only freed with its registry's. If the two have different types of service, `status`, `record`, `prepare` and a `refresh` that drops nothing reach the right registry, and work.
