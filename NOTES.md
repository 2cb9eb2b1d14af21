# Notes

## Open questions
- **What does "register numbered services" allow?** Here a registry has the services 0 to `count - 1`, fixed when it's made. There are no gaps, and none can be added later.
- **Is a failed start tried again?** Here it isn't: the failure is that generation's outcome, and later requesters get it too, until someone restarts the service.
- **What if the first requester gives up while it's building?** Here, if the starter then fails, that generation ends with no outcome, and a waiter builds the next. Otherwise one impatient caller would break the service for all.

## Rules that must always hold
1. A service starts at most once per generation.
2. Everyone who waits for a start gets the same outcome.
3. A request that would close a circular wait fails with the circle named, and no other request is blamed for one.
4. No service stops while a dependent or a borrowed handle is still live.
5. Every service that started is stopped exactly once.
6. Nobody is left waiting by a start that failed, panicked or was canceled.
7. A recorded run only changes how soon services start. A stale one breaks none of these rules.
