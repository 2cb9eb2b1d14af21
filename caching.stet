// Lookups that take no lock at all.

part of registry

// Keeps a handle to each service that one thread has looked up, so that a repeat lookup only reads
// a list. Those handles hold up a restart like any others, so call `refresh` between jobs, and
// `clear` before the thread goes idle.
pub type Cache<S: Starter> {
  client: read Client<S>,
  handles: List<Handle<S>?> = [],
  held: List<Id> = [],
  // A lane can't say whether a restart wants a handle that came from the hub.
  has_hub_handle: Bool = false,
}

pub fn Client.cache(self) -> Cache<S> { Cache { client: self } }

// Returns the cache's handle to a service, after getting one from its client if it has none.
pub fn Cache.get(edit self, id: Int) -> edit Handle<S> fails Error
    uses Hub, HubCleanup, Lanes, LaneCleanup, tasks {
  if not 0 <= id < @handles.size or @handles[id] is none { @fetch(id) }
  @handles[id] else panic("fetch stores a handle or fails")
}

// Clears the cache if a restart or a shutdown may be waiting for it. This takes its lane's lock.
pub fn Cache.refresh(edit self) uses HubCleanup, Lanes, LaneCleanup {
  if @has_hub_handle or Lanes<Frozen<S.Service>>.has_recalled(@client.lane) { @clear() }
}

// Drops all of the handles.
pub fn Cache.clear(edit self) uses HubCleanup, LaneCleanup {
  while @held.pop() is some(id) { @handles[id] = none }
  @has_hub_handle = false
}

fn Cache.fetch(edit self, id: Int) fails Error {
  handle = @client.get(id)
  if handle.reservation.lane is none { @has_hub_handle = true }
  while @handles.size <= id { @handles.push(none) }
  @handles[id] = handle
  @held.push(id)
}
