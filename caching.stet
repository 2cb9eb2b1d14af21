// Lookups that take no lock at all.

part of registry

// How many handles a cache gives back each time that it takes its lane's lock.
const release_batch = 64

// Keeps a handle to each service that one thread has looked up, so that a repeat lookup only reads
// a list. Those handles hold up a restart or a stop like any others, so call `refresh` between
// jobs, and `clear` before the thread goes idle.
pub type Cache<S: Starter> {
  client: read Client<S>,
  handles: List<Handle<S>?> = [],
  // The services that it has had handles to since it was last cleared.
  fetched: IdSet = IdSet.new(),
  // A lane can't say whether a turn wants a handle that came from the hub.
  from_hub: List<Id> = [],
  // The last turn whose recalled handles it has dropped.
  turn_count: Int = 0,
}
  claim every id, handle in @handles { handle is none or @fetched.members.has(id) }

pub fn Client.cache(self) -> Cache<S> { Cache { client: self } }

// Returns the cache's handle to a service, after getting one from its client if it has none.
// Only read it. If it's replaced, the cache takes the new handle to be this service's.
pub fn Cache.get(edit self, id: Int) -> edit Handle<S> fails Error
    uses Clock.monotonic, Hub, HubCleanup, Lanes, LaneCleanup, Warmups, tasks {
  if not 0 <= id < @handles.size or @handles[id] is none { @fetch(id) }
  @handles[id] else panic("fetch stores a handle or fails")
}

// Drops the handles that a restart, a stop or a shutdown may be waiting for. This takes its lane's
// lock.
pub fn Cache.refresh(edit self) uses HubCleanup, Lanes, LaneCleanup {
  claim every id in old @from_hub { id >= @handles.size or @handles[id] is none }
  claim Lanes<Frozen<S.Service>>.recall_after returned none
    or Lanes<Frozen<S.Service>>.recalled_from(Int(@client.lane), @client.key) called
  claim every Lanes<Frozen<S.Service>>.recalled_from(_, _) returned ids {
    every id in ids { id >= @handles.size or @handles[id] is none }
  }

  while @from_hub.pop() is some(id) {
    invariant every each in old @from_hub {
      @from_hub.has(each) or each >= @handles.size or @handles[each] is none
    }

    @handles[id] = none
  }

  @turn_count = Lanes<Frozen<S.Service>>.recall_after(
    @client.lane, @client.registry.key, @turn_count,
  ) else return
  @client.drop_all(edit @handles, @client.held_in_lane())
}

// Drops all of the handles.
pub fn Cache.clear(edit self) uses HubCleanup, LaneCleanup {
  claim every handle in @handles { handle is none }

  @client.drop_all(edit @handles, @fetched.members)
  @fetched.clear()
  @from_hub.clear()
}

fn Cache.fetch(edit self, id: Int) fails Error {
  // So `refresh` knows of every handle that came from the hub.
  claim every each in old @from_hub { @from_hub.has(each) }
  claim if succeeds {
    0 <= id < @handles.size
      and @handles[id] is some(kept)
      and (kept.reservation.lane is not none or @from_hub.has(id))
  }

  handle = @client.get(id)
  if handle.reservation.lane is none { @from_hub.push(id) }
  if id >= @handles.size { make_place(edit @handles, id, @client.registry.count) }
  @handles[id] = handle
  @fetched.add(id)
}

// Drops those of a cache's handles that are to these services.
fn Client.drop_all(self, edit handles: [Handle<S>?], ids: [Id]) {
  claim has_dropped(old handles, handles, ids)

  spec var done = 0
  for batch in ids.chunks(release_batch) {
    invariant 0 <= done <= ids.size
      and _rest.remaining() == ids[done..].chunks(release_batch).remaining()
    invariant has_dropped(old handles, handles, ids[..done])

    var reservations = List<Reservation>()
    reservations.reserve(batch.size)
    for at, id in batch {
      invariant has_dropped(old handles, handles, ids[..done + at])

      if id >= handles.size { continue }
      handle = handles[id].take() else continue
      if handle.reservation.lane == @lane and handle.reservation.registry_key == @registry.key {
        reservations.push(take handle.reservation)
      }
    }

    spec done += batch.size
    if reservations.is_empty() { continue }
    LaneCleanup.release_all(@lane, @registry.key, reservations.map(each => each.ticket))
    for reservation in take reservations { reservation.cancel_cleanup() }
  }
}

// The handles to these services are gone, and no others.
spec fn has_dropped<T>(before: [T?], after: [T?], ids: [Id]) -> Bool {
  after.size == before.size
    and every id, handle in after { (handle is none) == (ids.has(id) or before[id] is none) }
}
