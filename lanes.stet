// The fast path. A lane has its own lock, its own table of holds and its own pointers to the
// services that its clients have used. So threads on different lanes write no memory in common.

import tasks
import ./graph { Id }
import ./holds { Holds, Ticket }
import ./hub { Grant, announce, check_key }

internal const lane_count = 64

internal type LaneId = Int where 0 <= it < lane_count

// The first argument of each operation picks the lane.
internal port Lanes<V: Copy + Owned> {
  open(lane: Int, key: tasks.Notify)

  // Returns none unless the lane has the service.
  try_hold(
    lane: Int,
    key: tasks.Notify,
    client: tasks.Notify,
    id: Id,
  ) -> (Frozen<Grant<V>>, Ticket)?

  // Keeps what the hub granted at `turn_count`, unless a later turn has been through this lane.
  offer(lane: Int, id: Id, take grant: Frozen<Grant<V>>, turn_count: Int)

  // Forgets these services, so that the lane's holds on them can only end from now on.
  recall(lane: Int, closing: Frozen<Set<Id>>, turn_count: Int)
  has_recalled(lane: Int) -> Bool
  held_by(lane: Int, client: tasks.Notify) -> List<Id>
}

internal port LaneCleanup {
  release(lane: Int, key: tasks.Notify, ticket: Ticket)
}

internal locked type Lane<V: Copy + Owned> {
  key: tasks.Notify? = none,
  grants: List<Frozen<Grant<V>>?> = [],
  holds: Holds = Holds.new(),
  turn_count: Int = 0,
  // Keeps neighboring lanes off each other's cache lines, which would make them ten times slower.
  padding: [u8; 128] = [0; 128],
}

internal fn Lane.new() -> Lane<V> { Lane {} }

pub Lane<V> is Lanes<V> {
  fn open(edit self, _lane: Int, key: tasks.Notify) { @key = key }

  fn try_hold(
    edit self,
    _lane: Int,
    key: tasks.Notify,
    client: tasks.Notify,
    id: Id,
  ) -> (Frozen<Grant<V>>, Ticket)? {
    check_key(@key, key)
    grant = try try @grants.get(id)
    (grant, @holds.add(:client(client), id))
  }

  fn offer(edit self, _lane: Int, id: Id, take grant: Frozen<Grant<V>>, turn_count: Int) {
    if turn_count < @turn_count { return }
    if id >= @grants.size { @grants.grow_to(id + 1, none) }
    @grants[id] = grant
  }

  fn recall(edit self, _lane: Int, closing: Frozen<Set<Id>>, turn_count: Int) {
    @turn_count = turn_count
    if @grants.is_empty() { return }
    for id in closing.value {
      if id < @grants.size { @grants[id] = none }
    }

    @holds.recall(closing.value)
  }

  fn has_recalled(self, _lane: Int) -> Bool { @holds.has_recalled() }

  fn held_by(self, _lane: Int, client: tasks.Notify) -> List<Id> { @holds.held_by(:client(client)) }
}

pub Lane<V> is LaneCleanup {
  fn release(edit self, _lane: Int, key: tasks.Notify, ticket: Ticket) {
    check_key(@key, key)
    was_awaited = @holds.has_recalled()
    _ = @holds.remove(ticket)
    if was_awaited and not @holds.has_recalled() { announce(@key) }
  }
}
