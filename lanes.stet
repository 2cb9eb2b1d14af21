// The fast path. A lane has its own lock, its own table of holds and its own pointers to the
// services that its clients have used. So threads on different lanes write no memory in common.
//
// Every operation says `edit self`, even if it only reads. A lock that has had readers takes
// microseconds to get for the next edit.

import tasks
import ./holds { Holds, Ticket }
import ./hub { Grant, announce, check_key }
import ./ids { Id, IdSet }

internal const lane_count = 64

internal type LaneId = Int where 0 <= it < lane_count

// The first argument of each operation picks the lane.
internal port Lanes<V: Copy + Owned> {
  open(lane: Int, key: tasks.Notify)

  // Adds a hold, and returns the service if the lane has it. If not, the hold only counts once the
  // hub has said that the service is running and isn't closing.
  hold(lane: Int, key: tasks.Notify, client: tasks.Notify, id: Id) -> (Frozen<Grant<V>>?, Ticket)

  // Keeps what the hub granted at `turn_count`, unless a later turn has been through this lane.
  offer(lane: Int, id: Id, take grant: Frozen<Grant<V>>, turn_count: Int)

  // Has the lane forget these services, so that its holds on them can only end from now on. Returns
  // false if the lane has never been used.
  recall(lane: Int, closing: Frozen<IdSet>, turn_count: Int) -> Bool
  has_recalled(lane: Int) -> Bool

  // Returns the number of turns so far, if one after `turn_count` has recalled a hold that's live.
  recall_after(lane: Int, turn_count: Int) -> Int?

  // Returns the services that the client has recalled holds on.
  recalled_from(lane: Int, client: tasks.Notify) -> List<Id>
}

internal port LaneCleanup {
  release(lane: Int, key: tasks.Notify, ticket: Ticket)
  release_all(lane: Int, key: tasks.Notify, tickets: [Ticket])
}

internal locked type Lane<V: Copy + Owned> {
  key: tasks.Notify? = none,
  grants: List<Frozen<Grant<V>>?> = [],
  holds: Holds<tasks.Notify> = Holds.new(),
  turn_count: Int = 0,
  // A recall that the next operation has to carry out. If a thread is busy on this lane, it does
  // that itself, so the lanes work at the same time and their memory stays with their own cores.
  pending: Frozen<IdSet>? = none,
  // Keeps neighboring lanes off each other's cache lines, which would make them ten times slower.
  padding: [u8; 128] = [0; 128],
}

internal fn Lane.new() -> Lane<V> { Lane {} }

pub Lane<V> is Lanes<V> {
  fn open(edit self, _lane: Int, key: tasks.Notify) { @key = key }

  fn hold(
    edit self,
    _lane: Int,
    key: tasks.Notify,
    client: tasks.Notify,
    id: Id,
  ) -> (Frozen<Grant<V>>?, Ticket) {
    check_key(@key, key)
    if @pending is not none { @sweep() }
    ticket = @holds.add(client, id)
    (@grants.get(id) else none, ticket)
  }

  fn offer(edit self, _lane: Int, id: Id, take grant: Frozen<Grant<V>>, turn_count: Int) {
    if turn_count < @turn_count { return }
    if id >= @grants.size { @grants.grow_to(id + 1, none) }
    @grants[id] = grant
  }

  fn recall(edit self, _lane: Int, closing: Frozen<IdSet>, turn_count: Int) -> Bool {
    @turn_count = turn_count

    // A request asks its lane before the hub, so one that has had no holds has no services either.
    if @holds.is_unused() { return false }

    // If an earlier recall is still pending, its turn never drained, and so stopped nothing.
    @pending = closing
    true
  }

  fn has_recalled(edit self, _lane: Int) -> Bool {
    if @pending is not none { @sweep() }
    @holds.has_recalled()
  }

  fn recall_after(edit self, _lane: Int, turn_count: Int) -> Int? {
    if @pending is not none { @sweep() }
    if @holds.has_recalled() and @turn_count > turn_count { @turn_count } else { none }
  }

  fn recalled_from(edit self, _lane: Int, client: tasks.Notify) -> List<Id> {
    if @pending is not none { @sweep() }
    @holds.recalled_from(client)
  }
}

pub Lane<V> is LaneCleanup {
  fn release(edit self, _lane: Int, key: tasks.Notify, ticket: Ticket) {
    check_key(@key, key)
    @end_hold(ticket)
  }

  fn release_all(edit self, _lane: Int, key: tasks.Notify, tickets: [Ticket]) {
    check_key(@key, key)
    for ticket in tickets { @end_hold(ticket) }
  }
}

inline fn Lane.end_hold(edit self, ticket: Ticket) {
  was_awaited = @holds.has_recalled()
  _ = @holds.remove(ticket)
  if was_awaited and not @holds.has_recalled() { announce(@key) }
}

fn Lane.sweep(edit self) {
  closing = @pending.take() else return
  for id in closing.members {
    if id < @grants.size { @grants[id] = none }
  }

  @holds.recall(closing.value)
}
