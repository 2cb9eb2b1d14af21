// The fast path. A lane has its own lock, its own table of holds and its own pointers to the
// services that its clients have used. So threads on different lanes write no memory in common.
//
// Every operation says `edit self`, even if it only reads. A lock that has had readers takes
// microseconds to get for the next edit.

import tasks
import ./holds { Hold, Holds, Ticket }
import ./hub { Grant, Order, announce, check_key }
import ./ids { Id, IdSet, make_place }

internal const lane_count = 64

internal type LaneId = u8 where it < lane_count

// The first argument of each operation picks the lane.
internal port Lanes<V: Copy + Owned> {
  open(lane: Int, key: tasks.Notify, count: Size)

  // Adds a hold, and returns the service if the lane has it. If not, the hold only counts once the
  // hub has said that the service is running and isn't closing.
  hold(lane: Int, key: tasks.Notify, client: tasks.Notify, id: Id) -> (Frozen<Grant<V>>?, Ticket)

  // Keeps what the hub granted at `turn_count`, unless a later turn has been through this lane.
  offer(lane: Int, id: Id, take grant: Frozen<Grant<V>>, turn_count: Int)

  // Has the lane forget these services, so that its holds on them can only end from now on. Returns
  // false if the lane has never been used.
  recall(lane: Int, closing: Frozen<IdSet>, turn_count: Int) -> Bool
  has_recalled(lane: Int) -> Bool

  // Returns the number of turns so far, if one after `turn_count` has recalled a hold that's live.
  recall_after(lane: Int, key: tasks.Notify, turn_count: Int) -> Int?

  // Returns the services that the client has recalled holds on.
  recalled_from(lane: Int, client: tasks.Notify) -> List<Id>

  // Returns the services that the last recall took from the lane.
  take_order(lane: Int) -> Order<V>

  // Gives the lane these services, all at once. The caller has to have the turn.
  restock(lane: Int, take order: Order<V>)
}

internal port LaneCleanup {
  release(lane: Int, key: tasks.Notify, ticket: Ticket)
  release_all(lane: Int, key: tasks.Notify, tickets: [Ticket])
}

// What a turn leaves for a lane's next operation to do. So if a thread is busy on the lane, it does
// that itself. The lanes then work at the same time, and their memory stays with their own cores.
type Chore = sweep(Frozen<IdSet>) | restock

internal locked type Lane<V: Copy + Owned> {
  key: tasks.Notify? = none,
  count: Size = 0,
  grants: List<Frozen<Grant<V>>?> = [],
  internal readonly holds: Holds<tasks.Notify> = Holds.new(),
  internal readonly turn_count: Int = 0,
  chore: Chore? = none,
  // What the last sweep took away. The same list goes to the hub and back, time after time.
  order: Order<V> = [],
  // Keeps neighboring lanes off each other's cache lines, which would make them ten times slower.
  padding: [u8; 128] = [0; 128],
}
  // So a turn can pass over a lane that has never been used.
  claim if @holds.is_unused() { @grants.is_empty() and @chore is none }

  // The lane lets go of a hold only when it's given the ticket.
  claim every method except [release, release_all, end_hold] { @holds.keeps_holds(old @holds, []) }

  // It only gets a service by an offer or a restock.
  claim every method except [offer, restock] { @has_no_more_than(old self) }

spec fn Lane.has_no_more_than(self, before: Lane<V>) -> Bool {
  every id: Id {
    every grant: Grant<V> {
      if @has(id, grant) { before.has(id, grant) }
    }
  }
}

// Whether the lane has this grant, or will once it has done its chore.
internal spec fn Lane.has(self, id: Id, grant: Grant<V>) -> Bool {
  (id < @grants.size and @grants[id] is some(kept) and identical(kept.value, grant))
    or (@chore is some(:restock) and is_in_order(@order, id, grant))
}

internal spec fn is_in_order<V: Copy + Owned>(
  order: [(Id, Grant<V>?)],
  id: Id,
  grant: Grant<V>,
) -> Bool {
  any line in order { line.0 == id and identical(line.1, some(grant)) }
}

// Whether the lane will drop this service and recall its holds, before it next lends anything.
internal spec fn Lane.will_sweep(self, id: Id) -> Bool {
  @chore is some(:sweep(closing)) and closing.members.has(id)
}

// Whether the hold is recalled, and no sweep is about to decide that afresh.
internal spec fn Lane.is_awaited(self, ticket: Ticket) -> Bool {
  @chore is not some(:sweep(_))
    and ticket.slot < @holds.slots.size
    and @holds.slots[ticket.slot].is_recalled
}

// What a lane looks like once it has caught up. It has none of the services that it was to sweep,
// and just the holds on those are recalled.
spec fn Lane.has_caught_up(self, before: Lane<V>) -> Bool {
  @chore is none
    and @turn_count == before.turn_count
    and (every id, kept in @grants {
      if before.will_sweep(id) { kept is none }
    })
    and @holds.slots.size >= before.holds.slots.size
    and every at, slot in before.holds.slots {
      if slot.hold is some(hold) {
        @holds.slots[at].is_recalled
          == if before.chore is some(:sweep(_)) {
            before.will_sweep(hold.service)
          } else {
            slot.is_recalled
          }
      }
    }
}

internal fn Lane.new() -> Lane<V> { Lane {} }

pub Lane<V> is Lanes<V> {
  internal fn open(edit self, _lane: Int, key: tasks.Notify, count: Size) {
    @key = key
    @count = count
  }

  internal fn hold(
    edit self,
    _lane: Int,
    key: tasks.Notify,
    client: tasks.Notify,
    id: Id,
  ) -> (Frozen<Grant<V>>?, Ticket) {
    claim @has_caught_up(old self)
    claim result.1.slot < @holds.slots.size
      and @holds.get(result.1) == Hold { holder: client, service: id }
    claim identical(result.0, @grants.get(id) else none)

    check_key(@key, key)
    @catch_up()
    ticket = @holds.add(client, id)
    (@grants.get(id) else none, ticket)
  }

  internal fn offer(edit self, _lane: Int, id: Id, take grant: Frozen<Grant<V>>, turn_count: Int) {
    // The hub may have stopped the service since it granted this.
    claim if turn_count < old @turn_count {
      identical(self, old self)
    } else {
      @has(id, grant.value)
    }

    claim every other: Id {
      every kept: Grant<V> {
        if @has(other, kept) {
          (old self).has(other, kept) or (other == id and identical(kept, grant.value))
        }
      }
    }

    @check_used()
    if turn_count < @turn_count { return }
    if id >= @grants.size { make_place(edit @grants, id, @count) }
    @grants[id] = grant
  }

  internal fn recall(edit self, _lane: Int, closing: Frozen<IdSet>, turn_count: Int) -> Bool {
    claim @turn_count == turn_count and result == not @holds.is_unused()
    claim if result {
      every id in closing.members { @will_sweep(id) }
    }

    @turn_count = turn_count

    if @holds.is_unused() { return false }

    // If this replaces an earlier sweep, that one's turn never drained, and so stopped nothing.
    @chore = :sweep(closing)
    true
  }

  internal fn has_recalled(edit self, _lane: Int) -> Bool {
    claim @has_caught_up(old self) and result == @holds.slots.any(slot => slot.is_recalled)

    @catch_up()
    @holds.has_recalled()
  }

  internal fn recall_after(edit self, _lane: Int, key: tasks.Notify, turn_count: Int) -> Int? {
    claim @has_caught_up(old self)
    claim result
      == if @holds.has_recalled() and @turn_count > turn_count { some(@turn_count) } else { none }

    check_key(@key, key)
    @catch_up()
    if @holds.has_recalled() and @turn_count > turn_count { @turn_count } else { none }
  }

  internal fn recalled_from(edit self, _lane: Int, client: tasks.Notify) -> List<Id> {
    claim @has_caught_up(old self)
    claim every id: Id {
      result.has(id) == @holds.slots.any(
        slot => slot.is_recalled and slot.hold == Hold { holder: client, service: id }
      )
    }

    @catch_up()
    @holds.recalled_from(client)
  }

  internal fn take_order(edit self, _lane: Int) -> Order<V> { replace(edit @order, []) }

  internal fn restock(edit self, _lane: Int, take order: Order<V>) {
    claim every line in order {
      if line.1 is some(grant) { @has(line.0, grant) }
    }

    claim every id: Id {
      every grant: Grant<V> {
        if @has(id, grant) { (old self).has(id, grant) or is_in_order(order, id, grant) }
      }
    }

    @check_used()
    @order = order
    @chore = :restock
  }
}

pub Lane<V> is LaneCleanup {
  internal fn release(edit self, _lane: Int, key: tasks.Notify, ticket: Ticket) {
    claim ticket.slot < @holds.slots.size and @holds.get(ticket) is none
    claim @holds.keeps_holds(old @holds, [ticket])

    check_key(@key, key)
    @end_hold(ticket)
  }

  internal fn release_all(edit self, _lane: Int, key: tasks.Notify, tickets: [Ticket]) {
    claim @holds.keeps_holds(old @holds, tickets)
    claim every ticket in tickets {
      ticket.slot < @holds.slots.size and @holds.get(ticket) is none
    }

    check_key(@key, key)
    for ticket in tickets { @end_hold(ticket) }
  }
}

fn Lane.check_used(self) {
  if @holds.is_unused() { panic("a request asks its lane before the hub") }
}

inline fn Lane.end_hold(edit self, ticket: Ticket) {
  was_awaited = @holds.has_recalled()
  _ = @holds.remove(ticket)
  if was_awaited and not @holds.has_recalled() { announce(@key) }
}

inline fn Lane.catch_up(edit self) {
  if @chore is not none { @do_chore() }
}

fn Lane.do_chore(edit self) {
  claim @has_caught_up(old self)

  chore = @chore.take() else return
  match take chore {
    :sweep(closing) => {
      @order.clear()
      for id in closing.members {
        if id < @grants.size and @grants[id].take() is not none { @order.push((id, none)) }
      }

      @holds.recall(closing.value)
    }
    :restock => for edit line in @order {
      if line.1.take() is some(grant) { @grants[line.0] = Frozen.of(grant) }
    }
  }
}
