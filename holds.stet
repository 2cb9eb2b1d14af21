// A table of who is using which service. Adding or removing a hold takes constant time.

import ./ids { Id, IdSet }

internal data Hold<Holder> { holder: Holder, service: Id }

// A cleanup may run twice, so the serial number keeps a spent ticket from freeing a later hold.
internal data Ticket { slot: Size, serial: Int }

// A hold is *recalled* if a restart, a stop or a shutdown is waiting for it to end.
internal data Slot<Holder> { serial: Int, hold: Hold<Holder>? = none, is_recalled: Bool = false }

internal type Holds<Holder: Plain + Equal> {
  internal readonly slots: List<Slot<Holder>> = [],
  vacant: List<Size> = [],
  recalled_count: Size = 0,
}
  claim @recalled_count == @slots.count(slot => slot.is_recalled)
  claim every at in @vacant {
    at < @slots.size and @slots[at].hold is none and not @slots[at].is_recalled
  }
  claim every i in 0..@vacant.size {
    every j in 0..i { @vacant[i] != @vacant[j] }
  }

  // So a ticket that's spent stays spent.
  claim every method {
    @slots.size >= old @slots.size
      and every at, slot in old @slots { @slots[at].serial >= slot.serial }
  }

internal spec fn Holds.count(self, holder: Holder, service: Id) -> Int {
  @slots.count(slot => slot.hold == Hold { holder, service })
}

internal spec fn Holds.count_on(self, service: Id) -> Int {
  @slots.count(slot => slot.hold?.service == service)
}

// Every hold that was live still is, unless it has one of these tickets.
internal spec fn Holds.keeps_holds(self, before: Holds<Holder>, spent: [Ticket]) -> Bool {
  @slots.size >= before.slots.size and every at, slot in before.slots {
    @slots[at].serial >= slot.serial
      and (slot.hold is none
        or (@slots[at].hold == slot.hold and @slots[at].serial == slot.serial)
        or (@slots[at].serial > slot.serial
          and any ticket in spent { ticket.slot == at and ticket.serial == slot.serial }))
  }
}

// The ticket is for a hold on this service, or else it has been spent for good.
internal spec fn Holds.is_or_was_for(self, ticket: Ticket, service: Id) -> Bool {
  ticket.slot < @slots.size
    and (@slots[ticket.slot].serial > ticket.serial or @get(ticket)?.service == service)
}

internal fn Holds.new() -> Holds<Holder> { Holds {} }

internal fn Holds.add(edit self, holder: Holder, service: Id, is_recalled: Bool = false) -> Ticket {
  claim @get(result) == Hold { holder, service } and @slots[result.slot].is_recalled == is_recalled
  claim every at, slot in old @slots {
    if slot.hold is not none { @slots[at] == slot }
  }

  if @vacant.is_empty() {
    @vacant.push(@slots.size)
    @slots.push(Slot { serial: 0 })
  }

  slot = @vacant.pop() else panic("a slot is vacant")
  @slots[slot].hold = Hold { holder, service }
  @slots[slot].is_recalled = is_recalled
  @recalled_count += Int(is_recalled)
  Ticket { slot, serial: @slots[slot].serial }
}

// Returns none if the ticket has been spent.
internal fn Holds.get(self, ticket: Ticket) -> Hold<Holder>? {
  slot = @slots[ticket.slot]
  if slot.serial == ticket.serial { slot.hold } else { none }
}

// Returns the hold, or does nothing and returns none if the ticket has been spent.
internal fn Holds.remove(edit self, ticket: Ticket) -> Hold<Holder>? {
  require ticket.slot < @slots.size
  claim if result is not none { @slots[ticket.slot].serial > ticket.serial }
  claim if (old @slots)[ticket.slot].serial != ticket.serial { result is none }
  claim result == (old self).get(ticket) and @get(ticket) is none
  claim every at, slot in old @slots {
    if at != ticket.slot or result is none { @slots[at] == slot }
  }

  hold = try @get(ticket)
  @recalled_count -= Int(@slots[ticket.slot].is_recalled)
  @slots[ticket.slot] = Slot { serial: ticket.serial + 1 }
  @vacant.push(ticket.slot)
  hold
}

// Recalls the holds on these services, and no others.
internal fn Holds.recall(edit self, services: IdSet) {
  claim @slots.size == old @slots.size
  claim every at, slot in @slots {
    slot.hold == (old @slots)[at].hold
      and slot.is_recalled == (slot.hold is some(hold) and services.has(hold.service))
  }

  for edit slot in @slots {
    slot.is_recalled = slot.hold is some(hold) and services.has(hold.service)
  }

  @recalled_count = @slots.count(slot => slot.is_recalled)
}

internal fn Holds.has_recalled(self) -> Bool {
  claim result == @slots.any(slot => slot.is_recalled)

  @recalled_count > 0
}

internal fn Holds.is_unused(self) -> Bool { @slots.is_empty() }

// Returns the services that this holder has recalled holds on.
internal fn Holds.recalled_from(self, holder: Holder) -> List<Id> {
  claim every id: Id {
    result.has(id)
      == @slots.any(slot => slot.is_recalled and slot.hold == Hold { holder, service: id })
  }

  if not @has_recalled() { return [] }
  @slots.filter_map(slot => {
    if slot.is_recalled and slot.hold is some(hold) and hold.holder == holder {
      hold.service
    } else {
      none
    }
  })
}
