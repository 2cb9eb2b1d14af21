// A table of who is using which service. Adding or removing a hold takes constant time.

import tasks
import ./graph { Id }

internal type Holder = client(tasks.Notify) | starter(Id)

internal data Hold { holder: Holder, service: Id }

// A cleanup may run twice, so the serial number keeps a spent ticket from freeing a later hold.
internal data Ticket { slot: Size, serial: Int }

// A hold is *recalled* if a restart or a shutdown is waiting for it to end.
type Slot { serial: Int, hold: Hold? = none, is_recalled: Bool = false }

internal type Holds { slots: List<Slot> = [], vacant: List<Size> = [], recalled_count: Size = 0 }

internal fn Holds.new() -> Holds { Holds {} }

internal fn Holds.add(edit self, holder: Holder, service: Id, is_recalled: Bool = false) -> Ticket {
  slot = @vacant.pop() else @add_slot()
  @slots[slot].hold = Hold { holder, service }
  @slots[slot].is_recalled = is_recalled
  @recalled_count += Int(is_recalled)
  Ticket { slot, serial: @slots[slot].serial }
}

fn Holds.add_slot(edit self) -> Size {
  @slots.push(Slot { serial: 0 })
  @slots.size - 1
}

// Returns none if the ticket has been spent.
internal fn Holds.get(self, ticket: Ticket) -> Hold? {
  slot = @slots[ticket.slot]
  if slot.serial == ticket.serial { slot.hold } else { none }
}

// Returns the hold, or does nothing and returns none if the ticket has been spent.
internal fn Holds.remove(edit self, ticket: Ticket) -> Hold? {
  hold = try @get(ticket)
  @recalled_count -= Int(@slots[ticket.slot].is_recalled)
  @slots[ticket.slot] = Slot { serial: ticket.serial + 1 }
  @vacant.push(ticket.slot)
  hold
}

// Recalls the holds on these services, and no others.
internal fn Holds.recall(edit self, services: Set<Id>) {
  for edit slot in @slots {
    slot.is_recalled = slot.hold is some(hold) and services.has(hold.service)
  }

  @recalled_count = @slots.count(slot => slot.is_recalled)
}

internal fn Holds.has_recalled(self) -> Bool { @recalled_count > 0 }

internal fn Holds.held_by(self, holder: Holder) -> List<Id> {
  @slots.filter_map(slot => if slot.hold is some(hold) and hold.holder == holder {
    hold.service
  } else {
    none
  })
}
