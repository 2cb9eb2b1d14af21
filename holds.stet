// A table of who is using which service. Adding or removing a hold takes constant time.

import tasks
import ./graph { Id }

internal type Holder = client(tasks.Notify) | starter(Id)

internal data Hold { holder: Holder, service: Id }

// A cleanup may run twice, so the serial number keeps a spent ticket from freeing a later hold.
internal data Ticket { slot: Size, serial: Int }

type Slot { serial: Int, hold: Hold? }

internal type Holds { slots: List<Slot> = [], vacant: List<Size> = [] }

internal fn Holds.new() -> Holds { Holds {} }

internal fn Holds.add(edit self, holder: Holder, service: Id) -> Ticket {
  slot = @vacant.pop() else @add_slot()
  @slots[slot].hold = Hold { holder, service }
  Ticket { slot, serial: @slots[slot].serial }
}

fn Holds.add_slot(edit self) -> Size {
  @slots.push(Slot { serial: 0, hold: none })
  @slots.size - 1
}

// Returns none if the ticket has been spent.
internal fn Holds.get(self, ticket: Ticket) -> Hold? {
  slot = @slots[ticket.slot]
  if slot.serial == ticket.serial { slot.hold } else { none }
}

// Returns the hold, or does nothing and returns none if the ticket has been spent.
internal fn Holds.remove(edit self, ticket: Ticket) -> Hold? {
  hold = try @get(ticket)
  @slots[ticket.slot] = Slot { serial: ticket.serial + 1, hold: none }
  @vacant.push(ticket.slot)
  hold
}
