// Service n needs n / 2, so they form a tree, and every service depends on 0.

import registry { Error, Needs, Starter }
import tasks
import ./census { Census }

// What a script does to the tree's requesters.
pub type Hazard =
  | nothing
  // Service 0 takes long enough to be canceled, and the others do without a need on any error.
  | cancels
  // A limit may lose a start, so a service only counts as running once someone has seen it.
  | limits

pub type Tree { pub hazard: Hazard = :nothing }

pub data Built { serial: Int, has_need: Bool }

pub Tree is Starter {
  Service = Built

  fn start(self, id: Int, needs: Needs<Tree>) -> Built fails Error {
    if @hazard is :cancels and id == 0 and tasks.sleep(200us) is not :woke { fail :canceled }
    if id > 0 {
      // allow(may-not-terminate): the registry refuses circles, and the tree is shallow.
      need = needs.get(id / 2) catch error {
        if @hazard is not :cancels { fail error }
        return Built { serial: Census.start(id), has_need: false }
      }

      if @hazard is :limits { Census.see(id / 2, need.serial) }
    }

    serial = if @hazard is :limits { Census.next_serial() } else { Census.start(id) }
    Built { serial, has_need: true }
  }

  fn stop(self, id: Int, service: Built) {
    if @hazard is :limits {
      _notice = StopNotice { id, serial: service.serial }
      return
    }

    Census.stop(id, service.serial)
    if @hazard is :nothing
        and [2 * id, 2 * id + 1].any(child => Census.serial_of(child) is not none) {
      panic("a dependent was still running")
    }
  }
}

// A limit could cut a plain call of the census off, but not a cleanup.
unique type StopNotice { id: Int, serial: Int } cleanup note_stop(id, serial)

// Nobody may have seen the service yet.
fn note_stop(id: Int, serial: Int) {
  Census.see(id, serial)
  Census.stop(id, serial)
}
