// Requests that get no answer, on real threads and in a chain of real size.

import cores
import registry { Error, Needs, Registry, Starter }
import tasks

// Service n does without n / 2 on any error. Only a requester's cancel can cause one.
type Tree {}

data Built { serial: Int, has_need: Bool }

Tree is Starter {
  Service = Built

  fn start(self, id: Int, needs: Needs<Tree>) -> Built fails Error {
    if id == 0 and tasks.sleep(200us) is not :woke { fail :canceled }

    // allow(may-not-terminate): the registry refuses circles, and the tree is shallow.
    has_need = id == 0 or (needs.get(id / 2).has_need catch _ { false })
    Built { serial: Census.start(id), has_need }
  }

  fn stop(self, id: Int, service: Built) { Census.stop(id, service.serial) }
}

locked port Census = Running { start, stop, is_empty }

type Running { serials: Map<Int, Int> = Map(), start_count: Int = 0 }

fn Running.start(edit self, id: Int) -> Int {
  if @serials.has(id) { panic("a service started twice") }
  @start_count += 1
  @serials[id] = @start_count
  @start_count
}

fn Running.stop(edit self, id: Int, serial: Int) {
  if @serials.swap_remove(id) != serial { panic("a service stopped twice") }
}

fn Running.is_empty(self) -> Bool { @serials.is_empty() }

fn get_or_restart(services: Registry<Tree>, thread: Int, id: Int) fails Error {
  client = services.client(thread)
  if Random.below(3) == 0 { return client.restart(id / 4) }
  if not client.get(id).service().has_need { panic("a caller got a service that went without") }
}

fn race_impatient_callers() {
  count = 16
  with Census = Running {}, registry.Services = registry.new<Built>(count) {
    registry.run(Tree {}, services => cores.each(4, thread => {
      for _ in 0..10_000 {
        patience = 50us * Random.below(10)
        tasks.limit_waits(patience, () => {
          get_or_restart(services, thread, Random.below(count))
        }) catch :canceled {}
      }
    }))

    if not Census.is_empty() { panic("a service was left running") }
  }
}

// Each service asks for the next, and gives it no time to start.
type Chain { count: Size }

Chain is Starter {
  Service = Bool

  fn start(self, id: Int, needs: Needs<Chain>) -> Bool fails Error {
    // allow(may-not-terminate): a service only asks for a later one.
    id == @count - 1 or (tasks.limit_waits(0ms, () => needs.get(id + 1).value) catch _ { false })
  }
}

// It only ends up whole if the restart starts it in the reverse of its first order.
fn mend_a_long_chain(count: Size) {
  with registry.Services = registry.new<Bool>(count) {
    registry.run(Chain { count }, services => {
      client = services.client()
      for id in 0..count - 1 {
        if client.get(id).service() { panic("a service didn't give up") }
      }

      client.restart(count - 1)
      if not client.get(0).service() { panic("the restart left a service without its need") }
    })
  }
}

fn main() {
  race_impatient_callers()
  mend_a_long_chain(100_000)
}
