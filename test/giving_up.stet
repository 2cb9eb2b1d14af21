// Requests that get no answer, on real threads and in a chain of real size.

import cores
import registry { Error, Needs, Registry, Starter }
import tasks
import ./common/census { Census, Running }
import ./common/tree { Built, Tree }

fn get_or_restart(services: Registry<Tree>, thread: Int, id: Int) fails Error {
  client = services.client(thread)
  if Random.below(3) == 0 { return client.restart(id / 4) }
  if not client.get(id).service().has_need { panic("a caller got a service that went without") }
}

fn race_impatient_callers() {
  count = 16
  with Census = Running.new(), registry.Services = registry.new<Built>(count) {
    registry.run(Tree { hazard: :cancels }, services => cores.each(4, thread => {
      for _ in 0..10_000 {
        patience = 50us * Random.below(10)
        tasks.limit_waits(patience, () => {
          get_or_restart(services, thread, Random.below(count))
        }) catch :canceled {}
      }
    }))

    Census.check_empty()
  }
}

// Each service asks for the next, and gives it no time to start.
type Chain { count: Size }

Chain is Starter {
  Service = Bool

  fn start(self, id: Int, needs: Needs<Chain>) -> Bool fails Error {
    // allow(may-not-terminate): a service only asks for a later one.
    id == @count - 1 or (tasks.limit_waits(0ms, () => needs.get(id + 1).value) catch _ { false })
  }
}

// It only ends up whole if the restart starts it in the reverse of its first order.
fn mend_a_long_chain(count: Size) {
  with registry.Services = registry.new<Bool>(count) {
    registry.run(Chain { count }, services => {
      client = services.client()
      for id in 0..count - 1 {
        if client.get(id).service() { panic("a service didn't give up") }
      }

      client.restart(count - 1)
      if not client.get(0).service() { panic("the restart left a service without its need") }
    })
  }
}

fn main() {
  race_impatient_callers()
  mend_a_long_chain(100_000)
}
