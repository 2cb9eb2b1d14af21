// A limit on processor time stops its caller at whichever step it has reached, which no simulation
// does. Wherever that is, it must leave no hold, no turn and no start behind.

import cores
import registry { Error, Needs, Registry, Starter }
import tasks

const count = 64

// Service n needs n / 2.
type Tree {}

Tree is Starter {
  Service = Int

  fn start(self, id: Int, needs: Needs<Tree>) -> Int fails Error {
    // allow(may-not-terminate): the registry refuses circles, and the tree is shallow.
    if id > 0 { _ = needs.get(id / 2) }
    id
  }
}

// Only ends when it's stopped. A start that an earlier limit stopped is the only error to expect.
fn churn(services: Registry<Tree>, thread: Int) fails Error {
  client = services.client(thread)
  var cache = client.cache()
  loop {
    {
      for _ in 0..Random.below(40) {
        id = Random.below(count)
        if cache.get(id).service() != client.get(id).service() { panic("a lookup was wrong") }
        cache.refresh()
      }
    } catch :crashed(_) {}

    cache.clear()
    client.restart(Random.below(1 << Random.below(7))) catch :crashed(_) {}
  }
}

fn churn_until_stopped(services: Registry<Tree>, thread: Int) fails Error {
  limits = tasks.Limits { cpu: :total(1ms) }
  tasks.isolated(limits: limits, () => churn(services, thread)) catch tasks.StopReport(report) {
    if report.reason is not :cpu { panic("something other than the limit stopped a caller") }
  }
}

fn main() {
  with registry.Services = registry.new<Int>(count) {
    // A wait for something that was left behind would fail at this deadline.
    tasks.limit_waits(50s, () => registry.run(Tree {}, services => {
      for thread_count in [1, 4] {
        cores.each(thread_count, thread => {
          for _ in 0..150 { churn_until_stopped(services, thread) }
        })

        client = services.client()
        for id in 0..count {
          client.restart(id) catch :crashed(_) {}
        }

        if services.record().steps.size != count { panic("a service couldn't be started again") }
      }
    }))
  }
}
