// A limit on processor time stops its caller at whichever step it has reached, which no simulation
// does. Wherever that is, it must leave no hold, no turn and no start behind, and skip no stop.

import cores
import registry { Error, Registry }
import tasks
import ./common/census { Census, Running }
import ./common/tree { Built, Tree }

const count = 64

fn keep_restarting(services: Registry<Tree>) fails Error {
  client = services.client()
  loop {
    client.restart(0)
    Census.see(0, client.get(0).service().serial)
  }
}

// Only ends when it's stopped. A start that an earlier limit stopped is the only error to expect.
fn churn(services: Registry<Tree>, thread: Int) fails Error {
  client = services.client(thread)
  var cache = client.cache()
  loop {
    {
      for _ in 0..Random.below(40) {
        id = Random.below(count)
        serial = cache.get(id).service().serial
        if serial != client.get(id).service().serial { panic("a lookup was wrong") }
        Census.see(id, serial)
        cache.refresh()
      }
    } catch :crashed(_) {}

    cache.clear()
    client.restart(Random.below(1 << Random.below(7))) catch :crashed(_) {}
  }
}

fn until_stopped(work: concurrent fn() fails Error) fails Error {
  limits = tasks.Limits { cpu: :total(1ms) }
  tasks.isolated(limits: limits, work) catch tasks.StopReport(report) {
    if report.reason is not :cpu { panic("something other than the limit stopped a caller") }
  }
}

fn main() {
  with Census = Running.new(), registry.Services = registry.new<Built>(count) {
    // A wait for something that was left behind would fail at this deadline.
    tasks.limit_waits(50s, () => registry.run(Tree { hazard: :limits }, services => {
      for _ in 0..150 { until_stopped(() => keep_restarting(services)) }
      for thread_count in [1, 4] {
        cores.each(thread_count, thread => {
          for _ in 0..150 { until_stopped(() => churn(services, thread)) }
        })

        client = services.client()
        for id in 0..count {
          client.restart(id) catch :crashed(_) {}
        }

        if services.record().steps.size != count { panic("a service couldn't be started again") }
      }
    }))

    Census.check_empty()
  }
}
