// Starters that make their requests from isolated calls or other threads, where a panic can end a
// request and its start apart.

import cores
import registry { Error, Needs, Starter }
import sim
import tasks

with registry.Services = registry.new<Int>(2)

// Service 1 takes an hour. Service 0 asks for it from elsewhere, and panics meanwhile.
type Elsewhere = in_isolation | on_thread

type Doomed { asks: Elsewhere }

Doomed is Starter {
  Service = Int

  fn start(self, id: Int, needs: Needs<Doomed>) -> Int fails Error {
    if id == 1 {
      return if tasks.sleep(1h) is :woke { 1 } else { fail :canceled }
    }

    tasks.cancel_when(
      () => match @asks {
        // allow(may-not-terminate): service 1 asks for nothing.
        :in_isolation => tasks.isolated(() => needs.get(1).value) catch tasks.StopReport(_) { 0 }
        // allow(may-not-terminate): service 1 asks for nothing.
        :on_thread => cores.map([1, 1], need => needs.get(need).value).sum()
      },
      () => if tasks.sleep(1s) is :woke { panic("another of the starter's tasks broke") },
    )
  }
}

test "a request from elsewhere counts as unanswered if its starter crashes" {
  sim.set_max_delay(0ms)
  sim.allow_panics(1)
  registry.run(Doomed { asks: each(Elsewhere.all) }, services => {
    client = services.client()
    expect tasks.isolated(() => client.get(0).service()) fails tasks.StopReport { .. }
    expect services.status(0).phase == :failed(:crashed(0))
    client.restart(1)
    expect client.get(0).generation() == 1
  })
}

// Service 1 panics. Service 0 contains that, and then takes an hour.
type Guarded {}

Guarded is Starter {
  Service = Int

  fn start(self, id: Int, needs: Needs<Guarded>) -> Int fails Error {
    if id == 1 { panic("it always does") }

    // allow(may-not-terminate): service 1 asks for nothing.
    need = tasks.isolated(() => needs.get(1).value) catch tasks.StopReport(_) { 0 }
    _ = tasks.sleep(1h)
    need
  }
}

test "a request that crashed wasn't canceled, but a restart still covers its asker" {
  sim.set_max_delay(0ms)
  sim.allow_panics(1)
  registry.run(Guarded {}, services => {
    client = services.client()
    _held = tasks.limit_waits(1s, () => client.get(0))
    expect client.restart(1) fails :holding(0)
  })
}
