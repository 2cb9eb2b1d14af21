// Retries and recover, on real threads and at real size.

import cores
import registry { Error, Needs, Registry, Starter }
import tasks
import ./common/census { Census, Running }

// Service n needs n / 2, and the odd ones can do without it. A third of the starts fail. The census
// counts a service from the beginning of its start, so two starts mustn't overlap either.
type Flaky {}

Flaky is Starter {
  Service = Int

  fn start(self, id: Int, needs: Needs<Flaky>) -> Int fails Error {
    serial = Census.start(id)
    if id > 0 {
      // allow(may-not-terminate): the registry refuses circles, and the tree is shallow.
      _ = needs.get(id / 2) catch error {
        if id % 2 == 0 {
          Census.stop(id, serial)
          fail error
        }
      }
    }

    if Random.below(3) == 0 {
      Failures.add(id)
      Census.stop(id, serial)
      fail :failed(id, "it's down")
    }

    Failures.reset(id)
    serial
  }

  fn stop(self, id: Int, serial: Int) { Census.stop(id, serial) }

  fn pause(self, id: Int, _error: Error, count: Int) -> Duration? {
    Failures.check(id, count)
    pause_for(count)
  }
}

fn pause_for(count: Int) -> Duration { 100us * (count - 1) }

locked port Failures = Counts { add, reset, check }

type Counts { by_service: Map<Int, Int> = Map() }

fn Counts.add(edit self, id: Int) { @by_service.increment(id) }

fn Counts.reset(edit self, id: Int) { @by_service.swap_remove(id) }

fn Counts.check(self, id: Int, count: Int) {
  if @by_service.get(id) != count { panic("a count was wrong") }
}

fn act(services: Registry<Flaky>, thread: Int, id: Int) fails Error {
  client = services.client(thread)
  match Random.below(8) {
    0 => _ = client.recover()
    1 => client.restart(id / 4) catch :failed(_, _) {}
    else => _ = client.get(id).service() catch :failed(_, _) {}
  }
}

fn race_through_outages() {
  count = 16
  with Census = Running.new(), Failures = Counts {}, registry.Services = registry.new<Int>(count) {
    registry.run(Flaky {}, services => {
      cores.each(4, thread => {
        for _ in 0..20_000 { act(services, thread, Random.below(count)) }
      })

      // Recover has to get there by itself, and fails at this deadline if it can't.
      tasks.limit_waits(30s, () => {
        while services.record().steps.size < count { _ = services.client().recover() }
      })
    })

    Census.check_empty()
  }
}

// Service 0 fails until it's mended. Each of the others asks for the one before, or else for 0.
type Outage { is_chain: Bool, is_tolerant: Bool }

locked port Mains = Switch { turn_on, is_on }

type Switch { has_power: Bool = false }

fn Switch.turn_on(edit self) { @has_power = true }
fn Switch.is_on(self) -> Bool { @has_power }

// A service is true if it's whole.
Outage is Starter {
  Service = Bool

  fn start(self, id: Int, needs: Needs<Outage>) -> Bool fails Error {
    if id == 0 {
      return if Mains.is_on() { true } else { fail :failed(0, "no power") }
    }

    // allow(may-not-terminate): a service only asks for an earlier one.
    needs.get(if @is_chain { id - 1 } else { 0 }).value catch error {
      if not @is_tolerant { fail error }
      false
    }
  }

  // The others are all asked for in one call, so none of them retries 0.
  fn pause(self, _id: Int, _error: Error, _count: Int) -> Duration? { 0s }
}

fn recover_many(outage: Outage, count: Size) {
  plan = registry.Plan.parse(List.filled_by(count, id => "{id}:\n").join(""))
  with Mains = Switch {}, registry.Services = registry.new<Bool>(count) {
    registry.run(outage, services => {
      _ = services.prepare(plan).run(max_tasks: 1)
      Mains.turn_on()
      client = services.client()
      if client.recover().count(((_, error)) => error is none) != count {
        panic("recover left a service out")
      }

      if not client.get(count - 1).service() { panic("recover left a service without its need") }
      if not client.recover().is_empty() { panic("recover had more to do") }
    })
  }
}

// The even services need 0. Each odd one needs the one before and then fails, and the last needs
// all the even ones.
type Brittle { count: Size }

Brittle is Starter {
  Service = Int

  fn start(self, id: Int, needs: Needs<Brittle>) -> Int fails Error {
    if id == 0 { return id }

    // allow(may-not-terminate): a service only asks for earlier ones.
    if id % 2 == 0 { return needs.get(0).value }
    first = if id == @count - 1 { 0 } else { id - 1 }

    // allow(may-not-terminate): a service only asks for earlier ones.
    for need in first..id by 2 { _ = needs.get(need) }
    fail :failed(id, "it's down")
  }
}

fn stop_under_many_failures(count: Size) {
  with registry.Services = registry.new<Int>(count) {
    registry.run(Brittle { count }, services => {
      client = services.client()
      for id in 0..count {
        _ = client.get(id).service() catch :failed(_, _) {}
      }

      if client.stop(0).size != count / 2 { panic("the stop left a service out") }
      if not client.recover().is_empty() { panic("the stop gave recover something to do") }
      if services.status(count - 1).generation != 0 { panic("the stop ended a failure") }
      client.restart(0) catch :failed(_, _) {}
      if services.status(count - 1).generation != 1 { panic("the restart left a failure out") }
    })
  }
}

fn main() {
  stop_under_many_failures(100_000)
  race_through_outages()
  for is_chain in [false, true] {
    for is_tolerant in [false, true] { recover_many(Outage { is_chain, is_tolerant }, 100_000) }
  }
}
