// What a simulation can't show: real threads racing with restarts and stops, and a registry of real
// size.

import cores
import registry { Error, Needs, Plan, Registry, Starter }
import tasks

// Service n needs n / 2, so they form a tree, and every service depends on 0.
type Tree {}

Tree is Starter {
  Service = Int

  fn start(self, id: Int, needs: Needs<Tree>) -> Int fails Error {
    // allow(may-not-terminate): the registry refuses circles, and the tree is shallow.
    if id > 0 { _ = needs.get(id / 2) }
    Census.start(id)
  }

  fn stop(self, id: Int, serial: Int) { Census.stop(id, serial) }
}

// The serial number of each service that's running.
locked port Census = Running { start, stop, is_running, start_count, is_empty }

type Running { serials: Map<Int, Int> = Map(), starts: Int = 0 }

fn Running.start(edit self, id: Int) -> Int {
  if @serials.has(id) { panic("a service started twice") }
  @starts += 1
  @serials[id] = @starts
  @starts
}

fn Running.stop(edit self, id: Int, serial: Int) {
  if @serials.swap_remove(id) != serial { panic("a service stopped twice") }
  if @serials.has(2 * id) or @serials.has(2 * id + 1) { panic("a dependent was still running") }
}

fn Running.is_running(self, id: Int, serial: Int) -> Bool { @serials.get(id) == serial }
fn Running.start_count(self) -> Int { @starts }
fn Running.is_empty(self) -> Bool { @serials.is_empty() }

// Looks services up, two at a time, until the registry shuts down.
fn look_up(services: Registry<Tree>, thread: Int, count: Size) {
  client = services.client(thread)
  var cache = client.cache()
  loop {
    (first, second) = (Random.below(count), Random.below(count))
    {
      handle = client.get(first)
      serial = cache.get(second).service()
      if not Census.is_running(first, handle.service()) or not Census.is_running(second, serial) {
        panic("a service stopped under a handle")
      }
    } catch :shut_down {
      return
    }

    cache.refresh()
  }
}

fn race_with_restarts() {
  count = 32
  with Census = Running {}, registry.Services = registry.new<Int>(count) {
    registry.run(Tree {}, services => cores.each(4, thread => {
      if thread > 0 { return look_up(services, thread, count) }
      client = services.client()
      for _ in 0..3000 { client.restart(Random.below(count)) }
      client.shut_down()
    }))

    if not Census.is_empty() { panic("a service was left running") }
  }
}

// Every thread restarts now and then, so that one's restart meets another's starts and restocking.
fn race_restarts_with_each_other() {
  count = 256
  with Census = Running {}, registry.Services = registry.new<Int>(count) {
    registry.run(Tree {}, services => cores.each(4, thread => {
      client = services.client(thread)
      var cache = client.cache()
      for _ in 0..1000 {
        for _ in 0..Random.below(40) {
          id = Random.below(count)
          if not Census.is_running(id, cache.get(id).service()) { panic("a service had stopped") }
          cache.refresh()
        }

        cache.clear()
        client.restart(Random.below(1 << Random.below(9)))
      }
    }))

    if not Census.is_empty() { panic("a service was left running") }
  }
}

// The caches last the whole run and are only refreshed, so a lane is always being filled when a
// restart begins. Restarts overlap, and those that run out of time leave their recalls behind.
fn race_caches_with_impatient_restarts() {
  count = 16
  with Census = Running {}, registry.Services = registry.new<Int>(count) {
    registry.run(Tree {}, services => cores.each(4, thread => {
      // A thread that has to wait for its lane's lock is far likelier to be overtaken.
      client = services.client(thread % 2)
      var cache = client.cache()
      for _ in 0..10_000 {
        for _ in 0..Random.below(40) {
          id = Random.below(count)
          if not Census.is_running(id, cache.get(id).service()) { panic("a service had stopped") }
          cache.refresh()
        }

        patience = if Random.below(2) == 0 { 20us * Random.below(10) } else { forever }
        tasks.limit_waits(patience, () => client.restart(Random.below(count))) catch error {
          if error is not :canceled | :holding(_) { fail error }
        }

        cache.refresh()
      }
    }))

    if not Census.is_empty() { panic("a service was left running") }
  }
}

// Only `stop` stops anything here, so its results have to account for every start.
fn race_stops_with_lookups() {
  count = 32
  with Census = Running {}, registry.Services = registry.new<Int>(count) {
    registry.run(Tree {}, services => {
      counts = cores.map([0, 1, 2, 3], thread => {
        client = services.client(thread % 2)
        var cache = client.cache(), stop_count = 0
        for _ in 0..5000 {
          for _ in 0..Random.below(40) {
            id = Random.below(count)
            if not Census.is_running(id, cache.get(id).service()) { panic("a service had stopped") }
            cache.refresh()
          }

          cache.clear()
          patience = if Random.below(2) == 0 { 20us * Random.below(10) } else { forever }
          stopped = tasks.limit_waits(
            patience,
            () => client.stop(Random.below(count)),
          ) catch :canceled {
            continue
          }

          stop_count += stopped.size
        }

        stop_count
      })

      stop_count = counts.sum() + services.client().stop(0).size
      if stop_count != Census.start_count() { panic("the stops didn't return what they stopped") }
      if not Census.is_empty() { panic("a service was left running") }
    })
  }
}

fn stop_all(count: Size) {
  ids = List.filled_by(count, id => id)
  with Census = Running {}, registry.Services = registry.new<Int>(count) {
    registry.run(Tree {}, services => {
      client = services.client()
      for id in ids { _ = client.get(id).service() }
      if client.stop(0) != ids or not Census.is_empty() { panic("the stop left something out") }
    })

    if Census.start_count() != count { panic("the stop started a service") }
  }
}

fn warm_up_and_restart(count: Size) {
  var text = "0:\n"
  for id in 1..count { text.add("{id}: {id / 2}\n") }
  plan = Plan.parse(text)

  with Census = Running {}, registry.Services = registry.new<Int>(count) {
    registry.run(Tree {}, services => {
      client = services.client()
      warmup = services.prepare(plan)
      cores.each(4, _ => {
        if not warmup.run().is_empty() { panic("the warm-up failed") }
      })

      client.restart(0)
      if services.record().steps.size != count { panic("the restart left something out") }
    })

    if Census.start_count() != 2 * count { panic("a service didn't start once per generation") }
    if not Census.is_empty() { panic("a service was left running") }
  }
}

fn main() {
  race_with_restarts()
  race_restarts_with_each_other()
  race_caches_with_impatient_restarts()
  race_stops_with_lookups()
  stop_all(100_000)
  warm_up_and_restart(100_000)
}
