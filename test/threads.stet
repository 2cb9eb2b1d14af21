// What a simulation can't show: real threads racing with restarts and stops, and a registry of real
// size.

import cores
import registry { Cache, Plan, Registry }
import tasks
import ./common/census { Census, Running }
import ./common/tree { Built, Tree }

fn check_running(id: Int, service: Built) {
  if Census.serial_of(id) != service.serial { panic("a service stopped under a handle") }
}

// Makes a few lookups in a cache, and refreshes it after each.
fn look_up_some(edit cache: Cache<Tree>, count: Size) {
  for _ in 0..Random.below(40) {
    id = Random.below(count)
    check_running(id, cache.get(id).service())
    cache.refresh()
  }
}

// Looks services up, two at a time, until the registry shuts down.
fn look_up(services: Registry<Tree>, thread: Int, count: Size) {
  client = services.client(thread)
  var cache = client.cache()
  loop {
    (first, second) = (Random.below(count), Random.below(count))
    {
      handle = client.get(first)
      cached = cache.get(second).service()
      check_running(first, handle.service())
      check_running(second, cached)
    } catch :shut_down {
      return
    }

    cache.refresh()
  }
}

fn race_with_restarts() {
  count = 32
  with Census = Running.new(), registry.Services = registry.new<Built>(count) {
    registry.run(Tree {}, services => cores.each(4, thread => {
      if thread > 0 { return look_up(services, thread, count) }
      client = services.client()
      for _ in 0..3000 { client.restart(Random.below(count)) }
      client.shut_down()
    }))

    Census.check_empty()
  }
}

// Every thread restarts now and then, so that one's restart meets another's starts and restocking.
fn race_restarts_with_each_other() {
  count = 256
  with Census = Running.new(), registry.Services = registry.new<Built>(count) {
    registry.run(Tree {}, services => cores.each(4, thread => {
      client = services.client(thread)
      var cache = client.cache()
      for _ in 0..1000 {
        look_up_some(edit cache, count)
        cache.clear()
        client.restart(Random.below(1 << Random.below(9)))
      }
    }))

    Census.check_empty()
  }
}

// The caches last the whole run and are only refreshed, so a lane is always being filled when a
// restart begins. Restarts overlap, and those that run out of time leave their recalls behind.
fn race_caches_with_impatient_restarts() {
  count = 16
  with Census = Running.new(), registry.Services = registry.new<Built>(count) {
    registry.run(Tree {}, services => cores.each(4, thread => {
      // A thread that has to wait for its lane's lock is far likelier to be overtaken.
      client = services.client(thread % 2)
      var cache = client.cache()
      for _ in 0..10_000 {
        look_up_some(edit cache, count)
        patience = if Random.below(2) == 0 { 20us * Random.below(10) } else { forever }
        tasks.limit_waits(patience, () => client.restart(Random.below(count))) catch error {
          if error is not :canceled | :holding(_) { fail error }
        }

        cache.refresh()
      }
    }))

    Census.check_empty()
  }
}

// Only `stop` stops anything here, so its results have to account for every start.
fn race_stops_with_lookups() {
  count = 32
  with Census = Running.new(), registry.Services = registry.new<Built>(count) {
    registry.run(Tree {}, services => {
      counts = cores.map([0, 1, 2, 3], thread => {
        client = services.client(thread % 2)
        var cache = client.cache(), stop_count = 0
        for _ in 0..5000 {
          look_up_some(edit cache, count)
          cache.clear()
          patience = if Random.below(2) == 0 { 20us * Random.below(10) } else { forever }
          stopped = tasks.limit_waits(
            patience,
            () => client.stop(Random.below(count)),
          ) catch :canceled {
            continue
          }

          stop_count += stopped.size
        }

        stop_count
      })

      stop_count = counts.sum() + services.client().stop(0).size
      if stop_count != Census.start_count() { panic("the stops didn't return what they stopped") }
      Census.check_empty()
    })
  }
}

fn stop_all(count: Size) {
  ids = List.filled_by(count, id => id)
  with Census = Running.new(), registry.Services = registry.new<Built>(count) {
    registry.run(Tree {}, services => {
      client = services.client()
      for id in ids { _ = client.get(id).generation() }
      if client.stop(0) != ids { panic("the stop left something out") }
      Census.check_empty()
    })

    if Census.start_count() != count { panic("the stop started a service") }
  }
}

fn warm_up_and_restart(count: Size) {
  var text = "0:\n"
  for id in 1..count { text.add("{id}: {id / 2}\n") }
  plan = Plan.parse(text)

  with Census = Running.new(), registry.Services = registry.new<Built>(count) {
    registry.run(Tree {}, services => {
      client = services.client()
      warmup = services.prepare(plan)
      cores.each(4, _ => {
        if not warmup.run().is_empty() { panic("the warm-up failed") }
      })

      client.restart(0)
      if services.record().steps.size != count { panic("the restart left something out") }
    })

    if Census.start_count() != 2 * count { panic("a service didn't start once per generation") }
    Census.check_empty()
  }
}

fn main() {
  race_with_restarts()
  race_restarts_with_each_other()
  race_caches_with_impatient_restarts()
  race_stops_with_lookups()
  stop_all(100_000)
  warm_up_and_restart(100_000)
}
