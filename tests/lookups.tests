import cores
import registry
import tasks
import ./world { Instance, Lives, Script, Witness, World, ask, in_world, needing, use }

with Witness = Lives.new(), registry.Services = registry.new<Instance>(2)

test "every thread sees the new generation after a restart" (thread: Int) {
  in_world([needing([1]), Script {}], services => {
    client = services.client(thread)
    for generation in 0..3 {
      for _ in 0..2 { expect client.get(0).generation() == generation }
      services.client().restart(1)
    }
  })
}

test "a restart waits for a handle from a repeat lookup, and lets its client finish" {
  thread = each(0, 5, 63)
  in_world([needing([1]), Script {}], services => {
    _ = ask(services, 0, thread)
    _ = tasks.all(
      () => {
        _ = tasks.sleep(1s)
        services.client().restart(1)
      },
      () => {
        client = services.client(thread)
        held = client.get(0)
        use(held, () => { _ = tasks.sleep(1m) })

        // The second of these would find the old generation in the lane, if the first had left it.
        for _ in 0..2 { expect client.get(1).generation() == 0 }
      },
    )

    expect ask(services, 1, thread) == :got(Instance { id: 1, serial: 2 })
  })
}

test "a lookup that races with a restart never leaves a stopped service behind" {
  in_world([Script { takes: 0ms }], services => {
    _ = ask(services, 0)
    simulate(only: [], () => {
      _ = cores.map([0, 1, 2], thread => {
        client = services.client(thread)
        if thread == 0 { return client.restart(0) }
        for _ in 0..2 {
          use(client.get(0), () => {})
        }
      })
    })

    for thread in 0..3 { expect services.client(thread).get(0).generation() == 1 }
  })
}

test "a cache starts what it's asked for, and passes errors on" {
  in_world([Script { ending: :breaks }, Script {}], services => {
    client = services.client()
    var cache = client.cache()
    for _ in 0..2 {
      expect cache.get(1).service() == Instance { id: 1, serial: 0 }
      expect cache.get(0) fails :failed(0, "attempt 1")
      expect cache.get(2) fails :unknown(2)
      expect cache.get(-1) fails :unknown(-1)
    }
  })
}

test "a cache holds a restart up until it's refreshed" {
  is_repeat_lookup = each(false, true)
  in_world([Script {}], services => {
    if is_repeat_lookup { _ = ask(services, 0) }
    _ = tasks.all(
      () => {
        _ = tasks.sleep(1s)
        services.client().restart(0)
      },
      () => {
        client = services.client()
        var cache = client.cache()
        use(cache.get(0), () => { _ = tasks.sleep(1m) })
        expect cache.get(0).generation() == 0
        cache.refresh()
        expect cache.get(0).generation() == 1
      },
    )
  })
}

test "a refresh keeps handles that nobody is waiting for, and a clear drops them" {
  in_world([Script {}], services => {
    _ = ask(services, 0)
    client = services.client()
    var cache = client.cache()
    expect cache.get(0).generation() == 0
    cache.refresh()
    expect client.restart(0) fails :holding(0)
    cache.clear()
    expect client.restart(0) succeeds
  })
}

test "a refresh drops the handles that each restart is waiting for, and keeps the others" {
  in_world([Script {}, Script {}], services => {
    for id in [0, 1] { _ = ask(services, id) }
    client = services.client()
    var cache = client.cache()
    _ = cache.get(1).generation()
    for generation in 0..3 {
      expect cache.get(0).generation() == generation
      _ = tasks.all(
        () => {
          _ = tasks.sleep(1s)
          cache.refresh()
        },
        () => services.client().restart(0),
      )
    }

    expect client.restart(1) fails :holding(1)
  })
}

test "a handle that's swapped out of a cache outlasts a clear" {
  in_world([Script {}, Script {}], services => {
    for id in [0, 1] { _ = ask(services, id) }
    (client, other) = (services.client(0), services.client(1))
    var cache = client.cache()
    _swapped = replace(edit cache.get(0), other.get(1))
    cache.clear()
    expect client.restart(0) fails :holding(0)
    expect other.restart(1) succeeds
  })
}

test "restarts that overlap never restock a lane with a stopped service" {
  in_world([Script { needs: [1], takes: 0ms }, Script { takes: 0ms }], services => {
    for thread in 0..3 {
      for id in [0, 1] { _ = ask(services, id, thread) }
    }

    simulate(only: [], () => {
      _ = cores.map([0, 1, 2], thread => {
        client = services.client(thread)
        if thread < 2 { return client.restart(thread) }
        var cache = client.cache()
        for id in [0, 1, 0] {
          use(cache.get(id), () => { _ = tasks.sleep(1ms) })
          cache.refresh()
        }
      })
    })

    for thread in 0..3 {
      client = services.client(thread)
      for id in [0, 1] {
        expect client.get(id).generation() == services.status(id).generation
      }
    }
  })
}

// A cache gives its handles back in batches of 64.
test "a cache of any size lets a restart through once it's cleared or refreshed" {
  (count, is_cleared) = (each(63, 64, 65, 128, 129, 200), each(true, false))
  scripts =
    List.filled_by(count, id => Script { needs: if id == 0 { [] } else { [0] }, takes: 0ms })
  with registry.Services = registry.new<Instance>(count) {
    in_world(scripts, services => {
      // Most of the handles come from the lane, and every fiftieth from the hub.
      for id in 0..count {
        if id % 50 != 49 { _ = ask(services, id) }
      }

      client = services.client()
      var cache = client.cache()
      for id in 0..count { expect cache.get(id).generation() == 0 }
      _ = tasks.all(
        () => {
          _ = tasks.sleep(1s)
          expect Witness.stops().is_empty()
          if is_cleared { cache.clear() } else { cache.refresh() }
        },
        () => tasks.limit_waits(1m, () => services.client().restart(0)),
      )

      for id in 0..count { expect cache.get(id).generation() == 1 }
    })
  }
}
