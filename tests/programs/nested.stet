// Makes the call that its argument names on one registry, inside the `with` of another. That ends
// the process, so it takes a script to check it, which is test/misuse.sh.

import registry { Error, Needs, Plan, Registry, Starter }

type Numbers {}

Numbers is Starter {
  Service = Int

  fn start(self, id: Int, _needs: Needs<Numbers>) -> Int fails Error { id }
}

fn misuse(outer: Registry<Numbers>, call: Str) {
  client = outer.client()
  var from_hub = some(client.get(0)), from_lane = some(client.get(0)), cache = client.cache()
  _ = cache.get(0).service()
  plan = Plan.parse("1:")
  warmup = outer.prepare(plan)
  with registry.Services = registry.new<Int>(2) {
    registry.run(Numbers {}, inner => match call {
      "nothing" => _ = inner.client().get(0).service()
      "run" => registry.run(Numbers {}, _ => {})
      "get" => _ = client.get(0).service()
      "drop_from_hub" => _ = from_hub.take()
      "drop_from_lane" => _ = from_lane.take()
      "cache_get" => _ = cache.get(1).service()
      "refresh" => cache.refresh()
      "clear" => cache.clear()
      "restart" => client.restart(1)
      "stop" => _ = client.stop(1)
      "recover" => _ = client.recover()
      "shut_down" => client.shut_down()
      "status" => _ = outer.status(0)
      "record" => _ = outer.record()
      "prepare" => { _prepared = outer.prepare(plan) }
      "warm_up" => _ = warmup.run()
      else => panic("there's no such call")
    })

    Log.line("allowed")
  }
}

fn main() {
  [call] = Env.args() else panic("name one call")
  with registry.Services = registry.new<Int>(2) {
    registry.run(Numbers {}, outer => misuse(outer, "{call}"))
  }
}
