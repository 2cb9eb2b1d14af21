// The calls that a test can pick from, or generate.

import registry { Client, Error, Handle, Registry }
import ./world { World, plan_of, restart_and_check, stop_and_check }

pub type Call = get | get_cached | restart | stop | recover | warm_up | shut_down

// Makes the call about each of these services, and passes any handles to `visit`. Returns the
// errors that a warm-up met.
pub fn Call.make_about(
  self,
  services: Registry<World>,
  client: Client<World>,
  ids: [Int],
  visit: fn(Int, Handle<World>),
) -> List<(Int, Error)> {
  match self {
    :get => for id in ids { visit(id, client.get(id)) }
    :get_cached => {
      var cache = client.cache()
      for id in ids {
        visit(id, cache.get(id))
        cache.refresh()
      }
    }
    :restart => for id in ids { restart_and_check(services, client, id) }
    :stop => for id in ids { _ = stop_and_check(services, client, id) }
    :recover => _ = client.recover()
    :warm_up => {
      plan = plan_of(ids)
      return services.prepare(plan).run()
    }
    :shut_down => client.shut_down()
  }

  []
}

// Makes it about one service, from a new client. A warm-up fails with that service's error.
pub fn Call.make(self, services: Registry<World>, id: Int, thread: Int = 0) {
  client = services.client(thread)
  for (_, error) in @make_about(services, client, [id], (_, _) => {}) { fail error }
}
