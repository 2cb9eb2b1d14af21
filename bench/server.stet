// The life of a large server, five times over. This is the load that the package is tuned on.
//
// A thread takes turns between new clients and its cache, for a *stretch* of requests each. It
// clears the cache at the end of a stretch, since a new client could otherwise wait for a restart
// that's waiting for the cache. An argument sets the stretch, which is half of the requests.

import cores
import random
import registry { Client, Error, Needs, Plan, Registry, Starter }

const life_count = 5
const thread_count = 4
const layer_count = 10
const layer_size = 500
const service_count = layer_count * layer_size
const popular_count = 50
const request_count = 1_000_000
const lookup_count = 8
const requests_per_restart = 20_000

type Server { needs: List<List<Int>>, popular: List<Int> }

fn Server.new(seed: Int) -> Server {
  var rng = random.new(seed)
  needs = List.filled_by(service_count, id => {
    layer = id / layer_size
    count = if layer == 0 { 0 } else { 2 + rng.below(3) }
    List.filled_by(count, _ => (layer - 1) * layer_size + rng.below(layer_size))
  })

  Server { needs, popular: List.filled_by(popular_count, _ => rng.below(service_count)) }
}

// A service is its own number.
Server is Starter {
  Service = Int

  fn start(self, id: Int, needs: Needs<Server>) -> Int fails Error {
    // allow(may-not-terminate): a service only needs those in the layer below.
    for need in @needs[id] { check(needs.get(need).value == need) }
    id
  }
}

fn check(is_right: Bool) {
  if not is_right { panic("the registry gave a wrong answer") }
}

// Picks a service with one draw and no branch, so that the time is the registry's.
fn Server.pick(self, edit rng: random.Rng) -> Int {
  bits = rng.below(1 << 60)
  popular = @popular[((bits & 0xfffff) * popular_count) >> 20]
  other = (((bits >> 20) & 0xfffff) * service_count) >> 20
  popular + (other - popular) * Int(bits >> 40 < (1 << 20) / 5)
}

fn Server.request_by_handles(self, client: Client<Server>, edit rng: random.Rng) {
  var ids = [0; lookup_count]
  for edit id in ids { id = @pick(edit rng) }
  (a, b, c, d) = (client.get(ids[0]), client.get(ids[1]), client.get(ids[2]), client.get(ids[3]))
  (e, f, g, h) = (client.get(ids[4]), client.get(ids[5]), client.get(ids[6]), client.get(ids[7]))
  first = a.service() + b.service() + c.service() + d.service()
  check(first + e.service() + f.service() + g.service() + h.service() == ids.sum())
}

fn Server.serve(self, services: Registry<Server>, thread: Int, stretch: Int, seed: Int) {
  own_client = services.client(thread)
  var cache = own_client.cache(), rng = random.new(seed)
  for first in 0..request_count by stretch {
    uses_cache = (first / stretch + thread) % 2 == 1
    for _ in first..min(first + stretch, request_count) {
      if uses_cache {
        for _ in 0..lookup_count {
          id = @pick(edit rng)
          check(cache.get(id).service() == id)
        }

        cache.refresh()
      } else {
        @request_by_handles(services.client(thread), edit rng)
      }

      if rng.below(requests_per_restart) == 0 {
        cache.clear()
        own_client.restart(rng.below(service_count))
      }
    }

    cache.clear()
  }
}

// Returns the recording.
fn Server.first_run(self, stretch: Int, seed: Int) -> Text {
  with registry.Services = registry.new<Int>(service_count) {
    registry.run(self, services => {
      cores.each(thread_count, thread => {
        client = services.client(thread)
        for n in 0..service_count {
          id = (n * 7919 + thread * service_count / thread_count) % service_count
          check(client.get(id).service() == id)
        }

        @serve(services, thread, stretch, seed + thread)
      })

      services.record().to_text()
    })
  }
}

fn Server.warm_up(self, recording: Str) {
  plan = Plan.parse(recording)
  with registry.Services = registry.new<Int>(service_count) {
    registry.run(self, services => {
      warmup = services.prepare(plan)
      cores.each(thread_count, _ => check(warmup.run().is_empty()))
      check(plan.steps.size == service_count)
    })
  }
}

fn main() {
  stretch = Env.args().first()?.to_int() else request_count / 2
  var serving = 0ms, warming = 0ms
  for life in 0..life_count {
    server = Server.new(life)
    began = Clock.monotonic()
    recording = server.first_run(stretch, seed: 100 * (life + 1))
    recorded = Clock.monotonic()
    server.warm_up(recording)
    serving += recorded - began
    warming += Clock.monotonic() - recorded
  }

  Log.line("first runs: {serving.ms()} ms, warm-ups: {warming.ms()} ms")
}
