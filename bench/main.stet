// Times the registry on real threads.

import cores
import registry { Error, Needs, Registry, Starter }

const service_count = 16
const lookup_count = 10_000_000

type Numbers {}

Numbers is Starter {
  Service = Int

  fn start(self, id: Int, _needs: Needs<Numbers>) -> Int fails Error { id }
}

// Prints how long each of one thread's lookups takes, when this many threads are making them.
fn time_lookups(name: Str, threads: Int, look_up: concurrent fn(Int) -> Int fails Error) {
  began = Clock.monotonic()
  cores.each(threads, thread => {
    if look_up(thread) != lookup_count / 2 * (service_count - 1) { panic("a lookup was wrong") }
  })

  nanos = F64((Clock.monotonic() - began).micros()) * 1000.0 / F64(lookup_count)
  Console.print("{name}, {threads.with_noun("thread", "threads")}: {nanos.to_fixed(1)} ns")
}

fn sum_by_handles(services: Registry<Numbers>, thread: Int) -> Int {
  client = services.client(thread)
  var sum = 0
  for n in 0..lookup_count { sum += client.get(n % service_count).service() }
  sum
}

// A job here is 1,000 lookups.
fn sum_by_cache(services: Registry<Numbers>, thread: Int) -> Int {
  client = services.client(thread)
  var cache = client.cache(), sum = 0
  for first in 0..lookup_count by 1000 {
    for n in first..first + 1000 { sum += cache.get(n % service_count).service() }
    cache.refresh()
  }

  sum
}

fn main() {
  with registry.Services = registry.new<Int>(service_count) {
    registry.run(Numbers {}, services => {
      for threads in [1, cores.count()] {
        time_lookups("get and drop a handle", threads, thread => sum_by_handles(services, thread))
        time_lookups("look in a cache", threads, thread => sum_by_cache(services, thread))
      }

      time_lookups("get and drop, all on one lane", cores.count(), _ => sum_by_handles(services, 0))
    })
  }
}
