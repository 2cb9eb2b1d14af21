// Circles that a service does without, on real threads and at real size.

import cores
import registry { Error, Needs, Plan, Registry, Starter }

// All need service 0. The others form rings of this size, in which each needs the next, and the
// last does without the first.
type Rings { size: Size }

Rings is Starter {
  Service = Int

  fn start(self, id: Int, needs: Needs<Rings>) -> Int fails Error {
    if id == 0 { return id }

    // allow(may-not-terminate): the registry refuses circles.
    _ = needs.get(0)

    // allow(may-not-terminate): the registry refuses circles.
    if id % @size > 0 { return needs.get(id + 1).value }

    // allow(may-not-terminate): the registry refuses circles.
    needs.get(id + 1 - @size).value catch _ { id }
  }
}

fn check_all_running(services: Registry<Rings>, count: Size) fails Error {
  for id in 0..count {
    if services.status(id).phase is not :running { panic("a service wasn't left running") }
  }
}

fn replay(ring_size: Size, ring_count: Size) {
  (rings, count) = (Rings { size: ring_size }, 1 + ring_size * ring_count)
  var text = ""
  with registry.Services = registry.new<Int>(count) {
    registry.run(rings, services => {
      client = services.client()
      for id in 0..count { _ = client.get(id).service() }
      client.restart(0)
      check_all_running(services, count)
      text = services.record().to_text()
    })
  }

  plan = Plan.parse(text)
  with registry.Services = registry.new<Int>(count) {
    registry.run(rings, services => {
      warmup = services.prepare(plan)
      cores.each(4, _ => {
        if not warmup.run().is_empty() { panic("the warm-up failed") }
      })

      check_all_running(services, count)
    })
  }
}

fn main() {
  for _ in 0..200 { replay(2, 3) }
  replay(2, 50_000)
  replay(20_000, 5)
}
