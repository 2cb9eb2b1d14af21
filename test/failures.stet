// A failure that reaches very many services has to fit in memory.

import registry { Error, Needs, Starter }
import tasks

const count = 10_000

// The services need about a fifth of this.
const memory_limit = 100 << 20

// Each service needs the next, and the last needs the first.
type Ring {}

Ring is Starter {
  Service = Int

  fn start(self, id: Int, needs: Needs<Ring>) -> Int fails Error {
    // allow(may-not-terminate): the registry refuses circles.
    needs.get((id + 1) % count).value
  }
}

fn name_a_long_circle() {
  with registry.Services = registry.new<Int>(count) {
    registry.run(Ring {}, services => {
      _ = services.client().get(0).service() catch :circle(ids) {
        if ids.size == count + 1 { return }
        0
      }

      panic("the circle wasn't named")
    })
  }
}

// The first few services fail, each for a long reason. The others ask for some earlier ones, and
// then either do without those that failed or pass any one of the failures on.
type Outage {}

Outage is Starter {
  Service = Int

  fn start(self, id: Int, needs: Needs<Outage>) -> Int fails Error {
    if id < 5 { fail :failed(id, "a long report ".repeat(5000)) }
    var errors = List<Error>()
    for _ in 0..1 + Random.below(4) {
      // allow(may-not-terminate): a service only needs earlier ones.
      _ = needs.get(Random.below(id)) catch error { errors.push(error) }
    }

    if errors.is_empty() or Random.below(10) == 0 { return id }
    fail errors[Random.below(errors.size)]
  }
}

fn spread_long_reasons() {
  with registry.Services = registry.new<Int>(count) {
    registry.run(Outage {}, services => {
      for id in reverse 0..count {
        _ = services.client().get(id).service() catch :failed(0..=4, _) {}
      }
    })
  }
}

fn main() {
  tasks.set_process_memory_limit(memory_limit)

  // The limit doesn't apply to main's own task.
  tasks.isolated(name_a_long_circle)
  tasks.isolated(spread_long_reasons)
}
