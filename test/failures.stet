// A failure that reaches very many services has to fit in memory.

import registry { Error, Needs, Starter }
import tasks

const count = 10_000

// The services need about a fifth of this.
const memory_limit = 100 << 20

// Each service needs the next, and the last needs the first.
type Ring {}

Ring is Starter {
  Service = Int

  fn start(self, id: Int, needs: Needs<Ring>) -> Int fails Error {
    // allow(may-not-terminate): the registry refuses circles.
    needs.get((id + 1) % count).value
  }
}

fn name_a_long_circle() {
  with registry.Services = registry.new<Int>(count) {
    registry.run(Ring {}, services => {
      _ = services.client().get(0).service() catch :circle(ids) {
        if ids.size == count + 1 { return }
        0
      }

      panic("the circle wasn't named")
    })
  }
}

fn main() {
  tasks.set_process_memory_limit(memory_limit)

  // The limit doesn't apply to main's own task.
  tasks.isolated(name_a_long_circle)
}
