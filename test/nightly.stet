// A stop has to free its services' memory, though lanes and caches have had pointers to them.

import registry { Error, Needs, Starter }
import tasks

// A start briefly has two copies of its index, so there's no room for an old one beside it.
const index_size = 40 << 20
const memory_limit = 100 << 20

const count = 3

type Indexes {}

Indexes is Starter {
  Service = List<u8>

  fn start(self, _id: Int, _needs: Needs<Indexes>) -> List<u8> fails Error {
    List.filled(index_size, u8(1))
  }
}

fn use_each_index_in_turn() {
  with registry.Services = registry.new<List<u8>>(count) {
    registry.run(Indexes {}, services => {
      client = services.client()
      var cache = client.cache()
      for id in 0..count {
        for thread in 0..4 { _ = services.client(thread).get(id).generation() }
        _ = cache.get(id).generation()
        cache.clear()

        // This leaves each lane a new generation that it has yet to pick up.
        if id == 1 { client.restart(id) }
        if client.stop(id) != [id] { panic("the index wasn't stopped") }
      }
    })
  }
}

fn main() {
  tasks.set_process_memory_limit(memory_limit)

  // The limit doesn't apply to main's own task.
  tasks.isolated(use_each_index_in_turn)
}
