// A server that rides out an outage.

import registry { Error, Needs, Registry, Starter }
import tasks

const database = 0
const pages = 1

type Site { outage_ends: MonotonicTime }

Site is Starter {
  Service = Text

  fn start(self, id: Int, needs: Needs<Site>) -> Text fails Error {
    if id == pages {
      // allow(may-not-terminate): the registry refuses circles.
      source = needs.get(database) catch _ { return "a stale page" }
      return "a page from {source.value}"
    }

    if Clock.monotonic() < @outage_ends { fail :failed(id, "connection refused") }
    "the database"
  }

  fn pause(self, _id: Int, _error: Error, count: Int) -> Duration? { min(500ms * count, 30s) }
}

fn serve(services: Registry<Site>) fails Error {
  for _ in 0..4 {
    Console.print(services.client().get(pages).service())
    status = services.status(database)
    if status.due_in is some(time) {
      Console.print("  the database's failure {status.failure_count} is due in {time}")
    }

    _ = tasks.sleep(800ms)
  }
}

// Its client holds no handles, so this only fails when the server stops.
fn keep_recovering(services: Registry<Site>) fails Error {
  client = services.client()
  while tasks.sleep(1s) is :woke {
    for (id, error) in client.recover() {
      Console.print(if error is some(why) { "  {why}" } else { "  service {id} is back" })
    }
  }
}

fn main() {
  with registry.Services = registry.new<Text>(2) {
    registry.run(Site { outage_ends: Clock.monotonic() + 1.5s }, services => {
      tasks.cancel_when(
        () => serve(services),
        () => {
          keep_recovering(services) catch _ {}
        },
      )
    })
  }
}
