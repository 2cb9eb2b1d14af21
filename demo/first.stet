// Two threads share a service that needs another. README.md shows this program.

import cores
import registry { Error, Needs, Starter }

const settings = 0
const catalog = 1

type Shop {}

Shop is Starter {
  Service = Text  // For services of several kinds, use a variant.

  fn start(self, id: Int, needs: Needs<Shop>) -> Text fails Error {
    Console.print("starting service {id}")
    if id == settings { return "euros" }

    // allow(may-not-terminate): the registry refuses circles.
    "prices in {needs.get(settings).value}"
  }

  fn stop(self, id: Int, _service: Text) { Console.print("stopping service {id}") }
}

fn main() {
  with registry.Services = registry.new<Text>(2) {
    registry.run(Shop {}, services => cores.each(2, thread => {
      client = services.client(thread)
      handle = client.get(catalog)
      Console.print(handle.service())
    }))
  }
}
