// A small shop's services: a cold start, a restart, a circle, and a warm start from a recording.

import cores
import registry { Error, Needs, Plan, Starter }
import tasks

// A service's number is its position here.
type Part = settings | database | mailer | orders | prices | discounts

type Shop {}

Shop is Starter {
  Service = Text

  fn start(self, id: Int, needs: Needs<Shop>) -> Text fails Error {
    part = Part.all[id]
    wanted: List<Part> = match part {
      :settings => []
      :database | :mailer => [:settings]
      :orders => [:database, :mailer]
      // These two are a mistake, which the registry reports.
      :prices => [:discounts]
      :discounts => [:prices]
    }

    // This stands for slow work, such as reading a large file.
    if tasks.sleep(100ms) is not :woke { fail :canceled }

    var names = List<Text>()

    // allow(may-not-terminate): the registry refuses circles.
    for need in wanted { names.push(needs.get(Int(need)).value) }
    if names.is_empty() { part.name } else { "{part.name}({names.join(", ")})" }
  }

  fn stop(self, id: Int, _service: Text) { Console.print("  stopping {Part.all[id].name}") }
}

fn first_run() -> Text {
  with registry.Services = registry.new<Text>(Part.all.size) {
    registry.run(Shop {}, services => {
      Console.print("Three threads share one start:")
      cores.each(3, thread => {
        client = services.client(thread)
        orders = client.get(Int(Part.orders))
        Console.print("  {orders.service()}")
      })

      Console.print("Two threads run into a circle:")
      cores.each(2, thread => {
        client = services.client(thread)
        _handle = client.get(Int(Part.prices) + thread) catch error {
          return Console.print("  {error}")
        }
      })

      Console.print("Restarting the database:")
      services.client().restart(Int(Part.database))

      Console.print("Shutting down:")
      services.record().to_text()
    })
  }
}

fn next_run(plan: Plan) {
  with registry.Services = registry.new<Text>(Part.all.size) {
    registry.run(Shop {}, services => {
      warmup = services.prepare(plan)
      cores.each(cores.count(), _ => {
        for (id, error) in warmup.run() { Log.line("service {id}: {error}") }
      })

      Console.print(
        "The next run warmed up {services.record().steps.size} services. Shutting down:"
      )
    })
  }
}

fn main() {
  // A real program would save this in a file.
  recording = first_run()
  next_run(Plan.parse(recording))
}
