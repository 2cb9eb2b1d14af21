import cores
import registry { Error, Plan }
import sim
import tasks
import ./generated { Millis, Service, scripts_of }
import ./world {
  Instance, Lives, Script, Witness, World, ask, in_world, needing, plan_of, state, trio, warm_up,
}

with Witness = Lives.new(), registry.Services = registry.new<Instance>(5)

fn takes_a_second(needs: [Int]) -> Script { Script { needs: copy needs, takes: 1s } }

fn seconds_taken<E>(work: fn() fails E) -> Int fails E {
  began = Clock.monotonic()
  work()
  (Clock.monotonic() - began).seconds()
}

test "a recorded run warms the next one up in the time of its longest chain" {
  sim.set_max_delay(0ms)
  scripts = [
    takes_a_second([1, 2, 3]),
    takes_a_second([4]),
    takes_a_second([4]),
    takes_a_second([]),
    takes_a_second([]),
  ]
  var recording = ""
  with registry.Services = registry.new<Instance>(5) {
    in_world(scripts, services => {
      expect seconds_taken(() => { _ = ask(services, 0) }) == 5
      recording = services.record().to_text()
    })
  }

  plan = Plan.parse(recording)
  in_world(scripts, services => {
    expect seconds_taken(() => { expect warm_up(services, plan).is_empty() }) == 3
    expect seconds_taken(() => { _ = ask(services, 0) }) == 0
  })

  expect Witness.starts().size == 10
}

test "an empty plan starts nothing" {
  in_world([], services => { expect warm_up(services, Plan.parse("")).is_empty() })
}

test "a stale plan reports what it couldn't start, and records the real edges" {
  plan = Plan.parse("9:\n0: 9\n1: 0\n2: 1\n")
  in_world([needing([1]), Script {}, Script { ending: :breaks }], services => {
    expect warm_up(services, plan) == [(2, :failed(2, "attempt 2")), (9, :unknown(9))]
    expect services.record().to_text() == "1:\n0: 1\n"
  })

  expect Witness.stops() == [0, 1]
}

test "a warm-up shares its starts with requests that are made meanwhile" {
  plan = Plan.parse("3:\n1: 3\n2: 3\n0: 1 2\n")
  in_world([needing([1, 2]), needing([3]), needing([3]), Script {}], services => {
    (errors, outcome) = simulate(only: [], () => {
      tasks.all(() => warm_up(services, plan, max_tasks: 2), () => ask(services, 0))
    })

    expect errors.is_empty() and outcome is :got(_)
  })

  expect Witness.starts().sorted() == [0, 1, 2, 3]
}

test "a warm-up that runs out of time spoils no service" {
  plan = Plan.parse("1:\n0: 1\n")
  in_world([takes_a_second([1]), takes_a_second([])], services => {
    expect tasks.limit_waits(1500ms, () => warm_up(services, plan)) fails :canceled
    expect ask(services, 0) is :got(_)
  })
}

test "a helper that gives up doesn't leave the others waiting" {
  plan = Plan.parse("1:\n0: 1\n")
  in_world([takes_a_second([1]), takes_a_second([])], services => {
    warmup = services.prepare(plan)
    _ = tasks.all(
      () => {
        expect tasks.limit_waits(500ms, () => warmup.run()) fails :canceled
      },
      () => {
        _ = tasks.sleep(100ms)
        expect warmup.run().is_empty()
      },
    )

    expect services.record().to_text() == "1:\n0: 1\n"
  })
}

test "a helper with a handle doesn't wait for one that a restart has held up" {
  sim.set_max_delay(0ms)
  plan = Plan.parse("1:\n0: 1\n")
  in_world([Script {}, Script {}], services => {
    _ = ask(services, 1)
    warmup = services.prepare(plan)
    _ = tasks.all(
      () => {
        client = services.client()
        _held = client.get(1)
        _ = tasks.sleep(3s)
        expect warmup.run().is_empty()
      },
      () => {
        _ = tasks.sleep(1s)
        services.client().restart(1)
      },
      () => {
        _ = tasks.sleep(2s)
        expect warmup.run().is_empty()
      },
    )
  })
}

test "a thread that stood by joins a large warm-up whose starts are slow" {
  set_time_limit(120s)
  sim.set_max_delay(0ms)
  count = 800
  var text = ""
  for id in 0..count { text.add("{id}:\n") }
  plan = Plan.parse(text)
  with registry.Services = registry.new<Instance>(count) {
    in_world(List.filled(count, takes_a_second([])), services => {
      expect seconds_taken(() => { expect warm_up(services, plan, max_tasks: 200).is_empty() }) == 2
    })
  }
}

test "a helper that's already canceled uses up none of the steps" {
  plan = Plan.parse("0:\n1:\n")
  in_world([Script {}, Script {}], services => {
    warmup = services.prepare(plan)
    expect tasks.limit_waits(0ms, () => warmup.run()) fails :canceled
    expect warmup.run().is_empty() and Witness.starts().sorted() == [0, 1]
  })
}

test "a start that a helper gave up on is made by the next" {
  plan = Plan.parse("0:\n")
  in_world([takes_a_second([])], services => {
    warmup = services.prepare(plan)
    expect tasks.limit_waits(500ms, () => warmup.run()) fails :canceled
    expect warmup.run().is_empty()
    expect services.status(0).phase == :running
  })
}

test "a starter's panic doesn't break the unrelated starts that are under way" {
  sim.allow_panics(1)
  plan = Plan.parse("0:\n1:\n2: 0\n3:\n")
  scripts = [
    Script { takes: 100ms },
    Script { takes: 100ms },
    needing([0]),
    Script { ending: :panics },
  ]
  in_world(scripts, services => {
    errors = tasks.isolated(() => services.prepare(plan).run()) catch tasks.StopReport(_) { [] }
    for id in 0..3 { expect ask(services, id) is :got(_) }
    expect ask(services, 3) == :refused(:crashed(3)) and errors == [(3, :crashed(3))]
  })

  expect Witness.stops().sorted() == [0, 1, 2]
}

test "a warm-up that has finished doesn't start a stopped service or report a failure again" {
  var scripts = trio()
  scripts[2].ending = :breaks
  plan = Plan.parse("0:\n1: 0\n2:\n")
  in_world(scripts, services => {
    warmup = services.prepare(plan)
    expect warmup.run() is [(2, :failed(2, _))]
    expect services.client().stop(0) == [0, 1]
    expect warmup.run().is_empty() and Witness.starts().sorted() == [0, 1, 2]
    expect [0, 1].all(id => state(services, id) == (:idle, 1))
    expect state(services, 2) is (:failed(:failed(2, _)), 0)
  })
}

type Exit = stays | times_out(Millis<40>) | panics(Millis<40>)

data Helper { delay: Millis<40>, has_two_tasks: Bool, exit: Exit }

// Returns none if it left early.
fn Helper.run(self, warmup: registry.Warmup<World>) -> List<(Int, Error)>? {
  _ = tasks.sleep(1ms * @delay)
  max_tasks: Size = if @has_two_tasks { 2 } else { 1 }
  match @exit {
    :stays => warmup.run(max_tasks)
    :times_out(ms) => tasks.limit_waits(
      1ms * ms,
      () => some(warmup.run(max_tasks)),
    ) catch :canceled {
      none
    }
    :panics(ms) => tasks.isolated(
      () => tasks.cancel_when(
        () => some(warmup.run(max_tasks)),
        () => if tasks.sleep(1ms * ms) is :woke { panic("another of the helper's tasks broke") },
      )
    ) catch tasks.StopReport(_) {
      none
    }
  }
}

test "a warm-up that returns has settled its whole plan, however its other helpers end" (
  helpers: [Helper; 3],
  is_stale: Bool,
  asks_meanwhile: Bool,
) {
  sim.allow_panics(helpers.size)
  plan = Plan.parse(if is_stale { "0:\n1: 0\n2: 1\n3:\n" } else { "1:\n0: 1\n2:\n3:\n" })
  in_world([needing([1]), Script {}, Script {}, Script { ending: :breaks }], services => {
    warmup = services.prepare(plan)
    _ = simulate(only: [], () => cores.map([0, 1, 2, 3], thread => {
      helper = helpers.get(thread) else {
        if asks_meanwhile { _ = tasks.limit_waits(8ms, () => ask(services, 2)) }
        return
      }

      errors = helper.run(warmup) else return
      expect plan.steps.all(step => services.status(step.id).phase is :running | :failed(_))
      expect errors.all(((id, error)) => services.status(id).phase == :failed(error))
    }))
  })
}

// Whether it panics, or needs one that does. It only asks for earlier services.
fn is_doomed(scripts: [Script], id: Int) -> Bool {
  scripts[id].ending is :panics
    or scripts[id].needs.any(need => need < id and is_doomed(scripts, need))
}

test "panics in a warm-up fail just the services that they would with no plan, and are reported" (
  drawn: [Service<5, 40>; 5],
  panics: [Bool; 5],
  is_planned: [Bool; 5],
  has_two_tasks: Bool,
) {
  set_time_limit(120s)
  sim.allow_panics(panics.count(does => does))
  var scripts = scripts_of(drawn, :earlier, [])
  for id in 0..5 {
    if panics[id] { scripts[id].ending = :panics }
  }

  // The plan knows of no needs, so starts nest and wait for each other.
  planned = List.filled_by(5, id => id).filter(id => is_planned[id])
  plan = plan_of(planned)
  in_world(scripts, services => {
    errors = simulate(only: [], () => {
      tasks.isolated(
        () => warm_up(services, plan, max_tasks: if has_two_tasks { 2 } else { 16 })
      ) catch tasks.StopReport(_) {
        []
      }
    })

    for id in 0..5 {
      if not is_doomed(scripts, id) { expect ask(services, id) is :got(_) }
    }

    expect errors.map(((id, _)) => id) == planned.filter(id => is_doomed(scripts, id))
    expect errors.all(
      ((id, error)) => error is :crashed(_) and ask(services, id) == :refused(error)
    )
  })
}
