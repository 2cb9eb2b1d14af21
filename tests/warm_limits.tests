// Warm-ups under a limit on memory.

import registry { Error, Plan, Warmup }
import sim
import tasks
import ./generated { Id, Service, scripts_of }
import ./world {
  Instance, Lives, Script, Witness, World, ask, in_world, inspect, needing, pass, plan_of, slow,
  state, trio,
}

const count = 5
const limits = tasks.Limits { memory: 64 << 20 }

with Witness = Lives.new(), registry.Services = registry.new<Instance>(count)

test "under a limit, a starter's panic still only crashes its own start" {
  sim.allow_panics(1)
  plan = Plan.parse("0:\n1:\n2: 0\n3:\n")
  in_world([slow, slow, needing([0]), Script { ending: :panics }], services => {
    errors = tasks.isolated(limits: limits, () => services.prepare(plan).run())
    for id in 0..3 { expect ask(services, id) is :got(_) }
    expect ask(services, 3) == :refused(:crashed(3)) and errors == [(3, :crashed(3))]
  })
}

test "a helper outside the limit finishes the plan" {
  sim.allow_panics(1)
  plan = Plan.parse("0:\n1:\n2:\n3:\n")
  in_world([Script { ending: :gorges }, slow, slow, slow], services => {
    warmup = services.prepare(plan)
    _ = tasks.all(
      () => { expect count_cut_short(warmup, 1, 2) == 1 },
      () => {
        pass(each(5ms, 1s))
        expect warmup.run(1) == [(0, :crashed(0))]
      },
    )

    for id in 1..4 { expect services.status(id).phase == :running }
  })
}

test "a later call under the same limit starts nothing" {
  sim.allow_panics(1)
  plan = Plan.parse("0:\n1:\n")
  in_world([Script { ending: :gorges }, slow], services => {
    warmup = services.prepare(plan)
    tasks.isolated(limits: limits, () => {
      for _ in 0..2 { expect warmup.run(1) fails :canceled }
    })

    expect Witness.starts() == [0]
  })
}

test "a limit that a starter sets for itself doesn't cut a warm-up short" {
  sim.allow_panics(1)
  var scripts = trio()
  scripts[0].ending = :nibbles
  plan = Plan.parse("0:\n1: 0\n2:\n")
  in_world(scripts, services => {
    expect services.prepare(plan).run().is_empty()
    expect [0, 1, 2].all(id => state(services, id) == (:running, 0))
  })
}

test "a warm-up that was cut short goes on outside the limit, and passes the crash on" {
  sim.allow_panics(1)
  var scripts = trio()
  scripts[0].ending = :gorges
  plan = Plan.parse("0:\n1: 0\n2: 0\n")
  in_world(scripts, services => {
    warmup = services.prepare(plan)
    expect count_cut_short(warmup, 1, 16) == 1
    expect services.status(0).phase == :failed(:crashed(0))
    expect [1, 2].all(id => state(services, id) == (:idle, 0))

    expect warmup.run() == [(0, :crashed(0)), (1, :crashed(0))]
    expect Witness.starts().sorted() == [0, 1, 2] and services.status(2).phase == :running
  })
}

type TaskCount = Int where 1 <= it <= 4

// Makes some calls of `run` under one limit, and returns how many of them were cut short.
fn count_cut_short(warmup: Warmup<World>, call_count: Size, max_tasks: Size) -> Int {
  tasks.isolated(limits: limits, () => {
    tasks
      .map_index(call_count, _ => some(warmup.run(max_tasks)) catch :canceled { none })
      .count(errors => errors is none)
  })
}

test "once a warm-up reaches its limit, it starts nothing more, and spoils no other service" (
  drawn: [Service<count, 3>; count],
  is_planned: [Bool; count],
  glutton: Id<count>,
  max_tasks: TaskCount,
  has_two_calls: Bool,
) {
  set_time_limit(120s)
  sim.allow_panics(1)

  // The plan knows of no needs, so starts nest and wait for each other.
  var scripts = scripts_of(drawn, :later, [:is_heedless, :is_tolerant])
  scripts[glutton].ending = :gorges
  planned = List.filled_by(count, id => id).filter(id => id == glutton or is_planned[id])
  plan = plan_of(planned)
  call_count: Size = if has_two_calls { 2 } else { 1 }
  in_world(scripts, services => {
    warmup = services.prepare(plan)
    expect simulate(only: [], () => count_cut_short(warmup, call_count, max_tasks)) == call_count
    starts = Witness.starts_at_limit() else panic("the glutton is in the plan")
    expect Witness.starts().size == starts.size
    for id, script in scripts {
      status = services.status(id)
      match status.phase {
        :idle => expect status.generation == Int(starts.has((id, true)))
        :starting => panic("it was left starting")
        :running => expect script.needs.all(need => inspect(services, id).1.has(need))
        :failed(error) => expect error is :crashed(_) and starts.has((id, true))
      }
    }
  })
}
