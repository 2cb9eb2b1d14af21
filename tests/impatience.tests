// A requester that gives up mustn't leave everyone else with a service that went without a need.

import cores
import registry { Error, Plan, Registry }
import sim
import tasks
import ./calls { Call }
import ./generated { Id, Millis, Service, scripts_of }
import ./world {
  Instance, Lives, Script, Witness, World, ask, in_world, inspect, pass, quick, slow, tolerating,
}

const count = 4

with Witness = Lives.new(), registry.Services = registry.new<Instance>(count)

fn ask_briefly(services: Registry<World>, id: Int) -> world.Outcome {
  tasks.limit_waits(20ms, () => ask(services, id))
}

test "a service that went without because its requester gave up is stopped, and built again" {
  sim.set_max_delay(0ms)
  in_world([tolerating([3, 1]), slow, quick, quick], services => {
    expect ask_briefly(services, 0) == :refused(:canceled)
    expect Witness.stops() == [0]
    expect services.status(0).phase == :idle and services.status(3).phase == :running
    expect inspect(services, 0) == (1, [3, 1])
  })
}

// The witness checks that the stop has returned before the next start.
test "a waiter builds the next generation of a service that wasn't kept" {
  sim.set_max_delay(0ms)
  in_world([tolerating([1]), slow], services => {
    (first, second) = tasks.all(
      () => ask_briefly(services, 0),
      () => {
        _ = tasks.sleep(5ms)
        inspect(services, 0)
      },
    )

    expect first == :refused(:canceled) and second == (1, [1]) and Witness.stops() == [0]
  })
}

test "a service is kept if none of its requests was canceled, however late it returns" {
  sim.set_max_delay(0ms)
  in_world([Script { ..quick, needs: [1], lingers: 50ms }, slow], services => {
    _ = ask(services, 1)
    _ = ask_briefly(services, 0)
    expect services.status(0).phase == :running and Witness.stops().is_empty()
    expect inspect(services, 0) == (0, [1])
  })
}

test "a need's failure isn't taken for a cancel" {
  sim.set_max_delay(0ms)
  scripts = [quick, Script { ending: :breaks }, Script { ..tolerating([1]), lingers: 50ms }]
  in_world(scripts, services => {
    expect ask(services, 1) is :refused(:failed(1, _))
    _ = ask_briefly(services, 2)
    expect services.status(2).phase == :running and services.status(2).generation == 0
    expect Witness.stops().is_empty()
  })
}

// Service 0 has failed, 300 ms ago. 1 does without it, and only asks once its requester has gone.
// Returns what that requester gets, and what a patient one does.
fn ask_after_outage(services: Registry<World>) -> (world.Outcome, (Int, List<Int>)) {
  expect ask(services, 0) is :refused(:failed(0, _))
  pass(300ms)
  tasks.all(
    () => ask_briefly(services, 1),
    () => {
      pass(10ms)
      inspect(services, 1)
    },
  )
}

fn brief_outage(pause: Duration) -> List<Script> {
  [
    Script { ending: :breaks_first(1), pause },
    Script { ..tolerating([0]), takes: 50ms, is_heedless: true },
  ]
}

test "a requester's cancel doesn't leave a service with a failure that's due" {
  sim.set_max_delay(0ms)
  in_world(brief_outage(100ms), services => {
    (first, second) = ask_after_outage(services)
    expect first == :refused(:canceled) and second == (1, [0])
    expect Witness.starts() == [0, 1, 1, 0]
  })
}

test "a starter whose own time has run out has no answer from a failure that's due" {
  var scripts = brief_outage(0ms)
  scripts[1].patience = 0ms
  in_world(scripts, services => {
    expect ask(services, 0) is :refused(_) and inspect(services, 1) == (0, [])
    expect services.status(1).unanswered == [0] and services.status(0).generation == 0
  })
}

test "a failure that isn't due is given to a canceled starter, and the result is kept" {
  sim.set_max_delay(0ms)
  in_world(brief_outage(1h), services => {
    expect ask_after_outage(services).1 == (0, []) and Witness.starts() == [0, 1]
  })
}

test "a turn that gives up doesn't leave a service with a failure that's due" {
  sim.set_max_delay(0ms)
  turn = each(Call.restart, :stop, :shut_down)
  in_world(brief_outage(100ms) + [tolerating([0])], services => {
    holder = services.client()
    _held = holder.get(2)
    pass(300ms)
    _ = tasks.all(
      () => ask(services, 1),
      () => {
        expect tasks.limit_waits(1s, () => turn.make(services, 0)) fails :canceled
      },
    )

    expect inspect(services, 1) == (0, [0])
  })
}

test "a service that ran out of its own time is kept, unless its requester gives up too" {
  sim.set_max_delay(0ms)
  is_late = each(false, true)
  lingers = if is_late { 50ms } else { 5ms }
  in_world([Script { ..tolerating([1]), patience: 5ms, lingers }, slow], services => {
    expect (ask_briefly(services, 0) == :refused(:canceled)) == is_late
    expect services.status(0).phase == if is_late { :idle } else { :running }
  })
}

type Requester = starter | restart | helper

test "the requester that gives up may be a starter, a restart or a warm-up's helper" {
  sim.set_max_delay(0ms)
  requester = each(Requester.all)
  plan = Plan.parse("0:\n")
  in_world([tolerating([1]), slow, tolerating([0])], services => {
    expect tasks.limit_waits(20ms, () => match requester {
      :starter => { _ = services.client().get(2) }
      :restart => services.client().restart(0)
      :helper => { _ = services.prepare(plan).run() }
    }) fails :canceled

    expect Witness.stops() == if requester is :starter { [0, 2].list() } else { [0].list() }
    expect inspect(services, 0) == (1, [1])
  })
}

test "if the stop of a service that isn't kept panics, its generation still has no outcome" {
  sim.set_max_delay(0ms)
  sim.allow_panics(1)
  in_world([Script { ..tolerating([1]), stop_panics: true }, slow], services => {
    expect tasks.isolated(() => ask_briefly(services, 0)) fails tasks.StopReport { .. }
    expect services.status(0).phase == :idle and services.status(0).generation == 1
  })

  expect Witness.stops() == [0]
}

type StartingCall = Call where it is :get | :restart | :recover | :warm_up

test "once an outage is over, no caller's cancel costs a service a need" (
  drawn: [Service<count, 30>; count],
  last_failed: Id<count>,
  callers: [(StartingCall, Id<count>, Millis<30>); 3],
) {
  set_time_limit(120s)
  var scripts = scripts_of(drawn, :earlier, [:is_heedless, :is_tolerant])
  for id in 0..=last_failed { scripts[id].ending = :breaks_first(1) }
  for edit script in scripts { script.pause = 1h }
  in_world(scripts, services => {
    for id in 0..=last_failed { expect ask(services, id) is :refused(_) }
    pass(1h)
    _ = simulate(only: [], () => cores.map(callers, ((call, id, patience)) => {
      tasks.limit_waits(1ms * patience, () => call.make(services, id)) catch Error(error) {
        // A caller with no time at all may be told of the old failure.
        expect error is :canceled | :failed(_, _)
      }
    }))

    for id, script in scripts { expect inspect(services, id).1 == script.needs }
  })
}
