// Generated services, circles and all, under threads that do generated things at once. The witness
// checks the rules at every start, use and stop, and the simulator reports any wait that never
// ends.

import cores
import registry { Error, Registry }
import tasks
import ./calls { Call }
import ./generated { Id, Ids, Millis, Quirk, Service, scripts_of, time_limit }
import ./world { Instance, Lives, Script, Witness, World, in_world, use }

const count = 4

with Witness = Lives.new(), registry.Services = registry.new<Instance>(count)

data Trouble { breaks: Bool, breaks_once: Bool, pause: Millis<30>? }

fn Trouble.add_to(self, edit script: Script) {
  script.ending = if @breaks {
    :breaks
  } else if @breaks_once {
    :breaks_first(1)
  } else {
    :succeeds
  }

  script.pause = @pause.map(n => 1ms * n)
}

data Action { call: Call, id: Id<count>, other: Id<count> }

// The services that it's about. A cache comes back to its first.
fn Action.ids(self) -> List<Int> {
  match @call {
    :get_cached => [@id, @other, @id]
    :warm_up => [@id, (@id + 1) % count]
    :get | :restart | :stop | :recover | :shut_down => [@id]
  }
}

fn Action.takes_handle_to(self, id: Int) -> Bool { @call is :get | :get_cached and @ids().has(id) }

// A job is one client, which holds these services while it acts. A second task may share it.
data Job {
  holds: Ids<count>,
  action: Action,
  meanwhile: Action?,
  delay: Millis<30>,
  patience: Millis<30>?,
}

fn Job.actions(self) -> List<Action> {
  if @meanwhile is some(second) { [@action, second] } else { [@action] }
}

type Jobs = List<Job> where it.size <= 4

// Which instance each generation of each service turned out to be.
locked port Seen = Sightings { add }

type Sightings { instances: Map<(Int, Int), Instance> = Map() }

fn Sightings.add(edit self, id: Int, generation: Int, instance: Instance) {
  expect instance.id == id and @instances.get_or_insert((id, generation), instance) == instance
}

fn check(id: Int, handle: registry.Handle<World>) {
  Seen.add(id, handle.generation(), handle.service())
  use(handle, () => { _ = tasks.sleep(3ms) })
}

fn Job.run(self, services: Registry<World>, thread: Int) {
  client = services.client(thread)
  var handles = List<registry.Handle<World>>()
  for id in @holds {
    handles.push(client.get(id))
    _ = tasks.sleep(1ms * @delay)
  }

  actions = @actions()
  tasks.each_index(actions.size, at => {
    if at > 0 { _ = tasks.sleep(1ms * @delay) }
    _ = actions[at].call.make_about(services, client, actions[at].ids(), check)
  })

  for at, handle in handles { check(@holds[at], handle) }
}

// Whether anything in the test's input could have caused this error.
fn is_explained(error: Error, job: Job, all_jobs: [Job], scripts: [Script]) -> Bool {
  match error {
    :circle(ids) => ids.size >= 2
      and ids.first() == ids.last()
      and every at in 1..ids.size { scripts[ids[at - 1]].needs.has(ids[at]) }
    :failed(id, _) =>
      scripts[id].ending is :breaks | :breaks_first(_) or scripts[id].patience != forever
    :holding(id) => job.actions()
        .any(action => action.call is :restart | :stop | :recover | :shut_down)
      and (job.holds.any(held => held == id)
        or job.actions().any(action => action.takes_handle_to(id)))
    :shut_down => all_jobs.any(other => other.actions().any(action => action.call is :shut_down))
    :canceled => job.patience is not none
    :unknown(_) | :crashed(_) => false
  }
}

test "the rules hold whatever the threads do" (
  drawn: [Service<count, 30>; count],
  troubles: [Trouble; count],
  threads: [Jobs; 3],
) {
  set_time_limit(120s)
  quirks: List<Quirk> = [:asks_at_once, :is_tolerant, :patience, :hesitates, :lingers]
  var scripts = scripts_of(drawn, :anywhere, quirks)
  for id, trouble in troubles { trouble.add_to(edit scripts[id]) }
  all_jobs = threads.flat_map(jobs => jobs)
  with Seen = Sightings {} {
    in_world(scripts, services => {
      _ = simulate(only: [], () => cores.map([0, 1, 2], thread => {
        for job in threads[thread] {
          _ = tasks.sleep(1ms * job.delay)

          // Two of the threads share a lane.
          tasks.limit_waits(
            time_limit(job.patience),
            () => job.run(services, thread % 2),
          ) catch Error(error) {
            expect is_explained(error, job, all_jobs, scripts)
          }
        }
      }))

      for id in 0..count {
        expect (services.status(id).phase == :running) == Witness.is_running(id)
      }
    })
  }
}
