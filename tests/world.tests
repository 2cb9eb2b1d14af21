// A starter that follows a script, and a witness that checks the rules from outside the registry.

import cores
import registry { Client, Error, Handle, Needs, Phase, Plan, Registry, Starter }
import tasks

// `breaks_first(n)` fails its first n starts, and `breaks_on(n)` just the nth. `gorges` asks for
// 1 GB, so it needs a limit around it. `nibbles` asks for 64 MB under a limit of its own, catches
// the stop and succeeds.
pub type Ending =
  | succeeds
  | breaks
  | breaks_first(Int)
  | breaks_on(Int)
  | panics
  | panics_once
  | gorges
  | nibbles

// What one service's starter does. It works for `takes`, and then asks for its needs.
pub data Script {
  needs: List<Int> = [],
  takes: Duration = 10ms,
  // Whether it goes on to ask even if a cancel cuts that work short.
  is_heedless: Bool = false,
  asks_at_once: Bool = false,
  // Whether it carries on without a need that it couldn't get.
  is_tolerant: Bool = false,
  // The needs that it can't do without, even so.
  insists_on: List<Int> = [],
  // How long it waits for each need.
  patience: Duration = forever,
  // How long it takes to pass a need's error on.
  hesitates: Duration? = none,
  // How long it works after asking, whether or not it's canceled meanwhile.
  lingers: Duration? = none,
  ending: Ending = :succeeds,
  // Its failures stand for this long, times their count.
  pause: Duration? = none,
  stop_takes: Duration = 1ms,
  stop_panics: Bool = false,
}

// Each call of `start` has a serial number of its own.
pub data Instance { id: Int, serial: Int }

pub type World { pub scripts: List<Script> }

pub World is Starter {
  Service = Instance

  fn start(self, id: Int, needs: Needs<World>) -> Instance fails Error {
    script = @scripts[id]
    instance = Witness.begin(id)
    _visit = Visit { instance }
    if tasks.sleep(script.takes) is not :woke and not script.is_heedless {
      fail :failed(id, "interrupted")
    }

    max_tasks = if script.asks_at_once { tasks.unlimited } else { 1 }
    tasks.each_index(script.needs.size, max_tasks: max_tasks, at => {
      question = Question { asker: instance, id: script.needs[at] }
      need = tasks.limit_waits(script.patience, () => needs.get(script.needs[at])) catch error {
        if error is :canceled { Witness.note_cancel(instance) } else { question.cancel_cleanup() }
        if script.is_tolerant and not script.insists_on.has(script.needs[at]) { return }
        if script.hesitates is some(time) { _ = tasks.sleep(time) }
        fail error
      }

      question.cancel_cleanup()
      Witness.depend(instance, need.value)
    })

    if script.lingers is some(time) { _ = tasks.sleep(time) }
    start_count = Witness.starts().count(each => each == id)
    if script.ending is :breaks
        or (script.ending is :breaks_first(n) and start_count <= n)
        or script.ending == :breaks_on(start_count) {
      fail :failed(id, "attempt {instance.serial}")
    }

    if script.ending is :panics
        or (script.ending is :panics_once and Witness.starts().find(id) == instance.serial) {
      panic("the script says so")
    }

    if script.ending is :gorges {
      Witness.note_limit()
      expect "x".repeat(1 << 30).is_empty()
    }

    if script.ending is :nibbles {
      limits = tasks.Limits { memory: 1 << 20 }
      expect tasks.isolated(
        limits: limits,
        () => "x".repeat(64 << 20).size,
      ) fails tasks.StopReport { reason: :memory, .. }
    }

    Witness.succeed(instance, tasks.is_canceled())
    instance
  }

  fn stop(self, id: Int, service: Instance) {
    expect service.id == id
    Witness.begin_stop(service)
    _visit = Visit { instance: service }
    expect tasks.sleep(@scripts[id].stop_takes) is :woke
    if @scripts[id].stop_panics { panic("the script says so") }
  }

  fn pause(self, id: Int, _error: Error, count: Int) -> Duration? {
    pause = @scripts[id].pause.map(time => time * count)
    Witness.note_pause(id, count, pause)
    pause
  }
}

// Ends a call of `start` or `stop`, even after a panic.
unique type Visit { instance: Instance } cleanup Witness.leave(instance)

// Reports a request that ends in a cancel or a panic.
unique type Question { asker: Instance, id: Int } cleanup Witness.give_up(asker, id)

// A service is *spoiled* if its requester's cancel may have cost it a need. It can only be stopped.
type Stage = starting | running | spoiled | stopping | over

type Life {
  id: Int,
  generation: Int,
  stage: Stage = :starting,
  needs: List<Int> = [],
  // The services that it asked for, and had no answer from.
  unanswered: List<Int> = [],
  has_canceled_request: Bool = false,
  borrowers: Int = 0,
}

pub locked port Witness = Lives

pub port type Lives {
  lives: List<Life> = [],
  stopped: List<Int> = [],
  paused: List<(Int, Int)> = [],
  due_at: Map<Int, MonotonicTime> = Map(),
  early_count: Int = 0,
  at_limit: List<Life>? = none,
}

pub fn Lives.new() -> Lives { Lives {} }

pub fn Lives.begin(edit self, id: Int) -> Instance {
  expect @lives.all(life => life.id != id or life.stage is :over)
  if @due_at.swap_remove(id) is some(time) and Clock.monotonic() < time { @early_count += 1 }
  @lives.push(Life { id, generation: @lives.count(life => life.id == id) })
  Instance { id, serial: @lives.size - 1 }
}

pub fn Lives.depend(edit self, dependent: Instance, need: Instance) {
  expect @lives[need.serial].stage is :running
  @lives[dependent.serial].needs.push(need.serial)
}

pub fn Lives.note_cancel(edit self, asker: Instance) {
  @lives[asker.serial].has_canceled_request = true
}

pub fn Lives.give_up(edit self, asker: Instance, id: Int) {
  @lives[asker.serial].unanswered.push(id)
}

pub fn Lives.succeed(edit self, instance: Instance, is_canceled: Bool) {
  edit life = @lives[instance.serial]
  life.stage = if is_canceled and life.has_canceled_request { :spoiled } else { :running }
}

pub fn Lives.note_pause(edit self, id: Int, count: Int, pause: Duration?) {
  @paused.push((id, count))
  @due_at[id] = Clock.monotonic() + (pause else forever)
}

pub fn Lives.note_limit(edit self) {
  if @at_limit is none { @at_limit = @lives }
}

pub fn Lives.begin_stop(edit self, instance: Instance) {
  expect @lives[instance.serial].stage is :running | :spoiled
  expect @lives[instance.serial].borrowers == 0
  expect @lives.all(life => life.stage is :over or not life.needs.has(instance.serial))
  @lives[instance.serial].stage = :stopping
  @stopped.push(instance.id)
}

pub fn Lives.leave(edit self, instance: Instance) {
  edit life = @lives[instance.serial]
  if life.stage is :starting | :stopping { life.stage = :over }
}

pub fn Lives.count_borrowers(edit self, instance: Instance, change: Int) {
  expect @lives[instance.serial].stage is :running
  @lives[instance.serial].borrowers += change
}

// The service of each call of `start`, in order.
pub fn Lives.starts(self) -> List<Int> { @lives.map(life => life.id) }

pub fn Lives.stops(self) -> List<Int> { @stopped }

// The service of each call of `start` before one first gorged, and whether it was still under way.
pub fn Lives.starts_at_limit(self) -> List<(Int, Bool)>? {
  @at_limit.map(lives => lives.map(life => (life.id, life.stage is :starting)))
}

// The service and the count of each call of `pause`, in order.
pub fn Lives.pauses(self) -> List<(Int, Int)> { @paused }

// Whether any service has been started before its own failure was due.
pub fn Lives.has_early_start(self) -> Bool { @early_count > 0 }

// The services that this call of `start` was given.
pub fn Lives.needs_of(self, instance: Instance) -> List<Int> {
  @lives[instance.serial].needs.map(serial => @lives[serial].id)
}

// The services that have ever had no answer from this one, each with its generation then.
pub fn Lives.unanswered_by(self, id: Int) -> List<(Int, Int)> {
  @lives.filter(life => life.unanswered.has(id)).map(life => (life.id, life.generation))
}

pub fn Lives.is_running(self, id: Int) -> Bool {
  @lives.any(life => life.id == id and life.stage is :running)
}

pub fn Lives.is_all_over(self) -> Bool { @lives.all(life => life.stage is :over) }

// Tells the witness that a service is in use for as long as `work` runs.
pub fn use(handle: Handle<World>, work: fn()) {
  Witness.count_borrowers(handle.service(), 1)
  work()
  Witness.count_borrowers(handle.service(), -1)
}

// Runs `body` on a registry of these services, and checks that nothing is left running afterward.
pub fn in_world<E>(scripts: [Script], body: fn(Registry<World>) fails E) fails E {
  registry.run(World { scripts: copy scripts }, body)
  expect Witness.is_all_over()
}

// Restarts a service, and checks that no generation is left that had given up on it before.
pub fn restart_and_check(services: Registry<World>, client: Client<World>, id: Int) {
  askers = Witness.unanswered_by(id)
  client.restart(id)
  for (asker, generation) in askers { expect services.status(asker).generation > generation }
}

// Stops a service, and checks the same of the generations that ran. Each service that it returns
// has to have been stopped.
pub fn stop_and_check(services: Registry<World>, client: Client<World>, id: Int) -> List<Int> {
  (askers, stop_count) = (Witness.unanswered_by(id), Witness.stops().size)
  stopped = client.stop(id)
  expect stopped.all(each => Witness.stops()[stop_count..].has(each))
  for (asker, generation) in askers {
    status = services.status(asker)
    expect status.generation > generation or status.phase is :failed(_)
  }

  stopped
}

// Returns a request's outcome as a value, so that several can be compared.
pub type Outcome = got(Instance) | refused(Error)

pub fn ask(services: Registry<World>, id: Int, thread: Int = 0) -> Outcome {
  client = services.client(thread)
  handle = client.get(id) catch error { return :refused(error) }
  :got(handle.service())
}

// Asks after `delay`, and gives up once it has waited for `patience`.
pub fn ask_after(
  services: Registry<World>,
  delay: Duration,
  id: Int,
  patience: Duration = forever,
) -> Outcome {
  pass(delay)
  tasks.limit_waits(patience, () => ask(services, id))
}

// Uses a service for `time`, or until it's canceled. With `from_lane`, the handle comes from the
// lane even if nobody has asked for the service yet.
pub fn borrow(
  services: Registry<World>,
  id: Int,
  time: Duration,
  after: Duration? = none,
  from_lane: Bool = false,
) {
  if after is some(delay) { pass(delay) }
  if from_lane { _ = ask(services, id) }
  client = services.client()
  use(client.get(id), () => { _ = tasks.sleep(time) })
}

// Returns the errors that all of the threads met, in the order of their services.
pub fn warm_up(
  services: Registry<World>,
  plan: Plan,
  thread_count: Size = 2,
  max_tasks: Size = 16,
) -> List<(Int, Error)> {
  warmup = services.prepare(plan)
  errors = cores.map(List.filled(thread_count, 0), _ => warmup.run(max_tasks))
  errors.flatten().sorted_by(((id, _)) => id)
}

// Returns a plan that knows of no needs.
pub fn plan_of(ids: [Int]) -> Plan { Plan.parse(ids.map(id => "{id}:\n").join("")) }

// Returns the generation that a patient caller is given, and the services that it has.
pub fn inspect(services: Registry<World>, id: Int) -> (Int, List<Int>) {
  client = services.client()
  handle = client.get(id)
  (handle.generation(), Witness.needs_of(handle.service()))
}

// Returns a service's phase and generation, without starting it.
pub fn state(services: Registry<World>, id: Int) -> (Phase, Int) {
  status = services.status(id)
  (status.phase, status.generation)
}

pub const slow = Script { takes: 100ms }
pub const quick = Script { takes: 0ms }

pub fn needing(needs: [Int]) -> Script { Script { needs: copy needs } }

// Three services that start at once, of which 1 needs 0.
pub fn trio() -> List<Script> { [quick, Script { ..quick, needs: [0] }, quick] }

pub fn tolerating(needs: [Int]) -> Script {
  Script { ..quick, needs: copy needs, is_tolerant: true }
}

// Service 1 ends like this, and 0 passes its error on. 2 does without 1, and 3 needs 2.
pub fn outage(ending: Ending) -> List<Script> {
  scripts = [
    Script { ..quick, needs: [1] },
    Script { ending },
    tolerating([1]),
    Script { ..quick, needs: [2] },
  ]
  scripts.map(script => Script { ..script, pause: 100ms })
}

pub fn pass(time: Duration) { expect tasks.sleep(time) is :woke }
