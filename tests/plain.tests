// The registry against a plain one that serves a single task, has no locks and keeps no indexes.

import random
import registry { Cache, Client, Error, Handle, Needs, Phase, Registry, Starter, Status }
import tasks

// What a starter does. Each service takes its recipes in turn, so its needs change as it restarts.
data Recipe {
  needs: List<Int>,
  is_tolerant: Bool = false,
  breaks: Bool = false,
  pause: Duration? = none,
}

type Kitchen { recipes: List<List<Recipe>> }

fn Kitchen.recipe(self, id: Int, attempt: Int) -> Recipe {
  @recipes[id][attempt % @recipes[id].size]
}

type Event = start(Int) | stop(Int)

locked port Diary = Events { begin, last_attempt, end, so_far, drain }

type Events { events: List<Event> = [], attempts: Map<Int, Int> = Map() }

fn Events.begin(edit self, id: Int) -> Int {
  @events.push(:start(id))
  @attempts.increment(id)
  @attempts[id] - 1
}

fn Events.last_attempt(self, id: Int) -> Int { @attempts[id] - 1 }

fn Events.end(edit self, id: Int) { @events.push(:stop(id)) }

fn Events.so_far(self) -> List<Event> { @events }

fn Events.drain(edit self) -> List<Event> { replace(edit @events, []) }

// A service is its number and its generation.
Kitchen is Starter {
  Service = (Int, Int)

  fn start(self, id: Int, needs: Needs<Kitchen>) -> (Int, Int) fails Error {
    attempt = Diary.begin(id)
    recipe = @recipe(id, attempt)
    for need in recipe.needs {
      service = needs.get(need) catch error {
        if recipe.is_tolerant { continue }
        fail error
      }

      expect service.value.0 == need
    }

    if recipe.breaks { fail :failed(id, "attempt {attempt}") }
    (id, attempt)
  }

  fn stop(self, id: Int, _service: (Int, Int)) { Diary.end(id) }

  fn pause(self, id: Int, _error: Error, count: Int) -> Duration? {
    (try @recipe(id, Diary.last_attempt(id)).pause) * count
  }
}

data ServiceState {
  phase: Phase = :idle,
  generation: Int = 0,
  needs: List<Int> = [],
  unanswered: List<Int> = [],
  // Those that it asked for, and that have been stopped since it failed.
  lapsed: List<Int> = [],
  // The needs that it had when it went idle, and the circles that it closed when it last ran.
  last_needs: List<Int> = [],
  refused: List<Int> = [],
  failure_count: Int = 0,
  due_at: MonotonicTime? = none,
}

fn ServiceState.asked(self) -> List<Int> { @needs + @unanswered + @lapsed }

// Returns these services and all that have asked for them, however indirectly.
fn with_askers(states: [ServiceState], ids: [Int]) -> Set<Int> {
  var found = Set.of(ids)
  loop {
    size = found.size
    for id, state in states {
      if state.asked().any(other => found.has(other)) { found.add(id) }
    }

    if found.size == size { return found }
  }
}

// Returns these services, and all that `next` leads to from them.
fn closure(ids: [Int], next: fn(Int) -> List<Int>) -> List<Int> {
  var found = copy ids, done = 0
  while found.get(done) is some(id) {
    for other in next(id) { found.push_unique(other) }
    done += 1
  }

  found
}

// Whether `cause` leads back to `id`. A refusal counts both ways, since it closed a circle.
fn leads_back(states: [ServiceState], cause: Int, id: Int) -> Bool {
  closure([cause], each => {
    refusers = List.filled_by(states.size, n => n).filter(n => states[n].refused.has(each))
    states[each].asked() + states[each].last_needs + states[each].refused + refusers
  }).has(id)
}

type Model {
  kitchen: Kitchen,
  states: List<ServiceState>,
  starting: List<Int> = [],
  settled: List<Int> = [],
  events: List<Event> = [],
  // When the present call began, and the services that it has built. Starts take no time.
  now: MonotonicTime,
  built: List<Int> = [],
}

fn Model.is_due(self, id: Int) -> Bool {
  @states[id].due_at is some(time) and time <= @now and not @built.has(id)
}

fn Model.retry(edit self, id: Int) {
  @stop([id])
  for edit state in @states {
    if state.needs.has(id) { state.unanswered.push_unique(id) }
    state.needs.retain(need => need != id)
  }
}

fn Model.get(edit self, id: Int) -> Int fails Error {
  if not 0 <= id < @states.size { fail :unknown(id) }
  if @starting.find(id) is some(at) { fail :circle(@starting.last_items(1) + @starting[at..]) }
  if @is_due(id) { @retry(id) }
  if @states[id].phase is :idle { @build(id) }
  if @starting.last() is some(asker) { @states[asker].needs.push_unique(id) }
  if @states[id].phase is :failed(error) { fail error }
  @states[id].generation
}

fn Model.build(edit self, id: Int) {
  @events.push(:start(id))
  @starting.push(id)
  attempt = @states[id].generation
  recipe = @kitchen.recipe(id, attempt)
  var phase: Phase = if recipe.breaks {
    :failed(:failed(id, "attempt {attempt}"))
  } else {
    :running
  }

  var is_own = recipe.breaks, refused = List<Int>()
  @states[id].last_needs = []
  for need in recipe.needs {
    if @starting.has(need) { refused.push(need) }
    _ = @get(need) catch error {
      if recipe.is_tolerant { continue }
      phase = :failed(error)
      is_own = need >= @states.size
      if not is_own { @states[id].due_at = @states[need].due_at }
      break
    }
  }

  _ = @starting.pop()
  @states[id].phase = phase
  if phase is :running {
    @states[id].failure_count = 0
    @states[id].refused = refused
  }

  if is_own {
    @states[id].failure_count += 1
    @states[id].due_at = recipe.pause.map(pause => @now + pause * @states[id].failure_count)
  }

  @built.push(id)
  @settled.push(id)
}

// Returns those that a restart of these services stops, in start order.
fn Model.affected(self, ids: [Int]) -> List<Int> {
  covered = with_askers(@states, ids)
  @settled.filter(id => covered.has(id))
}

fn Model.stop(edit self, ids: [Int]) {
  for id in reverse ids {
    if @states[id].phase is :running { @events.push(:stop(id)) }
    @states[id] = ServiceState {
      generation: @states[id].generation + 1,
      last_needs: @states[id].needs,
      refused: @states[id].refused,
      failure_count: @states[id].failure_count,
    }
  }

  @settled.retain(id => not ids.has(id))
}

// Returns the running services that a client's stop stops.
fn Model.stop_with_askers(edit self, id: Int) -> List<Int> {
  running = @affected([id]).filter(each => @states[each].phase is :running)
  overdue = @overdue()
  @stop(running)
  for edit state in @states {
    state.lapsed = state.asked().filter(other => running.has(other) or state.lapsed.has(other))
    state.needs.retain(need => not running.has(need))
  }

  expect @overdue().all(each => overdue.has(each))
  running.sorted()
}

// Adds the services that these were refused and would now start, and all that those would.
fn Model.with_circles(self, ids: [Int], would_start: fn(Phase) -> Bool) -> List<Int> {
  closure(ids, id => {
    state = @states[id]
    asked = if ids.has(id) { state.refused } else { state.refused + state.needs + state.last_needs }
    asked.filter(other => would_start(@states[other].phase))
  })
}

fn Model.to_start(self, ids: [Int]) -> List<Int> { @with_circles(ids, phase => phase is :idle) }

fn Model.has_refusal(self, ids: [Int]) -> Bool {
  ids.any(id => @states.get(id) is some(state) and not state.refused.is_empty())
}

// Returns the errors that may come first. `seen` is what the real registry did.
fn Model.restart(edit self, id: Int, seen: [Event]) -> List<Error> {
  (ids, before) = (@affected([id]), @states)
  has_one_order = not @has_refusal(ids + [id]) and not @states.any(state => {
    (state.unanswered + state.lapsed).any(other => other == id or ids.has(other))
  })

  wanted = if has_one_order { ids + [id] } else { @to_start(ids + [id]) }
  @stop(ids)
  if not has_one_order { @start_as_seen(wanted, before, seen) }
  errors = wanted.filter_map(each => @try_get(each))
  if has_one_order { errors.first_items(1) } else { errors }
}

fn Model.try_get(edit self, id: Int) -> Error? {
  error_of(() => { _ = @get(id) }).first()
}

fn Model.is_wanted_by_recover(self, id: Int) -> Bool {
  @states.any(state => state.unanswered.has(id) and not state.lapsed.has(id))
}

fn Model.would_build(self, id: Int) -> Bool { @states[id].phase is :idle or @is_due(id) }

// Several orders have causes first, so this follows the real registry's, and checks it.
fn Model.start_as_seen(edit self, ids: [Int], before: [ServiceState], seen: [Event]) {
  while seen.get(@events.size) is some(:start(id)) and ids.has(id) and @would_build(id) {
    for cause in before[id].asked() {
      if ids.has(cause) and @would_build(cause) { expect leads_back(before, cause, id) }
    }

    _ = @try_get(id)
  }
}

fn Model.overdue(self) -> List<Int> {
  List.filled_by(@states.size, id => id).filter(id => {
    @is_due(id) or (@states[id].phase is :idle and @is_wanted_by_recover(id))
  })
}

// Recover's first step.
fn Model.start_overdue(edit self, edit errors: Map<Int, Error?>, seen: [Event]) {
  ids = @to_start(@overdue())
  @start_as_seen(ids, @states, seen)
  for id in ids { errors[id] = @try_get(id) }
}

// Returns those that recover's second step stops, in start order.
fn Model.to_mend(self) -> List<Int> {
  @affected(@settled.filter(id => @states[id].unanswered.any(other => {
    @states[other].phase is :running and not @affected([id]).has(other)
  })))
}

fn Model.mend(edit self, edit errors: Map<Int, Error?>, seen: [Event]) {
  (ids, before) = (@to_start(@to_mend()), @states)
  @stop(@to_mend())
  @start_as_seen(ids, before, seen)
  for id in ids { errors[id] = @try_get(id) }
}

fn Model.statuses(self) -> List<Status> {
  var statuses = @states.map(state => {
    Status {
      phase: state.phase,
      generation: state.generation,
      needs: state.needs.sorted(),
      needed_by: [],
      unanswered: state.unanswered.sorted(),
      failure_count: state.failure_count,
      due_in: state.due_at.map(time => max(time - Clock.monotonic(), 0s)),
    }
  })

  for id, state in @states {
    for need in state.needs { statuses[need].needed_by.push(id) }
  }

  statuses
}

// replays.tests checks the order of a plan that has circles, by running it.
fn Model.check_recording(self, plan: registry.Plan) {
  running = @settled.filter(id => @states[id].phase is :running)
  expect plan.steps.map(step => Int(step.id)).sorted() == @with_circles(running, _ => true).sorted()
  if @has_refusal(running) { return }

  var text = ""
  for id in running {
    needs = @states[id].needs.filter(need => @states[need].phase is :running).sorted()
    text.add("{id}:{needs.map(need => " {need}").join("")}\n")
  }

  expect plan.to_text() == text
}

fn error_of(call: fn() fails Error) -> List<Error> {
  call() catch error { return [error] }
  []
}

// One client holds handles and has a cache, and either it or another one restarts, stops or
// recovers.
type Step<Id> =
  | hold(Id)
  | drop(u8)
  | cached(Id)
  | refresh
  | clear
  | restart(Id, Bool)
  | stop(Id, Bool)
  | recover(Bool)
  | wait(u8)

fn compare(kitchen: Kitchen, steps: [Step<Int>]) {
  count = kitchen.recipes.size
  var model = Model { kitchen, states: List.filled(count, ServiceState {}), now: Clock.monotonic() }
  with Diary = Events {}, registry.Services = registry.new<(Int, Int)>(count) {
    registry.run(kitchen, services => {
      take_steps(services, edit model, steps)
      expect List.filled_by(count, id => services.status(id)) == model.statuses()
      model.check_recording(services.record())
    })

    model.stop(model.settled)
    expect Diary.drain() == model.events
  }
}

fn take_steps(services: Registry<Kitchen>, edit model: Model, steps: [Step<Int>]) {
  client = services.client(1)
  var handles = List<Handle<Kitchen>>(), cache = client.cache()

  // A refresh may or may not drop a handle that no restart is waiting for, so this is none after
  // one.
  var cached: List<Int>? = []
  for step in steps {
    model.now = Clock.monotonic()
    model.built.clear()
    if step is :restart(_, _) | :stop(_, _) | :recover(_) and cached is none {
      cache.clear()
      cached = []
    }

    held = handles.map(handle => handle.service().0) + (cached else [])
    match step {
      :hold(id) => {
        error = error_of(() => handles.push(client.get(id)))
        expect error == error_of(() => {
          generation = model.get(id)
          expect handles[handles.size - 1].generation() == generation
        })
      }
      :drop(n) => if not handles.is_empty() { _ = handles.remove(Int(n) % handles.size) }
      :cached(id) => {
        error = error_of(() => { _ = cache.get(id).generation() })
        expect error == error_of(() => {
          generation = model.get(id)
          expect cache.get(id).service() == (id, generation)
        })

        if error.is_empty() and edit cached is some(ids) { ids.push(id) }
      }
      :refresh => {
        cache.refresh()
        cached = none
      }
      :clear => {
        cache.clear()
        cached = []
      }
      :restart(id, is_holder) => {
        in_the_way = model.affected([id]).filter(each => held.has(each))
        restarter = if is_holder { client } else { services.client(2) }
        error = error_of(() => tasks.limit_waits(1s, () => restarter.restart(id))).first()
        if in_the_way.is_empty() {
          errors = model.restart(id, Diary.so_far())
          expect if error is some(first) { errors.has(first) } else { errors.is_empty() }
        } else {
          expect_blocked(error, in_the_way, is_holder)
        }
      }
      :stop(id, is_holder) => {
        in_the_way = model.affected([id]).filter(each => held.has(each))
        stopper = if is_holder { client } else { services.client(2) }
        var stopped = List<Int>()
        error = error_of(() => { stopped = tasks.limit_waits(1s, () => stopper.stop(id)) }).first()
        if id >= model.states.size {
          expect error == :unknown(id)
        } else if in_the_way.is_empty() {
          expect error is none and stopped == model.stop_with_askers(id)
        } else {
          expect_blocked(error, in_the_way, is_holder)
        }
      }
      :recover(is_holder) => {
        recoverer = if is_holder { client } else { services.client(2) }
        var report = List<(Int, Error?)>(), errors = Map<Int, Error?>()
        error =
          error_of(() => { report = tasks.limit_waits(1s, () => recoverer.recover()) }).first()
        model.start_overdue(edit errors, Diary.so_far())
        in_the_way = model.to_mend().filter(each => held.has(each))
        if in_the_way.is_empty() {
          model.mend(edit errors, Diary.so_far())
          expect error is none and report == errors.keys().sorted().map(id => (id, errors[id]))
        } else {
          expect_blocked(error, in_the_way, is_holder)
        }
      }
      :wait(millis) => _ = tasks.sleep(1ms * Int(millis))
    }

    expect Diary.drain() == replace(edit model.events, [])
  }
}

fn expect_blocked(error: Error?, in_the_way: [Int], is_holder: Bool) {
  if is_holder {
    expect error is some(:holding(blocker)) and in_the_way.has(blocker)
  } else {
    expect error == :canceled
  }
}

const few = 6

// The last of these isn't registered.
type FewId = Int where 0 <= it <= few
type FewIds = List<FewId> where it.size <= 4

data FewRecipe { needs: FewIds, is_tolerant: Bool, breaks: Bool, pause: i8? }

test "generated services and steps" (recipes: [[FewRecipe; 3]; few], steps: List<Step<FewId>>) {
  kitchen = Kitchen {
    recipes: recipes.map(turns => turns.map(recipe => {
      needs = recipe.needs.map(id => Int(id))
      Recipe {
        needs,
        is_tolerant: recipe.is_tolerant,
        breaks: recipe.breaks,
        pause: recipe.pause.map(n => 1ms * Int(n)),
      }
    })),
  }

  compare(kitchen, steps.map(step => match step {
    :hold(id) => Step<Int>.hold(id)
    :drop(n) => :drop(n)
    :cached(id) => :cached(id)
    :refresh => :refresh
    :clear => :clear
    :restart(id, is_holder) => :restart(id, is_holder)
    :stop(id, is_holder) => :stop(id, is_holder)
    :recover(is_holder) => :recover(is_holder)
    :wait(millis) => :wait(millis)
  }))
}

// A server in layers, as in bench/server.stet. Some of its services need very many others, some are
// needed by very many, and some change their needs or fail now and then.
test "a server in layers" (seed: u32) {
  (count, layer) = (150, 30)
  var rng = random.new(seed)
  recipes = List.filled_by(count, id => {
    below = id / layer * layer
    wanted = if below == 0 { 0 } else if rng.below(20) == 0 { 40 } else { 2 + rng.below(3) }
    needs = List.filled_by(wanted, _ => if rng.below(4) == 0 { 0 } else { rng.below(below) })
    var other = needs.filter(_ => rng.below(4) > 0)
    if rng.below(2) == 0 { rng.shuffle(edit other) }
    pause = if rng.below(2) == 0 { some(100ms) } else { none }
    odd = Recipe { needs: other, is_tolerant: true, breaks: rng.below(20) == 0, pause }
    [Recipe { needs }, Recipe { needs }, odd].list()
  })

  compare(Kitchen { recipes }, List.filled_by(300, _ => {
    id = rng.below(count)
    match rng.below(23) {
      0..=2 => Step<Int>.hold(id)
      3..=7 => :drop(u8(id))
      8..=15 => :cached(id)
      16 => :refresh
      17 => :clear
      18 => :recover(rng.below(2) == 0)
      19 => :wait(u8(id))
      20 => :stop(id / (1 + rng.below(30)), rng.below(2) == 0)
      else => :restart(id / (1 + rng.below(30)), rng.below(2) == 0)
    }
  }))
}

// The tests above seldom get as far as recover's second step, or a circle of requests with no
// answer.
test "services that keep failing and recovering" (seed: u32) {
  var rng = random.new(seed)
  recipes = List.filled_by(few, _ => List.filled_by(5, _ => {
    Recipe {
      needs: List.filled_by(rng.below(3), _ => rng.below(few)),
      is_tolerant: rng.below(4) > 0,
      breaks: rng.below(3) == 0,
      pause: 50ms * rng.below(3),
    }
  }))

  compare(Kitchen { recipes }, List.filled_by(100, _ => match rng.below(9) {
    0 | 1 => Step<Int>.hold(rng.below(few))
    2..=4 => :drop(0)
    5 => :wait(50)
    6 => :recover(rng.below(2) == 0)
    7 => :stop(rng.below(few), rng.below(2) == 0)
    else => :restart(rng.below(few), rng.below(2) == 0)
  }))
}
