// The registry against a plain one that serves a single task, has no locks and keeps no indexes.

import random
import registry { Cache, Client, Error, Handle, Needs, Phase, Registry, Starter, Status }
import tasks

// What a starter does. Each service takes its recipes in turn, so its needs change as it restarts.
data Recipe { needs: List<Int>, is_tolerant: Bool = false, breaks: Bool = false }

type Kitchen { recipes: List<List<Recipe>> }

fn Kitchen.recipe(self, id: Int, attempt: Int) -> Recipe {
  @recipes[id][attempt % @recipes[id].size]
}

type Event = start(Int) | stop(Int)

locked port Diary = Events { begin, end, drain }

type Events { events: List<Event> = [], attempts: Map<Int, Int> = Map() }

fn Events.begin(edit self, id: Int) -> Int {
  @events.push(:start(id))
  @attempts.increment(id)
  @attempts[id] - 1
}

fn Events.end(edit self, id: Int) { @events.push(:stop(id)) }

fn Events.drain(edit self) -> List<Event> { replace(edit @events, []) }

// A service is its number and its generation.
Kitchen is Starter {
  Service = (Int, Int)

  fn start(self, id: Int, needs: Needs<Kitchen>) -> (Int, Int) fails Error {
    attempt = Diary.begin(id)
    recipe = @recipe(id, attempt)
    for need in recipe.needs {
      service = needs.get(need) catch error {
        if recipe.is_tolerant { continue }
        fail error
      }

      expect service.value.0 == need
    }

    if recipe.breaks { fail :failed(id, "attempt {attempt}") }
    (id, attempt)
  }

  fn stop(self, id: Int, _service: (Int, Int)) { Diary.end(id) }
}

data Entry {
  phase: Phase = :idle,
  generation: Int = 0,
  needs: List<Int> = [],
  failure_count: Int = 0,
}

type Model {
  kitchen: Kitchen,
  entries: List<Entry>,
  starting: List<Int> = [],
  settled: List<Int> = [],
  events: List<Event> = [],
}

fn Model.get(edit self, id: Int) -> Int fails Error {
  if not 0 <= id < @entries.size { fail :unknown(id) }
  if @starting.find(id) is some(at) { fail :circle(@starting.last_items(1) + @starting[at..]) }
  if @entries[id].phase is :idle { @build(id) }
  if @starting.last() is some(asker) { @entries[asker].needs.push_unique(id) }
  if @entries[id].phase is :failed(error) { fail error }
  @entries[id].generation
}

fn Model.build(edit self, id: Int) {
  @events.push(:start(id))
  @starting.push(id)
  attempt = @entries[id].generation
  recipe = @kitchen.recipe(id, attempt)
  var phase: Phase = if recipe.breaks {
    :failed(:failed(id, "attempt {attempt}"))
  } else {
    :running
  }

  var is_own = recipe.breaks
  for need in recipe.needs {
    _ = @get(need) catch error {
      if recipe.is_tolerant { continue }
      phase = :failed(error)
      is_own = need >= @entries.size
      break
    }
  }

  _ = @starting.pop()
  @entries[id].phase = phase
  if phase is :running { @entries[id].failure_count = 0 }
  if is_own { @entries[id].failure_count += 1 }
  @settled.push(id)
}

// Returns those that a restart of `id` stops, in start order.
fn Model.affected(self, id: Int) -> List<Int> {
  var found = List<Int>()
  for each in @settled {
    if each == id or @entries[each].needs.any(need => found.has(need)) { found.push(each) }
  }

  found
}

fn Model.stop(edit self, ids: [Int]) {
  for id in reverse ids {
    if @entries[id].phase is :running { @events.push(:stop(id)) }
    @entries[id] = Entry {
      generation: @entries[id].generation + 1,
      failure_count: @entries[id].failure_count,
    }
  }

  @settled.retain(id => not ids.has(id))
}

// Returns the first error.
fn Model.restart(edit self, id: Int) -> Error? {
  ids = @affected(id)
  @stop(ids)
  var errors = List<Error>()
  for each in ids + [id] {
    errors.extend(error_of(() => { _ = @get(each) }))
  }

  errors.first()
}

fn Model.statuses(self) -> List<Status> {
  var statuses = @entries.map(entry => {
    Status {
      phase: entry.phase,
      generation: entry.generation,
      needs: entry.needs.sorted(),
      needed_by: [],
      failure_count: entry.failure_count,
    }
  })

  for id, entry in @entries {
    for need in entry.needs { statuses[need].needed_by.push(id) }
  }

  statuses
}

fn Model.recording(self) -> Text {
  var text = ""
  for id in @settled.filter(id => @entries[id].phase is :running) {
    needs = @entries[id].needs.filter(need => @entries[need].phase is :running).sorted()
    text.add("{id}:{needs.map(need => " {need}").join("")}\n")
  }

  text
}

fn error_of(call: fn() fails Error) -> List<Error> {
  call() catch error { return [error] }
  []
}

// One client holds handles and has a cache, and either it or another one restarts.
type Step<Id> = hold(Id) | drop(u8) | cached(Id) | refresh | clear | restart(Id, Bool)

fn compare(kitchen: Kitchen, steps: [Step<Int>]) {
  count = kitchen.recipes.size
  var model = Model { kitchen, entries: List.filled(count, Entry {}) }
  with Diary = Events {}, registry.Services = registry.new<(Int, Int)>(count) {
    registry.run(kitchen, services => {
      take_steps(services, edit model, steps)
      expect List.filled_by(count, id => services.status(id)) == model.statuses()
      expect services.record().to_text() == model.recording()
    })

    model.stop(model.settled)
    expect Diary.drain() == model.events
  }
}

fn take_steps(services: Registry<Kitchen>, edit model: Model, steps: [Step<Int>]) {
  client = services.client(1)
  var handles = List<Handle<Kitchen>>(), cache = client.cache()

  // A refresh may or may not drop a handle that no restart is waiting for, so this is none after
  // one.
  var cached: List<Int>? = []
  for step in steps {
    match step {
      :hold(id) => {
        error = error_of(() => handles.push(client.get(id)))
        expect error == error_of(() => {
          generation = model.get(id)
          expect handles[handles.size - 1].generation() == generation
        })
      }
      :drop(n) => if not handles.is_empty() { _ = handles.remove(Int(n) % handles.size) }
      :cached(id) => {
        error = error_of(() => { _ = cache.get(id).generation() })
        expect error == error_of(() => {
          generation = model.get(id)
          expect cache.get(id).service() == (id, generation)
        })

        if error.is_empty() and edit cached is some(ids) { ids.push(id) }
      }
      :refresh => {
        cache.refresh()
        cached = none
      }
      :clear => {
        cache.clear()
        cached = []
      }
      :restart(id, is_holder) => {
        if cached is none {
          cache.clear()
          cached = []
        }

        held = handles.map(handle => handle.service().0) + (cached else [])
        in_the_way = model.affected(id).filter(each => held.has(each))
        restarter = if is_holder { client } else { services.client(2) }
        error = error_of(() => tasks.limit_waits(1s, () => restarter.restart(id))).first()
        if in_the_way.is_empty() {
          expect error == model.restart(id)
        } else if is_holder {
          expect error is some(:holding(blocker)) and in_the_way.has(blocker)
        } else {
          expect error == :canceled
        }
      }
    }

    expect Diary.drain() == replace(edit model.events, [])
  }
}

const few = 6

// The last of these isn't registered.
type FewId = Int where 0 <= it <= few
type FewIds = List<FewId> where it.size <= 4

data FewRecipe { needs: FewIds, is_tolerant: Bool, breaks: Bool }

test "generated services and steps" (recipes: [[FewRecipe; 3]; few], steps: List<Step<FewId>>) {
  kitchen = Kitchen {
    recipes: recipes.map(turns => turns.map(recipe => {
      needs = recipe.needs.map(id => Int(id))
      Recipe { needs, is_tolerant: recipe.is_tolerant, breaks: recipe.breaks }
    })),
  }

  compare(kitchen, steps.map(step => match step {
    :hold(id) => Step<Int>.hold(id)
    :drop(n) => :drop(n)
    :cached(id) => :cached(id)
    :refresh => :refresh
    :clear => :clear
    :restart(id, is_holder) => :restart(id, is_holder)
  }))
}

// A server in layers, as in bench/server.stet. Some of its services need very many others, some are
// needed by very many, and some change their needs or fail now and then.
test "a server in layers" (seed: u32) {
  (count, layer) = (150, 30)
  var rng = random.new(seed)
  recipes = List.filled_by(count, id => {
    below = id / layer * layer
    wanted = if below == 0 { 0 } else if rng.below(20) == 0 { 40 } else { 2 + rng.below(3) }
    needs = List.filled_by(wanted, _ => if rng.below(4) == 0 { 0 } else { rng.below(below) })
    var other = needs.filter(_ => rng.below(4) > 0)
    if rng.below(2) == 0 { rng.shuffle(edit other) }
    odd = Recipe { needs: other, is_tolerant: true, breaks: rng.below(20) == 0 }
    [Recipe { needs }, Recipe { needs }, odd].list()
  })

  compare(Kitchen { recipes }, List.filled_by(300, _ => {
    id = rng.below(count)
    match rng.below(20) {
      0..=2 => Step<Int>.hold(id)
      3..=7 => :drop(u8(id))
      8..=15 => :cached(id)
      16 => :refresh
      17 => :clear
      else => :restart(id / (1 + rng.below(30)), rng.below(2) == 0)
    }
  }))
}
