// The order in which a warm-up starts a plan's services. One is *ready* once all that it needed in
// the recorded run have settled. Steps go by their positions in the plan.

import tasks
import ./plans { Plan }
import ./units { Clearance, Helper, Units }

type Entry {
  unmet_count: Size,
  dependents: List<Size> = [],
  // The length of the longest chain of dependents that's waiting for this step.
  height: Size = 0,
  is_finished: Bool = false,
}

type Ready { height: Size, step: Size }

internal type Schedule {
  entries: List<Entry>,
  ready: Heap<Ready>,
  unfinished_count: Size,
  has_leader: Bool = false,
}

internal fn Schedule.new(plan: Plan) -> Schedule {
  var positions = Map<Size, Size>()
  for at, step in plan.steps { positions[step.id] = at }

  var entries = plan.steps.map(step => Entry { unmet_count: step.needs.size })
  var ready = Heap<Ready>()
  for at, step in reverse plan.steps {
    // Dependents come later in a plan, so this height is final.
    height = entries[at].height
    if step.needs.is_empty() { ready.push(Ready { height, step: at }, goes_first) }
    for id in step.needs {
      edit need = entries[positions.get(id) else panic("a plan lists each of its needs")]
      need.dependents.push(at)
      need.height = max(need.height, height + 1)
    }
  }

  Schedule { entries, ready, unfinished_count: plan.steps.size }
}

// Hands out a step that's ready, if there is one.
fn Schedule.take_ready(edit self) -> Size? { @ready.pop(goes_first)?.step }

// Makes a step that was handed out ready again. A cleanup may repeat this, which only has the step
// handed out twice.
fn Schedule.give_back(edit self, step: Size) {
  @ready.push(Ready { height: @entries[step].height, step }, goes_first)
}

// It's safe to repeat this.
fn Schedule.finish(edit self, step: Size) {
  if replace(edit @entries[step].is_finished, true) { return }
  @unfinished_count -= 1
  for dependent in replace(edit @entries[step].dependents, []) {
    edit entry = @entries[dependent]
    entry.unmet_count -= 1
    if entry.unmet_count == 0 {
      @ready.push(Ready { height: entry.height, step: dependent }, goes_first)
    }
  }
}

fn Schedule.is_done(self) -> Bool { @unfinished_count == 0 }

// The longest chain is likely to decide when the warm-up ends.
fn goes_first(a: Ready, b: Ready) -> Bool { (-a.height, a.step) < (-b.height, b.step) }

internal type Assignment = start(Size) | wait | done

// The warm-ups that are under way. Each one's key is woken when it has steps ready, or is done.
internal port Schedules {
  open(key: tasks.Notify, take schedule: Schedule)

  // Returns whether anyone has called this before, and how many steps haven't finished.
  join(key: tasks.Notify) -> (Bool, Size)
  next(key: tasks.Notify) -> Assignment
  give_back(key: tasks.Notify, step: Size, step_key: tasks.Notify)
  finish(key: tasks.Notify, step: Size, step_key: tasks.Notify)
  close(key: tasks.Notify)
  open_keys() -> List<tasks.Notify>

  // A step is under way from this call until it's finished or given back.
  enter(step_key: tasks.Notify, helper: Helper) -> tasks.EndWake
  clearance(step_key: tasks.Notify) -> Clearance
  cut_short(helper: Helper)
  steps_under_way(key: tasks.Notify) -> List<tasks.Notify>
}

internal locked type OpenSchedules {
  by_key: Map<tasks.Notify, Schedule> = Map(),
  units: Units = Units.new(),
}

internal fn OpenSchedules.new() -> OpenSchedules { OpenSchedules {} }

fn schedule_at(by_key: Map<tasks.Notify, Schedule>, key: tasks.Notify) -> edit Schedule {
  by_key.get(key) else panic("a warm-up was used inside the `with` of another registry")
}

pub OpenSchedules is Schedules {
  fn open(edit self, key: tasks.Notify, take schedule: Schedule) { @by_key[key] = schedule }

  fn join(edit self, key: tasks.Notify) -> (Bool, Size) {
    edit schedule = schedule_at(edit @by_key, key)
    (replace(edit schedule.has_leader, true), schedule.unfinished_count)
  }

  fn next(edit self, key: tasks.Notify) -> Assignment {
    edit schedule = schedule_at(edit @by_key, key)
    if schedule.take_ready() is some(step) { return :start(step) }
    if schedule.is_done() { :done } else { :wait }
  }

  fn give_back(edit self, key: tasks.Notify, step: Size, step_key: tasks.Notify) {
    @units.leave(step_key)
    edit schedule = @by_key.get(key) else return
    schedule.give_back(step)
    key.wake_all()
  }

  fn finish(edit self, key: tasks.Notify, step: Size, step_key: tasks.Notify) {
    @units.leave(step_key)
    edit schedule = schedule_at(edit @by_key, key)
    schedule.finish(step)
    if not schedule.ready.is_empty() or schedule.is_done() { key.wake_all() }
  }

  fn close(edit self, key: tasks.Notify) {
    @by_key.swap_remove(key)
    @units.close(key)
  }

  fn enter(edit self, step_key: tasks.Notify, helper: Helper) -> tasks.EndWake {
    @units.enter(step_key, helper)
  }

  fn clearance(edit self, step_key: tasks.Notify) -> Clearance { @units.clearance(step_key) }
  fn cut_short(edit self, helper: Helper) { @units.cut_short(helper) }
  fn steps_under_way(self, key: tasks.Notify) -> List<tasks.Notify> { @units.steps_of(key) }
  fn open_keys(self) -> List<tasks.Notify> { @by_key.keys() }
}
