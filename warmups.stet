// The warm-ups that are open, and the steps that they have under way, behind one lock.
//
// Each step is a unit of work. When one is stopped, other tasks run before its helper hears why. If
// that was a limit, any start that they began would crash too, so they have to wait.

import tasks
import ./schedule { Position, Schedule }

// All of a warm-up's calls of `run` in one unit of work are one helper, since they share its
// limits.
internal data Helper { warmup_key: tasks.Notify, unit: tasks.UnitId }

// What a helper's task has to do next.
internal type Assignment = start(Position) | wait | done

// What the requests under a step have to do.
internal type Clearance =
  | go
  // Another of the helper's steps has been stopped, and the helper has yet to hear why.
  | wait(tasks.Notify)
  // A limit has stopped one.
  | cut_short

// A warm-up's key is woken when it has steps ready, is done, or has heard why a step was stopped.
internal port Warmups {
  open(warmup_key: tasks.Notify, take schedule: Schedule)
  close(warmup_key: tasks.Notify)
  open_keys() -> List<tasks.Notify>

  // Returns true for the first caller only.
  take_lead(warmup_key: tasks.Notify) -> Bool
  unfinished_count(warmup_key: tasks.Notify) -> Size
  next(warmup_key: tasks.Notify) -> Assignment

  // A step is under way from this call until it's finished or given back. Make the call in the
  // step's own unit, which should cancel the result unless it's stopped.
  enter(step_key: tasks.Notify, helper: Helper) -> tasks.EndWake
  finish(warmup_key: tasks.Notify, position: Position, step_key: tasks.Notify)
  give_back(warmup_key: tasks.Notify, position: Position, step_key: tasks.Notify)

  // Returns the keys of the steps that are under way.
  step_keys(warmup_key: tasks.Notify) -> List<tasks.Notify>

  clearance(step_key: tasks.Notify) -> Clearance
  cut_short(helper: Helper)
}

data Unit { id: tasks.UnitId, helper: Helper }

internal locked type OpenWarmups {
  // By the warm-up's key.
  schedules: Map<tasks.Notify, Schedule> = Map(),
  // The steps that are under way, by their own keys.
  units: Map<tasks.Notify, Unit> = Map(),
  // Those whose units had ended when `tasks.end_wake_count` was `end_count`.
  ended: Map<tasks.Notify, Helper> = Map(),
  end_count: Int = 0,
  limited: Set<Helper> = Set(),
}

internal fn OpenWarmups.new() -> OpenWarmups { OpenWarmups {} }

pub OpenWarmups is Warmups {
  fn open(edit self, warmup_key: tasks.Notify, take schedule: Schedule) {
    @schedules[warmup_key] = schedule
  }

  fn close(edit self, warmup_key: tasks.Notify) {
    @schedules.swap_remove(warmup_key)
    for step_key in @step_keys(warmup_key) { @leave(step_key) }
    @limited.retain(helper => helper.warmup_key != warmup_key)
  }

  fn open_keys(self) -> List<tasks.Notify> { @schedules.keys() }

  fn take_lead(edit self, warmup_key: tasks.Notify) -> Bool {
    schedule_at(edit @schedules, warmup_key).take_lead()
  }

  // This says `edit self` for the reason that lanes.stet gives.
  fn unfinished_count(edit self, warmup_key: tasks.Notify) -> Size {
    schedule_at(@schedules, warmup_key).unfinished_count
  }

  fn next(edit self, warmup_key: tasks.Notify) -> Assignment {
    edit schedule = schedule_at(edit @schedules, warmup_key)
    if schedule.take_ready() is some(position) { return :start(position) }
    if schedule.is_done() { :done } else { :wait }
  }

  fn enter(edit self, step_key: tasks.Notify, helper: Helper) -> tasks.EndWake {
    @units[step_key] = Unit { id: tasks.current_unit(), helper }

    // Nobody waits for this wake. It's counted, which saves looking at every unit for each request.
    step_key.wake_one_at_end()
  }

  fn finish(edit self, warmup_key: tasks.Notify, position: Position, step_key: tasks.Notify) {
    @leave(step_key)
    edit schedule = schedule_at(edit @schedules, warmup_key)
    schedule.finish(position)
    if schedule.has_ready() or schedule.is_done() { warmup_key.wake_all() }
  }

  fn give_back(edit self, warmup_key: tasks.Notify, position: Position, step_key: tasks.Notify) {
    @leave(step_key)
    edit schedule = @schedules.get(warmup_key) else return
    schedule.give_back(position)
    warmup_key.wake_all()
  }

  fn step_keys(self, warmup_key: tasks.Notify) -> List<tasks.Notify> {
    @units.filter_map((key, unit) => if unit.helper.warmup_key == warmup_key { key } else { none })
  }

  fn clearance(edit self, step_key: tasks.Notify) -> Clearance {
    helper =
      @units.get(step_key)?.helper else panic("a registry was used inside the `with` of another")
    if @limited.has(helper) { return :cut_short }
    end_count = tasks.end_wake_count()
    if replace(edit @end_count, end_count) != end_count {
      for key, unit in @units {
        if unit.id.has_ended() { @ended[key] = unit.helper }
      }
    }

    if @ended.any((_, other) => other == helper) { :wait(helper.warmup_key) } else { :go }
  }

  fn cut_short(edit self, helper: Helper) { @limited.add(helper) }
}

// It's safe to repeat this.
fn OpenWarmups.leave(edit self, step_key: tasks.Notify) {
  @units.swap_remove(step_key)
  if @ended.swap_remove(step_key) is some(helper) { helper.warmup_key.wake_all() }
}

fn schedule_at(schedules: Map<tasks.Notify, Schedule>, warmup_key: tasks.Notify) -> edit Schedule {
  schedules.get(warmup_key) else panic("a warm-up was used inside the `with` of another registry")
}
