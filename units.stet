// Each step of a warm-up is a unit of work. When one is stopped, other tasks run before its helper
// hears why. If that was a limit, any start that they began would crash too, so they have to wait.

import tasks

// All of a warm-up's calls of `run` in one unit of work are one helper, since they share its
// limits.
internal data Helper { warmup: tasks.Notify, unit: tasks.UnitId }

// What the requests under a step have to do.
internal type Clearance =
  | go
  // Another of the helper's steps has been stopped, and the helper has yet to hear why.
  | wait(tasks.Notify)
  // A limit has stopped one.
  | cut_short

data Unit { id: tasks.UnitId, helper: Helper }

// The steps that are under way. Each has a key of its own.
internal type Units {
  by_step: Map<tasks.Notify, Unit> = Map(),
  // Those whose units had ended when `tasks.end_wake_count` was `end_count`.
  ended: Map<tasks.Notify, Helper> = Map(),
  end_count: Int = 0,
  limited: Set<Helper> = Set(),
}

internal fn Units.new() -> Units { Units {} }

// Call this in the step's own unit, which should cancel the result unless it's stopped.
internal fn Units.enter(edit self, step: tasks.Notify, helper: Helper) -> tasks.EndWake {
  @by_step[step] = Unit { id: tasks.current_unit(), helper }

  // Nobody waits for this wake. It's counted, which saves looking at every unit for each request.
  step.wake_one_at_end()
}

// It's safe to repeat this.
internal fn Units.leave(edit self, step: tasks.Notify) {
  @by_step.swap_remove(step)
  if @ended.swap_remove(step) is some(helper) { helper.warmup.wake_all() }
}

internal fn Units.cut_short(edit self, helper: Helper) { @limited.add(helper) }

internal fn Units.clearance(edit self, step: tasks.Notify) -> Clearance {
  helper = @by_step.get(step)?.helper else panic("a registry was used inside the `with` of another")
  if @limited.has(helper) { return :cut_short }
  end_count = tasks.end_wake_count()
  if replace(edit @end_count, end_count) != end_count {
    for key, unit in @by_step {
      if unit.id.has_ended() { @ended[key] = unit.helper }
    }
  }

  if @ended.any((_, other) => other == helper) { :wait(helper.warmup) } else { :go }
}

internal fn Units.steps_of(self, warmup: tasks.Notify) -> List<tasks.Notify> {
  @by_step.filter_map((step, unit) => if unit.helper.warmup == warmup { step } else { none })
}

internal fn Units.close(edit self, warmup: tasks.Notify) {
  for step in @steps_of(warmup) { @leave(step) }
  @limited.retain(helper => helper.warmup != warmup)
}
