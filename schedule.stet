// The order in which a warm-up starts a plan's services. One is *ready* once all that it needed in
// the recorded run have settled. Steps go by their positions in the plan.

import ./plans { Plan }

type Entry {
  unmet_count: Size,
  dependents: List<Size> = [],
  // The length of the longest chain of dependents that's waiting for this step.
  height: Size = 0,
}

type Ready { height: Size, step: Size }

internal type Schedule { entries: List<Entry>, ready: Heap<Ready>, unfinished_count: Size }

internal fn Schedule.new(plan: Plan) -> Schedule {
  var positions = Map<Size, Size>()
  for at, step in plan.steps { positions[step.id] = at }

  var entries = plan.steps.map(step => Entry { unmet_count: step.needs.size })
  var ready = Heap<Ready>()
  for at, step in reverse plan.steps {
    // Dependents come later in a plan, so this height is final.
    height = entries[at].height
    if step.needs.is_empty() { ready.push(Ready { height, step: at }, goes_first) }
    for id in step.needs {
      edit need = entries[positions.get(id) else panic("a plan lists each of its needs")]
      need.dependents.push(at)
      need.height = max(need.height, height + 1)
    }
  }

  Schedule { entries, ready, unfinished_count: plan.steps.size }
}

// Hands out a step that's ready, if there is one.
internal fn Schedule.take_ready(edit self) -> Size? { @ready.pop(goes_first)?.step }

internal fn Schedule.finish(edit self, step: Size) {
  @unfinished_count -= 1
  for dependent in replace(edit @entries[step].dependents, []) {
    edit entry = @entries[dependent]
    entry.unmet_count -= 1
    if entry.unmet_count == 0 {
      @ready.push(Ready { height: entry.height, step: dependent }, goes_first)
    }
  }
}

internal fn Schedule.ready_count(self) -> Size { @ready.size }

internal fn Schedule.is_done(self) -> Bool { @unfinished_count == 0 }

// The longest chain is likely to decide when the warm-up ends.
fn goes_first(a: Ready, b: Ready) -> Bool { (-a.height, a.step) < (-b.height, b.step) }
