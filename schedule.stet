// The order in which a warm-up takes a plan's steps. One is *ready* once all the steps that it
// waits for have finished.

import ./plans { Plan }

// Where a step is in its plan, counting from 0.
internal type Position = Size

type StepState {
  // How many steps it's still waiting for, and those that are waiting for it.
  awaited_count: Size,
  followers: List<Position> = [],
  // The length of the longest chain of steps that's waiting for this one.
  height: Size = 0,
  is_finished: Bool = false,
}

type Ready { height: Size, position: Position }

internal type Schedule {
  states: List<StepState>,
  ready: Heap<Ready>,
  internal readonly unfinished_count: Size,
  has_leader: Bool = false,
}

internal fn Schedule.new(plan: Plan) -> Schedule {
  var positions = Map<Size, Position>()
  for position, step in plan.steps { positions[step.id] = position }

  var states = plan.steps.map(step => StepState { awaited_count: step.needs.size })
  var ready = Heap<Ready>()
  for position, step in reverse plan.steps {
    // Followers come later in a plan, so this height is final.
    height = states[position].height
    if step.needs.is_empty() { ready.push(Ready { height, position }, goes_first) }
    for id in step.needs {
      edit awaited =
        states[positions.get(id) else panic("a plan lists all that its steps wait for")]
      awaited.followers.push(position)
      awaited.height = max(awaited.height, height + 1)
    }
  }

  Schedule { states, ready, unfinished_count: plan.steps.size }
}

// Returns true for the first caller only.
internal fn Schedule.take_lead(edit self) -> Bool { not replace(edit @has_leader, true) }

// Hands out a step that's ready, if there is one.
internal fn Schedule.take_ready(edit self) -> Position? { @ready.pop(goes_first)?.position }

// Makes a step that was handed out ready again. A cleanup may repeat this, which only has the step
// handed out twice.
internal fn Schedule.give_back(edit self, position: Position) {
  @ready.push(Ready { height: @states[position].height, position }, goes_first)
}

// It's safe to repeat this.
internal fn Schedule.finish(edit self, position: Position) {
  if replace(edit @states[position].is_finished, true) { return }
  @unfinished_count -= 1
  for follower in replace(edit @states[position].followers, []) {
    edit state = @states[follower]
    state.awaited_count -= 1
    if state.awaited_count == 0 {
      @ready.push(Ready { height: state.height, position: follower }, goes_first)
    }
  }
}

internal fn Schedule.has_ready(self) -> Bool { not @ready.is_empty() }

internal fn Schedule.is_done(self) -> Bool { @unfinished_count == 0 }

// The longest chain is likely to decide when the warm-up ends.
fn goes_first(a: Ready, b: Ready) -> Bool { (-a.height, a.position) < (-b.height, b.position) }
