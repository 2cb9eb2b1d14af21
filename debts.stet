// What each step of a warm-up has to give back to the hub. Cleanups usually do that, but Stet runs
// a stopped step's under the limit that stopped it, and skips them if they reach that too.

import tasks
import ./holds { Ticket }
import ./ids { Id }

// A request's hold, or a generation that it was told to build.
internal type Debt = hold(Ticket) | start(Id, Int)

// They're listed by the step's key, oldest first, and may have been paid since.
internal type Debts { by_step: Map<tasks.Notify, List<Debt>> = Map() }

internal fn Debts.new() -> Debts { Debts {} }

internal fn Debts.add(edit self, step_key: tasks.Notify, debt: Debt) {
  @by_step.get_or_insert(step_key, []).push(debt)
}

// Returns a step's newest debt that hasn't been paid, and forgets those after it.
internal fn Debts.last_unpaid(
  edit self,
  step_key: tasks.Notify,
  is_unpaid: fn(Debt) -> Bool,
) -> Debt? {
  edit debts = try @by_step.get(step_key)
  while debts.last() is some(debt) {
    if is_unpaid(debt) { return debt }
    _ = debts.pop()
  }

  @by_step.swap_remove(step_key)
  none
}
