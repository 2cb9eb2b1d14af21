// Starting a recorded run's services ahead of their first use.
//
// A *step* is one line of the plan. It has a position there, and each try at it has a new key.
// 1. A helper's task is given a position that's ready (schedule.stet).
// 2. It asks for that service in a unit of work of its own, so that a panic only ends this step.
// 3. Each request under the step carries its key. By that it learns whether a limit has stopped
//    another step (warmups.stet), and the hub lists what it has taken (debts.stet).
// 4. If the service has an outcome, the step is finished. Otherwise its guard ends whatever is
//    still listed, and gives the position back.

part of registry

// If one thread makes this many starts in a nap, they're so quick that a second thread would only
// slow it down, by competing for the hub.
const brisk_start_count = 400
const nap = 1ms

// One pass through a plan, which any number of threads may share.
pub unique type Warmup<S: Starter> {
  registry: read Registry<S>,
  plan: read Plan,
  registry_key: tasks.Notify,
  warmup_key: tasks.Notify,
} cleanup close_warmup(registry_key, warmup_key)

// A step is only left under way if Stet skipped its helper's cleanups as well as its own.
fn close_warmup(registry_key: tasks.Notify, warmup_key: tasks.Notify) {
  for step_key in Warmups.step_keys(warmup_key) { pay_debts(registry_key, step_key) }
  Warmups.close(warmup_key)
}

// Prepares a warm-up. Nothing starts until it's run.
pub fn Registry.prepare(self, plan: Plan) -> Warmup<S> uses Hub, Warmups, tasks {
  Hub<Frozen<S.Service>>.check(@key)
  warmup_key = tasks.Notify.new()
  Warmups.open(warmup_key, Schedule.new(plan))
  Warmup { registry: self, plan, registry_key: @key, warmup_key }
}

// Starts a plan's services, each as soon as those that its step waits for have settled, and
// returns when they all have. Call it on each thread that should help. A thread runs up to
// `max_tasks` starts, which overlap where they wait.
//
// A plan is only a hint, and starters still ask for what they need. So a stale one is safe, and
// other threads may make requests meanwhile. Returns the services that this call tried and couldn't
// get, in the order of their numbers. A starter's panic doesn't reach the caller, but is returned
// as `:crashed`.
//
// It only fails with `:canceled`, if it's canceled or a limit on memory or processor time stops one
// of its steps. The services that it hadn't reached are then still idle.
pub fn Warmup.run(self, max_tasks: Size = 16) -> List<(Int, Error)> fails Error
    uses Clock.monotonic, Hub, HubCleanup, LaneCleanup, Warmups, tasks {
  require max_tasks >= 1

  call = @registry.begin_call()
  @stand_by()
  task_count = min(max_tasks, @plan.steps.size)
  tasks.map_index(task_count, _ => @work_through(call)).flatten().sorted_by(((id, _)) => id)
}

// Returns when this thread is the first, or its help may be of use.
fn Warmup.stand_by(self) fails Error {
  if Warmups.take_lead(@warmup_key) { return }
  var left = Warmups.unfinished_count(@warmup_key)
  while left >= 2 * brisk_start_count {
    if tasks.sleep(nap) is not :woke { fail :canceled }
    before = replace(edit left, Warmups.unfinished_count(@warmup_key))
    if before - left < brisk_start_count { return }
  }
}

// If a step's task is canceled or stopped, this leaves the step for another to take. It belongs to
// the helper, so if a limit stops that too, it runs outside the limit.
unique type StepGuard {
  registry_key: tasks.Notify,
  warmup_key: tasks.Notify,
  position: Position,
  step_key: tasks.Notify,
} cleanup give_back(registry_key, warmup_key, position, step_key)

fn give_back(
  registry_key: tasks.Notify,
  warmup_key: tasks.Notify,
  position: Position,
  step_key: tasks.Notify,
) {
  pay_debts(registry_key, step_key)
  Warmups.give_back(warmup_key, position, step_key)
}

// Ends the holds and the starts that a step's own cleanups didn't.
fn pay_debts(registry_key: tasks.Notify, step_key: tasks.Notify) {
  while HubCleanup.last_debt(registry_key, step_key) is some(debt) {
    match debt {
      :hold(ticket) => HubCleanup.release(registry_key, ticket)
      :start(id, generation) => HubCleanup.report_crash(registry_key, id, generation)
    }
  }
}

fn Warmup.work_through(self, call: Call) -> List<(Int, Error)> fails Error {
  var errors = List<(Int, Error)>()
  loop {
    // A canceled task would only hold steps that another thread could start.
    if tasks.is_canceled() { fail :canceled }
    match Warmups.next(@warmup_key) {
      :start(position) => {
        step_key = tasks.Notify.new()
        guard = StepGuard {
          registry_key: @registry_key,
          warmup_key: @warmup_key,
          position,
          step_key,
        }

        id = @plan.steps[position].id
        if @try_start(id, call, step_key) is some(error) { errors.push((id, error)) }
        Warmups.finish(@warmup_key, position, step_key)
        guard.cancel_cleanup()
      }
      :wait => wait_for(@warmup_key)
      :done => return errors
    }
  }
}

// A panic stops all the tasks of its unit of work, so each step is a unit of its own. A limit
// around the warm-up may then stop just the step, and the rest has to end itself.
fn Warmup.try_start(self, id: Id, call: Call, step_key: tasks.Notify) -> Error? fails Error {
  helper = Helper { warmup_key: @warmup_key, unit: tasks.current_unit() }
  var stop_reason: tasks.StopReason? = none
  error: Error? = tasks.isolated(() => {
    end_wake = Warmups.enter(step_key, helper)
    outcome = @registry.try_start(:warmup, id, Call { ..call, step_key }, () => []) catch cancel {
      cancel
    }

    end_wake.cancel()
    outcome
  }) catch tasks.StopReport(report) {
    stop_reason = report.reason
    if tasks.is_canceled() { Error.canceled } else { :crashed(id) }
  }

  if @has_met_limit(step_key, stop_reason, error) {
    Warmups.cut_short(helper)
    fail :canceled
  }

  if error == :canceled { fail :canceled }
  error
}

fn Warmup.has_met_limit(
  self,
  step_key: tasks.Notify,
  stop_reason: tasks.StopReason?,
  error: Error?,
) -> Bool {
  if stop_reason is some(:memory | :cpu) { return true }

  // Cleanups are only skipped at a limit, so a debt shows one even if a starter caught the stop. A
  // canceled step's debts are left to its guard.
  error != :canceled and HubCleanup.last_debt(@registry_key, step_key) is not none
}
