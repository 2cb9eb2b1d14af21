// Starting a recorded run's services ahead of their first use.

part of registry

// Starts a plan's services on all cores, each as soon as those that it needed last time have
// settled. Each core runs up to `tasks_per_core` starts, which overlap where they wait. Only main's
// own task can start cores, so anywhere else they all run on the caller's.
//
// A plan is only a hint, and starters still ask for what they need. So a stale one is safe, and
// other threads may make requests meanwhile. Returns the services that it couldn't get, in the
// plan's order, and only fails if it's canceled.
pub fn Client.warm_up(self, plan: Plan, tasks_per_core: Size = 16) -> List<(Int, Error)> fails Error
    uses Hub, HubCleanup, Lanes, LaneCleanup, tasks {
  require tasks_per_core >= 1

  wake = tasks.Notify.new()
  with Warmup = WarmupState { schedule: Schedule.new(plan), wake } {
    _ = cores.map(List.filled(min(cores.count(), plan.steps.size), 0), _ => {
      tasks.each_index(min(tasks_per_core, plan.steps.size), _ => @work_through(plan, wake))
    })

    Warmup.errors().map(((step, error)) => (Int(plan.steps[step].id), error))
  }
}

fn Client.work_through(self, plan: Plan, wake: tasks.Notify) fails Error {
  loop {
    match Warmup.next() {
      :start(step) => Warmup.finish(step, @try_start(plan.steps[step].id))
      :wait => wait_for(wake)
      :done => return
    }
  }
}

type Assignment = start(Size) | wait | done

locked port Warmup = WarmupState { next, finish, errors }

type WarmupState {
  schedule: Schedule,
  wake: tasks.Notify,
  errors_by_step: List<(Size, Error)> = [],
}

fn WarmupState.next(edit self) -> Assignment {
  if @schedule.take_ready() is some(step) { return :start(step) }
  if @schedule.is_done() { :done } else { :wait }
}

fn WarmupState.finish(edit self, step: Size, take error: Error?) {
  if error is some(reason) { @errors_by_step.push((step, reason)) }
  @schedule.finish(step)

  // The caller goes on to take one step itself.
  if @schedule.ready_count() > 1 or @schedule.is_done() { @wake.wake_all() }
}

fn WarmupState.errors(self) -> List<(Size, Error)> { @errors_by_step.sorted_by(entry => entry.0) }
