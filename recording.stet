// What the registry has recorded of who asked for whom.

part of registry

// One service, at one moment. Its edges are those of this generation, in the order of their
// numbers.
pub data Status {
  phase: Phase,
  generation: Int,
  needs: List<Int>,
  needed_by: List<Int>,
  // The services that it had no answer from.
  unanswered: List<Int> = [],
  // The number of its own failures since it last ran.
  failure_count: Int = 0,
  // The time until its failure is due, which is zero once it is. It's none if it never will be, or
  // if the service hasn't failed.
  due_in: Duration? = none,
}

// Returns how a service is doing, without starting it.
pub fn Registry.status(self, id: Int) -> Status fails Error uses Clock.monotonic, Hub {
  Snapshot { node, needs, needed_by, unanswered } =
    Hub<Frozen<S.Service>>.status(@key, @checked(id))
  Status {
    phase: node.stage.phase(),
    generation: node.generation,
    needs: needs.map(Int).sorted(),
    needed_by: needed_by.map(Int).sorted(),
    unanswered: unanswered.map(Int).sorted(),
    failure_count: node.failure_count,
    due_in: if node.stage is :failed(failure) { failure.due_in(Clock.monotonic()) } else { none },
  }
}

// Returns the services that are running now and what each needed, for a later run to warm up by.
// A circle that one of them does without is listed from the service that it has to begin at.
pub fn Registry.record(self) -> Plan uses Hub {
  Plan.of(Hub<Frozen<S.Service>>.steps(@key)) else panic("a service settles after its needs")
}
