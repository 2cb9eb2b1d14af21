// What the registry has recorded of who asked for whom.

part of registry

// One service, at one moment. Its edges are those of this generation, in the order of their
// numbers.
pub data Status { phase: Phase, generation: Int, needs: List<Int>, needed_by: List<Int> }

// Returns how a service is doing, without starting it.
pub fn Registry.status(self, id: Int) -> Status fails Error uses Hub {
  (phase, generation, needs, needed_by) = Hub<Frozen<S.Service>>.status(@key, @checked(id))
  Status {
    phase,
    generation,
    needs: needs.map(Int).sorted(),
    needed_by: needed_by.map(Int).sorted(),
  }
}

// Returns the services that are running now and what each needed, for a later run to warm up by.
pub fn Registry.record(self) -> Plan uses Hub {
  Plan.of(Hub<Frozen<S.Service>>.running(@key)) else panic("a service settles after its needs")
}
