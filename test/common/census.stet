// Checks from outside the registry that each service starts and stops once in a generation.

pub locked port Census = Running

// Each start has a serial number of its own, and `serials` has that of each service that's running.
pub port type Running { serials: Map<Int, Int> = Map(), last_serial: Int = 0 }

pub fn Running.new() -> Running { Running {} }

// Counts a service as running, and returns its serial number.
pub fn Running.start(edit self, id: Int) -> Int {
  serial = @next_serial()
  @see(id, serial)
  serial
}

// These are the two halves of `start`, for a start that may be lost before anyone is given it.
pub fn Running.next_serial(edit self) -> Int {
  @last_serial += 1
  @last_serial
}

pub fn Running.see(edit self, id: Int, serial: Int) {
  if @serials.get_or_insert(id, serial) != serial { panic("a service started twice") }
}

pub fn Running.stop(edit self, id: Int, serial: Int) {
  if @serials.swap_remove(id) != serial { panic("a service stopped twice") }
}

pub fn Running.serial_of(self, id: Int) -> Int? { @serials.get(id) }

pub fn Running.start_count(self) -> Int { @last_serial }

pub fn Running.check_empty(self) {
  if not @serials.is_empty() { panic("a service was left running") }
}
