// Which starters are waiting for which services. The edges join services and not threads, so a
// circle is found whether it's on one thread or spans many.

import ./errors { Error }
import ./graph { Id }

// A starter whose tasks ask at the same time has several edges, and may have the same one twice.
internal type Waits { targets: Map<Id, List<Id>> = Map() }

internal fn Waits.new() -> Waits { Waits {} }

// Records that `asker` waits for `target`, unless that would close a circle.
internal fn Waits.add(edit self, asker: Id, target: Id) fails Error {
  if @path(target, asker) is some(path) { fail :circle([asker].list() + path) }
  @targets.get_or_insert(asker, []).push(target)
}

internal fn Waits.remove(edit self, asker: Id, target: Id) {
  edit targets = @targets.get(asker) else panic("a wait is added before it's removed")
  targets.swap_remove(targets.find(target) else panic("a wait is added before it's removed"))
  if targets.is_empty() { @targets.swap_remove(asker) }
}

// Returns a shortest chain of waits that leads from `from` to `to`, including both.
fn Waits.path(self, from: Id, to: Id) -> List<Int>? {
  // Most requests are for a service that isn't waiting for any other.
  if from != to and not @targets.has(from) { return none }

  // These are the services that have been reached, and the position of the one before each.
  var reached = Set.of([from]), came_from: List<Size> = [0], done = 0
  while done < reached.size {
    id = reached.key_at(done)
    if id == to { return trace_back(reached, came_from, done) }
    for target in @targets.get(id) else [] {
      if reached.add(target) { came_from.push(done) }
    }

    done += 1
  }

  none
}

fn trace_back(reached: Set<Id>, came_from: [Size], end: Size) -> List<Int> {
  var at = end, path: List<Int> = [reached.key_at(end)]
  while at > 0 {
    at = came_from[at]
    path.push(reached.key_at(at))
  }

  path.reverse()
  path
}
