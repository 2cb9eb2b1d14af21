// Which starters are waiting for which services. The edges join services and not threads, so a
// circle is found whether it's on one thread or spans many.

import ./errors { Error }
import ./ids { Id }

// A starter whose tasks ask at the same time has several edges, and may have the same one twice.
internal type Waits { targets: Map<Id, List<Id>> = Map() }
  // No starters are ever left waiting for each other.
  claim every route: List<Id> { not @is_circle(route) }

internal fn Waits.new() -> Waits {
  claim every from: Id {
    every to: Id { result.count(from, to) == 0 }
  }

  Waits {}
}

// Records that `asker` waits for `target`, unless that would close a circle.
internal fn Waits.add(edit self, asker: Id, target: Id) fails Error {
  claim fails == any route: List<Id> { (old self).is_route(route, target, asker) }
  claim if succeeds { @has_edge(asker, target) } else { identical(self, old self) }
  claim every from: Id {
    every to: Id {
      @count(from, to)
        == (old self).count(from, to) + Int(succeeds and from == asker and to == target)
    }
  }

  // The error names the wait that was refused, and then recorded waits that lead back to the asker.
  claim fails == fails :circle(_)
  claim if fails :circle(ids) { @names_circle(ids, asker, target) }

  if @path(target, asker) is some(path) { fail :circle(([asker].list() + path).map(Int)) }
  spec before = self
  @targets.get_or_insert(asker, []).push(target)
  prove every route: List<Id> { not @is_circle(route) } by {
    prove before.is_route(way_back(before, route, asker, target), target, asker)
  }
}

internal fn Waits.remove(edit self, asker: Id, target: Id) {
  claim every from: Id {
    every to: Id {
      @count(from, to) == (old self).count(from, to) - Int(from == asker and to == target)
    }
  }

  edit targets = @targets.get(asker) else panic("a wait is added before it's removed")
  targets.swap_remove(targets.find(target) else panic("a wait is added before it's removed"))
  if targets.is_empty() { @targets.swap_remove(asker) }
}

// Returns a shortest chain of waits that leads from `from` to `to`, including both.
fn Waits.path(self, from: Id, to: Id) -> List<Id>? {
  claim if result is some(path) { @is_route(path, from, to) }
  claim if result is none {
    every route: List<Id> { not @is_route(route, from, to) }
  }

  // Most requests are for a service that isn't waiting for any other.
  if from != to and not @targets.has(from) { return none }

  // These are the services that have been reached, and the position of the one before each.
  var reached = Set.of([from]), came_from: List<Size> = [0], done = 0
  while done < reached.size {
    invariant 0 <= done <= reached.size and @is_tree(reached.keys(), came_from, from)
    invariant every at in 0..done {
      reached.key_at(at) != to and @stays_in(reached, reached.key_at(at))
    }

    id = reached.key_at(done)
    if id == to { return @trace_back(reached, came_from, done) }
    targets = @targets.get(id) else []
    for index, target in targets {
      invariant done < reached.size
        and reached.key_at(done) == id
        and @is_tree(reached.keys(), came_from, from)
      invariant every at in 0..done {
        reached.key_at(at) != to and @stays_in(reached, reached.key_at(at))
      }

      invariant every earlier in targets[..index] { reached.has(earlier) }

      if reached.add(target) { came_from.push(done) }
    }

    done += 1
  }

  prove every route: List<Id> { not @is_route(route, from, to) } by {
    if @is_route(route, from, to) { route_stays_in(self, reached, route, route.size - 1) }
  }

  none
}

fn Waits.trace_back(self, reached: Set<Id>, came_from: [Size], end: Size) -> List<Id> {
  proved require end < reached.size and @is_tree(reached.keys(), came_from, reached.key_at(0))
  claim @is_route(result, reached.key_at(0), reached.key_at(end))

  var at = end, path: List<Id> = [reached.key_at(end)]
  while at > 0 {
    invariant path[0] == reached.key_at(end) and path[path.size - 1] == reached.key_at(at)

    // So far the path follows the edges backward.
    invariant every n in 1..path.size { @has_edge(path[n], path[n - 1]) }

    at = came_from[at]
    path.push(reached.key_at(at))
  }

  path.reverse()
  path
}

// How many times `asker` is waiting for `target`.
internal spec fn Waits.count(self, asker: Id, target: Id) -> Int {
  if @targets.get(asker) is some(targets) { targets.count_of(target) } else { 0 }
}

spec fn Waits.has_edge(self, asker: Id, target: Id) -> Bool {
  @targets.get(asker) is some(targets) and targets.has(target)
}

spec fn Waits.is_circle(self, route: [Id]) -> Bool {
  route.size > 1 and @is_route(route, route[0], route[0])
}

internal spec fn Waits.is_route(self, route: [Id], from: Id, to: Id) -> Bool {
  route.size > 0
    and route[0] == from
    and route[route.size - 1] == to
    and every at in 1..route.size { @has_edge(route[at - 1], route[at]) }
}

// `ids` is the asker, and then a route of waits from the target back to it.
internal spec fn Waits.names_circle(self, ids: [Int], asker: Id, target: Id) -> Bool {
  any route: List<Id> {
    @is_route(route, target, asker)
      and ids.size == route.size + 1
      and ids[0] == asker
      and every at, id in route { ids[at + 1] == id }
  }
}

// Each of `ids` after the root was reached from an earlier one.
spec fn Waits.is_tree(self, ids: [Id], came_from: [Size], root: Id) -> Bool {
  ids.size == came_from.size and ids.size > 0 and ids[0] == root and every at in 1..ids.size {
    came_from[at] < at and @has_edge(ids[came_from[at]], ids[at])
  }
}

spec fn Waits.stays_in(self, ids: Set<Id>, asker: Id) -> Bool {
  every target: Id {
    if @has_edge(asker, target) { ids.has(target) }
  }
}

// A route can't leave a set that no edge leaves.
proof fn route_stays_in(waits: Waits, ids: Set<Id>, route: [Id], at: Int) {
  require 0 <= at < route.size, ids.has(route[0])
  require waits.is_route(route, route[0], route[route.size - 1])
  require every id in ids { waits.stays_in(ids, id) }
  claim ids.has(route[at])

  if at > 0 { route_stays_in(waits, ids, route, at - 1) }
}

// If a circle only closes by one new edge, the rest of it leads from that edge's end to its start.
// That's the part from the circle's last use of the edge around to its first.
spec fn way_back(waits: Waits, circle: [Id], asker: Id, target: Id) -> [Id] {
  opaque

  require circle.size > 1, circle[0] == circle[circle.size - 1], not waits.is_circle(circle)
  require every at in 1..circle.size {
    waits.has_edge(circle[at - 1], circle[at]) or (circle[at - 1] == asker and circle[at] == target)
  }

  claim result.size <= circle.size and waits.is_route(result, target, asker)

  var first = 0, last = 0
  for at in 1..circle.size {
    invariant 0 <= first <= last < at and (first == 0) == (last == 0)
    invariant if first > 0 { circle[first - 1] == asker and circle[last] == target }
    invariant every n in 1..at {
      first <= n <= last or waits.has_edge(circle[n - 1], circle[n])
    }

    if not waits.has_edge(circle[at - 1], circle[at]) {
      if first == 0 { first = at }
      last = at
    }
  }

  back = circle[last..] + circle[1..first]
  prove every at in 1..back.size { waits.has_edge(back[at - 1], back[at]) } by {
    cases at < circle.size - last, at == circle.size - last
    prove if at < circle.size - last { waits.has_edge(circle[last + at - 1], circle[last + at]) }
    prove if at >= circle.size - last {
      waits.has_edge(circle[at - (circle.size - last)], circle[at - (circle.size - last) + 1])
    }
  }

  back
}
