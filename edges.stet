// Edges between services, which can be followed either way.

import ./ids { Id, IdSet }

// A service's targets are in the order that they were added.
internal data Ends { targets: List<Id> = [], sources: Set<Id> = Set() }

internal type Edges { internal readonly ends: List<Ends> }
  claim every source, end in @ends {
    every target in end.targets { target < @ends.size and @ends[target].sources.has(source) }
  }
  claim every target, end in @ends {
    every source in end.sources { source < @ends.size and @ends[source].targets.has(target) }
  }
  claim every end in @ends {
    every i in 0..end.targets.size {
      every j in 0..i { end.targets[i] != end.targets[j] }
    }
  }

internal fn Edges.new(count: Size) -> Edges {
  claim result.ends.size == count

  Edges { ends: List.filled(count, Ends {}) }
}

// Returns true if the edge is new.
internal fn Edges.add(edit self, source: Id, target: Id) -> Bool {
  require source < @ends.size, target < @ends.size
  spec before = old @ends
  claim @ends.size == before.size and result == not before[source].targets.has(target)
  claim every id, end in @ends {
    end.targets
      == if result and id == source { before[id].targets + [target] } else { before[id].targets }
  }

  if not @ends[target].sources.add(source) { return false }
  @ends[source].targets.push(target)
  true
}

internal fn Edges.add_all(edit self, source: Id, targets: [Id]) {
  require source < @ends.size, every target in targets { target < @ends.size }
  spec before = old @ends
  claim @ends.size == before.size
  claim every id, end in @ends { id == source or end.targets == before[id].targets }
  claim every target: Id {
    @ends[source].targets.has(target) == (before[source].targets.has(target) or targets.has(target))
  }

  for target in targets { _ = @add(source, target) }
}

// The other edges keep their order.
internal fn Edges.remove(edit self, source: Id, target: Id) {
  require source < @ends.size, target < @ends.size
  spec before = old @ends
  claim @ends.size == before.size
  claim every id, end in @ends { id == source or end.targets == before[id].targets }
  claim before[source].targets.find(target) is some(gap)
    and @ends[source].targets == before[source].targets[..gap] + before[source].targets[gap + 1..]

  at = @ends[source].targets.find(target) else panic("an edge is added before it's removed")
  @ends[source].targets.remove(at)
  @ends[target].sources.swap_remove(source)
}

// The same for many edges, which takes no longer than for one.
internal fn Edges.remove_all(edit self, source: Id, targets: IdSet) {
  require source < @ends.size
  spec before = old @ends
  claim @ends.size == before.size
  claim every id, end in @ends { id == source or end.targets == before[id].targets }
  claim every target: Id {
    @ends[source].targets.has(target)
      == (before[source].targets.has(target) and not targets.members.has(target))
  }

  kept = @ends[source].targets.filter(target => not targets.has(target))
  @cut(source, 0)
  @add_all(source, kept)
}

// Removes all but the first `count` of the edges from `source`.
internal fn Edges.cut(edit self, source: Id, count: Size) {
  require source < @ends.size, count <= @ends[source].targets.size
  spec before = old @ends
  claim @ends.size == before.size
  claim every id, end in @ends {
    end.targets == if id == source { before[id].targets[..count] } else { before[id].targets[..] }
  }

  while @ends[source].targets.size > count { @remove_last(source) }
}

fn Edges.remove_last(edit self, source: Id) {
  target = @ends[source].targets.pop() else return
  @ends[target].sources.swap_remove(source)
}
