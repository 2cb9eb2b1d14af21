// A set of services that needs no hashing, since their numbers are close together.

import bitset { BitSet }

internal type Id = Size

// `members` is in the order of adding.
internal type IdSet { internal readonly members: List<Id> = [], bits: BitSet = BitSet.new() }
  claim every id: Id { @bits.has(id) == @members.has(id) }
  claim has_no_repeats(@members)

internal spec fn has_no_repeats(ids: [Id]) -> Bool {
  every i in 0..ids.size {
    every j in 0..i { ids[i] != ids[j] }
  }
}

internal fn IdSet.new() -> IdSet { IdSet {} }

internal fn IdSet.of(ids: [Id]) -> IdSet {
  claim every id: Id { result.members.has(id) == ids.has(id) }
  claim if ids.size == 1 { result.members == ids }

  var set = IdSet {}
  for id in ids { set.add(id) }
  set
}

internal fn IdSet.has(self, id: Id) -> Bool {
  claim result == @members.has(id)

  @bits.has(id)
}

// Returns true if `id` is new.
internal fn IdSet.add(edit self, id: Id) -> ignorable Bool {
  claim result == not (old @members).has(id)
  claim @members == if result { old @members + [id] } else { old @members }

  if not @bits.add(id) { return false }
  @members.push(id)
  true
}

// Takes time for each member, and none for the numbers between them.
internal fn IdSet.clear(edit self) {
  while @members.pop() is some(id) { @bits.remove(id) }
}

// Makes a place for `id` in a list that has at most one for each of `count` services.
internal fn make_place<T>(edit places: List<T?>, id: Id, count: Size) {
  require id < count

  // Growing step by step would leave freed blocks behind, and end with too much room.
  if id >= count / 8 { places.reserve(count - places.size) }
  while places.size <= id { places.push(none) }
}
