test "a spent ticket doesn't free the hold that took its slot" {
  var holds = Holds<Int>.new()
  first = holds.add(1, 7)
  expect holds.remove(first)?.service == 7

  second = holds.add(2, 8)
  expect second.slot == first.slot
  expect holds.remove(first) is none and holds.get(second)?.service == 8
}

type Few = Int where 0 <= it < 4
type Step = add(Few, Few) | remove(u8)

test "the table agrees with a plain list" (steps: List<Step>) {
  var holds = Holds<Int>.new(), tickets = List<Ticket>(), model = List<Hold<Int>?>()
  for step in steps {
    match step {
      :add(holder, service) => {
        tickets.push(holds.add(holder, service))
        model.push(Hold { holder, service })
      }
      :remove(n) => if not tickets.is_empty() {
        at = Int(n) % tickets.size
        expect holds.remove(tickets[at]) == model[at]
        model[at] = none
      }
    }

    expect tickets.map(ticket => holds.get(ticket)) == model
  }
}

test "recalled holds are counted until they end or a later recall leaves them out" {
  var holds = Holds<Int>.new()
  first = holds.add(0, 1)
  _ = holds.add(0, 2)
  _ = holds.add(9, 3)
  holds.recall(IdSet.of([1, 2, 3]))
  expect holds.recalled_from(0) == [1, 2]

  holds.recall(IdSet.of([3]))
  holds.recall(IdSet.of([1]))
  expect holds.recalled_from(0) == [1] and holds.recalled_from(9).is_empty()
  late = holds.add(9, 1, is_recalled: true)
  _ = holds.remove(first)
  expect holds.has_recalled()
  _ = holds.remove(late)
  expect not holds.has_recalled()
}
