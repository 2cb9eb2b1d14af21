test "a spent ticket doesn't free the hold that took its slot" {
  var holds = Holds.new()
  first = holds.add(:starter(1), 7)
  expect holds.remove(first)?.service == 7

  second = holds.add(:starter(2), 8)
  expect second.slot == first.slot
  expect holds.remove(first) is none and holds.get(second)?.service == 8
}

type Few = Int where 0 <= it < 4
type Step = add(Few, Few) | remove(u8)

test "the table agrees with a plain list" (steps: List<Step>) {
  var holds = Holds.new(), tickets = List<Ticket>(), model = List<Hold?>()
  for step in steps {
    match step {
      :add(starter, service) => {
        tickets.push(holds.add(:starter(starter), service))
        model.push(Hold { holder: :starter(starter), service })
      }
      :remove(n) => if not tickets.is_empty() {
        at = Int(n) % tickets.size
        expect holds.remove(tickets[at]) == model[at]
        model[at] = none
      }
    }

    expect tickets.map(ticket => holds.get(ticket)) == model
  }
}

test "recalled holds are counted until they end or a later recall leaves them out" {
  var holds = Holds.new()
  first = holds.add(:starter(0), 1)
  _ = holds.add(:starter(0), 2)
  _ = holds.add(:starter(9), 3)
  expect holds.held_by(:starter(0)) == [1, 2]

  holds.recall(Set.of([3]))
  holds.recall(Set.of([1]))
  late = holds.add(:starter(9), 1, is_recalled: true)
  _ = holds.remove(first)
  expect holds.has_recalled()
  _ = holds.remove(late)
  expect not holds.has_recalled()
}
