import ./plans { Step }

test "the start of the longest chain goes first" {
  var schedule = Schedule.new(Plan.parse("10:\n11:\n12: 11\n13: 12"))
  expect schedule.take_ready() == 1 and schedule.take_ready() == 0
  expect schedule.take_ready() is none
}

type Needs = List<List<u8>> where it.size <= 12

test "each step is handed out once, as soon as those that it waits for have finished" (
  needs: Needs,
  picks: List<u8>,
) {
  steps = List.filled_by(needs.size, id => {
    Step { id, needs: if id == 0 { [] } else { needs[id].map(n => Size(Int(n) % id)) } }
  })

  var schedule = Schedule.new(Plan.of(steps) else panic("each need is an earlier step"))
  var running = List<Size>(), finished = Set<Size>()
  while finished.size < steps.size {
    expect not schedule.is_done()
    while schedule.take_ready() is some(position) { running.push(position) }
    ready =
      steps.filter(step => not finished.has(step.id) and step.needs.all(id => finished.has(id)))
    expect running.sorted() == ready.map(step => step.id)

    position = running.remove(Int(picks.get(finished.size) else 0) % running.size)
    for _ in 0..2 { schedule.finish(position) }
    finished.add(position)
  }

  expect schedule.is_done() and schedule.take_ready() is none
}
