expect Plan.parse("").steps.is_empty()
expect Plan.parse("7:\r\n\r\n 0 :\n4:  0 7").to_text() == "7:\n0:\n4: 0 7\n"

test "a bad line is refused by its number" {
  line = each("1", ":", "x:", "-1:", "1: x", "1: 0:", "99999999999999999999:", "0:", "1: 1", "1: 2")
  expect Plan.parse("0:\n{line}\n2:\n") fails BadPlan { line_number: 2 }
}

test "a plan reads back as it was written" (ids: List<Size>, picks: List<u8>) {
  var steps = List<Step>()
  for id in Set.of(ids) {
    needs = if steps.is_empty() { [] } else { picks.map(pick => steps[Int(pick) % steps.size].id) }
    steps.push(Step { id, needs })
  }

  plan = Plan.of(steps) else panic("each need is an earlier step")
  expect Plan.parse(plan.to_text()).steps == steps
}
