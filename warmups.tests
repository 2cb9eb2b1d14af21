import ./plans { Plan }

with Warmups = OpenWarmups.new()

test "only the first caller takes the lead, and asking for the count doesn't" {
  warmup_key = tasks.Notify.new()
  Warmups.open(warmup_key, Schedule.new(Plan.parse("0:\n1: 0\n")))
  expect Warmups.unfinished_count(warmup_key) == 2
  expect Warmups.take_lead(warmup_key) and not Warmups.take_lead(warmup_key)
}
