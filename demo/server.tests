import sim

locked type Screen { lines: List<Text> = [] }

Screen is Console {
  fn print(edit self, line: Str) { @lines.push(line) }
  fn line(edit self, _line: LogLine) { panic("the demo only prints") }
}

test "the server does without its database until that is back" with Console = Screen {} {
  sim.set_max_delay(0ms)
  expect main() == 0
  expect Console.lines == [
    "a stale page",
    "  the database's failure 1 is due in 500ms",
    "a stale page",
    "  the database's failure 1 is due in 0s",
    "  service 0 failed to start: connection refused",
    "a stale page",
    "  the database's failure 2 is due in 400ms",
    "  service 0 is back",
    "  service 1 is back",
    "a page from the database",
  ]
}
