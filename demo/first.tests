locked type Screen { lines: List<Text> = [] }

Screen is Console {
  fn print(edit self, line: Str) { @lines.push(line) }
  fn line(edit self, _line: LogLine) { panic("the demo only prints") }
}

test "each service starts once, and the dependent stops first" with Console = Screen {} {
  expect main() == 0
  expect Console.lines == [
    "starting service 1",
    "starting service 0",
    "prices in euros",
    "prices in euros",
    "stopping service 1",
    "stopping service 0",
  ]
}
