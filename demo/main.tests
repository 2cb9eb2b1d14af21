locked type Screen { lines: List<Text> = [] }

Screen is Console {
  fn print(edit self, line: Str) { @lines.push(line) }
  fn line(edit self, _line: LogLine) { panic("the demo only prints") }
}

test "the demo shares a start, names a circle and warms up" with Console = Screen {} {
  expect main() == 0
  expect Console.lines.count(line => line == "  orders(database(settings), mailer(settings))") == 3
  expect Console.lines.count(line => line.starts_with("  services wait in a circle: ")) == 2
  expect Console.lines.has("The next run warmed up 4 services. Shutting down:")
  expect Console.lines.last() == "  stopping settings"
}
