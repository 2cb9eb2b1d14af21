// A recorded run, and its form as text: one line for each service, such as "4: 0 2" if service 4
// needed 0 and 2. In a circle, a line says what to wait for instead (see entries.stet).

// `needs` are the services that the step waits for. They're usually those that the service needed.
// In a circle, the entry waits for all that the circle needed, and each of the rest for the step
// before it.
pub data Step { id: Size, needs: List<Size> }

// Each service is listed once, after all that it waits for. So a plan has no circles.
pub type Plan { pub readonly steps: List<Step> }

// The first line is number 1.
pub data BadPlan { line_number: Int }

pub BadPlan is Shown {
  fn text(self) -> Text {
    "line {@line_number} of the plan isn't a new service, a colon and services from earlier lines"
  }
}

// Returns none unless each service is listed once, after all that it waits for.
internal fn Plan.of(take steps: List<Step>) -> Plan? {
  var listed = Set<Size>()
  for step in steps {
    if not fits_after(listed, step) { return none }
    listed.add(step.id)
  }

  Plan { steps }
}

// Reads what `to_text` wrote. An empty text is a plan that starts nothing, as for a first run.
pub fn Plan.parse(text: Str) -> Plan fails BadPlan {
  var steps = List<Step>(), listed = Set<Size>()
  for index, line in text.lines() {
    if line.is_blank() { continue }
    step = parse_step(line) else fail BadPlan { line_number: index + 1 }
    if not fits_after(listed, step) { fail BadPlan { line_number: index + 1 } }
    listed.add(step.id)
    steps.push(step)
  }

  Plan { steps }
}

pub fn Plan.to_text(self) -> Text {
  var text = ""
  for step in @steps {
    text.add("{step.id}:")
    for need in step.needs { text.add(" {need}") }
    text.add("\n")
  }

  text
}

fn fits_after(listed: Set<Size>, step: Step) -> Bool {
  not listed.has(step.id) and step.needs.all(need => listed.has(need))
}

fn parse_step(line: Str) -> Step? {
  (id, rest) = line.cut(':')
  var needs = List<Size>()
  for word in (try rest).words() { needs.push(try parse_id(word)) }
  Step { id: try parse_id(id.trim()), needs }
}

fn parse_id(word: Str) -> Size? { Size.of(try word.to_int()) }
