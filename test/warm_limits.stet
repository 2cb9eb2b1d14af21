// A limit around a warm-up ends it. Only a built program meets one where a user's would.

import registry { Error, Needs, Phase, Plan, Registry, Starter, Warmup }
import tasks

// Each service is a text of `size` bytes, and needs no other.
type Texts { size: Size, sleeps: Duration? = none, computes: Duration = 0s }

Texts is Starter {
  Service = Text

  fn start(self, _id: Int, _needs: Needs<Texts>) -> Text fails Error {
    if @sleeps is some(time) { _ = tasks.sleep(time) }
    until = Clock.monotonic() + @computes
    while Clock.monotonic() < until {}
    "x".repeat(@size)
  }
}

fn plan_of(count: Size) -> Plan {
  Plan.parse(List.filled_by(count, id => "{id}:\n").join("")) catch _ { panic("it's a plan") }
}

// Returns none if it was cut short, in either of the ways that README.md gives.
fn warm_up(warmup: Warmup<Texts>, limits: tasks.Limits, max_tasks: Size = 16) -> List<(Int, Error)>?
    fails Error {
  tasks.isolated(limits: limits, () => {
    some(warmup.run(max_tasks)) catch :canceled { none }
  }) catch tasks.StopReport(report) {
    if report.reason is not :memory | :cpu { panic("something other than the limit stopped it") }
    none
  }
}

fn phases(services: Registry<Texts>, count: Size) -> List<Phase> fails Error {
  List.filled_by(count, id => services.status(id).phase)
}

fn check_cut_short(texts: Texts, count: Size, limits: tasks.Limits, max_tasks: Size = 16) {
  plan = plan_of(count)
  with registry.Services = registry.new<Text>(count) {
    registry.run(texts, services => {
      if warm_up(services.prepare(plan), limits, max_tasks) is not none {
        panic("it wasn't cut short")
      }

      left = phases(services, count)
      if left.has(:starting) { panic("a service was left starting") }
      if left.count(phase => phase is :failed(_)) > max_tasks { panic("too many services failed") }
      if left.last() != :idle { panic("the last service wasn't left idle") }
      client = services.client()
      if client.get(count - 1).generation() != 0 { panic("the last service had been started") }
      tasks.limit_waits(10s, () => client.shut_down())
    })
  }
}

fn check_whole(texts: Texts, count: Size, limits: tasks.Limits) {
  plan = plan_of(count)
  with registry.Services = registry.new<Text>(count) {
    registry.run(texts, services => {
      if warm_up(services.prepare(plan), limits) is not some([]) { panic("it wasn't whole") }
      if phases(services, count).any(phase => phase != :running) { panic("one isn't running") }
    })
  }
}

fn main() {
  large = Texts { size: 1_000_000 }
  for texts in [large, Texts { ..large, sleeps: 10us }] {
    check_cut_short(texts, 200, tasks.Limits { memory: 64 << 20 })
    check_cut_short(texts, 2000, tasks.Limits { memory: 64 << 20 })
  }

  for _ in 0..20 {
    check_cut_short(Texts { size: 100_000 }, 200, tasks.Limits { memory: 2000 << 10 })
    check_cut_short(Texts { size: 100_000 }, 2000, tasks.Limits { memory: 4096 << 10 })
  }

  check_whole(large, 200, tasks.Limits { memory: 1000 << 20 })
  check_cut_short(Texts { size: 1, computes: 1ms }, 200, tasks.Limits { cpu: :total(50ms) })

  // These leave no room under the limit for the stopped step's cleanups, which Stet tries for 5 s.
  tasks.each_index(8, n => {
    check_cut_short(Texts { size: 2000 + n }, 1000, tasks.Limits { memory: (400 + n) << 10 }, 1)
  })
}
