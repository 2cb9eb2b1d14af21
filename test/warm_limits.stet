// A limit around a warm-up ends it, and must leave no start and no hold behind. Only a built
// program meets one where a user's would, and no simulation skips cleanups as a full memory can.

import random
import registry { Error, Needs, Phase, Plan, Registry, Starter, Warmup }
import tasks

fn plan_of(count: Size) -> Plan {
  Plan.parse(List.filled_by(count, id => "{id}:\n").join("")) catch _ { panic("it's a plan") }
}

// Returns none if it was cut short, in either of the ways that README.md gives.
fn warm_up<S: Starter>(
  warmup: Warmup<S>,
  limits: tasks.Limits,
  max_tasks: Size = 16,
) -> List<(Int, Error)>? fails Error {
  tasks.isolated(limits: limits, () => {
    some(warmup.run(max_tasks)) catch :canceled { none }
  }) catch tasks.StopReport(report) {
    if report.reason is not :memory | :cpu { panic("something other than the limit stopped it") }
    none
  }
}

fn phases<S: Starter>(services: Registry<S>, count: Size) -> List<Phase> fails Error {
  List.filled_by(count, id => services.status(id).phase)
}

fn check_none_starting<S: Starter>(services: Registry<S>, count: Size) fails Error {
  if phases(services, count).has(:starting) { panic("a service was left starting") }
}

// Each service is a text of `size` bytes, and needs no other.
type Texts { size: Size, sleeps: Duration? = none, computes: Duration = 0s }

Texts is Starter {
  Service = Text

  fn start(self, _id: Int, _needs: Needs<Texts>) -> Text fails Error {
    if @sleeps is some(time) { _ = tasks.sleep(time) }
    until = Clock.monotonic() + @computes
    while Clock.monotonic() < until {}
    "x".repeat(@size)
  }
}

fn check_cut_short(texts: Texts, count: Size, limits: tasks.Limits, max_tasks: Size = 16) {
  plan = plan_of(count)
  with registry.Services = registry.new<Text>(count) {
    registry.run(texts, services => {
      if warm_up(services.prepare(plan), limits, max_tasks) is not none {
        panic("it wasn't cut short")
      }

      check_none_starting(services, count)
      left = phases(services, count)
      if left.count(phase => phase is :failed(_)) > max_tasks { panic("too many services failed") }
      if left.last() != :idle { panic("the last service wasn't left idle") }
      client = services.client()
      if client.get(count - 1).generation() != 0 { panic("the last service had been started") }
      tasks.limit_waits(10s, () => client.shut_down())
    })
  }
}

fn check_whole(texts: Texts, count: Size, limits: tasks.Limits) {
  plan = plan_of(count)
  with registry.Services = registry.new<Text>(count) {
    registry.run(texts, services => {
      if warm_up(services.prepare(plan), limits) is not some([]) { panic("it wasn't whole") }
      if phases(services, count).any(phase => phase != :running) { panic("one isn't running") }
    })
  }
}

fn try_texts() {
  large = Texts { size: 1_000_000 }
  for texts in [large, Texts { ..large, sleeps: 10us }] {
    check_cut_short(texts, 200, tasks.Limits { memory: 64 << 20 })
    check_cut_short(texts, 2000, tasks.Limits { memory: 64 << 20 })
  }

  for _ in 0..20 {
    check_cut_short(Texts { size: 100_000 }, 200, tasks.Limits { memory: 2000 << 10 })
    check_cut_short(Texts { size: 100_000 }, 2000, tasks.Limits { memory: 4096 << 10 })
  }

  check_whole(large, 200, tasks.Limits { memory: 1000 << 20 })
  check_cut_short(Texts { size: 1, computes: 1ms }, 200, tasks.Limits { cpu: :total(50ms) })

  // These leave no room under the limit for the stopped step's cleanups, which Stet tries for 5 s.
  tasks.each_index(8, n => {
    check_cut_short(Texts { size: 2000 + n }, 1000, tasks.Limits { memory: (400 + n) << 10 }, 1)
  })
}

// Service 0 needs all the others, which don't fit in the limit below.
type Hoard { count: Size }

Hoard is Starter {
  Service = List<u8>

  fn start(self, id: Int, needs: Needs<Hoard>) -> List<u8> fails Error {
    if id == 0 {
      // allow(may-not-terminate): the others need nothing.
      for need in 1..@count { _ = needs.get(need) }
    }

    List.filled(1000, u8(0))
  }
}

// A warm-up isolates its steps, so the limit has two units of work to stop.
fn try_a_hoard() {
  (hoard, plan) = (Hoard { count: 50_000 }, plan_of(1))
  with registry.Services = registry.new<List<u8>>(hoard.count) {
    registry.run(hoard, services => {
      _ = warm_up(services.prepare(plan), tasks.Limits { memory: 16 << 20 })
      if services.status(0).phase != :failed(:crashed(0)) { panic("a start was left behind") }
    })
  }
}

// The rest draws warm-ups of this many services, which fill their limits on memory.
const drawn_count = 1000

// A starter may ask from an `isolated` call of its own, and then gives up if that's stopped.
type Asking = directly | in_isolation

// Services come in chains, in which each needs the next.
data Chains { length: Size, size: Size, sleeps: Bool, asking: Asking, stashes: Bool }

Chains is Starter {
  Service = Text

  fn start(self, id: Int, needs: Needs<Chains>) -> Text fails Error {
    if (id + 1) % @length > 0 and id + 1 < drawn_count {
      _ = match @asking {
        // allow(may-not-terminate): the chains are short.
        :directly => needs.get(id + 1)
        // allow(may-not-terminate): the chains are short.
        :in_isolation => tasks.isolated(() => needs.get(id + 1)) catch tasks.StopReport(_) {
          fail :failed(id, "its need was stopped")
        }
      }
    }

    if @sleeps { _ = tasks.sleep(10us) }
    if @stashes {
      for _ in 0..3 { Stash.add(Frozen.of("x".repeat(@size))) }
    }

    "x".repeat(@size)
  }
}

// What's in here counts against the limit, even once the step that made it has been stopped.
shared port Stash = Pile { add }

type Pile { texts: List<Frozen<Text>> = [] }

fn Pile.add(edit self, take text: Frozen<Text>) { @texts.push(text) }

// The limit is around the call of `run`, or else around another `isolated` call. That may hold just
// `run`, or `prepare` too.
type Nesting = plain | run | prepare

data Case { chains: Chains, memory: Size, max_tasks: Size, nesting: Nesting }

fn Case.draw(edit rng: random.Rng) -> Case {
  size = Size((200 << rng.below(8)) + rng.below(200))
  Case {
    chains: Chains {
      length: Size(1 + rng.below(5)),
      size,
      sleeps: rng.below(2) == 0,
      asking: if rng.below(4) == 0 { :in_isolation } else { :directly },
      stashes: rng.below(2) == 0,
    },
    memory: Size(100_000 + size * (20 + rng.below(200))),
    max_tasks: Size(1 << rng.below(5)),
    nesting: Nesting.all[rng.below(Nesting.all.size)],
  }
}

fn Case.warm_up(self, services: Registry<Chains>, plan: Plan) {
  warmup = services.prepare(plan)
  limits = tasks.Limits { memory: @memory }
  _ = tasks.isolated(limits: limits, () => match @nesting {
    :plain => warmup.run(@max_tasks)
    :run => tasks.isolated(() => warmup.run(@max_tasks)) catch _ { [] }
    :prepare => tasks.isolated(() => services.prepare(plan).run(@max_tasks)) catch _ { [] }
  }) catch _ {
    []
  }

  if @nesting is :plain { check_none_starting(services, drawn_count) }
}

fn Case.check(self, plan: Plan) {
  with Stash = Pile {}, registry.Services = registry.new<Text>(drawn_count) {
    registry.run(@chains, services => {
      @warm_up(services, plan)

      // If the warm-up's own cleanup was skipped, only the end of `run` is sure to mend things.
      if @nesting is :prepare { return }
      check_none_starting(services, drawn_count)
      tasks.limit_waits(20s, () => services.client().shut_down()) catch _ {
        panic("a hold was left behind")
      }
    })
  }
}

fn try_drawn_cases(seed: Int) {
  plan = plan_of(drawn_count)
  var rng = random.new(seed), cases = List<Case>()
  for _ in 0..300 {
    case = Case.draw(edit rng)

    // A helper's own cleanups are likeliest to be skipped if it has few tasks, and fills a cache.
    chains = Chains { ..case.chains, sleeps: true, asking: :directly, stashes: true }
    cases.extend([case, Case { ..case, chains, max_tasks: 2 }])
  }

  // They overlap, because Stet tries a cleanup for 5 s before it skips it.
  _ = tasks.map(cases, case => case.check(plan))
}

// An argument is another seed to draw from.
fn main() {
  try_a_hoard()
  try_texts()
  try_drawn_cases(Env.args().first()?.to_int() else 3)
}
