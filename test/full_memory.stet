// Draws warm-ups that fill a limit on memory, at which Stet may skip their steps' cleanups. However
// one ends, it must leave no start and no hold behind. No simulation skips cleanups.

import random
import registry { Error, Needs, Plan, Registry, Starter, Warmup }
import tasks

const count = 1000

// A starter may ask from an `isolated` call of its own, and then gives up if that's stopped.
type Asking = directly | in_isolation

// Services come in chains, in which each needs the next.
data Chains { length: Size, size: Size, sleeps: Bool, asking: Asking, stashes: Bool }

Chains is Starter {
  Service = Text

  fn start(self, id: Int, needs: Needs<Chains>) -> Text fails Error {
    if (id + 1) % @length > 0 and id + 1 < count {
      _ = match @asking {
        // allow(may-not-terminate): the chains are short.
        :directly => needs.get(id + 1)
        // allow(may-not-terminate): the chains are short.
        :in_isolation => tasks.isolated(() => needs.get(id + 1)) catch tasks.StopReport(_) {
          fail :failed(id, "its need was stopped")
        }
      }
    }

    if @sleeps { _ = tasks.sleep(10us) }
    if @stashes {
      for _ in 0..3 { Stash.add(Frozen.of("x".repeat(@size))) }
    }

    "x".repeat(@size)
  }
}

// What's in here counts against the limit, even once the step that made it has been stopped.
shared port Stash = Pile { add }

type Pile { texts: List<Frozen<Text>> = [] }

fn Pile.add(edit self, take text: Frozen<Text>) { @texts.push(text) }

// The limit is around the call of `run`, or else around another `isolated` call. That may hold just
// `run`, or `prepare` too.
type Nesting = plain | run | prepare

data Case { chains: Chains, memory: Size, max_tasks: Size, nesting: Nesting }

fn Case.draw(edit rng: random.Rng) -> Case {
  size = Size((200 << rng.below(8)) + rng.below(200))
  Case {
    chains: Chains {
      length: Size(1 + rng.below(5)),
      size,
      sleeps: rng.below(2) == 0,
      asking: if rng.below(4) == 0 { :in_isolation } else { :directly },
      stashes: rng.below(2) == 0,
    },
    memory: Size(100_000 + size * (20 + rng.below(200))),
    max_tasks: Size(1 << rng.below(5)),
    nesting: Nesting.all[rng.below(Nesting.all.size)],
  }
}

fn Case.warm_up(self, services: Registry<Chains>, plan: Plan) {
  warmup = services.prepare(plan)
  limits = tasks.Limits { memory: @memory }
  _ = tasks.isolated(limits: limits, () => match @nesting {
    :plain => warmup.run(@max_tasks)
    :run => tasks.isolated(() => warmup.run(@max_tasks)) catch _ { [] }
    :prepare => tasks.isolated(() => services.prepare(plan).run(@max_tasks)) catch _ { [] }
  }) catch _ {
    []
  }

  if @nesting is :plain { check_none_starting(services) }
}

fn check_none_starting(services: Registry<Chains>) {
  for id in 0..count {
    if services.status(id).phase is :starting { panic("a service was left starting") }
  }
}

fn Case.check(self, plan: Plan) {
  with Stash = Pile {}, registry.Services = registry.new<Text>(count) {
    registry.run(@chains, services => {
      @warm_up(services, plan)

      // If the warm-up's own cleanup was skipped, only the end of `run` is sure to mend things.
      if @nesting is :prepare { return }
      check_none_starting(services)
      tasks.limit_waits(20s, () => services.client().shut_down()) catch _ {
        panic("a hold was left behind")
      }
    })
  }
}

// An argument is another seed to draw from.
fn main() {
  plan = Plan.parse(List.filled_by(count, id => "{id}:\n").join(""))
  var rng = random.new(Env.args().first()?.to_int() else 3), cases = List<Case>()
  for _ in 0..300 {
    case = Case.draw(edit rng)

    // A helper's own cleanups are likeliest to be skipped if it has few tasks, and fills a cache.
    chains = Chains { ..case.chains, sleeps: true, asking: :directly, stashes: true }
    cases.extend([case, Case { ..case, chains, max_tasks: 2 }])
  }

  // They overlap, because Stet tries a cleanup for 5 s before it skips it.
  _ = tasks.map(cases, case => case.check(plan))
}
