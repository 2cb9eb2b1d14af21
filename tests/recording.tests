import registry { Status }
import ./world { Instance, Lives, Script, Witness, ask, in_world, needing, trio }

with Witness = Lives.new(), registry.Services = registry.new<Instance>(5)

// 0 goes without 3, which fails. Nobody asks for 4.
fn scripts() -> List<Script> {
  tolerant = Script { needs: [2, 1, 3, 2], is_tolerant: true }
  [tolerant, needing([2]), Script {}, Script { ending: :breaks }, Script {}]
}

test "a status says who asked for whom" {
  in_world(scripts(), services => {
    _ = ask(services, 0)
    services.client().restart(1)
    expect services.status(0)
      == Status { phase: :running, generation: 1, needs: [1, 2, 3], needed_by: [] }
    expect services.status(2)
      == Status { phase: :running, generation: 0, needs: [], needed_by: [0, 1] }
    expect services.status(3).phase == :failed(:failed(3, "attempt 3"))
    expect services.status(4).phase == :idle
    expect services.status(5) fails :unknown(5)
  })
}

test "a recording has only the services that are running" {
  in_world(scripts(), services => {
    expect services.record().to_text() == ""
    _ = ask(services, 0)
    expect services.record().to_text() == "2:\n1: 2\n0: 1 2\n"
  })
}

test "after a shutdown, statuses and recordings still work, and a warm-up starts nothing" {
  in_world(trio(), services => {
    _ = ask(services, 1)
    plan = services.record()
    services.client().shut_down()
    stopped = Status { phase: :idle, generation: 1, needs: [], needed_by: [] }
    expect [0, 1].all(id => services.status(id) == stopped)
    expect services.status(2) == Status { ..stopped, generation: 0 }
    expect services.record().steps.is_empty()
    expect services.prepare(plan).run() == [(0, :shut_down), (1, :shut_down)]
    expect Witness.starts() == [1, 0]
  })
}
