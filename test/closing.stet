// A service whose `stop` waits for its jobs to end, while they wait to hear of the shutdown. Which
// thread wakes first is up to the machine, so this takes real ones.

import cores
import registry { Error, Needs, Registry, Starter }
import tasks

const job_count = 2
const job_ended = tasks.Notify.new()

locked port Jobs = Tally { end, have_all_ended }

type Tally { ended_count: Int = 0 }

fn Tally.end(edit self) {
  @ended_count += 1
  job_ended.wake_all()
}

fn Tally.have_all_ended(self) -> Bool { @ended_count == job_count }

type Pool {}

Pool is Starter {
  Service = Int

  fn start(self, id: Int, _needs: Needs<Pool>) -> Int fails Error { id }

  fn stop(self, _id: Int, _service: Int) {
    if not job_ended.wait_until(10s, () => Jobs.have_all_ended()) { panic("a job never ended") }
  }
}

// Asks until it's refused, since on a busy machine it may get in ahead of the shutdown.
fn run_job(services: Registry<Pool>, thread: Int) fails Error {
  _ = tasks.sleep(50ms)
  loop {
    _ = services.client(thread).get(0).service() catch :shut_down { return Jobs.end() }
  }
}

fn shut_down_under_jobs() {
  with Jobs = Tally {}, registry.Services = registry.new<Int>(1) {
    registry.run(Pool {}, services => {
      _ = services.client().get(0).service()
      cores.each(2 + job_count, thread => match thread {
        0 => {
          client = services.client(thread)
          _held = client.get(0) catch :shut_down { return }
          _ = tasks.sleep(100ms)
        }
        1 => {
          _ = tasks.sleep(20ms)
          services.client(thread).shut_down()
        }
        else => run_job(services, thread)
      })
    })
  }
}

fn main() {
  for _ in 0..20 { shut_down_under_jobs() }
}
