// A registry of services that start on first use. Threads share each start, and everything stops
// in a safe order.

pub module

part requests, caching, stopping, recovering, recording, warming

import tasks
import ./errors
import ./failures { Failure }
import ./graph
import ./holds { Ticket }
import ./hub {
  Admission, Call, Ending, Grant, Holder, Hub, HubCleanup, HubState, Progress, Request, Scope,
  Snapshot, announce,
}
import ./ids { Id, IdSet, make_place }
import ./lanes { Lane, LaneCleanup, LaneId, Lanes, lane_count }
import ./plans
import ./schedule { Position, Schedule }
import ./warmups { Clearance, Helper, OpenWarmups, Warmups }

pub type Error = errors.Error
pub type Phase = graph.Phase
pub type Plan = plans.Plan
pub type Step = plans.Step
pub type BadPlan = plans.BadPlan

// The one object that starts and stops all of a registry's services.
pub trait Starter {
  // What a running service is. If they're of several kinds, make this a variant.
  type Service: Owned

  // Builds a service, and gets those that it depends on from `needs`. No lock is held meanwhile.
  concurrent start(self, id: Int, needs: Needs<Self>) -> Self.Service fails Error

  // Is called once for each start that succeeded. The services that it needs are still running.
  // If a service isn't kept because its requester gave up, that requester calls this, perhaps while
  // other services are stopping.
  concurrent stop(self, _id: Int, _service: Self.Service) {}

  // Returns how long a failure stands before a request may retry it, or none for never. It's asked
  // once for each of a service's own failures, and `count` is the number of those since it last
  // ran, including this one. The start's waiters are still waiting, but no lock is held.
  concurrent pause(self, _id: Int, _error: Error, _count: Int) -> Duration? { none }
}

// The port that holds a registry's state. Provide it with `new`, around the call of `run`.
pub port Services {}

pub type State<V: Copy + Owned> {
  pub hub: HubState<V>,
  pub lanes: List<Lane<V>>,
  pub warmups: OpenWarmups,
}

pub State<V> is Services {
  with Hub, HubCleanup = edit @hub
  with Lanes, LaneCleanup = edit @lanes
  with Warmups = edit @warmups
}

// Returns the state for the services 0 to `count - 1`, none of which has started.
pub fn new<Service: Owned>(count: Size) -> State<Frozen<Service>> {
  State {
    hub: HubState.new(count),
    lanes: List.filled_by(lane_count, _ => Lane.new()),
    warmups: OpenWarmups.new(),
  }
}

// A registry that's open. Any thread may read it. A starter is never given it, so whatever a
// starter asks for goes through its `Needs`, and is recorded.
// It's unique so that clients and handles always borrow it, even if the starter could be copied.
// That keeps them from outlasting `run`.
pub unique type Registry<S: Starter> {
  starter: read S,
  key: tasks.Notify,
  count: Size,
  anchor: Anchor,
}

// What a handle borrows, which takes less room than a whole client would.
unique type Anchor {}

// Opens the registry, and calls `body` with it. When that returns or fails, the services that are
// running are stopped, each before those that it needs.
pub fn run<S: Starter, R: Owned, E>(starter: S, body: fn(Registry<S>) -> R fails E) -> R fails E
    uses Hub, HubCleanup, Lanes, LaneCleanup, Warmups, tasks {
  key = tasks.Notify.new()
  registry = Registry { starter, key, count: Hub<Frozen<S.Service>>.open(key), anchor: Anchor {} }
  for lane in 0..lane_count { Lanes<Frozen<S.Service>>.open(lane, key, registry.count) }
  result = body(registry) catch failure {
    registry.close()
    fail failure
  }

  registry.close()
  result
}

fn Registry.close(self) {
  // A limit may have made Stet skip a warm-up's own cleanup.
  for warmup_key in Warmups.open_keys() { close_warmup(@key, warmup_key) }
  @client().shut_down() catch _ { panic("handles and restarts end with the body of `run`") }
}
