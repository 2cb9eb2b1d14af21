// The proof would also hold of steps that did nothing, so these show that they do.

test "a turn stops a service once its handle from the lane has been dropped" {
  var system = System.new(1)
  (client, turn_key) = (tasks.Notify.new(), tasks.Notify.new())
  request = Request { holder: :client(client), id: 0, call: hub.Call { settled_count: 0 } }
  system.release_in_lane(system.hold(client, 0))
  from_hub = system.admit(request, [], may_build: true, now: Clock.monotonic())
    else panic("no turn is under way")
  system.finish(request, from_hub, :started(7))
  system.offer(0)
  from_lane = system.hold(client, 0)
  expect system.hub_handles.size == 1 and system.lane_handles.size == 1

  system.begin_turn(turn_key, :restart(0))
  system.recall()
  system.drain()
  expect system.stage is :recalled
  system.release_in_lane(from_lane)
  system.drain()
  system.commit()
  expect system.stage is :drained and system.hub.turn?.to_stop is none
  system.release_in_hub(from_hub)
  system.commit()
  expect system.next_to_stop() == 0 and system.next_to_stop() is none
  system.end_turn(turn_key)

  // The offer of the first generation comes again, too late.
  system.offer(0)
  _ = system.hold(client, 0)
  expect system.stage is :no_turn and system.lane_handles.size == 1
}

test "a lane lends what it was restocked with" {
  var system = System.new(1)
  (client, turn_key) = (tasks.Notify.new(), tasks.Notify.new())
  request = Request { holder: :warmup, id: 0, call: hub.Call { settled_count: 0 } }
  ticket = system.admit(request, [], may_build: true, now: Clock.monotonic())
    else panic("no turn is under way")
  system.finish(request, ticket, :started(7))
  system.try_get(system.hold(client, 0))
  system.offer(0)

  // This turn sweeps the lane, and then gives up.
  system.begin_turn(turn_key, :shutdown)
  system.recall()
  system.drain()
  system.end_turn(turn_key)

  system.begin_turn(turn_key, :restock)
  system.fill(system.take_order())
  system.restock()
  system.end_turn(turn_key)
  _ = system.hold(client, 0)
  expect system.lane_handles.map(handle => handle.grant.service) == [7, 7]
}
