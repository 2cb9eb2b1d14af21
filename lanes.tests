with Lanes, LaneCleanup = [Lane<Text>.new()].list()

fn grant(service: Str) -> Frozen<Grant<Text>> {
  Frozen.of(Grant { service: Text(service), generation: 0 })
}

// Returns what the lane has for a service, and leaves no hold behind.
fn look_up(key: tasks.Notify, id: Id) -> Text? {
  (kept, ticket) = Lanes<Text>.hold(0, key, key, id)
  LaneCleanup.release(0, key, ticket)
  kept?.service
}

test "a lane refuses what the hub granted before the latest turn" {
  has_swept = each(false, true)
  key = tasks.Notify.new()
  Lanes<Text>.open(0, key, 1)
  expect look_up(key, 0) is none
  expect Lanes<Text>.recall(0, Frozen.of(IdSet.of([0])), turn_count: 1)
  if has_swept { expect not Lanes<Text>.has_recalled(0) }

  Lanes<Text>.offer(0, 0, grant("old"), turn_count: 0)
  expect look_up(key, 0) is none
  Lanes<Text>.offer(0, 0, grant("new"), turn_count: 1)
  expect look_up(key, 0) == "new"
}
