fn Graph.start(edit self, id: Id, needs: [Id]) {
  expect @try_begin(id)
  for need in needs { @add_need(id, need) }
  @settle(id, :running)
}

// 0 needs 1 and 2, which both need 3. Nobody needs 4, and 5 hasn't started.
fn diamond() -> Graph {
  var graph = Graph.new(6)
  graph.start(3, [])
  graph.start(2, [3])
  graph.start(4, [])
  graph.start(1, [3])
  graph.start(0, [1, 2])
  graph
}

test "each generation has one builder" {
  var graph = Graph.new(1)
  expect graph.try_begin(0) and not graph.try_begin(0)
  graph.settle(0, :failed(:failed(0, "no disk")))
  expect not graph.try_begin(0)

  graph.end_generation(0)
  expect graph.nodes[0].generation == 1 and graph.try_begin(0)
}

test "dependents are found through other dependents" {
  expect diamond().with_dependents(3).members.sorted() == [0, 1, 2, 3]
  expect diamond().with_dependents(2).members.sorted() == [0, 2]
  expect diamond().with_dependents(5).members.sorted() == [5]
}

test "a generation's edges end with it" {
  var graph = diamond()
  graph.end_generation(0)
  expect graph.nodes[0].needs.is_empty() and graph.with_dependents(3).members.sorted() == [1, 2, 3]
}

test "the start order has needs first, and leaves out what hasn't settled" {
  expect diamond().in_start_order([0, 1, 2, 3, 4, 5]) == [3, 2, 4, 1, 0]
}
