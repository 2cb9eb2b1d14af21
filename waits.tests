test "the shortest circle is named, from the service that asked" {
  var waits = Waits.new()
  for (asker, target) in [(0, 1), (1, 2), (2, 3), (0, 4), (4, 3)] { waits.add(asker, target) }
  expect waits.add(3, 0) fails :circle([3, 0, 4, 3])
  expect waits.add(2, 2) fails :circle([2, 2])
}

test "an edge lasts until all of its waits have ended" {
  var waits = Waits.new()
  waits.add(0, 1)
  waits.add(0, 1)
  waits.remove(0, 1)
  expect waits.add(1, 0) fails :circle(_)
  waits.remove(0, 1)
  expect waits.add(1, 0) succeeds
}

type Few = Int where 0 <= it < 6
type Step = add(Few, Few) | remove(u8)

// Only ends if the edges have no circle.
fn leads_to(edges: [(Int, Int)], from: Int, to: Int) -> Bool {
  from == to or edges.any(edge => edge.0 == from and leads_to(edges, edge.1, to))
}

test "a wait is refused exactly when it would close a circle" (steps: List<Step>) {
  var waits = Waits.new(), edges = List<(Int, Int)>()
  for step in steps {
    match step {
      :add(asker, target) => {
        closes_circle = leads_to(edges, target, asker)
        waits.add(asker, target) catch error {
          :circle(ids) = error else panic("only a circle is refused")
          expect closes_circle and ids[..2] == [asker, target] and ids.last() == asker
          expect every at in 2..ids.size { edges.has((ids[at - 1], ids[at])) }
          continue
        }

        expect not closes_circle
        edges.push((asker, target))
      }
      :remove(n) => if not edges.is_empty() {
        (asker, target) = edges.remove(Int(n) % edges.size)
        waits.remove(asker, target)
      }
    }
  }
}
