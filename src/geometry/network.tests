import ./plane { metre }
import ./shapes { arc, at, straight }

// The segments around a node, counterclockwise from the first one that was given.
fn order_at(network: Network, node: Point) -> List<Int> {
  fan = network.fans.get(node) else return []
  ids = fan.map(edge => edge.id)
  first = ids.find_min_by(id => id) else return []
  ids[first..] + ids[..first]
}

test "curves that set off in one direction are ordered by how they bend" {
  network = Network(
    [
      straight(0, 0, 30, 0),
      arc(0, 0, 1, -1, 0, -2),
      arc(0, 0, 5, 5, 0, 10),
      straight(-9, 0, 0, 0),
      arc(0, -10, 5, -5, 0, 0),
      arc(0, 0, 1, 1, 0, 2),
    ],
    0,
  )

  expect network.faults == []
  expect order_at(network, at(0, 0)) == [0, 2, 5, 3, 1, 4]
}

test "an overlap is allowed up to its limit, and its edges change places" {
  // The arc sets off above the straight, rises 1 m over it, and ends below it.
  lines = [straight(-3, 4, 9, 4), arc(-3, 4, 0, 5, 5, 0), straight(-3, 4, -9, 4)]
  allowed = Network(lines, metre + 1)
  expect allowed.faults == []
  expect order_at(allowed, at(-3, 4)) == [0, 2, 1]
  expect Network(lines, each(0, metre - 1)).faults == [:crossing(0, 1, at(3, 4))]
}

test "an overlap with a line inside it is a crossing" {
  lines = [straight(-30, 40, 90, 40), arc(-30, 40, 0, 50, 50, 0), straight(-30, 40, 0, 45)]
  expect Network(lines, 99 * metre).faults == [:crossing(0, 1, at(30, 40))]
}

test "faulty segments are set aside" {
  network = Network([straight(0, 0, 4, 4), straight(0, 4, 4, 0), arc(7, 7, 9, 9, 7, 7)], 0)
  expect network.faults == [:bad_arc(2), :crossing(0, 1, at(2, 2))]
  expect network.fans.size == 0
  expect network.faulty_ends() == Set.of([at(0, 0), at(4, 4), at(0, 4), at(4, 0), at(7, 7)])
}

test "repeats count once, and a flat arc is a straight" {
  network = Network([straight(0, 0, 4, 4), arc(4, 4, 1, 1, 0, 0), straight(4, 4, 4, 4)], 0)
  expect network.faults == []
  expect order_at(network, each(at(0, 0), at(4, 4))) == [0]
}
