import ../linework { undirected }
import ../plane { metre }
import ../segment { Segment }
import ../shapes { arc, linework_of, path, square, straight }

// Whether just the second of these lead nowhere, with a tolerance of 5 m.
fn are_split(leading: [Segment], loose: [Segment]) -> Bool {
  segments = linework_of(leading + loose).segments
  drawn = Drawing(segments)
  found = Pruned(drawn, [], 5 * metre).is_loose
  found == segments.map(segment => loose.map(undirected).has(segment))
}

test "a dead end is cut back through forks and gaps, as far as a ring" {
  tree = path([(-2, 0), (-50, 0), (-90, 40)]) + path([(-51, -1), (-90, -40), (-90, -90)])
  expect are_split(square(0, 0, 90), tree)
}

test "a line leads somewhere if each of its ends is within the tolerance of a ring" {
  rings = square(0, 0, 90) + square(200, 0, 90)
  expect are_split(rings + [straight(95, 0, 195, 0)], [])
  expect are_split(rings, [straight(95, 0, 194, 0)])
}

test "a copy of a loose arc is nowhere to lead to" {
  expect are_split(square(50, 0, 90), [arc(-50, 0, 0, -50, 50, 0), arc(-50, 0, 30, -40, 50, 0)])
}

test "a tiny segment leads nowhere beside a corner, but does in a gap" {
  expect are_split(square(0, 0, 90), [straight(-4, 0, -2, 0)])
  expect are_split(path([(9, 0), (90, 0), (90, 90), (0, 0)]) + [straight(3, 0, 5, 0)], [])
}

test "a line's tiny last segment leads to a point that's beside the one before it" {
  expect are_split(path([(2, 0), (90, 0), (90, 90), (0, 0), (0, -2)]), [])
}
