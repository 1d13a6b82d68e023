// Keeps junctions apart, since two that are close may be the sides of a neck. A junction is a point
// where two or more different segments of the group that's being joined end.
//
// Two of them could meet in two ways. `targets_of` never offers one to the other, and `Junctions`
// stops both from going to the same lone end.
import ../plane { Point }
import ./dead_ends { Node }
import ./drawing { NodeId }

// What a node is to the group that's being joined.
pub type Role =
  | lone      // just one of the group's segments ends there
  | junction  // several do
  | settled   // it's on a group that was joined earlier, so a lone end may come to it
  | absent    // nothing may come to it

// The points that each end may be merged with.
pub type Targets = List<(Point, List<Point>)>

// Each pair has a lone end on at least one side.
pub fn targets_of(nodes: [Node], role_of: fn(Node) -> Role) -> Targets {
  var targets = Targets(), at_junctions = Map<NodeId, List<Point>>()
  for node in nodes {
    if role_of(node) != :lone { continue }
    var near = List<Point>()
    for id in node.near {
      role = role_of(nodes[id])
      if role != :absent { near.push(nodes[id].point) }
      if role == :junction { at_junctions.get_or_insert(id, []).push(node.point) }
    }

    if not near.is_empty() { targets.push((node.point, near)) }
  }

  for id, lone_ends in take at_junctions { targets.push((nodes[id].point, lone_ends)) }
  targets
}

// Where the junctions lie while the ends move. Lone ends that have joined each other don't make
// one.
pub type Junctions { places: Set<Point> }

pub fn Junctions.new(points: [Point]) -> Junctions { Junctions { places: Set.of(points) } }

// Whether all that lies at the one place may go to the other.
pub fn Junctions.may_merge(self, from: Point, to: Point) -> Bool {
  not (@places.has(from) and @places.has(to))
}

pub fn Junctions.merge(edit self, from: Point, to: Point) {
  if @places.swap_remove(from) { @places.add(to) }
}
