// Finds the segments that lead nowhere, even allowing for the tolerance.
import ./fault { SegmentId }
import ./nodes { Neighbours, Nodes, is_junction }
import ./plane { Point, squared_distance }

// The lines, with each dead end cut back as far as it goes.
pub type Pruned {
  pub readonly loose: Set<SegmentId>,  // the segments that were cut
  drawn: read Nodes,
  neighbours: read Neighbours,
}

pub fn Pruned.new(drawn: Nodes, neighbours: Neighbours) -> Pruned {
  var pruned = Pruned { loose: Set(), drawn, neighbours }, pending = drawn.lone_ends()
  while pending.pop() is some(point) {
    if not pruned.is_dead_end(point) { continue }
    far = pruned.far_end(point)
    pruned.loose.extend(pruned.left_at(point))

    // What led on to this segment may now lead nowhere either.
    if pruned.is_lone(far) { pending.extend([far, pruned.far_end(far)]) }
    for end in [point, far] {
      if not pruned.has(end) { pending.append(neighbours.of(end)) }
    }
  }

  pruned
}

// Whether any segment that's left ends at this node.
pub fn Pruned.has(self, node: Point) -> Bool { @drawn.at[node].any(id => not @loose.has(id)) }

// Whether just one does, however often it's given.
pub fn Pruned.is_lone(self, node: Point) -> Bool {
  @has(node) and not is_junction(@left_at(node), @drawn.segments)
}

// The nodes that are left within the tolerance of this one.
pub fn Pruned.near(self, node: Point) -> List<Point> {
  @neighbours.of(node).filter(other => @has(other))
}

// The ends of the segments that were cut.
pub fn Pruned.loose_points(self) -> Set<Point> {
  var points = Set<Point>()
  for id in @loose { points.extend(@drawn.segments[id].ends()) }
  points
}

fn Pruned.left_at(self, node: Point) -> List<SegmentId> {
  @drawn.at[node].filter(id => not @loose.has(id))
}

// The other end of a lone end's segment.
fn Pruned.far_end(self, lone: Point) -> Point {
  @drawn.segments[@left_at(lone)[0]].leaving(lone).end
}

fn Pruned.is_dead_end(self, node: Point) -> Bool {
  if not @is_lone(node) { return false }

  // A loose line may start with a tiny segment, so that both its ends are near the same points. It
  // doesn't lead back to those. But the very end of a longer line may join any of them.
  far = @far_end(node)
  is_scrap = @is_lone(far) or not @drawn.is_lone(node)
  @near(node).all(to => is_scrap and squared_distance(far, to) <= squared_distance(node, to))
}
