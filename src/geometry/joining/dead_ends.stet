// Finds the segments that lead nowhere, even allowing for the tolerance.
import ../fault { SegmentId }
import ../plane { Length, Point, squared_distance }
import ./drawing { Drawing, Neighbours, NodeId, are_several }

// How many different segments are left at a node: none, one or several.
pub type Degree = bare | lone | junction

pub data Node {
  point: Point,
  degree: Degree,
  is_unmet: Bool,      // whether just one segment ended here before anything was cut
  near: List<NodeId>,  // those within the tolerance, unless it's still a junction
}

// The lines, with each dead end cut back as far as it goes.
pub type Pruned {
  pub readonly nodes: List<Node>,
  pub readonly is_loose: List<Bool>,  // for each segment, whether it was cut
  drawn: read Drawing,
  anchors: [Point],  // in order
}

pub fn Pruned.new(drawn: Drawing, anchors: [Point], tolerance: Length) -> Pruned {
  claim result.is_loose.size == drawn.segments.size

  neighbours = Neighbours(drawn, tolerance)
  nodes = List.filled_by(drawn.at.size, id => {
    point = drawn.at.key_at(id)
    if are_several(drawn.at.value_at(id), drawn.segments) {
      Node { point, degree: :junction, is_unmet: false, near: [] }
    } else {
      Node { point, degree: :lone, is_unmet: true, near: neighbours.of(id) }
    }
  })

  is_loose = List.filled(drawn.segments.size, false)
  var pruned = Pruned { nodes, is_loose, drawn, anchors }

  // Bends come second, since a junction beside one may yet turn out to be a lone end.
  for with_bends in [false, true] {
    for first in 0..drawn.at.size {
      if not pruned.is_dead_end(first, with_bends) { continue }
      var pending: List<NodeId> = [first]
      while pending.pop() is some(id) {
        if pruned.is_dead_end(id, with_bends) { pruned.cut(id, neighbours, edit pending) }
      }
    }
  }

  pruned
}

pub spec fn Pruned.leads_on(self, id: Int) -> Bool { @is_loose.get(id) == false }

// The segments that lead somewhere, and the loose ones.
pub fn Pruned.groups(self) -> (List<SegmentId>, List<SegmentId>) {
  claim every id in 0..@is_loose.size {
    result.0.has(id) == @leads_on(id) and result.1.has(id) != @leads_on(id)
  }

  ids = List.filled_by(@is_loose.size, id => SegmentId(id))
  (ids.filter(id => not @is_loose[id]), ids.filter(id => @is_loose[id]))
}

// Whether a segment that wasn't cut ends at this node.
pub fn Pruned.is_left(self, point: Point) -> Bool { @nodes[@drawn.id_of(point)].degree != :bare }

fn Pruned.is_dead_end(self, id: NodeId, with_bends: Bool) -> Bool {
  @nodes[id].degree == :lone and @nodes[id].near.all(other => {
    @nodes[other].degree == :bare
      or @turns_back(id, other)
      or (with_bends and @passes_by(id, other))
  })
}

// A bend was drawn with two segments, so if its line is cut back to it, it leads on only to a lone
// end.
fn Pruned.passes_by(self, lone: NodeId, other: NodeId) -> Bool {
  @is_bend(lone) and (@nodes[other].degree == :junction or @is_bend(other))
}

// Whether one line runs on through the node, and no other is there.
fn Pruned.is_bend(self, id: NodeId) -> Bool {
  point = @nodes[id].point
  @drawn.at.value_at(id).size == 2
    and @anchors.get(@anchors.partition_point(anchor => anchor < point)) == point
}

// A loose line may start with a tiny segment, so that both its ends are near the same point. It
// doesn't lead back to that. But the very end of a longer line may join any point that's near.
fn Pruned.turns_back(self, lone: NodeId, other: NodeId) -> Bool {
  (far, point) = (@far_end(lone), @nodes[other].point)
  squared_distance(far, point) <= squared_distance(@nodes[lone].point, point)
    and (not @nodes[lone].is_unmet or @nodes[@drawn.id_of(far)].degree == :lone)
}

// The other end of a lone end's segment.
fn Pruned.far_end(self, lone: NodeId) -> Point {
  id = @drawn.at.value_at(lone).first_where(id => not @is_loose[id])
    else panic("a lone end has a segment")
  @drawn.segments[id].leaving(@nodes[lone].point).end
}

// Cuts a dead end's segment, and adds the nodes that may lead nowhere without it.
fn Pruned.cut(edit self, end: NodeId, neighbours: Neighbours, edit pending: List<NodeId>) {
  far = @drawn.id_of(@far_end(end))
  for id in @drawn.at.value_at(end) { @is_loose[id] = true }
  @nodes[end].degree = :bare
  pending.extend(@nodes[end].near)

  left = @drawn.at.value_at(far).filter(id => not @is_loose[id])
  if left.is_empty() {
    @nodes[far].degree = :bare
    pending.extend(@nodes[far].near)
  } else if not are_several(left, @drawn.segments) {
    @nodes[far].degree = :lone
    @nodes[far].near = neighbours.of(far)
    pending.extend([@drawn.id_of(@far_end(far)), far])
  }
}
