// The lines as they're drawn: which segments end at each point, and which other points are near it.
// Such a point is a node, and it's met if two or more different segments end there.
import graph
import ../box_tree { BoxTree }
import ../fault { SegmentId }
import ../plane { Length, Point }
import ../ring_proof { is_partway_along }
import ../segment { Segment }

// Whether a different segment ends exactly at each end of every segment. A copy doesn't count.
pub spec fn is_every_end_met(segments: [Segment]) -> Bool {
  every given in segments, end: Point {
    if given.has_end(end) {
      any other in segments { other.has_end(end) and differs(other, given) }
    }
  }
}

spec fn differs(a: Segment, b: Segment) -> Bool {
  a.start != b.start
    or a.end != b.end
    or (a.through != b.through and not (a.through is some(point) and is_partway_along(b, point)))
}

pub type Drawing {
  pub readonly segments: [Segment],              // a Linework's, so that copies run the same way
  pub readonly at: Map<Point, List<SegmentId>>,  // those that end at each point
}
  claim every id, segment in @segments, point: Point {
    if segment.has_end(point) { @at.get(point) is some(ids) and ids.has(id) }
  }

  claim every point, ids in @at {
    ids.size > 0 and every id in ids { @segments.get(id)?.has_end(point) == true }
  }

pub fn Drawing.new(segments: [Segment]) -> Drawing {
  claim result.segments == segments

  var at = Map<Point, List<SegmentId>>()
  for id, segment in segments {
    at.get_or_insert(segment.start, []).push(id)
    at.get_or_insert(segment.end, []).push(id)
  }

  Drawing { segments, at }
}

// A node's position in `at`.
pub type NodeId = Int

pub fn Drawing.id_of(self, end: Point) -> NodeId {
  @at.position(end) else panic("each end of a segment is a node")
}

pub fn Drawing.has_unmet_end(self) -> Bool {
  claim if is_every_end_met(@segments) { not result }

  for point, ids in @at {
    spec first = @segments[ids[0]]
    prove first.has_end(point)
    prove every id, other in @segments {
      if other.has_end(point) and differs(other, first) {
        ids.has(id) and not is_copy(other, first)
      }
    }

    prove if is_every_end_met(@segments) {
      any id in ids { not is_copy(@segments[id], first) }
    }

    if not are_several(ids, @segments) { return true }
  }

  false
}

// Whether two or more of these are different segments.
pub fn are_several(ids: [SegmentId], segments: [Segment]) -> Bool {
  ids.size > 1 and ids.any(id => not is_copy(segments[id], segments[ids[0]]))
}

fn is_copy(a: Segment, b: Segment) -> Bool {
  claim result != differs(a, b)

  a.start == b.start and a.end == b.end and a.has_curve_of(b)
}

pub fn is_within(a: Point, b: Point, tolerance: Length) -> Bool {
  plane.squared_distance(a, b) <= i128(tolerance) * tolerance
}

// Finds the nodes that a gap separates from a given one.
pub type Neighbours {
  points: List<Point>,
  tree: BoxTree,
  tolerance: Length,

  // Points that very short segments connect share a cluster. There's no gap between them to close.
  clusters: List<Size>,
}

pub fn Neighbours.new(drawn: Drawing, tolerance: Length) -> Neighbours {
  points = drawn.at.keys()
  var clusters = graph.UnionFind.new()
  for segment in drawn.segments {
    if is_within(segment.start, segment.end, tolerance) {
      _ = clusters.union(drawn.id_of(segment.start), drawn.id_of(segment.end))
    }
  }

  tree = BoxTree(points.map(point => point.bounds()))
  Neighbours { clusters: clusters.labels(points.size), points, tree, tolerance }
}

// The nodes within the tolerance, in no particular order.
pub fn Neighbours.of(self, node: NodeId) -> List<NodeId> {
  point = @points[node]
  @tree.meeting(point.bounds(@tolerance)).filter(
    other => @clusters[other] != @clusters[node] and is_within(point, @points[other], @tolerance)
  )
}
