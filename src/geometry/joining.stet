// Closes the small gaps where a line ends just beside another line's point.
import graph
import ./box_tree { BoxTree }
import ./plane { Length, Point }
import ./segment { Segment }

spec fn is_fair_move(from: Point, to: Point, ends: [Point], tolerance: Int) -> Bool {
  (to.x - from.x) * (to.x - from.x) + (to.y - from.y) * (to.y - from.y) <= tolerance * tolerance
    and (to == from or ends.has(from))
}

// Returns the same segments, with the lines' ends moved onto other points within the tolerance.
pub fn join(segments: [Segment], ends: [Point], tolerance: Length) -> List<Segment> {
  claim result.size == segments.size
  claim every i in 0..segments.size {
    is_fair_move(segments[i].start, result[i].start, ends, tolerance)
      and is_fair_move(segments[i].end, result[i].end, ends, tolerance)
      and result[i].through == segments[i].through
  }

  moves = plan_moves(segments, ends, tolerance)
  segments.map(segment => Segment {
    start: moves.get(segment.start) else segment.start,
    end: moves.get(segment.end) else segment.end,
    through: segment.through,
  })
}

// A point that isn't a line's end is fixed. Each end in turn either moves to the nearest fixed
// point, or becomes one, so a row of ends can't drag each other past the tolerance.
fn plan_moves(segments: [Segment], ends: [Point], tolerance: Length) -> Map<Point, Point> {
  claim every from, to in result { is_fair_move(from, to, ends, tolerance) }

  nodes = Nodes(segments, tolerance)
  tree = BoxTree(nodes.points.map(point => point.bounds()))
  var is_fixed = List.filled(nodes.points.size, true), moves = Map<Point, Point>()
  for end in ends { is_fixed[nodes.id(end)] = false }

  // The ends where most segments meet go first, so that a stray end comes to them.
  for end in ends.sorted_by(end => (-nodes.counts[nodes.id(end)], end)) {
    id = nodes.id(end)
    targets = tree.meeting(end.bounds(tolerance))
      .filter(other => is_fixed[other] and nodes.clusters[other] != nodes.clusters[id])
      .map(other => nodes.points[other])
    if targets.min_by(target => (plane.squared_distance(end, target), target)) is some(nearest)
        and is_within(end, nearest, tolerance) {
      moves[end] = nearest
    } else {
      is_fixed[id] = true
    }
  }

  moves
}

fn is_within(a: Point, b: Point, tolerance: Length) -> Bool {
  plane.squared_distance(a, b) <= i128(tolerance) * tolerance
}

// The points where segments end.
data Nodes {
  ids: Map<Point, Size>,
  points: List<Point>,
  counts: List<Int>,  // how many segments end at each

  // Points that very short segments connect share a cluster. There's no gap between them to close.
  clusters: List<Size>,
}

fn Nodes.new(segments: [Segment], tolerance: Length) -> Nodes {
  var ids = Map<Point, Size>(), counts = List<Int>(), clusters = graph.UnionFind.new()
  for segment in segments {
    start = ids.get_or_insert(segment.start, ids.size)
    end = ids.get_or_insert(segment.end, ids.size)
    counts.grow_to(ids.size, 0)
    counts[start] += 1
    counts[end] += 1
    if is_within(segment.start, segment.end, tolerance) { _ = clusters.union(start, end) }
  }

  Nodes { points: ids.keys(), counts, clusters: clusters.labels(ids.size), ids }
}

fn Nodes.id(self, end: Point) -> Size {
  @ids.get(end) else panic("a line's end is a segment's end")
}
