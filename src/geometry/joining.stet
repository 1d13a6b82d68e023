// Closes the small gaps where a line ends just beside another line's point.
import graph
import ./box_tree { BoxTree }
import ./linework { Linework, is_partway }
import ./plane { Length, Point }
import ./segment { Segment }

spec fn is_fair_move(from: Point, to: Point, anchors: [Point], tolerance: Int) -> Bool {
  (to.x - from.x) * (to.x - from.x) + (to.y - from.y) * (to.y - from.y) <= tolerance * tolerance
    and (to == from or not anchors.has(from))
}

// Returns the same segments, with the lines' ends moved onto other points within the tolerance.
pub fn join(lines: Linework, tolerance: Length) -> List<Segment> {
  claim result.size == lines.segments.size
  claim every i, given in lines.segments {
    is_fair_move(given.start, result[i].start, lines.anchors, tolerance)
      and is_fair_move(given.end, result[i].end, lines.anchors, tolerance)
      and result[i].through == given.through
  }

  moves = plan_moves(lines, tolerance)
  lines.segments.map(segment => Segment {
    start: moves.get(segment.start) else segment.start,
    end: moves.get(segment.end) else segment.end,
    through: segment.through,
  })
}

// A point partway along any line stays where it is, even if another line ends there.
pub proof fn only_ends_move(lines: [List<Segment>], tolerance: Length) {
  claim if Linework.new(lines) returns standard and join(standard, tolerance) returns joined {
    every line in lines, i in 0..joined.size {
      given = standard.segments[i]
      (joined[i].start == given.start or not is_partway(line, given.start))
        and (joined[i].end == given.end or not is_partway(line, given.end))
    }
  }
}

// An anchor is fixed. Each other point in turn either moves to the nearest fixed point, or becomes
// one, so a row of ends can't drag each other past the tolerance.
fn plan_moves(lines: Linework, tolerance: Length) -> Map<Point, Point> {
  claim every from, to in result { is_fair_move(from, to, lines.anchors, tolerance) }

  nodes = Nodes(lines.segments, tolerance)
  tree = BoxTree(nodes.points.map(point => point.bounds()))
  anchors = Set.of(lines.anchors)
  ends = nodes.points.filter(point => not anchors.has(point))
  var is_fixed = nodes.points.map(point => anchors.has(point)), moves = Map<Point, Point>()

  // The ends where most segments meet go first, so that a stray end comes to them.
  for end in ends.sorted_by(end => (-nodes.counts[nodes.id(end)], end)) {
    id = nodes.id(end)
    targets = tree.meeting(end.bounds(tolerance))
      .filter(other => is_fixed[other] and nodes.clusters[other] != nodes.clusters[id])
      .map(other => nodes.points[other])
    if targets.min_by(target => (plane.squared_distance(end, target), target)) is some(nearest)
        and is_within(end, nearest, tolerance) {
      moves[end] = nearest
    } else {
      is_fixed[id] = true
    }
  }

  moves
}

fn is_within(a: Point, b: Point, tolerance: Length) -> Bool {
  plane.squared_distance(a, b) <= i128(tolerance) * tolerance
}

// The points where segments end.
data Nodes {
  ids: Map<Point, Size>,
  points: List<Point>,
  counts: List<Int>,  // how many segments end at each

  // Points that very short segments connect share a cluster. There's no gap between them to close.
  clusters: List<Size>,
}

fn Nodes.new(segments: [Segment], tolerance: Length) -> Nodes {
  var ids = Map<Point, Size>(), counts = List<Int>(), clusters = graph.UnionFind.new()
  for segment in segments {
    start = ids.get_or_insert(segment.start, ids.size)
    end = ids.get_or_insert(segment.end, ids.size)
    counts.grow_to(ids.size, 0)
    counts[start] += 1
    counts[end] += 1
    if is_within(segment.start, segment.end, tolerance) { _ = clusters.union(start, end) }
  }

  Nodes { points: ids.keys(), counts, clusters: clusters.labels(ids.size), ids }
}

fn Nodes.id(self, end: Point) -> Size {
  @ids.get(end) else panic("a line's end is a segment's end")
}
