// Closes the small gaps where a line stops just short of another line's point.
import ./box_tree { BoxTree }
import ./plane { Length, Point }
import ./segment { Segment }

spec fn is_within(a: Point, b: Point, tolerance: Int) -> Bool {
  (a.x - b.x) * (a.x - b.x) + (a.y - b.y) * (a.y - b.y) <= tolerance * tolerance
}

// Returns the same segments, with each loose end moved onto a point within the tolerance.
pub fn join(segments: [Segment], tolerance: Length) -> List<Segment> {
  claim result.size == segments.size
  claim every i in 0..segments.size {
    is_within(result[i].start, segments[i].start, tolerance)
      and is_within(result[i].end, segments[i].end, tolerance)
      and result[i].through == segments[i].through
  }

  moves = plan_moves(segments, tolerance)
  segments.map(segment => Segment {
    start: moves.get(segment.start) else segment.start,
    end: moves.get(segment.end) else segment.end,
    through: segment.through,
  })
}

// A point where segments meet is fixed. From west to east, each loose end either moves to the
// nearest fixed point, or becomes one. So a row of ends can't drag each other past the tolerance.
fn plan_moves(segments: [Segment], tolerance: Length) -> Map<Point, Point> {
  claim every from, to in result { is_within(to, from, tolerance) }

  counts = count_ends(segments)
  var moves = Map<Point, Point>()
  if counts.all((_, count) => count > 1) { return moves }

  points = counts.keys().sorted()
  tree = BoxTree(points.map(point => point.bounds()))
  var is_fixed = points.map(point => counts.get(point) != 1)
  for id, point in points {
    if is_fixed[id] { continue }
    nearby = tree.meeting(point.bounds(tolerance)).filter(other => is_fixed[other])
    nearest = nearby.min_by(other => (plane.squared_distance(point, points[other]), other))
    if nearest is some(other)
        and plane.squared_distance(point, points[other]) <= i128(tolerance) * tolerance {
      moves[point] = points[other]
    } else {
      is_fixed[id] = true
    }
  }

  moves
}

// How many segments end at each point. A point that a line merely repeats counts for nothing.
fn count_ends(segments: [Segment]) -> Map<Point, Int> {
  var counts = Map<Point, Int>()
  for segment in segments {
    if segment.start == segment.end { continue }
    counts.increment(segment.start)
    counts.increment(segment.end)
  }

  counts
}
