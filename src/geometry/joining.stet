// Closes the small gaps where a line ends just beside another line's point.
import graph
import ./box_tree { BoxTree }
import ./drift { keeps_to_curve }
import ./fault { SegmentId }
import ./linework { Linework, is_partway }
import ./plane { Length, Point }
import ./segment { Segment }

spec fn is_fair_move(from: Point, to: Point, anchors: [Point], tolerance: Int) -> Bool {
  (to.x - from.x) * (to.x - from.x) + (to.y - from.y) * (to.y - from.y) <= tolerance * tolerance
    and (to == from or not anchors.has(from))
}

pub data Joined { segments: List<Segment>, gaps: List<Gap> }

// An end that wasn't moved to `target`, since the curve of an arc that ends there would drift.
pub data Gap { arc: SegmentId, end: Point, target: Point }

// Returns the same segments, with the lines' ends moved onto other points within the tolerance.
pub fn join(lines: Linework, tolerance: Length) -> Joined {
  claim result.segments.size == lines.segments.size
  claim every i, given in lines.segments {
    is_fair_move(given.start, result.segments[i].start, lines.anchors, tolerance)
      and is_fair_move(given.end, result.segments[i].end, lines.anchors, tolerance)
      and result.segments[i].through == given.through
      and keeps_to_curve(given, result.segments[i], tolerance)
  }

  Plan { moves, gaps } = plan_moves(lines, tolerance)
  Joined { segments: lines.segments.map(segment => moved(segment, moves)), gaps }
}

// A point partway along any line stays where it is, even if another line ends there.
pub proof fn only_ends_move(lines: [List<Segment>], tolerance: Length) {
  claim if Linework.new(lines) returns standard and join(standard, tolerance) returns joined {
    every line in lines, i in 0..joined.segments.size {
      given = standard.segments[i]
      (joined.segments[i].start == given.start or not is_partway(line, given.start))
        and (joined.segments[i].end == given.end or not is_partway(line, given.end))
    }
  }
}

type Moves = Map<Point, Point>

data Plan { moves: Moves, gaps: List<Gap> }

fn moved(segment: Segment, moves: Moves) -> Segment {
  Segment {
    start: moves.get(segment.start) else segment.start,
    end: moves.get(segment.end) else segment.end,
    through: segment.through,
  }
}

// An anchor is fixed. Each end in turn either moves to the nearest fixed point, or becomes one, so
// a row of ends can't drag each other past the tolerance.
fn plan_moves(lines: Linework, tolerance: Length) -> Plan {
  claim every from, to in result.moves { is_fair_move(from, to, lines.anchors, tolerance) }
  claim every given in lines.segments {
    keeps_to_curve(given, moved(given, result.moves), tolerance)
  }

  var fixed = Set.of(lines.anchors), moves = Moves(), gaps = List<Gap>()
  for end in ends_in_turn(lines, fixed, tolerance) {
    invariant every from, to in moves { is_fair_move(from, to, lines.anchors, tolerance) }
    invariant every given in lines.segments {
      keeps_to_curve(given, moved(given, moves), tolerance)
    }

    if end.targets.first_where(point => fixed.has(point)) is some(target) {
      if end.drifting_arc(target, lines.segments, moves, tolerance) is some(arc) {
        gaps.push(Gap { arc, end: end.point, target })
      } else {
        moves[end.point] = target
        continue
      }
    }

    fixed.add(end.point)
  }

  Plan { moves, gaps }
}

// A line's end that has other points within the tolerance.
data End {
  point: Point,
  targets: List<Point>,   // those points, with the nearest first
  count: Int,             // how many segments end here
  arcs: List<SegmentId>,  // those of them that are arcs
}

// An arc whose curve would drift too far if this end went to the target, on top of `moves`.
fn End.drifting_arc(
  self,
  target: Point,
  segments: [Segment],
  moves: Moves,
  tolerance: Length,
) -> SegmentId? {
  @arcs.first_where(id => {
    var trial = moved(segments[id], moves)
    if segments[id].start == @point { trial.start = target }
    if segments[id].end == @point { trial.end = target }
    not keeps_to_curve(segments[id], trial, tolerance)
  })
}

// The ends that an arc holds back go first, so that other ends come to them. Then come those where
// most segments meet, so that a stray end comes to them.
fn ends_in_turn(lines: Linework, anchors: Set<Point>, tolerance: Length) -> List<End> {
  claim every end in result {
    not anchors.has(end.point)
      and (every target in end.targets { is_within(end.point, target, tolerance) })
      and has_all_arcs(end, lines.segments)
  }

  var ends = ends_near_others(lines.segments, anchors, tolerance)
  for id, segment in lines.segments {
    invariant every point, end in ends {
      end.point == point
        and not anchors.has(point)
        and (every target in end.targets { is_within(point, target, tolerance) })
        and has_all_arcs(end, lines.segments[..id])
    }

    if segment.through is none { continue }
    if edit ends.get(segment.start) is some(end) { end.arcs.push(id) }
    if edit ends.get(segment.end) is some(end) { end.arcs.push(id) }
  }

  ends.values().sorted_by(end => {
    is_free =
      end.targets.all(to => end.drifting_arc(to, lines.segments, Moves(), tolerance) is none)
    (is_free, -end.count, end.point)
  })
}

spec fn has_all_arcs(end: End, segments: [Segment]) -> Bool {
  every id, segment in segments {
    if segment.through is not none and segment.has_end(end.point) { end.arcs.has(id) }
  }
}

// Their arcs aren't filled in yet.
fn ends_near_others(
  segments: [Segment],
  anchors: Set<Point>,
  tolerance: Length,
) -> Map<Point, End> {
  claim every point, end in result {
    end.point == point
      and not anchors.has(point)
      and every target in end.targets { is_within(point, target, tolerance) }
  }

  nodes = Nodes(segments, tolerance)
  tree = BoxTree(nodes.points.map(point => point.bounds()))
  var ends = Map<Point, End>()
  for id, point in nodes.points {
    if anchors.has(point) { continue }
    targets = tree.meeting(point.bounds(tolerance))
      .filter(other => nodes.clusters[other] != nodes.clusters[id])
      .map(other => nodes.points[other])
      .sorted_by(target => (plane.squared_distance(point, target), target))
      .filter(target => is_within(point, target, tolerance))
    if targets.is_empty() { continue }
    ends[point] = End { point, targets, count: nodes.counts[id], arcs: [] }
  }

  ends
}

fn is_within(a: Point, b: Point, tolerance: Length) -> Bool {
  plane.squared_distance(a, b) <= i128(tolerance) * tolerance
}

// The points where segments end.
data Nodes {
  points: List<Point>,
  counts: List<Int>,  // how many segments end at each

  // Points that very short segments connect share a cluster. There's no gap between them to close.
  clusters: List<Size>,
}

fn Nodes.new(segments: [Segment], tolerance: Length) -> Nodes {
  var ids = Map<Point, Size>(), counts = List<Int>(), clusters = graph.UnionFind.new()
  for segment in segments {
    start = ids.get_or_insert(segment.start, ids.size)
    end = ids.get_or_insert(segment.end, ids.size)
    counts.grow_to(ids.size, 0)
    counts[start] += 1
    counts[end] += 1
    if is_within(segment.start, segment.end, tolerance) { _ = clusters.union(start, end) }
  }

  Nodes { points: ids.keys(), counts, clusters: clusters.labels(ids.size) }
}
