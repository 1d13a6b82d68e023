// Closes the small gaps where a line ends just beside another line's point.
import graph
import ./box_tree { BoxTree }
import ./drift { keeps_to_curve }
import ./fault { Gap, Obstacle, SegmentId }
import ./linework { Linework, is_partway }
import ./markers { Markers }
import ./plane { Length, Point }
import ./ring_proof { is_partway_along, keeps_side }
import ./segment { Segment }

spec fn is_fair_move(from: Point, to: Point, anchors: [Point], tolerance: Int) -> Bool {
  (to.x - from.x) * (to.x - from.x) + (to.y - from.y) * (to.y - from.y) <= tolerance * tolerance
    and (to == from or not anchors.has(from))
}

spec fn is_harmless(given: Segment, moved: Segment, markers: [Point], tolerance: Length) -> Bool {
  opaque
  keeps_to_curve(given, moved, tolerance)
    and every marker in markers { keeps_side(given, moved, marker) }
}

// Whether a different segment ends exactly at this end of the given one. A copy doesn't count.
spec fn meets_another(given: Segment, end: Point, segments: [Segment]) -> Bool {
  any other in segments {
    other.has_end(end)
      and (other.start != given.start
        or other.end != given.end
        or (other.through != given.through
          and not (other.through is some(point) and is_partway_along(given, point))))
  }
}

pub data Joined { segments: List<Segment>, moves: Moves, gaps: List<Gap> }

// Returns the same segments, with the lines' ends moved onto other points within the tolerance.
// None of them is moved across a marker.
pub fn join(lines: Linework, tolerance: Length, markers: [Point] = []) -> Joined {
  claim result.segments.size == lines.segments.size
  claim every i, given in lines.segments { result.segments[i] == moved(given, result.moves) }
  claim every i, given in lines.segments {
    is_fair_move(given.start, result.segments[i].start, lines.anchors, tolerance)
      and is_fair_move(given.end, result.segments[i].end, lines.anchors, tolerance)
      and result.segments[i].through == given.through
      and is_harmless(given, result.segments[i], markers, tolerance)
  }

  // If every end meets another segment exactly, the tolerance changes nothing.
  claim if every given in lines.segments {
    meets_another(given, given.start, lines.segments)
      and meets_another(given, given.end, lines.segments)
  } {
    result.segments == lines.segments and result.moves.is_empty() and result.gaps.is_empty()
  }

  Plan { moves, gaps } = plan_moves(lines, Markers(markers), tolerance)
  Joined { segments: lines.segments.map(segment => moved(segment, moves)), moves, gaps }
}

// A point partway along any line stays where it is, even if another line ends there.
pub proof fn only_ends_move(lines: [List<Segment>], tolerance: Length, markers: [Point]) {
  claim if Linework.new(lines) returns standard
      and join(standard, tolerance, markers) returns joined {
    every line in lines, i in 0..joined.segments.size {
      given = standard.segments[i]
      (joined.segments[i].start == given.start or not is_partway(line, given.start))
        and (joined.segments[i].end == given.end or not is_partway(line, given.end))
    }
  }
}

// Where each end that was joined has gone.
pub type Moves = Map<Point, Point>

data Plan { moves: Moves, gaps: List<Gap> }

pub fn moved(segment: Segment, moves: Moves) -> Segment {
  Segment {
    start: moves.get(segment.start) else segment.start,
    end: moves.get(segment.end) else segment.end,
    through: segment.through,
  }
}

// The segment after `moves`, and one more.
fn moved_also(segment: Segment, moves: Moves, from: Point, to: Point) -> Segment {
  var trial = moved(segment, moves)
  if segment.start == from { trial.start = to }
  if segment.end == from { trial.end = to }
  trial
}

// An anchor is fixed. Each end in turn either moves to the nearest fixed point, or becomes one, so
// a row of ends can't drag each other past the tolerance.
fn plan_moves(lines: Linework, markers: Markers, tolerance: Length) -> Plan {
  claim every from, to in result.moves { is_fair_move(from, to, lines.anchors, tolerance) }
  claim every given in lines.segments {
    is_harmless(given, moved(given, result.moves), markers.points, tolerance)
  }

  var fixed = Set.of(lines.anchors), moves = Moves(), gaps = List<Gap>()
  for end in ends_in_turn(lines, fixed, markers, tolerance) {
    invariant every given in lines.segments {
      is_harmless(given, moved(given, moves), markers.points, tolerance)
    }

    if end.targets.first_where(point => fixed.has(point)) is some(target) {
      if end.held_back(target, lines.segments, moves, markers, tolerance) is some(gap) {
        gaps.push(gap)
      } else {
        moves[end.point] = target
        continue
      }
    }

    fixed.add(end.point)
  }

  Plan { moves, gaps }
}

// A line's end that has other points within the tolerance.
data End {
  point: Point,
  targets: List<Point>,       // those points, with the nearest first
  segments: List<SegmentId>,  // those that end here
}

// The gap that has to stay, if this end can't go to the target on top of `moves`.
fn End.held_back(
  self,
  target: Point,
  segments: [Segment],
  moves: Moves,
  markers: Markers,
  tolerance: Length,
) -> Gap? {
  claim if result is none {
    every id, given in segments {
      if @segments.has(id) {
        is_harmless(given, moved_also(given, moves, @point, target), markers.points, tolerance)
      }
    }
  }

  for at, id in @segments {
    invariant every done in @segments[..at] {
      0 <= done < segments.size
        and is_harmless(
          segments[done],
          moved_also(segments[done], moves, @point, target),
          markers.points,
          tolerance,
        )
    }

    trial = moved_also(segments[id], moves, @point, target)
    if obstacle_to(segments[id], trial, markers, tolerance) is some(obstacle) {
      return Gap { segment: id, end: @point, target, obstacle }
    }
  }

  none
}

fn obstacle_to(given: Segment, moved: Segment, markers: Markers, tolerance: Length) -> Obstacle? {
  claim (result is none) == is_harmless(given, moved, markers.points, tolerance)

  if not keeps_to_curve(given, moved, tolerance) { return :drift }

  :marker(try markers.crossed(given, moved))
}

// The ends that are held back go first, so that other ends come to them. Then come those where
// most segments meet, so that a stray end comes to them.
fn ends_in_turn(
  lines: Linework,
  anchors: Set<Point>,
  markers: Markers,
  tolerance: Length,
) -> List<End> {
  claim every end in result {
    not anchors.has(end.point)
      and (every target in end.targets { is_within(end.point, target, tolerance) })
      and has_all_segments(end, lines.segments)
  }

  var ends = ends_near_others(lines.segments, anchors, tolerance)
  for id, segment in lines.segments {
    invariant every point, end in ends {
      end.point == point
        and not anchors.has(point)
        and (every target in end.targets { is_within(point, target, tolerance) })
        and has_all_segments(end, lines.segments[..id])
    }

    if edit ends.get(segment.start) is some(end) { end.segments.push(id) }
    if edit ends.get(segment.end) is some(end) { end.segments.push(id) }
  }

  ends.values().sorted_by(end => {
    is_free =
      end.targets.all(to => end.held_back(to, lines.segments, Moves(), markers, tolerance) is none)
    (is_free, -end.segments.size, end.point)
  })
}

spec fn has_all_segments(end: End, segments: [Segment]) -> Bool {
  every id, segment in segments {
    if segment.has_end(end.point) { end.segments.has(id) }
  }
}

// Their segments aren't filled in yet.
fn ends_near_others(
  segments: [Segment],
  anchors: Set<Point>,
  tolerance: Length,
) -> Map<Point, End> {
  claim every point, end in result {
    end.point == point
      and not anchors.has(point)
      and every target in end.targets { is_within(point, target, tolerance) }
  }

  nodes = Nodes(segments, tolerance)
  tree = BoxTree(nodes.points.map(point => point.bounds()))
  var ends = Map<Point, End>()
  for id, point in nodes.points {
    if anchors.has(point) { continue }
    targets = tree.meeting(point.bounds(tolerance))
      .filter(other => nodes.clusters[other] != nodes.clusters[id])
      .map(other => nodes.points[other])
      .sorted_by(target => (plane.squared_distance(point, target), target))
      .filter(target => is_within(point, target, tolerance))
    if targets.is_empty() { continue }
    ends[point] = End { point, targets, segments: [] }
  }

  ends
}

fn is_within(a: Point, b: Point, tolerance: Length) -> Bool {
  plane.squared_distance(a, b) <= i128(tolerance) * tolerance
}

// The points where segments end.
data Nodes {
  points: List<Point>,

  // Points that very short segments connect share a cluster. There's no gap between them to close.
  clusters: List<Size>,
}

fn Nodes.new(segments: [Segment], tolerance: Length) -> Nodes {
  var ids = Map<Point, Size>(), clusters = graph.UnionFind.new()
  for segment in segments {
    start = ids.get_or_insert(segment.start, ids.size)
    end = ids.get_or_insert(segment.end, ids.size)
    if is_within(segment.start, segment.end, tolerance) { _ = clusters.union(start, end) }
  }

  Nodes { points: ids.keys(), clusters: clusters.labels(ids.size) }
}
