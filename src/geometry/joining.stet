// Closes the small gaps where a line ends just beside another line's point.
import ./drift { keeps_to_curve }
import ./fault { Gap, Obstacle, SegmentId }
import ./linework { Linework, is_partway }
import ./markers { Markers }
import ./nodes { Neighbours, Nodes, is_every_end_met, is_junction, is_within }
import ./plane { Length, Point }
import ./ring_proof { keeps_side }
import ./segment { Segment }

spec fn is_fair_move(from: Point, to: Point, anchors: [Point], tolerance: Int) -> Bool {
  (to.x - from.x) * (to.x - from.x) + (to.y - from.y) * (to.y - from.y) <= tolerance * tolerance
    and (to == from or not anchors.has(from))
}

spec fn is_harmless(given: Segment, moved: Segment, markers: [Point], tolerance: Length) -> Bool {
  opaque
  keeps_to_curve(given, moved, tolerance)
    and every marker in markers { keeps_side(given, moved, marker) }
}

pub data Joined { segments: List<Segment>, moves: Moves, gaps: List<Gap> }

// Returns the same segments, with the lines' ends moved onto other points within the tolerance.
// None of them is moved across a marker, and no two junctions are merged.
pub fn join(lines: Linework, tolerance: Length, markers: [Point] = []) -> Joined {
  claim result.segments.size == lines.segments.size
  claim every i, given in lines.segments { result.segments[i] == moved(given, result.moves) }
  claim every i, given in lines.segments {
    is_fair_move(given.start, result.segments[i].start, lines.anchors, tolerance)
      and is_fair_move(given.end, result.segments[i].end, lines.anchors, tolerance)
      and result.segments[i].through == given.through
      and is_harmless(given, result.segments[i], markers, tolerance)
  }

  // If every end meets another segment exactly, the tolerance changes nothing.
  claim if is_every_end_met(lines.segments) {
    result.segments == lines.segments and result.moves.is_empty() and result.gaps.is_empty()
  }

  drawn = Nodes(lines.segments)
  if drawn.lone_ends().is_empty() {
    return Joined { segments: lines.segments, moves: Moves(), gaps: [] }
  }

  targets = targets_among(drawn, Neighbours(drawn, tolerance))
  Plan { moves, gaps } = plan_moves(lines, targets, Markers(markers), tolerance)
  Joined { segments: lines.segments.map(segment => moved(segment, moves)), moves, gaps }
}

// A point partway along any line stays where it is, even if another line ends there.
pub proof fn only_ends_move(lines: [List<Segment>], tolerance: Length, markers: [Point]) {
  claim if Linework.new(lines) returns standard
      and join(standard, tolerance, markers) returns joined {
    every line in lines, i in 0..joined.segments.size {
      given = standard.segments[i]
      (joined.segments[i].start == given.start or not is_partway(line, given.start))
        and (joined.segments[i].end == given.end or not is_partway(line, given.end))
    }
  }
}

// Where each end that was joined has gone.
pub type Moves = Map<Point, Point>

data Plan { moves: Moves, gaps: List<Gap> }

pub fn moved(segment: Segment, moves: Moves) -> Segment {
  Segment {
    start: moves.get(segment.start) else segment.start,
    end: moves.get(segment.end) else segment.end,
    through: segment.through,
  }
}

// The segment after `moves`, and one more.
fn moved_also(segment: Segment, moves: Moves, from: Point, to: Point) -> Segment {
  var trial = moved(segment, moves)
  if segment.start == from { trial.start = to }
  if segment.end == from { trial.end = to }
  trial
}

// The points that each end may be merged with.
type Targets = Map<Point, List<Point>>

// A gap has a lone end on at least one side. Two junctions are taken as they're drawn, since they
// may be the sides of a neck.
fn targets_among(drawn: Nodes, neighbours: Neighbours) -> Targets {
  var targets = Targets()
  for point in drawn.lone_ends() {
    for other in neighbours.of(point) {
      targets.get_or_insert(point, []).push(other)
      if not drawn.is_lone(other) { targets.get_or_insert(other, []).push(point) }
    }
  }

  targets
}

// An anchor is fixed. Each end in turn either moves to the nearest fixed point, or becomes one, so
// a row of ends can't drag each other past the tolerance.
fn plan_moves(lines: Linework, targets: Targets, markers: Markers, tolerance: Length) -> Plan {
  claim every from, to in result.moves { is_fair_move(from, to, lines.anchors, tolerance) }
  claim every given in lines.segments {
    is_harmless(given, moved(given, result.moves), markers.points, tolerance)
  }

  ends = ends_of(lines, targets, tolerance)
  var unfixed = Set.of(ends.keys()), moves = Moves(), gaps = List<Gap>()

  // The lone ends that a junction has come to. Another one would be merged with it there.
  var taken = Set<Point>()
  for end in in_turn(ends, lines.segments, markers, tolerance) {
    invariant every given in lines.segments {
      is_harmless(given, moved(given, moves), markers.points, tolerance)
    }

    is_lone = not is_junction(end.segments, lines.segments)
    nearest = end.targets.first_where(to => not unfixed.has(to) and (is_lone or not taken.has(to)))
    if nearest is some(target) {
      if end.held_back(target, lines.segments, moves, markers, tolerance) is some(gap) {
        gaps.push(gap)
      } else {
        moves[end.point] = target
        if not is_lone { taken.add(target) }
        continue
      }
    }

    unfixed.swap_remove(end.point)
  }

  Plan { moves, gaps }
}

// A line's end that has other points within the tolerance.
data End {
  point: Point,
  targets: List<Point>,       // those of them that it may be merged with, with the nearest first
  segments: List<SegmentId>,  // those that end here
}

type Ends = Map<Point, End>

// The gap that has to stay, if this end can't go to the target on top of `moves`.
fn End.held_back(
  self,
  target: Point,
  segments: [Segment],
  moves: Moves,
  markers: Markers,
  tolerance: Length,
) -> Gap? {
  claim if result is none {
    every id, given in segments {
      if @segments.has(id) {
        is_harmless(given, moved_also(given, moves, @point, target), markers.points, tolerance)
      }
    }
  }

  for at, id in @segments {
    invariant every done in @segments[..at] {
      0 <= done < segments.size
        and is_harmless(
          segments[done],
          moved_also(segments[done], moves, @point, target),
          markers.points,
          tolerance,
        )
    }

    trial = moved_also(segments[id], moves, @point, target)
    if obstacle_to(segments[id], trial, markers, tolerance) is some(obstacle) {
      return Gap { segment: id, end: @point, target, obstacle }
    }
  }

  none
}

fn obstacle_to(given: Segment, moved: Segment, markers: Markers, tolerance: Length) -> Obstacle? {
  claim (result is none) == is_harmless(given, moved, markers.points, tolerance)

  if not keeps_to_curve(given, moved, tolerance) { return :drift }

  :marker(try markers.crossed(given, moved))
}

// The ends that are held back go first, so that other ends come to them. Then come those where
// most segments meet, so that a stray end comes to them.
fn in_turn(ends: Ends, segments: [Segment], markers: Markers, tolerance: Length) -> List<End> {
  ends.values().sorted_by(end => {
    is_free =
      end.targets.all(to => end.held_back(to, segments, Moves(), markers, tolerance) is none)
    (is_free, -end.segments.size, end.point)
  })
}

spec fn has_all_segments(end: End, segments: [Segment]) -> Bool {
  every id, segment in segments {
    if segment.has_end(end.point) { end.segments.has(id) }
  }
}

// Those of the points that may move.
fn ends_of(lines: Linework, targets: Targets, tolerance: Length) -> Ends {
  claim every point, end in result {
    end.point == point
      and not lines.anchors.has(point)
      and (every target in end.targets { is_within(point, target, tolerance) })
      and has_all_segments(end, lines.segments)
  }

  anchors = Set.of(lines.anchors)
  var ends = Ends()
  for point, others in targets {
    if anchors.has(point) { continue }
    nearest_first = others
      .sorted_by(target => (plane.squared_distance(point, target), target))
      .filter(target => is_within(point, target, tolerance))
    ends[point] = End { point, targets: nearest_first, segments: [] }
  }

  for id, segment in lines.segments {
    invariant every point, end in ends {
      end.point == point
        and not anchors.has(point)
        and (every target in end.targets { is_within(point, target, tolerance) })
        and has_all_segments(end, lines.segments[..id])
    }

    if edit ends.get(segment.start) is some(end) { end.segments.push(id) }
    if edit ends.get(segment.end) is some(end) { end.segments.push(id) }
  }

  ends
}
