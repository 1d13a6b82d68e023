// Closes the small gaps where a line ends just beside another line's point.
import ./clearance { harmful_moves }
import ./dead_ends { Pruned }
import ./fault { Gap, SegmentId }
import ./linework { Linework, is_partway, undirected }
import ./markers { Markers }
import ./nodes { Neighbours, Nodes, is_every_end_met }
import ./plane { Length, Point }
import ./segment { Segment }
import ./turns { Plan, Shifts, Targets, is_fair_move, is_harmless, plan_moves, shifted }

pub data Joined { segments: List<Segment>, moves: Moves, gaps: List<Gap> }

// Returns the same segments, with the lines' ends moved onto other points within the tolerance.
// None of them is moved across a marker, and no two junctions are merged.
pub fn join(lines: Linework, tolerance: Length, markers: [Point] = []) -> Joined {
  claim result.segments.size == lines.segments.size
  claim every i, given in lines.segments { result.segments[i] == moved(given, result.moves) }
  claim every i, given in lines.segments {
    is_fair_move(given.start, result.segments[i].start, lines.anchors, tolerance)
      and is_fair_move(given.end, result.segments[i].end, lines.anchors, tolerance)
      and result.segments[i].through == given.through
      and is_harmless(given, result.segments[i], markers, tolerance)
  }

  // If every end meets another segment exactly, the tolerance changes nothing.
  claim if is_every_end_met(lines.segments) {
    result.segments == lines.segments and result.moves == Moves {} and result.gaps.is_empty()
  }

  drawn = Nodes(lines.segments)
  if drawn.lone_ends().is_empty() {
    return Joined { segments: lines.segments, moves: Moves {}, gaps: [] }
  }

  (moves, gaps) = plan_all(lines, drawn, Markers(markers), tolerance)
  Joined { segments: lines.segments.map(segment => moved(segment, moves)), moves, gaps }
}

// A point partway along any line stays where it is, even if another line ends there.
pub proof fn only_ends_move(lines: [List<Segment>], tolerance: Length, markers: [Point]) {
  claim if Linework.new(lines) returns standard
      and join(standard, tolerance, markers) returns joined {
    every line in lines, i in 0..joined.segments.size {
      given = standard.segments[i]
      (joined.segments[i].start == given.start or not is_partway(line, given.start))
        and (joined.segments[i].end == given.end or not is_partway(line, given.end))
    }
  }
}

pub data Moves {
  ends: Shifts = Map(),  // those of the segments that lead somewhere

  // Where each of the others lies. It may stay behind when they move a point that it shares.
  loose: Map<Segment, Segment> = Map(),
}

// Where the segment lies once it's joined, in either direction.
pub fn moved(segment: Segment, moves: Moves) -> Segment {
  moves.loose.get(undirected(segment)) else shifted(segment, moves.ends)
}

spec fn is_allowed(
  given: Segment,
  moved: Segment,
  anchors: [Point],
  markers: [Point],
  tolerance: Length,
) -> Bool {
  is_fair_move(given.start, moved.start, anchors, tolerance)
    and is_fair_move(given.end, moved.end, anchors, tolerance)
    and moved.through == given.through
    and is_harmless(given, moved, markers, tolerance)
}

// The segments that lead somewhere are joined first, as if there were no others.
fn plan_all(
  lines: Linework,
  drawn: Nodes,
  markers: Markers,
  tolerance: Length,
) -> (Moves, List<Gap>) {
  claim every given in lines.segments {
    is_allowed(given, moved(given, result.0), lines.anchors, markers.points, tolerance)
  }

  neighbours = Neighbours(drawn, tolerance)
  pruned = Pruned(drawn, neighbours)
  ids = List.filled_by(lines.segments.size, id => SegmentId(id))
  leading = ids.filter(id => not pruned.loose.has(id))
  first = plan_part(lines, leading, leading_targets(drawn, pruned), markers, tolerance)

  loose = ids.filter(id => pruned.loose.has(id))
  targets = loose_targets(drawn, neighbours, pruned, first.moves)
  second = plan_part(lines, loose, targets, markers, tolerance)
  harmful = harmful_moves(lines.segments, pruned, first.moves, second.moves)
  var places = Map<Segment, Segment>()
  for at, id in loose {
    invariant every given, place in places {
      is_allowed(given, place, lines.anchors, markers.points, tolerance)
    }

    invariant every done in loose[..at] { places.has(lines.segments[done]) }

    given = lines.segments[id]
    places[given] = if harmful.has(id) { given } else { shifted(given, second.moves) }
  }

  prove every id, given in lines.segments { leading.has(id) or places.has(given) }
  (Moves { ends: first.moves, loose: places }, first.gaps + second.gaps)
}

// Joins just these segments.
fn plan_part(
  lines: Linework,
  ids: [SegmentId],
  targets: Targets,
  markers: Markers,
  tolerance: Length,
) -> Plan {
  claim every id, given in lines.segments {
    if ids.has(id) {
      is_allowed(given, shifted(given, result.moves), lines.anchors, markers.points, tolerance)
    }
  }

  part = ids.map(id => lines.segments[id])
  Plan { moves, gaps } = plan_moves(part, lines.anchors, targets, markers, tolerance)
  Plan { moves, gaps: gaps.map(gap => Gap { ..gap, segment: ids[gap.segment] }) }
}

// A gap has a lone end on at least one side. Two junctions are taken as they're drawn, since they
// may be the sides of a neck.
fn leading_targets(drawn: Nodes, pruned: Pruned) -> Targets {
  var targets = Targets()
  for point in pruned.loose_points().union(Set.of(drawn.lone_ends())) {
    if not pruned.is_lone(point) { continue }
    for other in pruned.near(point) {
      targets.get_or_insert(point, []).push(other)
      if not pruned.is_lone(other) { targets.get_or_insert(other, []).push(point) }
    }
  }

  targets
}

// By now the other segments have made their moves, and each of their points counts as a junction.
// A loose segment that shares one can only follow it.
fn loose_targets(drawn: Nodes, neighbours: Neighbours, pruned: Pruned, moves: Shifts) -> Targets {
  var targets = Targets()
  for point in pruned.loose_points() {
    if pruned.has(point) {
      if moves.get(point) is some(to) { targets[point] = [to] }
      continue
    }

    near = neighbours.of(point).filter(other => {
      not moves.has(other)
        and (drawn.is_lone(point) or (drawn.is_lone(other) and not pruned.has(other)))
    })

    if not near.is_empty() { targets[point] = near }
  }

  targets
}
