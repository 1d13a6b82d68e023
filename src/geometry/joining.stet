// Closes the small gaps where a line ends just beside another line's point.
import ./fault { Gap, SegmentId }
import ./joining/clearance { harmful_moves }
import ./joining/dead_ends { Node, Pruned }
import ./joining/drawing { Drawing, is_every_end_met }
import ./joining/junctions { Targets, targets_of }
import ./joining/moves { Moves, Shifts, is_allowed, moved, shifted }
import ./joining/turns { plan_shifts }
import ./linework { Linework, is_partway, undirected }
import ./markers { Markers }
import ./plane { Length, Point }
import ./segment { Segment }

pub data Joined { segments: List<Segment>, moves: Moves, gaps: List<Gap> }

// Returns the same segments, with the lines' ends moved onto other points within the tolerance.
// None of them is moved across a marker, and no two junctions are merged.
pub fn join(lines: Linework, tolerance: Length, markers: [Point] = []) -> Joined {
  claim result.segments.size == lines.segments.size
  claim every i, given in lines.segments { result.segments[i] == moved(given, result.moves) }
  claim every i, given in lines.segments {
    is_allowed(given, result.segments[i], lines.anchors, markers, tolerance)
  }

  // If every end meets another segment exactly, the tolerance changes nothing.
  claim if is_every_end_met(lines.segments) {
    result.segments == lines.segments and result.moves == Moves {} and result.gaps.is_empty()
  }

  drawn = Drawing(lines.segments)
  if not drawn.has_unmet_end() {
    return Joined { segments: lines.segments, moves: Moves {}, gaps: [] }
  }

  (moves, gaps) = plan_moves(lines, drawn, Markers(markers), tolerance)
  Joined { segments: lines.segments.map(segment => moved(segment, moves)), moves, gaps }
}

// A point partway along any line stays where it is, even if another line ends there.
pub proof fn only_ends_move(lines: [List<Segment>], tolerance: Length, markers: [Point]) {
  claim if Linework.new(lines) returns standard
      and join(standard, tolerance, markers) returns joined {
    every line in lines, i in 0..joined.segments.size {
      given = standard.segments[i]
      (joined.segments[i].start == given.start or not is_partway(line, given.start))
        and (joined.segments[i].end == given.end or not is_partway(line, given.end))
    }
  }
}

// The segments that lead somewhere are joined first, as if there were no others.
fn plan_moves(
  lines: Linework,
  drawn: Drawing,
  markers: Markers,
  tolerance: Length,
) -> (Moves, List<Gap>) {
  claim every given in lines.segments {
    is_allowed(given, moved(given, result.0), lines.anchors, markers.points, tolerance)
  }

  pruned = Pruned(drawn, lines.anchors, tolerance)
  ids = List.filled_by(lines.segments.size, id => SegmentId(id))
  leading = ids.filter(id => not pruned.is_loose[id])
  first = plan_shifts(lines, leading, leading_targets(pruned.nodes), markers, tolerance)

  loose = ids.filter(id => pruned.is_loose[id])
  if loose.is_empty() { return (Moves { leading: first.shifts }, first.gaps) }
  second = plan_shifts(lines, loose, loose_targets(pruned.nodes, first.shifts), markers, tolerance)
  harmful = harmful_moves(lines.segments, pruned, loose, first.shifts, second.shifts)
  var moves = Moves { leading: first.shifts }
  for at, id in loose {
    invariant identical(moves.leading, first.shifts)
    invariant every given, place in moves.loose {
      is_allowed(given, place, lines.anchors, markers.points, tolerance)
    }

    invariant every done in loose[..at] {
      given = lines.segments[done]
      moves.loose.has(given)
        or is_allowed(given, shifted(given, first.shifts), lines.anchors, markers.points, tolerance)
    }

    given = lines.segments[id]
    place = if harmful.has(id) { given } else { shifted(given, second.shifts) }
    if place != shifted(given, first.shifts) { moves.loose[given] = place }
  }

  prove every id, given in lines.segments {
    (leading.has(id) or loose.has(id)) and undirected(given) == given
  }

  (moves, first.gaps + second.gaps)
}

fn leading_targets(nodes: [Node]) -> Targets {
  targets_of(nodes, node => match node.degree {
    :bare => :absent
    :lone => :lone
    :junction => :junction
  })
}

// A loose segment that shares a point which has moved can only follow it.
fn loose_targets(nodes: [Node], made: Shifts) -> Targets {
  followers: Targets = made.map((from, to) => (from, [to]))
  followers + targets_of(nodes, node => match node.degree {
    :bare => if node.is_unmet { :lone } else { :junction }
    :lone | :junction => if made.has(node.point) { :absent } else { :settled }
  })
}
