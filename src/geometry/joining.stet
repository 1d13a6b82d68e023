// Closes the small gaps where a line ends just beside another line's point.
//
// If every end already meets another segment, there's nothing to do (drawing.stet). Otherwise
// `plan_moves` goes through four stages, whose parts are in joining/.
//
// 1. Dead ends are cut back, which splits the segments into two groups: the leading ones, which
//    lead somewhere, and the loose ones (dead_ends.stet).
// 2. The leading group is joined as if there were no other, so a loose line can't change a parcel.
// 3. The loose group is joined to itself, and to the leading group as that now lies.
// 4. A loose segment goes back to where it was drawn if its move would do harm (clearance.stet).
//
// A group is joined in two steps. Each end is offered the nearby points that it may be merged with
// (junctions.stet). Then the ends take turns (turns.stet), and make only the moves that are allowed
// (moves.stet). A gap that no allowed move can close is returned, to be reported.
import ./fault { Gap, SegmentId }
import ./joining/clearance { harmful_moves }
import ./joining/dead_ends { Node, Pruned }
import ./joining/drawing { Drawing, is_every_end_met }
import ./joining/junctions { Targets, targets_of }
import ./joining/moves { Moves, Shifts, is_allowed, moved, shifted }
import ./joining/turns { plan_shifts }
import ./linework { Linework, is_partway }
import ./markers { Markers }
import ./plane { Length, Point }
import ./segment { Segment }

pub data Joined { segments: List<Segment>, moves: Moves, gaps: List<Gap> }

// Returns the same segments, with the lines' ends moved onto other points within the tolerance.
// None of them is moved across a marker, and no two junctions are merged.
pub fn join(lines: Linework, tolerance: Length, markers: [Point] = []) -> Joined {
  claim result.segments.size == lines.segments.size
  claim every i, given in lines.segments { result.segments[i] == moved(given, result.moves) }
  claim every i, given in lines.segments {
    is_allowed(given, result.segments[i], lines.anchors, markers, tolerance)
  }

  // Segments that lead somewhere and share a point still share it.
  claim if Pruned(Drawing(lines.segments), lines.anchors, tolerance) returns pruned {
    every i in 0..lines.segments.size, j in 0..lines.segments.size {
      if pruned.leads_on(i) and pruned.leads_on(j) {
        stay_together(lines.segments[i], lines.segments[j], result.segments[i], result.segments[j])
      }
    }
  }

  // If every end meets another segment exactly, the tolerance changes nothing.
  claim if is_every_end_met(lines.segments) {
    result.segments == lines.segments and result.moves == Moves {} and result.gaps.is_empty()
  }

  drawn = Drawing(lines.segments)
  if not drawn.has_unmet_end() {
    return Joined { segments: lines.segments, moves: Moves {}, gaps: [] }
  }

  (moves, gaps) = plan_moves(lines, drawn, Markers(markers), tolerance)
  Joined { segments: lines.segments.map(segment => moved(segment, moves)), moves, gaps }
}

spec fn stay_together(a: Segment, b: Segment, a_now: Segment, b_now: Segment) -> Bool {
  (a.start != b.start or a_now.start == b_now.start)
    and (a.start != b.end or a_now.start == b_now.end)
    and (a.end != b.start or a_now.end == b_now.start)
    and (a.end != b.end or a_now.end == b_now.end)
}

// A point partway along any line stays where it is, even if another line ends there.
pub proof fn only_ends_move(lines: [List<Segment>], tolerance: Length, markers: [Point]) {
  claim if Linework.new(lines) returns standard
      and join(standard, tolerance, markers) returns joined {
    every line in lines, i in 0..joined.segments.size {
      given = standard.segments[i]
      (joined.segments[i].start == given.start or not is_partway(line, given.start))
        and (joined.segments[i].end == given.end or not is_partway(line, given.end))
    }
  }
}

fn plan_moves(
  lines: Linework,
  drawn: Drawing,
  markers: Markers,
  tolerance: Length,
) -> (Moves, List<Gap>) {
  proved require drawn.segments == lines.segments
  claim every given in lines.segments {
    is_allowed(given, moved(given, result.0), lines.anchors, markers.points, tolerance)
  }

  claim if Pruned(drawn, lines.anchors, tolerance) returns cut {
    every id, given in lines.segments {
      if cut.leads_on(id) { moved(given, result.0) == shifted(given, result.0.leading) }
    }
  }

  pruned = Pruned(drawn, lines.anchors, tolerance)
  (leading, loose) = pruned.groups()

  first = plan_shifts(lines, leading, leading_targets(pruned.nodes), markers, tolerance)
  if loose.is_empty() { return (Moves { leading: first.shifts }, first.gaps) }

  second = plan_shifts(lines, loose, loose_targets(pruned.nodes, first.shifts), markers, tolerance)

  harmful = harmful_moves(lines.segments, pruned, loose, first.shifts, second.shifts)

  // A segment may always stay as it's drawn.
  prove every given in lines.segments {
    is_allowed(given, given, lines.anchors, markers.points, tolerance)
  }

  (combine(lines, loose, harmful, first.shifts, second.shifts), first.gaps + second.gaps)
}

fn leading_targets(nodes: [Node]) -> Targets {
  targets_of(nodes, node => match node.degree {
    :bare => :absent
    :lone => :lone
    :junction => :junction
  })
}

// A loose segment that shares a point which has moved can only follow it.
fn loose_targets(nodes: [Node], made: Shifts) -> Targets {
  followers: Targets = made.map((from, to) => (from, [to]))
  followers + targets_of(nodes, node => match node.degree {
    :bare => if node.is_unmet { :lone } else { :junction }
    :lone | :junction => if made.has(node.point) { :absent } else { :settled }
  })
}

// The leading group's shifts, and each loose segment that lies somewhere else than they'd take it.
fn combine(
  lines: Linework,
  loose: [SegmentId],
  harmful: Set<SegmentId>,
  take made: Shifts,
  planned: Shifts,
) -> Moves {
  claim identical(result.leading, old made)
  claim every id, given in lines.segments {
    if loose.has(id) {
      moved(given, result) == given or moved(given, result) == shifted(given, planned)
    } else {
      moved(given, result) == shifted(given, old made)
    }
  }

  var places = Map<Segment, Segment>()
  for id in loose {
    given = lines.segments[id]
    place = if harmful.has(id) { given } else { shifted(given, planned) }
    if place != shifted(given, made) { places[given] = place }
  }

  Moves { leading: made, loose: places }
}
