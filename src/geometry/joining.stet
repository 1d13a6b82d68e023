// Closes the small gaps where a line ends just beside another line's point.
import ./fault { Gap }
import ./linework { Linework, is_partway }
import ./markers { Markers }
import ./nodes { Neighbours, Nodes, is_every_end_met }
import ./plane { Length, Point }
import ./segment { Segment }
import ./turns { Plan, Shifts, Targets, is_fair_move, is_harmless, plan_moves, shifted }

pub data Joined { segments: List<Segment>, moves: Moves, gaps: List<Gap> }

// Returns the same segments, with the lines' ends moved onto other points within the tolerance.
// None of them is moved across a marker, and no two junctions are merged.
pub fn join(lines: Linework, tolerance: Length, markers: [Point] = []) -> Joined {
  claim result.segments.size == lines.segments.size
  claim every i, given in lines.segments { result.segments[i] == moved(given, result.moves) }
  claim every i, given in lines.segments {
    is_fair_move(given.start, result.segments[i].start, lines.anchors, tolerance)
      and is_fair_move(given.end, result.segments[i].end, lines.anchors, tolerance)
      and result.segments[i].through == given.through
      and is_harmless(given, result.segments[i], markers, tolerance)
  }

  // If every end meets another segment exactly, the tolerance changes nothing.
  claim if is_every_end_met(lines.segments) {
    result.segments == lines.segments and result.moves.is_empty() and result.gaps.is_empty()
  }

  drawn = Nodes(lines.segments)
  if drawn.lone_ends().is_empty() {
    return Joined { segments: lines.segments, moves: Moves(), gaps: [] }
  }

  targets = targets_among(drawn, Neighbours(drawn, tolerance))
  Plan { moves, gaps } =
    plan_moves(lines.segments, lines.anchors, targets, Markers(markers), tolerance)
  Joined { segments: lines.segments.map(segment => moved(segment, moves)), moves, gaps }
}

// A point partway along any line stays where it is, even if another line ends there.
pub proof fn only_ends_move(lines: [List<Segment>], tolerance: Length, markers: [Point]) {
  claim if Linework.new(lines) returns standard
      and join(standard, tolerance, markers) returns joined {
    every line in lines, i in 0..joined.segments.size {
      given = standard.segments[i]
      (joined.segments[i].start == given.start or not is_partway(line, given.start))
        and (joined.segments[i].end == given.end or not is_partway(line, given.end))
    }
  }
}

pub type Moves = Shifts

pub fn moved(segment: Segment, moves: Moves) -> Segment { shifted(segment, moves) }

// A gap has a lone end on at least one side. Two junctions are taken as they're drawn, since they
// may be the sides of a neck.
fn targets_among(drawn: Nodes, neighbours: Neighbours) -> Targets {
  var targets = Targets()
  for point in drawn.lone_ends() {
    for other in neighbours.of(point) {
      targets.get_or_insert(point, []).push(other)
      if not drawn.is_lone(other) { targets.get_or_insert(other, []).push(point) }
    }
  }

  targets
}
