// What joining does to a segment, and what it's allowed to do.
import ../drift { keeps_to_curve }
import ../fault { Obstacle }
import ../linework { undirected }
import ../markers { Markers }
import ../plane { Length, Point }
import ../ring_proof { keeps_side }
import ../segment { Segment }

// Where each end that was joined has gone.
pub type Shifts = Map<Point, Point>

pub fn shifted(segment: Segment, shifts: Shifts) -> Segment {
  Segment {
    start: shifts.get(segment.start) else segment.start,
    end: shifts.get(segment.end) else segment.end,
    through: segment.through,
  }
}

// All that joining did. Shifts alone can't say it, since a loose segment may stay behind.
pub data Moves {
  leading: Shifts = Map(),               // for the segments that lead somewhere
  loose: Map<Segment, Segment> = Map(),  // where each other one lies, unless those shifts say it
}

// Where the segment lies once it's joined, in either direction.
pub fn moved(segment: Segment, moves: Moves) -> Segment {
  moves.loose.get(undirected(segment)) else shifted(segment, moves.leading)
}

pub spec fn is_allowed(
  given: Segment,
  moved: Segment,
  anchors: [Point],
  markers: [Point],
  tolerance: Length,
) -> Bool {
  is_fair_move(given.start, moved.start, anchors, tolerance)
    and is_fair_move(given.end, moved.end, anchors, tolerance)
    and moved.through == given.through
    and is_harmless(given, moved, markers, tolerance)
}

pub spec fn is_fair_move(from: Point, to: Point, anchors: [Point], tolerance: Int) -> Bool {
  (to.x - from.x) * (to.x - from.x) + (to.y - from.y) * (to.y - from.y) <= tolerance * tolerance
    and (to == from or not anchors.has(from))
}

pub spec fn is_harmless(
  given: Segment,
  moved: Segment,
  markers: [Point],
  tolerance: Length,
) -> Bool {
  opaque
  keeps_to_curve(given, moved, tolerance)
    and every marker in markers { keeps_side(given, moved, marker) }
}

pub fn obstacle_to(
  given: Segment,
  moved: Segment,
  markers: Markers,
  tolerance: Length,
) -> Obstacle? {
  claim (result is none) == is_harmless(given, moved, markers.points, tolerance)

  if not keeps_to_curve(given, moved, tolerance) { return :drift }

  :marker(try markers.crossed(given, moved))
}
