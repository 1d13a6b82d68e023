// The reference points, as joining sees them: no boundary may be moved across one.
import ./box_tree { BoxTree }
import ./plane { Bounds, Point, max_coordinate }
import ./ring { winding }
import ./ring_proof { keeps_side }
import ./segment { Segment }

pub type Markers { pub readonly points: List<Point>, tree: BoxTree }
  claim @tree.is_of(@points.map(point => point.bounds()))

pub fn Markers.new(take points: List<Point>) -> Markers {
  claim result.points == points

  Markers { tree: BoxTree(points.map(point => point.bounds())), points }
}

// A point that the segment would pass over, land on or leave, if its ends went to those of `moved`.
pub fn Markers.crossed(self, given: Segment, moved: Segment) -> Point? {
  claim (result is none) == every point in @points { keeps_side(given, moved, point) }

  box = box_around(given, moved) else Point { x: 0, y: 0 }.bounds(max_coordinate)
  nearby = @tree.meeting(box)
  prove every id, point in @points {
    if not nearby.has(id) { keeps_side(given, moved, point) }
  } by {
    ring_proof.keeps_side_beyond(given, moved, box, point)
  }

  nearby.map(id => @points[id]).first_where(point => is_crossed(given, moved, point))
}

fn box_around(a: Segment, b: Segment) -> Bounds? { (try a.bounds()).union(try b.bounds()) }

// The two segments and the ways between their ends make a loop, around all that's passed over.
fn is_crossed(given: Segment, moved: Segment, point: Point) -> Bool {
  claim result != keeps_side(given, moved, point)

  if given.touches(point) { return not moved.touches(point) }
  if moved.touches(point) { return true }

  winding(moved, point)
    != winding(Segment { start: moved.start, end: given.start }, point)
      + winding(given, point)
      + winding(Segment { start: given.end, end: moved.end }, point)
}
