// A closed run of segments, and which side of it a point is on.
import big { Integer }
import ./box_tree { BoxTree }
import ./plane { Bounds, Point, max_coordinate }
import ./segment { Segment }

pub type Ring {
  pub readonly segments: List<Segment>,
  pub readonly signed_area: F64,  // in square nanometres, and positive if it runs counterclockwise
  pub readonly bounds: Bounds,
  tree: BoxTree,
}

// A point is `on_edge` if it's on the ring, or in the sliver where two of its segments overlap.
pub type Side = inside | outside | on_edge

// Each segment must have a box, and start where the one before it ends.
pub fn Ring.new(take segments: List<Segment>) -> Ring {
  require not segments.is_empty()

  boxes = segments.map(segment => segment.bounds() else panic("a ring's segments have boxes"))
  var bounds = boxes[0]
  for box in boxes { bounds = bounds.union(box) }
  Ring { signed_area: signed_area(segments), bounds, tree: BoxTree(boxes), segments }
}

fn signed_area(segments: [Segment]) -> F64 {
  var twice_polygon = Integer.from_int(0), bulges = 0.0
  for segment in segments {
    triangle = plane.cross(segments[0].start, segment.start, segment.end)
    twice_polygon = twice_polygon.add(Integer.from_i128(triangle))
    bulges += segment.bulge_area()
  }

  polygon = twice_polygon.to_float() else panic("an area fits in a float")
  polygon / 2.0 + bulges
}

pub fn Ring.side_of(self, point: Point) -> Side {
  eastward = Bounds { ..point.bounds(), east: max_coordinate }
  var turns = 0
  for id in @tree.meeting(eastward) {
    segment = @segments[id]
    if segment.has_end(point) or segment.passes(point) { return :on_edge }
    turns += winding(segment, point)
  }

  once_around = if @signed_area > 0.0 { 1 } else { -1 }
  if turns == 0 { :outside } else if turns == once_around { :inside } else { :on_edge }
}

// How often the segment crosses a ray that runs east from the point: northward less southward.
// An arc counts as its chord, and one more turn if the point lies between the two.
fn winding(segment: Segment, point: Point) -> Int {
  side = chord_side(segment, point)
  chord_turns = if segment.start.y <= point.y < segment.end.y and side > 0 {
    1
  } else if segment.end.y <= point.y < segment.start.y and side < 0 {
    -1
  } else {
    0
  }

  is_under_arc = side == segment.bulge_side() and segment.circle_side(point) < 0
  if is_under_arc { chord_turns - side } else { chord_turns }
}

// A point on the chord counts as a hair to the east, and far less than that to the north. The ray
// in `winding` breaks its ties in the same way, and the two have to agree.
fn chord_side(segment: Segment, point: Point) -> Int {
  side = plane.side(segment.start, segment.end, point)
  if side != 0 { return side }
  if segment.start.y != segment.end.y { return (segment.start.y - segment.end.y).sign() }

  (segment.end.x - segment.start.x).sign()
}
