// A closed run of segments, and which side of it a point is on.
import big { Integer }
import ./box_proof { encloses }
import ./box_tree { BoxTree }
import ./plane { Bounds, Point, max_coordinate }
import ./ring_proof { are_boxes_of, is_closed, is_on, true_side, turns_around }
import ./segment { Segment }

pub type Ring {
  pub readonly segments: List<Segment>,
  pub readonly signed_area: F64,  // in square nanometres, and positive if it runs counterclockwise
  pub readonly bounds: Bounds,
  tree: BoxTree,
}
  claim is_closed(@segments)
  claim every segment in @segments { encloses(@bounds, segment) }
  claim any boxes: List<Bounds> { @tree.is_of(boxes) and are_boxes_of(boxes, @segments) }

// A point is `on_edge` if it's on the ring, or in the sliver where two of its segments overlap.
pub type Side = inside | outside | on_edge

// Each segment must have a box.
pub fn Ring.new(take segments: List<Segment>) -> Ring {
  require not segments.is_empty() and segments[0].start == segments[segments.size - 1].end
  require every i in 1..segments.size { segments[i].start == segments[i - 1].end }

  boxes = segments.map(segment => segment.bounds() else panic("a ring's segments have boxes"))
  var bounds = boxes[0]
  for box in boxes { bounds = bounds.union(box) }
  Ring { signed_area: signed_area(segments), bounds, tree: BoxTree(boxes), segments }
}

fn signed_area(segments: [Segment]) -> F64 {
  var twice_polygon = Integer.from_int(0), bulges = 0.0
  for segment in segments {
    triangle = plane.cross(segments[0].start, segment.start, segment.end)
    twice_polygon = twice_polygon.add(Integer.from_i128(triangle))
    bulges += segment.bulge_area()
  }

  polygon = twice_polygon.to_float() else panic("an area fits in a float")
  polygon / 2.0 + bulges
}

pub fn Ring.side_of(self, point: Point) -> Side {
  claim result == true_side(self, point)

  eastward = Bounds { ..point.bounds(), east: max_coordinate }
  ids = @tree.meeting(eastward)
  var turns = 0
  for at, id in ids {
    invariant turns == ids[..at].sum(i => ring_proof.turns_at(@segments, i, point))
    invariant every i in ids[..at] { not is_on(@segments[i], point) }

    segment = @segments[id]
    if segment.touches(point) { return :on_edge }
    turns += winding(segment, point)
  }

  prove every boxes: List<Bounds> {
    if @tree.is_of(boxes) and are_boxes_of(boxes, @segments) {
      ring_proof.are_all_that_count(ids, @segments, point)
    }
  } by {
    ring_proof.ray_finds_all(ids, boxes, @segments, point, eastward)
  }

  proof ring_proof.others_add_nothing(@segments, ids, point)

  once_around = if @signed_area > 0.0 { 1 } else { -1 }
  if turns == 0 { :outside } else if turns == once_around { :inside } else { :on_edge }
}

pub proof fn is_outside_beyond_bounds(ring: Ring, point: Point) {
  require not ring.bounds.meets(point.bounds())
  claim true_side(ring, point) == :outside

  ring_proof.no_turns_beyond(ring.segments, ring.bounds, point)
}

// How often the segment crosses a ray that runs east from the point: northward less southward.
// An arc counts as its chord, and one more turn if the point lies between the two.
pub fn winding(segment: Segment, point: Point) -> Int {
  claim result == turns_around(segment, point)

  side = chord_side(segment, point)
  chord_turns = if segment.start.y <= point.y < segment.end.y and side > 0 {
    1
  } else if segment.end.y <= point.y < segment.start.y and side < 0 {
    -1
  } else {
    0
  }

  is_under_arc = side == segment.bulge_side() and segment.circle_side(point) < 0
  if is_under_arc { chord_turns - side } else { chord_turns }
}

// A point on the chord counts as a hair to the east, and far less than that to the north. The ray
// in `winding` breaks its ties in the same way, and the two have to agree.
fn chord_side(segment: Segment, point: Point) -> Int {
  claim result == ring_proof.leaning_side(segment, point)

  side = plane.side(segment.start, segment.end, point)
  if side != 0 { return side }
  if segment.start.y != segment.end.y { return (segment.start.y - segment.end.y).sign() }

  (segment.end.x - segment.start.x).sign()
}
