// A point's side of a ring, worked out from all of its segments in unbounded integers, and the
// lemmas that show why a look at just the nearby ones gives the same answer.
import ./box_proof { encloses, is_under }
import ./box_tree { are_meeting }
import ./circle_proof { equation, sign, wedge }
import ./plane { Bounds, Point }
import ./ring { Ring, Side }
import ./segment { Segment }

// -1 inside the arc's true circle, 0 on it and 1 outside, as `circle_side_is_exact` shows.
spec fn circle_side(arc: Segment, through: Point, point: Point) -> Int {
  sign(equation(arc.start, through, arc.end, point)) * sign(wedge(arc.start, through, arc.end))
}

spec fn side(segment: Segment, point: Point) -> Int {
  sign(wedge(segment.start, segment.end, point))
}

pub spec fn is_partway_along(segment: Segment, point: Point) -> Bool {
  (a, b) = (segment.start, segment.end)
  if segment.through is some(through) {
    side(segment, point) == side(segment, through) and circle_side(segment, through, point) == 0
  } else {
    side(segment, point) == 0
      and (a.x - point.x) * (b.x - point.x) + (a.y - point.y) * (b.y - point.y) < 0
  }
}

pub spec fn is_on(segment: Segment, point: Point) -> Bool {
  point == segment.start or point == segment.end or is_partway_along(segment, point)
}

// The side of the chord that a point is on, once it's moved a hair east and far less north.
pub spec fn leaning_side(segment: Segment, point: Point) -> Int {
  if side(segment, point) != 0 {
    side(segment, point)
  } else if segment.start.y != segment.end.y {
    sign(segment.start.y - segment.end.y)
  } else {
    sign(segment.end.x - segment.start.x)
  }
}

// 1 if the segment ends north of the point and doesn't start there, and -1 for the opposite.
spec fn climb(segment: Segment, point: Point) -> Int {
  is_north(segment.end, point) - is_north(segment.start, point)
}

spec fn is_north(end: Point, point: Point) -> Int {
  if end.y > point.y { 1 } else { 0 }
}

// The segment's share of the times that its ring goes around the point.
pub spec fn turns_around(segment: Segment, point: Point) -> Int {
  leaning = leaning_side(segment, point)
  is_in_bulge = segment.through is some(through)
    and leaning == side(segment, through)
    and circle_side(segment, through, point) < 0
  (if climb(segment, point) == leaning { leaning } else { 0 })
    - (if is_in_bulge { leaning } else { 0 })
}

pub spec fn turns_at(segments: [Segment], at: Int, point: Point) -> Int {
  if 0 <= at < segments.size { turns_around(segments[at], point) } else { 0 }
}

spec fn total_turns(segments: [Segment], point: Point) -> Int {
  range_list(0, segments.size).sum(at => turns_at(segments, at, point))
}

pub spec fn true_side(ring: Ring, point: Point) -> Side {
  opaque
  turns = total_turns(ring.segments, point)
  if any segment in ring.segments { is_on(segment, point) } { return :on_edge }
  if turns == 0 { return :outside }

  if turns == (if ring.signed_area > 0.0 { 1 } else { -1 }) { :inside } else { :on_edge }
}

// Whether every ring has the point on the same side if `moved` takes the place of `given` and of
// the straights that bridge the gaps at its ends.
pub spec fn keeps_side(given: Segment, moved: Segment, point: Point) -> Bool {
  is_on(moved, point) == is_on(given, point)
    and (is_on(given, point)
      or turns_around(moved, point)
        == turns_around(Segment { start: moved.start, end: given.start }, point)
          + turns_around(given, point)
          + turns_around(Segment { start: given.end, end: moved.end }, point))
}

pub spec fn is_closed(segments: [Segment]) -> Bool {
  segments.size > 0
    and segments[0].start == segments[segments.size - 1].end
    and every i in 1..segments.size { segments[i].start == segments[i - 1].end }
}

// Outside its box, a segment counts only if it passes to the east of the point.
pub proof fn misses_box(segment: Segment, box: Bounds, point: Point) {
  require encloses(box, segment), not box.meets(point.bounds())
  claim not is_on(segment, point)
  claim turns_around(segment, point) == if point.x < box.west { climb(segment, point) } else { 0 }

  spec (a, b) = (segment.start, segment.end)
  prove not is_under(segment, point)
  prove wedge(a, point, b) == -wedge(a, b, point)
  if segment.through is some(through) { prove wedge(a, through, b) == -wedge(a, b, through) }
  prove wedge(a, b, point) == (a.x - point.x) * (b.y - point.y) - (a.y - point.y) * (b.x - point.x)
  beside_chord(a.x - point.x, a.y - point.y, b.x - point.x, b.y - point.y)
}

pub proof fn keeps_side_beyond(given: Segment, moved: Segment, box: Bounds, point: Point) {
  require encloses(box, given), encloses(box, moved), not box.meets(point.bounds())
  claim keeps_side(given, moved, point)

  misses_box(given, box, point)
  misses_box(moved, box, point)
  misses_box(Segment { start: moved.start, end: given.start }, box, point)
  misses_box(Segment { start: given.end, end: moved.end }, box, point)
}

// The steps from a point to a chord's two ends are u and v.
proof fn beside_chord(ux: Int, uy: Int, vx: Int, vy: Int) {
  spec cross = ux * vy - uy * vx
  claim if ux * vx > 0 and uy <= 0 < vy { sign(cross) == sign(ux) }
  claim if ux * vx > 0 and vy <= 0 < uy { sign(cross) == -sign(ux) }
  claim if cross == 0 and (ux * vx > 0 or uy * vy > 0) { ux * vx + uy * vy > 0 }
  claim if (ux > 0 and vx > 0) or (ux < 0 and vx < 0) { ux * vx > 0 }
  claim if (uy > 0 and vy > 0) or (uy < 0 and vy < 0) { uy * vy > 0 }
}

pub spec fn are_boxes_of(boxes: [Bounds], segments: [Segment]) -> Bool {
  boxes.size == segments.size and every i, box in boxes { encloses(box, segments[i]) }
}

// Whether `ids` has each segment that the point is on or that turns around it, and none twice.
pub spec fn are_all_that_count(ids: [Int], segments: [Segment], point: Point) -> Bool {
  (every id in ids { 0 <= id < segments.size })
    and (every j in 0..ids.size, i in 0..j { ids[i] != ids[j] })
    and every i, segment in segments {
      ids.has(i) or (not is_on(segment, point) and turns_around(segment, point) == 0)
    }
}

pub proof fn ray_finds_all(
  ids: [Int],
  boxes: [Bounds],
  segments: [Segment],
  point: Point,
  ray: Bounds,
) {
  require ray
    == Bounds { west: point.x, south: point.y, east: plane.max_coordinate, north: point.y }
  require are_boxes_of(boxes, segments), are_meeting(ids, boxes, ray)
  claim are_all_that_count(ids, segments, point)

  prove every i, segment in segments {
    if not ids.has(i) {
      not is_on(segment, point) and turns_around(segment, point) == 0
    }
  } by {
    misses_box(segment, boxes[i], point)
  }
}

pub proof fn others_add_nothing(segments: [Segment], ids: [Int], point: Point) {
  require are_all_that_count(ids, segments, point)
  claim ids.sum(at => turns_at(segments, at, point)) == total_turns(segments, point)

  sum_of_some(ids, segments.size, at => turns_at(segments, at, point))
}

proof fn sum_of_some(ids: [Int], count: Int, f: fn(Int) -> Int) {
  require count >= 0, every id in ids { 0 <= id < count }
  require every j in 0..ids.size, i in 0..j { ids[i] != ids[j] }
  require every i in 0..count { ids.has(i) or f(i) == 0 }
  claim ids.sum(f) == range_list(0, count).sum(f)
  decreases count

  if count > 0 {
    if ids.find(count - 1) is some(at) {
      sum_without(ids, at, f)
      sum_of_some(ids.without(at), count - 1, f)
    } else {
      sum_of_some(ids, count - 1, f)
    }
  }
}

// A closed ring climbs as often as it descends.
pub proof fn no_turns_beyond(segments: [Segment], box: Bounds, point: Point) {
  require is_closed(segments), not box.meets(point.bounds())
  require every segment in segments { encloses(box, segment) }
  claim total_turns(segments, point) == 0
  claim every segment in segments { not is_on(segment, point) }

  prove every segment in segments { not is_on(segment, point) } by {
    misses_box(segment, box, point)
  }

  turns_so_far(segments, segments.size, box, point)
}

proof fn turns_so_far(segments: [Segment], count: Int, box: Bounds, point: Point) {
  require is_closed(segments), not box.meets(point.bounds()), 1 <= count <= segments.size
  require every segment in segments { encloses(box, segment) }
  claim range_list(0, count).sum(at => turns_at(segments, at, point))
    == if point.x < box.west {
      is_north(segments[count - 1].end, point) - is_north(segments[0].start, point)
    } else {
      0
    }

  decreases count

  misses_box(segments[count - 1], box, point)
  if count > 1 { turns_so_far(segments, count - 1, box, point) }
}
