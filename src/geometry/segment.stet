// The pieces of a boundary: straights and three-point arcs.
import big { Integer }
import ./circle_proof { equation, sign, square, wedge }
import ./exact { Vector, step }
import ./plane { Bounds, Length, Point, max_coordinate }

// A straight, or if it has `through`, the circular arc that passes that point.
pub data Segment { start: Point, end: Point, through: Point? = none }

pub fn Segment.reversed(self) -> Segment { Segment { start: @end, end: @start, through: @through } }

// The segment, turned so that it starts at the given one of its ends.
pub fn Segment.leaving(self, node: Point) -> Segment {
  if @start == node { self } else { @reversed() }
}

pub fn Segment.ends(self) -> [Point; 2] { [@start, @end] }

pub fn Segment.has_end(self, point: Point) -> Bool { point == @start or point == @end }

// The side of its chord that an arc lies on: 1 for left and -1 for right. It's 0 for a straight.
pub fn Segment.bulge_side(self) -> Int {
  if @through is some(through) { plane.side(@start, @end, through) } else { 0 }
}

// The whole circle or line that a segment is part of. With X measured from the segment's start,
// it's where `bend * |X|² + cross(X, heading)` is 0. That's negative on its left and positive on
// its right.
pub data Curve {
  heading: Vector,  // the tangent at the start
  bend: Integer,    // positive for a left turn, negative for a right turn and 0 for a straight
}

pub fn Curve.value_at(self, offset: Vector) -> Integer {
  spec x = offset.x.value()
  spec y = offset.y.value()
  claim result.value()
    == @bend.value() * (x * x + y * y) + x * @heading.y.value() - y * @heading.x.value()

  @bend.mul(offset.dot(offset)).add(offset.cross(@heading))
}

pub fn Segment.curve(self) -> Curve {
  claim if @through is some(via) {
    result.bend.value() == wedge(@start, via, @end)
      and result.heading.x.value()
        == (via.x - @start.x) * square(@start, @end) - (@end.x - @start.x) * square(@start, via)
      and result.heading.y.value()
        == (via.y - @start.y) * square(@start, @end) - (@end.y - @start.y) * square(@start, via)
  }

  chord = step(@start, @end)
  through = @through else return Curve { heading: chord, bend: Integer.from_int(0) }
  part = step(@start, through)
  Curve {
    heading: part.scaled(chord.dot(chord)).minus(chord.scaled(part.dot(part))),
    bend: part.cross(chord),
  }
}

// For an arc, -1 if the point is inside its circle, 0 if it's on it, and 1 if it's outside.
pub fn Segment.circle_side(self, point: Point) -> Int {
  claim if @through is some(via) {
    result == sign(equation(@start, via, @end, point)) * sign(wedge(@start, via, @end))
  }

  curve = @curve()
  value = curve.value_at(step(@start, point))
  prove if @through is some(via) { value.value() == equation(@start, via, @end, point) }
  value.sign() * curve.bend.sign()
}

// Whether the point is on the segment, and isn't one of its ends.
pub fn Segment.passes(self, point: Point) -> Bool {
  if @through is none { return plane.is_between(@start, @end, point) }

  plane.side(@start, @end, point) == @bulge_side() and @circle_side(point) == 0
}

// The measures below are floats, so they're for sizes and drawing, and not for telling sides.

// The angle that the segment turns through, which is positive for a left turn.
pub fn Segment.sweep(self) -> F64 { 4.0 * @bulge().atan() }

// An arc's height over half of its chord, which is positive for a left turn.
pub fn Segment.bulge(self) -> F64 {
  through = @through else return 0.0
  sine = F64(plane.cross(@start, through, @end))
  cosine = -F64(plane.dot(through, @start, @end))
  size = plane.distance(@start, through) * plane.distance(through, @end)

  // These are equal, and each is used where it doesn't subtract two numbers that are almost the
  // same.
  if cosine >= 0.0 { sine / (size + cosine) } else { (size - cosine) / sine }
}

// How far an arc rises above its chord.
pub fn Segment.height(self) -> F64 { @bulge().abs() * plane.distance(@start, @end) / 2.0 }

// The area between an arc and its chord, which is positive for a left turn.
pub fn Segment.bulge_area(self) -> F64 {
  bulge = @bulge()
  squared_chord = F64(plane.squared_distance(@start, @end))

  // The full formula loses its digits on a flat arc, where the start of its series is exact enough.
  if bulge.abs() < 0.001 {
    return squared_chord * bulge * (1.0 + bulge * bulge / 5.0) / 3.0
  }

  radius_per_chord = (1.0 + bulge * bulge) / (4.0 * bulge)
  sweep = @sweep()
  squared_chord * radius_per_chord * radius_per_chord * (sweep - sweep.sin()) / 2.0
}

// A box around the segment. It's none for three points that make no arc, or one that's too large.
pub fn Segment.bounds(self) -> Bounds? {
  if @through is none { return @start.bounds().union(@end.bounds()) }
  if @bulge_side() == 0 { return none }

  // No part of an arc is further from its chord than its height. The rest allows for rounding.
  margin = try Length.of(try (@height() * 1.000001 + 2.0).to_int())
  bounds = @start.bounds(margin).union(@end.bounds(margin))
  if max(bounds.east, bounds.north) > max_coordinate { return none }
  if min(bounds.west, bounds.south) < -max_coordinate { return none }

  bounds
}
