// Whether two segments run into each other. This is decided in integers, with no tolerance.
import big { Integer }
import ./exact { Vector, step }
import ./plane { Coordinate, Point }
import ./segment { Segment, area_of_bulge }

pub type Contact =
  | apart            // they have no point in common, except for ends that they share
  | crossing(Point)  // they cross, or touch where one of them doesn't end, at about this point
  | overlap(Lens)    // they leave a shared end, and then cross
  | same             // they are one curve between the same ends

// The sliver between two segments, from the end that they share to where they cross.
pub data Lens { node: Point, tip: Point, height: F64 }

// Each segment must have two different ends, and a box.
pub fn contact(a: Segment, b: Segment) -> Contact {
  if a.through is not none { return arc_contact(a, b) }
  if b.through is not none { return arc_contact(b, a) }
  if plane.side(a.start, a.end, b.start) == 0 and plane.side(a.start, a.end, b.end) == 0 {
    return contact_on_one_curve(a, b)
  }

  if touching_end(a, b) is some(point) { return :crossing(point) }
  if not (separates(a, b) and separates(b, a)) { return :apart }

  // This is the share of a that comes before b, as a fraction.
  before = Integer.from_i128(plane.cross(b.start, b.end, a.start))
  whole = before.sub(Integer.from_i128(plane.cross(b.start, b.end, a.end)))
  :crossing(rounded_point(a.start, step(a.start, a.end).scaled(before), whole))
}

// Whether b's ends are on opposite sides of the line through a.
fn separates(a: Segment, b: Segment) -> Bool {
  plane.side(a.start, a.end, b.start) * plane.side(a.start, a.end, b.end) < 0
}

// An end of either segment that lies partway along the other.
fn touching_end(a: Segment, b: Segment) -> Point? {
  if a.passes(b.start) { return b.start }
  if a.passes(b.end) { return b.end }
  if b.passes(a.start) { return a.start }
  if b.passes(a.end) { return a.end }

  none
}

fn contact_on_one_curve(a: Segment, b: Segment) -> Contact {
  if touching_end(a, b) is some(point) { return :crossing(point) }
  if not (a.has_end(b.start) and a.has_end(b.end)) { return :apart }

  // Two arcs between the same ends are either one arc, or the two parts of a circle.
  if b.through is some(through) and not a.passes(through) { :apart } else { :same }
}

// A point where two curves meet, which is at `origin + (base + offset * √square) / divisor`.
data Meeting { origin: Point, base: Vector, offset: Vector, square: Integer, divisor: Integer }

// Where a point of a segment's curve lies on that segment.
type Position = off | at_end | partway

fn arc_contact(arc: Segment, other: Segment) -> Contact {
  meetings = curve_meetings(arc, other) else return contact_on_one_curve(arc, other)
  for meeting in meetings {
    on_arc = meeting.position_on(arc)
    if on_arc == :off { continue }
    on_other = meeting.position_on(other)
    if on_other == :off or (on_arc == :at_end and on_other == :at_end) { continue }

    // Two curves meet at most twice, so if the segments share an end, this is their only crossing.
    point = meeting.point()
    if on_arc == :partway and on_other == :partway {
      if other.has_end(arc.start) { return :overlap(lens(arc, other, arc.start, point)) }
      if other.has_end(arc.end) { return :overlap(lens(arc, other, arc.end, point)) }
    }

    return :crossing(point)
  }

  :apart
}

// Where an arc's circle meets another segment's curve. Returns none if they are the same circle.
fn curve_meetings(arc: Segment, other: Segment) -> List<Meeting>? {
  // From the arc's start, each curve's equation is `bend * |X|² + dot(slope, X) + constant = 0`.
  // The arc's own constant is 0.
  curve = arc.curve()
  slope = curve.heading.turned().negated()
  other_curve = other.curve()
  back = step(other.start, arc.start)
  own_slope = other_curve.heading.turned().negated()
  other_slope = own_slope.plus(back.scaled(other_curve.bend.mul_int(2)))
  other_constant = other_curve.bend.mul(back.dot(back)).add(own_slope.dot(back))

  // Cancelling |X|² leaves the line `dot(normal, X) + constant = 0`, which has every meeting on it.
  normal = other_slope.scaled(curve.bend).minus(slope.scaled(other_curve.bend))
  constant = other_constant.mul(curve.bend)
  if normal.is_zero() {
    return if constant.is_zero() { none } else { [] }
  }

  // The meetings are on either side of that line's nearest point to the circle's centre.
  norm = normal.dot(normal)
  twice_bend = curve.bend.mul_int(2)
  gap = twice_bend.mul(constant).sub(normal.dot(slope))
  square = slope.dot(slope).mul(norm).sub(gap.mul(gap))
  if square.sign() < 0 { return [] }

  first = Meeting {
    origin: arc.start,
    base: slope.scaled(norm).plus(normal.scaled(gap)).negated(),
    offset: normal.turned(),
    square,
    divisor: twice_bend.mul(norm),
  }

  [first, Meeting { ..first, offset: first.offset.negated() }]
}

fn Meeting.position_on(self, segment: Segment) -> Position {
  chord = step(segment.start, segment.end)
  sign = if segment.through is none {
    -@sign_along(chord, segment.start) * @sign_along(chord, segment.end)
  } else {
    @sign_along(chord.turned(), segment.start) * segment.bulge_side()
  }

  if sign > 0 { :partway } else if sign == 0 { :at_end } else { :off }
}

// 1 if the meeting is further along `direction` than `from` is, 0 if it's level, and -1 otherwise.
fn Meeting.sign_along(self, direction: Vector, from: Point) -> Int {
  whole = direction.dot(@base.minus(step(@origin, from).scaled(@divisor)))
  sign_with_root(whole, direction.dot(@offset), @square) * @divisor.sign()
}

// The sign of `whole + factor * √square`.
fn sign_with_root(whole: Integer, factor: Integer, square: Integer) -> Int {
  root_sign = factor.sign() * square.sign()
  if whole.sign() * root_sign >= 0 { return (whole.sign() + root_sign).sign() }

  whole.sign() * whole.mul(whole).compare(factor.mul(factor).mul(square))
}

fn Meeting.point(self) -> Point {
  root = @square.magnitude.sqrt().to_integer()
  rounded_point(@origin, @base.plus(@offset.scaled(root)), @divisor)
}

// The point at `origin + offset / divisor`, which has to be on a segment.
fn rounded_point(origin: Point, offset: Vector, divisor: Integer) -> Point {
  Point {
    x: rounded_coordinate(origin.x, offset.x, divisor) else panic("a segment is in range"),
    y: rounded_coordinate(origin.y, offset.y, divisor) else panic("a segment is in range"),
  }
}

fn rounded_coordinate(origin: Int, offset: Integer, divisor: Integer) -> Coordinate? {
  quotient = try offset.div_rounded(divisor, :half_even)
  Coordinate.of(try quotient.add_int(origin).to_int())
}

fn lens(a: Segment, b: Segment, node: Point, tip: Point) -> Lens {
  half_chord = plane.distance(node, tip) / 2.0
  height = half_chord * bulge_to(a.leaving(node), tip) - half_chord * bulge_to(b.leaving(node), tip)
  Lens { node, tip, height: height.abs() }
}

// The lens's area, as a ring from its node out along one of its segments, and back along the other.
pub fn Lens.signed_area(self, out: Segment, back: Segment) -> F64 {
  squared_chord = F64(plane.squared_distance(@node, @tip))
  area_of_bulge(bulge_to(out.leaving(@node), @tip), squared_chord)
    - area_of_bulge(bulge_to(back.leaving(@node), @tip), squared_chord)
}

// The bulge of the part of a segment from its start to `tip`, which is positive for a left turn.
fn bulge_to(segment: Segment, tip: Point) -> F64 {
  if segment.through is none { return 0.0 }

  -(step(segment.start, tip).angle_to(segment.curve().heading) / 2.0).tan()
}
