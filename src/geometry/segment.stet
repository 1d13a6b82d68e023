// The pieces of a boundary: straights and three-point arcs.
import big { Integer }
import ./box_proof { encloses, is_under }
import ./circle_proof { equation, sign, square, wedge }
import ./exact { Vector, step }
import ./plane { Bounds, Length, Point, max_coordinate }
import ./ring_proof

// A straight, or if it has `through`, the circular arc that passes that point.
pub data Segment { start: Point, end: Point, through: Point? = none }

pub fn Segment.reversed(self) -> Segment { Segment { start: @end, end: @start, through: @through } }

// The segment, turned so that it starts at the given one of its ends.
pub fn Segment.leaving(self, node: Point) -> Segment {
  if @start == node { self } else { @reversed() }
}

// An arc that's so flat that its three points are in a row is a straight.
pub fn Segment.straightened(self) -> Segment {
  if @through is some(through) and plane.is_between(@start, @end, through) {
    return Segment { ..self, through: none }
  }

  self
}

pub fn Segment.ends(self) -> [Point; 2] { [@start, @end] }

pub fn Segment.has_end(self, point: Point) -> Bool { point == @start or point == @end }

// The side of its chord that an arc lies on: 1 for left and -1 for right. It's 0 for a straight.
pub fn Segment.bulge_side(self) -> Int {
  if @through is some(through) { plane.side(@start, @end, through) } else { 0 }
}

// The whole circle or line that a segment is part of. With X measured from the segment's start,
// it's where `bend * |X|² + cross(X, heading)` is 0. That's negative on its left and positive on
// its right.
pub data Curve {
  heading: Vector,  // the tangent at the start
  bend: Integer,    // positive for a left turn, negative for a right turn and 0 for a straight
}

pub fn Curve.value_at(self, offset: Vector) -> Integer {
  spec x = offset.x.value()
  spec y = offset.y.value()
  claim result.value()
    == @bend.value() * (x * x + y * y) + x * @heading.y.value() - y * @heading.x.value()

  @bend.mul(offset.dot(offset)).add(offset.cross(@heading))
}

pub fn Segment.curve(self) -> Curve {
  claim if @through is some(via) {
    result.bend.value() == wedge(@start, via, @end)
      and result.heading.x.value()
        == (via.x - @start.x) * square(@start, @end) - (@end.x - @start.x) * square(@start, via)
      and result.heading.y.value()
        == (via.y - @start.y) * square(@start, @end) - (@end.y - @start.y) * square(@start, via)
  }

  chord = step(@start, @end)
  through = @through else return Curve { heading: chord, bend: Integer.from_int(0) }
  part = step(@start, through)
  Curve {
    heading: part.scaled(chord.dot(chord)).minus(chord.scaled(part.dot(part))),
    bend: part.cross(chord),
  }
}

// For an arc, -1 if the point is inside its circle, 0 if it's on it, and 1 if it's outside.
pub fn Segment.circle_side(self, point: Point) -> Int {
  claim if @through is some(via) {
    result == sign(equation(@start, via, @end, point)) * sign(wedge(@start, via, @end))
  }

  curve = @curve()
  value = curve.value_at(step(@start, point))
  prove if @through is some(via) { value.value() == equation(@start, via, @end, point) }
  value.sign() * curve.bend.sign()
}

// Whether the point is on the segment, and isn't one of its ends.
pub fn Segment.passes(self, point: Point) -> Bool {
  claim result == ring_proof.is_partway_along(self, point)

  if @through is none { return plane.is_between(@start, @end, point) }

  plane.side(@start, @end, point) == @bulge_side() and @circle_side(point) == 0
}

pub fn Segment.touches(self, point: Point) -> Bool { @has_end(point) or @passes(point) }

// Two segments between the same ends are one if they share a further point, or are both straights.
pub fn Segment.has_curve_of(self, other: Segment) -> Bool {
  @through == other.through or (@through is some(through) and other.passes(through))
}

// A box around the segment. It's none for three points that make no arc, or one that's too large.
pub fn Segment.bounds(self) -> Bounds? {
  claim if result is some(box) { encloses(box, self) }

  chord = @start.bounds().union(@end.bounds())
  through = @through else return chord
  sine = plane.cross(@start, through, @end).abs()
  if sine == 0 { return none }

  (wide, tall) = try overhang(
    chord.east - chord.west,
    chord.north - chord.south,
    plane.dot(through, @start, @end),
    sine,
  )
  box = Bounds {
    west: chord.west - wide,
    south: chord.south - tall,
    east: chord.east + wide,
    north: chord.north + tall,
  }

  if max(box.east, box.north) > max_coordinate { return none }
  if min(box.west, box.south) < -max_coordinate { return none }

  prove every point: Point {
    if is_under(self, point) { box.meets(point.bounds()) }
  } by {
    box_proof.stays_in_box(self, through, point, wide, tall)
  }

  box
}

// How far an arc may reach past its chord's box, to the sides and up or down. `cosine` and `sine`
// are in proportion to those of the angle between its ends, as seen from its middle point.
fn overhang(width: Int, height: Int, cosine: i128, sine: i128) -> (Length, Length)? {
  require width >= 0, height >= 0, sine > 0
  claim if result is some((wide, tall)) {
    box_proof.is_enough(wide, width, height, cosine, sine)
      and box_proof.is_enough(tall, height, width, cosine, sine)
  }

  if cosine <= 0 {
    // This is half a circle or less.
    parts = max(2, 4 * (-cosine / sine))
    return (try rounded_up(height, parts), try rounded_up(width, parts))
  }

  eighths = try rounded_up(8 * cosine, sine)
  margin = try rounded_up(i128(width + height) * (4 + eighths), 8)
  (margin, margin)
}

fn rounded_up(total: i128, parts: i128) -> Length? {
  require total >= 0, parts > 0
  claim if result is some(share) { share * parts >= total }

  Length.of(try Int.of((total + parts - 1) / parts))
}

// The measures below are floats, so they're for sizes and drawing, and not for telling sides.

// The angle that the segment turns through, which is positive for a left turn.
pub fn Segment.sweep(self) -> F64 { 4.0 * @bulge().atan() }

// An arc's height over half of its chord, which is positive for a left turn.
pub fn Segment.bulge(self) -> F64 {
  through = @through else return 0.0
  sine = F64(plane.cross(@start, through, @end))
  cosine = -F64(plane.dot(through, @start, @end))
  size = plane.distance(@start, through) * plane.distance(through, @end)

  // These are equal, and each is used where it doesn't subtract two numbers that are almost the
  // same.
  if cosine >= 0.0 { sine / (size + cosine) } else { (size - cosine) / sine }
}

// The area between an arc and its chord, which is positive for a left turn.
pub fn Segment.bulge_area(self) -> F64 {
  if @through is none { return 0.0 }

  area_of_bulge(@bulge(), F64(plane.squared_distance(@start, @end)))
}

pub fn area_of_bulge(bulge: F64, squared_chord: F64) -> F64 {
  // The full formula loses digits on a flat arc, and a sliver's direction depends on all of them.
  // There it's summed as its series, b/3 + b³/15 - b⁵/105 + b⁷/315 and so on.
  if bulge.abs() < 0.25 {
    var series = 0.0
    for n in reverse 0..12 {
      series = -1.0 / F64((2 * n - 1) * (2 * n + 1) * (2 * n + 3)) - bulge * bulge * series
    }

    return squared_chord * bulge * series
  }

  radius_per_chord = (1.0 + bulge * bulge) / (4.0 * bulge)
  sweep = 4.0 * bulge.atan()
  squared_chord * radius_per_chord * radius_per_chord * (sweep - sweep.sin()) / 2.0
}
