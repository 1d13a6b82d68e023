// How far an arc's curve may drift when its ends move. If its three points are badly spaced, a
// millimetre at one end can swing the rest by metres. This is decided in integers.
import big { Integer }
import ./circle_proof { square }
import ./drift_proof { Spot, circle_of, is_clear, is_near, is_on_arc, is_triangle, off_middle }
import ./exact { Vector, step }
import ./plane { Length, Point }
import ./segment { Curve, Segment }

// Whether `moved`, which is `given` with other ends, runs the same way around, and stays within the
// tolerance of the given arc's circle. A straight moves no further than its ends do.
pub fn keeps_to_curve(given: Segment, moved: Segment, tolerance: Length) -> Bool {
  claim if result and moved != given and given.through is some(through) {
    every spot: Spot {
      if is_on_arc(moved, through, spot) { is_near(circle_of(given, through), spot, tolerance) }
    }
  }

  through = given.through else return true
  if moved == given { return true }
  curve = curve_from(through, given)
  if curve.heading.dot(curve_from(through, moved).heading).sign() <= 0 { return false }

  // A point is within the tolerance of the curve if the curve's value there is within `width` of
  // `middle`. Those limits are two more circles, one on each side.
  middle = curve.bend.mul_int(tolerance).mul_int(tolerance)
  length = length_of(curve.heading)
  width = length.mul_int(tolerance)
  at_start = curve.value_at(step(through, moved.start)).sub(middle)
  at_end = curve.value_at(step(through, moved.end)).sub(middle)
  if not stays_clear(moved, through, width.sub(at_start), width.add(middle), width.sub(at_end))
      or not stays_clear(
        moved,
        through,
        width.add(at_start),
        width.sub(middle),
        width.add(at_end),
      ) {
    return false
  }

  spec circle = circle_of(given, through)
  prove at_start.value() == off_middle(circle, moved.start, through, tolerance)
  prove at_end.value() == off_middle(circle, moved.end, through, tolerance)
  prove every spot: Spot {
    if is_on_arc(moved, through, spot) { is_near(circle_of(given, through), spot, tolerance) }
  } by {
    drift_proof.stays_in_band(circle, moved, through, spot, tolerance, length.value())
  }

  true
}

// An arc's curve, as it goes on from its middle point.
fn curve_from(through: Point, arc: Segment) -> Curve {
  spec circle = circle_of(arc, through)
  claim result.bend.value() == circle.bend
  claim result.heading.y.value() == circle.east and result.heading.x.value() == -circle.north

  Segment { start: through, through: arc.end, end: arc.start }.curve()
}

// Rounded down.
fn length_of(vector: Vector) -> Integer {
  spec x = vector.x.value()
  spec y = vector.y.value()
  claim result.value() >= 0 and result.value() * result.value() <= x * x + y * y

  squared = vector.dot(vector)
  root = squared.magnitude.sqrt().to_integer()
  if root.mul(root).compare(squared) > 0 { panic("a square root is rounded down") }
  root
}

// Whether a circle's equation is nowhere negative on an arc, given its values at the arc's three
// points. This is Casey's theorem.
fn stays_clear(
  arc: Segment,
  through: Point,
  at_start: Integer,
  at_through: Integer,
  at_end: Integer,
) -> Bool {
  claim result == is_clear(arc, through, at_start.value(), at_through.value(), at_end.value())

  if at_start.sign() < 0 or at_through.sign() < 0 or at_end.sign() < 0 { return false }

  makes_triangle(
    at_start.mul(squared_length(through, arc.end)),
    at_through.mul(squared_length(arc.start, arc.end)),
    at_end.mul(squared_length(through, arc.start)),
  )
}

// Whether |√first - √last| is at most √between.
fn makes_triangle(first: Integer, between: Integer, last: Integer) -> Bool {
  claim result == is_triangle(first.value(), between.value(), last.value())

  excess = first.add(last).sub(between)
  excess.sign() <= 0 or excess.mul(excess).compare(first.mul(last).mul_int(4)) <= 0
}

fn squared_length(from: Point, to: Point) -> Integer {
  claim result.value() == square(from, to)

  step(from, to).dot(step(from, to))
}
