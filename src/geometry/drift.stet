// How far an arc's curve may drift when its ends move. If its three points are badly spaced, a
// millimetre at one end can swing the rest by metres. This is decided in integers.
import big { Integer }
import ./exact { Vector, step }
import ./plane { Length, Point }
import ./segment { Segment }

// Whether `moved`, which is `given` with other ends, runs the same way around, and stays within the
// tolerance of the given arc's circle. A straight moves no further than its ends do.
pub fn keeps_to_curve(given: Segment, moved: Segment, tolerance: Length) -> Bool {
  through = given.through else return true
  if moved == given { return true }
  if heading_at(given, through).dot(heading_at(moved, through)).sign() <= 0 { return false }

  // A point is within the tolerance of the curve if the curve's value there is within `width` of
  // `middle`. Those limits are two more circles, one on each side.
  curve = given.curve()
  middle = curve.bend.mul_int(tolerance).mul_int(tolerance)
  width = length_of(curve.heading).mul_int(tolerance)
  at_start = curve.value_at(step(given.start, moved.start)).sub(middle)
  at_end = curve.value_at(step(given.start, moved.end)).sub(middle)
  stays_clear(moved, through, width.sub(at_start), width.add(middle), width.sub(at_end))
    and stays_clear(moved, through, width.add(at_start), width.sub(middle), width.add(at_end))
}

// The direction in which an arc passes its middle point.
fn heading_at(arc: Segment, through: Point) -> Vector {
  back = step(through, arc.start)
  on = step(through, arc.end)
  on.scaled(back.dot(back)).minus(back.scaled(on.dot(on)))
}

// Rounded down.
fn length_of(vector: Vector) -> Integer { vector.dot(vector).magnitude.sqrt().to_integer() }

// Whether a circle's equation is nowhere negative on an arc, given its values at the arc's three
// points. By Casey's theorem, that's so if |√first - √last| is at most √between.
fn stays_clear(
  arc: Segment,
  through: Point,
  at_start: Integer,
  at_through: Integer,
  at_end: Integer,
) -> Bool {
  if at_start.sign() < 0 or at_through.sign() < 0 or at_end.sign() < 0 { return false }

  first = at_start.mul(squared_length(through, arc.end))
  between = at_through.mul(squared_length(arc.start, arc.end))
  last = at_end.mul(squared_length(through, arc.start))
  excess = first.add(last).sub(between)
  excess.sign() <= 0 or excess.mul(excess).compare(first.mul(last).mul_int(4)) <= 0
}

fn squared_length(from: Point, to: Point) -> Integer { step(from, to).dot(step(from, to)) }
