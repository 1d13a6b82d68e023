// A proof that `keeps_to_curve` bounds the drift of every point of an arc, and not just its top.
// Everything here is measured from the arc's middle point, which never moves.
import ./circle_proof { square }
import ./plane { Point }
import ./segment { Segment }

// The point (x / scale, y / scale). It needn't be a whole number of nanometres.
pub spec data Spot { x: Int, y: Int, scale: Int }

spec fn spot_of(point: Point, through: Point) -> Spot {
  Spot { x: point.x - through.x, y: point.y - through.y, scale: 1 }
}

spec fn cross(a: Spot, b: Spot) -> Int { a.x * b.y - a.y * b.x }

spec fn norm(a: Spot) -> Int { a.x * a.x + a.y * a.y }

// The equation `bend * (x² + y²) + east * x + north * y + constant = 0`.
pub spec data Circle { bend: Int, east: Int, north: Int, constant: Int }

spec fn value(circle: Circle, spot: Spot) -> Int {
  circle.bend * norm(spot)
    + spot.scale * (circle.east * spot.x + circle.north * spot.y)
    + circle.constant * spot.scale * spot.scale
}

spec fn circle_through(a: Spot, b: Spot) -> Circle {
  Circle {
    bend: cross(b, a),
    east: b.y * norm(a) - a.y * norm(b),
    north: a.x * norm(b) - b.x * norm(a),
    constant: 0,
  }
}

pub spec fn circle_of(arc: Segment, through: Point) -> Circle {
  circle_through(spot_of(arc.start, through), spot_of(arc.end, through))
}

// The squared distance from a circle's centre to a spot, times (2 * bend * scale)².
spec fn reach(circle: Circle, spot: Spot) -> Int {
  east = 2 * circle.bend * spot.x + spot.scale * circle.east
  north = 2 * circle.bend * spot.y + spot.scale * circle.north
  east * east + north * north
}

// The centre that `reach` measures from is as far from each of the arc's three points.
pub proof fn centre_is_true(arc: Segment, through: Point) {
  spec circle = circle_of(arc, through)
  claim reach(circle, spot_of(arc.start, through)) == reach(circle, spot_of(through, through))
  claim reach(circle, spot_of(arc.end, through)) == reach(circle, spot_of(through, through))

  reach_is_value(circle, spot_of(arc.start, through))
  passes_both(spot_of(arc.start, through), spot_of(arc.end, through))
}

proof fn reach_is_value(circle: Circle, spot: Spot) {
  require circle.constant == 0
  claim reach(circle, spot) - reach(circle, Spot { x: 0, y: 0, scale: spot.scale })
    == 4 * circle.bend * value(circle, spot)
}

proof fn passes_both(a: Spot, b: Spot) {
  require a.scale == 1, b.scale == 1
  claim value(circle_through(a, b), a) == 0 and value(circle_through(a, b), b) == 0
}

// Whether the spot is on the circle, and on the middle point's side of the chord or on the chord.
spec fn is_on(a: Spot, b: Spot, spot: Spot) -> Bool {
  spot.scale > 0
    and cross(a, b) != 0
    and value(circle_through(a, b), spot) == 0
    and (spot.scale * cross(a, b) - cross(spot, b) - cross(a, spot)) * cross(a, b) >= 0
}

pub spec fn is_on_arc(arc: Segment, through: Point, spot: Spot) -> Bool {
  is_on(spot_of(arc.start, through), spot_of(arc.end, through), spot)
}

// With d for the spot's distance from the centre, r for the radius and t for the tolerance, this is
// (d² - r² - t²)² <= 4r²t², which says that d is between |r - t| and r + t.
pub spec fn is_near(circle: Circle, spot: Spot, tolerance: Int) -> Bool {
  radius = reach(circle, Spot { x: 0, y: 0, scale: spot.scale })
  slack = 2 * circle.bend * spot.scale * tolerance
  excess = reach(circle, spot) - radius - slack * slack
  excess * excess <= 4 * radius * (slack * slack)
}

pub spec fn is_triangle(first: Int, between: Int, last: Int) -> Bool {
  opaque
  excess = first + last - between
  excess <= 0 or excess * excess <= 4 * (first * last)
}

// What `stays_clear` tests.
pub spec fn is_clear(
  arc: Segment,
  through: Point,
  at_start: Int,
  at_through: Int,
  at_end: Int,
) -> Bool {
  opaque
  at_start >= 0
    and at_through >= 0
    and at_end >= 0
    and is_triangle(
      at_start * square(through, arc.end),
      at_through * square(arc.start, arc.end),
      at_end * square(through, arc.start),
    )
}

spec fn clears(arc: Segment, through: Point, limit: Circle) -> Bool {
  at_start = value(limit, spot_of(arc.start, through))
  is_clear(arc, through, at_start, limit.constant, value(limit, spot_of(arc.end, through)))
}

// One of the two limits of the band around a circle, for a `side` of 1 or -1.
spec fn limit(circle: Circle, side: Int, tolerance: Int, length: Int) -> Circle {
  Circle {
    bend: side * circle.bend,
    east: side * circle.east,
    north: side * circle.north,
    constant: length * tolerance - side * (circle.bend * tolerance * tolerance),
  }
}

// How far a circle's value at a point is from the middle of the band around it.
pub spec fn off_middle(circle: Circle, point: Point, through: Point, tolerance: Int) -> Int {
  value(circle, spot_of(point, through)) - circle.bend * tolerance * tolerance
}

pub proof fn stays_in_band(
  circle: Circle,
  moved: Segment,
  through: Point,
  spot: Spot,
  tolerance: Int,
  length: Int,
) {
  spec width = length * tolerance
  spec middle = circle.bend * tolerance * tolerance
  spec at_start = off_middle(circle, moved.start, through, tolerance)
  spec at_end = off_middle(circle, moved.end, through, tolerance)

  require is_on_arc(moved, through, spot), circle.constant == 0
  require length * length <= circle.east * circle.east + circle.north * circle.north
  require is_clear(moved, through, width - at_start, width + middle, width - at_end)
  require is_clear(moved, through, width + at_start, width - middle, width + at_end)

  claim is_near(circle, spot, tolerance)

  clear_all_along(moved, through, limit(circle, 1, tolerance, length), spot)
  clear_all_along(moved, through, limit(circle, -1, tolerance, length), spot)
  band_is_near(circle, spot, tolerance, length)
}

proof fn band_is_near(circle: Circle, spot: Spot, tolerance: Int, length: Int) {
  require circle.constant == 0
  require length * length <= circle.east * circle.east + circle.north * circle.north
  require value(limit(circle, 1, tolerance, length), spot) >= 0
  require value(limit(circle, -1, tolerance, length), spot) >= 0
  claim is_near(circle, spot, tolerance)

  spec area = spot.scale * spot.scale
  spec off = value(circle, spot) - circle.bend * tolerance * tolerance * area
  spec slope = circle.east * circle.east + circle.north * circle.north
  spec radius = reach(circle, Spot { x: 0, y: 0, scale: spot.scale })
  spec slack = 2 * circle.bend * spot.scale * tolerance
  spec factor = 4 * circle.bend
  scaled_band(off, length, tolerance * area, slope, factor)
  prove 4 * radius * (slack * slack)
    == slope * ((factor * (tolerance * area)) * (factor * (tolerance * area)))
  same_square(reach(circle, spot) - radius - slack * slack, factor * off)
}

proof fn scaled_band(off: Int, length: Int, width: Int, slope: Int, factor: Int) {
  require -length * width <= off <= length * width, length * length <= slope
  claim (factor * off) * (factor * off) <= slope * ((factor * width) * (factor * width))

  mul_nonnegative(length * width - off, length * width + off)
}

proof fn clear_all_along(arc: Segment, through: Point, circle: Circle, spot: Spot) {
  require is_on_arc(arc, through, spot), clears(arc, through, circle)
  claim value(circle, spot) >= 0

  spec a = spot_of(arc.start, through)
  spec b = spot_of(arc.end, through)
  prove square(through, arc.end) == norm(b) and square(through, arc.start) == norm(a)
  prove square(arc.start, arc.end) == chord(a, b)
  casey(a, b, circle, spot)
}

spec fn chord(a: Spot, b: Spot) -> Int { (b.x - a.x) * (b.x - a.x) + (b.y - a.y) * (b.y - a.y) }

// The spot is a weighted mean of the arc's three points, and a circle's value there is the same
// mean of its values at them.
proof fn casey(a: Spot, b: Spot, circle: Circle, spot: Spot) {
  require a.scale == 1, b.scale == 1, is_on(a, b, spot)
  require value(circle, a) >= 0, circle.constant >= 0, value(circle, b) >= 0
  require is_triangle(
    value(circle, a) * norm(b),
    circle.constant * chord(a, b),
    value(circle, b) * norm(a),
  )
  claim value(circle, spot) >= 0

  if spot.x != 0 or spot.y != 0 {
    spec weights = Trio {
      start: cross(spot, b),
      through: spot.scale * cross(a, b) - cross(spot, b) - cross(a, spot),
      end: cross(a, spot),
    }

    spec values = Trio { start: value(circle, a), through: circle.constant, end: value(circle, b) }
    spec sides = Trio { start: norm(b), through: chord(a, b), end: norm(a) }
    spec on = value(circle_through(a, b), spot)
    prove spot.scale * pull(weights, sides) == cross(a, b) * norm(spot) + on
    prove cross(a, b) * value(circle, spot) == spot.scale * mean(weights, values) - circle.bend * on
    prove weights.through * pull(weights, sides) + sides.through * weights.start * weights.end
      == cross(a, b) * on
    mean_is_positive(
      weights,
      values,
      sides,
      cross(a, b),
      spot.scale,
      norm(spot),
      value(circle, spot),
    )
  }
}

spec data Trio { start: Int, through: Int, end: Int }

spec fn mean(weights: Trio, values: Trio) -> Int {
  weights.start * values.start + weights.through * values.through + weights.end * values.end
}

spec fn pull(weights: Trio, sides: Trio) -> Int {
  weights.start * sides.end + weights.end * sides.start
}

proof fn mean_is_positive(
  weights: Trio,
  values: Trio,
  sides: Trio,
  turn: Int,
  scale: Int,
  far: Int,
  found: Int,
) {
  require turn != 0, scale > 0, far > 0, sides.start >= 0, sides.through > 0, sides.end >= 0
  require weights.through * turn >= 0
  require scale * pull(weights, sides) == turn * far
  require turn * found == scale * mean(weights, values)
  require weights.through * pull(weights, sides) + sides.through * weights.start * weights.end == 0
  require values.start >= 0, values.end >= 0
  require is_triangle(
    values.start * sides.start,
    values.through * sides.through,
    values.end * sides.end,
  )
  claim found >= 0

  spec d = pull(weights, sides)
  spec excess = values.start * sides.start + values.end * sides.end - values.through * sides.through
  spec x = values.start * sides.end
  spec y = values.end * sides.start

  // On the arc, the weights of its two ends never have the same sign.
  prove weights.start * weights.end <= 0
  form_is_positive(x, y, excess, weights.start, weights.end)
  prove mean(weights, values) * d >= 0
}

proof fn form_is_positive(x: Int, y: Int, excess: Int, a: Int, b: Int) {
  require x >= 0, y >= 0, a * b <= 0, excess <= 0 or excess * excess <= 4 * (x * y)
  claim x * (a * a) + y * (b * b) + excess * (a * b) >= 0

  if excess > 0 {
    square_is_positive(x * (a * a) - y * (b * b))
    root_keeps_order(-excess * (a * b), x * (a * a) + y * (b * b))
  }
}

proof fn same_square(a: Int, b: Int) {
  require a == b
  claim a * a == b * b
}

proof fn square_is_positive(n: Int) { claim n * n >= 0 }

proof fn root_keeps_order(a: Int, b: Int) {
  require b >= 0, a * a <= b * b
  claim a <= b
}
