// A proof that an arc's `circle_side` judges a point against the true circle.
import ./plane { Point }
import ./segment { Segment }

// The centre of a circle through three points is a fraction: (x / scale, y / scale).
pub spec data Centre { x: Int, y: Int, scale: Int }

// The squared distance from the centre to a point, times scale².
spec fn reach(centre: Centre, point: Point) -> Int {
  east = point.x * centre.scale - centre.x
  north = point.y * centre.scale - centre.y
  east * east + north * north
}

// `circle_side` never works out the centre, but it answers as if it compared distances from there.
pub proof fn circle_side_is_exact(arc: Segment, through: Point, centre: Centre, point: Point) {
  require arc.through == through, plane.cross(arc.start, through, arc.end) != 0
  require centre.scale > 0
  require reach(centre, through) == reach(centre, arc.start)
  require reach(centre, arc.end) == reach(centre, arc.start)
  claim (arc.circle_side(point) < 0) == (reach(centre, point) < reach(centre, arc.start))
  claim (arc.circle_side(point) > 0) == (reach(centre, point) > reach(centre, arc.start))

  excess_is_extra_reach(centre, arc.start, through)
  excess_is_extra_reach(centre, arc.start, arc.end)
  excess_is_extra_reach(centre, arc.start, point)
  signs_agree(
    centre.scale,
    equation(arc.start, through, arc.end, point),
    wedge(arc.start, through, arc.end),
    excess(centre, arc.start, point),
  )
}

pub spec fn square(a: Point, b: Point) -> Int {
  (b.x - a.x) * (b.x - a.x) + (b.y - a.y) * (b.y - a.y)
}

pub spec fn wedge(a: Point, b: Point, c: Point) -> Int {
  (b.x - a.x) * (c.y - a.y) - (b.y - a.y) * (c.x - a.x)
}

// The equation of the circle through a, b and c, at a point.
pub spec fn equation(a: Point, b: Point, c: Point, point: Point) -> Int {
  wedge(a, b, c) * square(a, point)
    + wedge(a, point, b) * square(a, c)
    - wedge(a, point, c) * square(a, b)
}

// How much more reach b has than a, over the scale.
spec fn excess(centre: Centre, a: Point, b: Point) -> Int {
  centre.scale * square(a, b) - 2 * (
    (b.x - a.x) * (centre.x - centre.scale * a.x) + (b.y - a.y) * (centre.y - centre.scale * a.y)
  )
}

proof fn excess_is_extra_reach(centre: Centre, a: Point, b: Point) {
  require centre.scale > 0
  claim (excess(centre, a, b) < 0) == (reach(centre, b) < reach(centre, a))
  claim (excess(centre, a, b) > 0) == (reach(centre, b) > reach(centre, a))

  prove reach(centre, b) - reach(centre, a) == centre.scale * excess(centre, a, b)
}

pub spec fn sign(n: Int) -> Int {
  if n > 0 { 1 } else if n < 0 { -1 } else { 0 }
}

proof fn signs_agree(positive: Int, a: Int, factor: Int, b: Int) {
  require positive > 0, factor != 0, positive * a == factor * b
  claim sign(a) * sign(factor) == sign(b)
}
