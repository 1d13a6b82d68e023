// Short ways for tests to write shapes, in metres.
import math { pi }
import ./linework { Linework }
import ./plane { Point, metre }
import ./segment { Segment }

pub fn at(x: Int, y: Int) -> Point { Point { x: x * metre, y: y * metre } }

pub fn straight(x1: Int, y1: Int, x2: Int, y2: Int) -> Segment {
  Segment { start: at(x1, y1), end: at(x2, y2) }
}

pub fn arc(x1: Int, y1: Int, via_x: Int, via_y: Int, x2: Int, y2: Int) -> Segment {
  Segment { start: at(x1, y1), through: at(via_x, via_y), end: at(x2, y2) }
}

// The straights from each of these points to the next.
pub fn path(points: [(Int, Int)]) -> List<Segment> {
  List.filled_by(
    points.size - 1,
    i => straight(points[i].0, points[i].1, points[i + 1].0, points[i + 1].1),
  )
}

pub fn square(west: Int, south: Int, size: Int) -> List<Segment> {
  (east, north) = (west + size, south + size)
  path([(west, south), (east, south), (east, north), (west, north), (west, south)])
}

// Segments that are each a line of their own.
pub fn linework_of(lines: [Segment]) -> Linework { Linework(lines.map(line => [line])) }

// The point, moved by some nanometres.
pub fn nudged(point: Point, east: Int, north: Int) -> Point {
  Point { x: point.x + east, y: point.y + north }
}

pub fn is_close(a: F64, b: F64) -> Bool { (a - b).abs() <= 1e-9 * b.abs() }

// The centre and radius of the circle through three points, in nanometres.
pub fn centre_and_radius(start: Point, through: Point, end: Point) -> (F64, F64, F64) {
  (ax, ay) = (F64(start.x), F64(start.y))
  (bx, by) = (F64(through.x), F64(through.y))
  (cx, cy) = (F64(end.x), F64(end.y))
  (a, b, c) = (ax * ax + ay * ay, bx * bx + by * by, cx * cx + cy * cy)
  turn = 2.0 * (ax * (by - cy) + bx * (cy - ay) + cx * (ay - by))
  x = (a * (by - cy) + b * (cy - ay) + c * (ay - by)) / turn
  y = (a * (cx - bx) + b * (ax - cx) + c * (bx - ax)) / turn
  (x, y, (ax - x).hypot(ay - y))
}

// A model of a segment, which finds an arc's centre and walks around it in small straight steps.
pub fn walk(segment: Segment) -> List<(F64, F64)> {
  (ax, ay) = (F64(segment.start.x), F64(segment.start.y))
  (cx, cy) = (F64(segment.end.x), F64(segment.end.y))
  through = segment.through else return [(ax, ay), (cx, cy)]
  (x, y, radius) = centre_and_radius(segment.start, through, segment.end)
  turn = (F64(through.x) - ax) * (cy - ay) - (F64(through.y) - ay) * (cx - ax)
  first = (ay - y).atan2(ax - x)
  var sweep = (cy - y).atan2(cx - x) - first
  if sweep * turn < 0.0 {
    sweep += if turn > 0.0 { 2.0 * pi } else { -2.0 * pi }
  }

  List.filled_by(601, i => {
    angle = first + sweep * F64(i) / 600.0
    (x + radius * angle.cos(), y + radius * angle.sin())
  })
}
