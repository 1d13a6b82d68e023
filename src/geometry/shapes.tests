// Short ways for tests to write shapes, in metres.
import ./linework { Linework }
import ./plane { Point, metre }
import ./segment { Segment }

pub fn at(x: Int, y: Int) -> Point { Point { x: x * metre, y: y * metre } }

pub fn straight(x1: Int, y1: Int, x2: Int, y2: Int) -> Segment {
  Segment { start: at(x1, y1), end: at(x2, y2) }
}

pub fn arc(x1: Int, y1: Int, via_x: Int, via_y: Int, x2: Int, y2: Int) -> Segment {
  Segment { start: at(x1, y1), through: at(via_x, via_y), end: at(x2, y2) }
}

// The straights from each of these points to the next.
pub fn path(points: [(Int, Int)]) -> List<Segment> {
  List.filled_by(
    points.size - 1,
    i => straight(points[i].0, points[i].1, points[i + 1].0, points[i + 1].1),
  )
}

pub fn square(west: Int, south: Int, size: Int) -> List<Segment> {
  (east, north) = (west + size, south + size)
  path([(west, south), (east, south), (east, north), (west, north), (west, south)])
}

// Segments that are each a line of their own.
pub fn linework_of(lines: [Segment]) -> Linework { Linework(lines.map(line => [line])) }

// The point, moved by some nanometres.
pub fn nudged(point: Point, east: Int, north: Int) -> Point {
  Point { x: point.x + east, y: point.y + north }
}

pub fn is_close(a: F64, b: F64) -> Bool { (a - b).abs() <= 1e-9 * b.abs() }
