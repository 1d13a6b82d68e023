// Points and boxes. Coordinates are whole nanometres, so that a file's decimals are held exactly.

pub const metre = 1_000_000_000

// A million kilometres. Within this range, a product of two distances fits in an i128.
pub const max_coordinate = 1_000_000_000_000_000_000

pub type Coordinate = Int where -max_coordinate <= it <= max_coordinate
pub type Length = Int where 0 <= it <= max_coordinate

// x is east and y is north.
pub data Point { x: Coordinate, y: Coordinate }
pub Point is Ordered

// The cross product of the steps from a to b and from a to c.
pub fn cross(a: Point, b: Point, c: Point) -> i128 {
  i128(b.x - a.x) * (c.y - a.y) - i128(b.y - a.y) * (c.x - a.x)
}

// The dot product of the steps from a to b and from a to c.
pub fn dot(a: Point, b: Point, c: Point) -> i128 {
  i128(b.x - a.x) * (c.x - a.x) + i128(b.y - a.y) * (c.y - a.y)
}

// 1 if `point` is left of the line from a to b, -1 if it's right of it, and 0 if it's on it.
pub fn side(a: Point, b: Point, point: Point) -> Int { Int(cross(a, b, point).sign()) }

// Whether `point` is on the straight from a to b, and isn't one of its ends.
pub fn is_between(a: Point, b: Point, point: Point) -> Bool {
  side(a, b, point) == 0 and dot(point, a, b) < 0
}

pub fn squared_distance(a: Point, b: Point) -> i128 { dot(a, b, b) }

pub fn distance(a: Point, b: Point) -> F64 { F64(squared_distance(a, b)).sqrt() }

// The nearest point on a grid. The grid's spacing has to divide a metre.
pub fn Point.rounded(self, spacing: Length) -> Point {
  require spacing > 0 and metre % spacing == 0

  Point {
    x: (@x + spacing / 2).floor_div(spacing) * spacing,
    y: (@y + spacing / 2).floor_div(spacing) * spacing,
  }
}

// A box that's parallel to the axes, and includes its edges.
pub data Bounds { west: Int, south: Int, east: Int, north: Int }

pub fn Point.bounds(self, margin: Length = 0) -> Bounds {
  Bounds { west: @x - margin, south: @y - margin, east: @x + margin, north: @y + margin }
}

pub fn Bounds.union(self, other: Bounds) -> Bounds {
  Bounds {
    west: min(@west, other.west),
    south: min(@south, other.south),
    east: max(@east, other.east),
    north: max(@north, other.north),
  }
}

pub fn Bounds.meets(self, other: Bounds) -> Bool {
  @west <= other.east and other.west <= @east and @south <= other.north and other.south <= @north
}

pub spec fn Bounds.covers(self, other: Bounds) -> Bool {
  @west <= other.west and @south <= other.south and other.east <= @east and other.north <= @north
}

// The box's south-west corner, as a box of no size.
pub fn Bounds.corner(self) -> Bounds { Bounds { ..self, east: @west, north: @south } }
