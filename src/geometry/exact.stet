// Vectors of integers of any size. Questions about circles need far more than 128 bits.
import big { Integer }
import ./plane { Point }

pub data Vector { x: Integer, y: Integer }

// The step from one point to another.
pub fn step(from: Point, to: Point) -> Vector {
  Vector { x: Integer.from_int(to.x - from.x), y: Integer.from_int(to.y - from.y) }
}

pub fn Vector.plus(self, other: Vector) -> Vector {
  Vector { x: @x.add(other.x), y: @y.add(other.y) }
}

pub fn Vector.minus(self, other: Vector) -> Vector {
  Vector { x: @x.sub(other.x), y: @y.sub(other.y) }
}

pub fn Vector.scaled(self, factor: Integer) -> Vector {
  Vector { x: @x.mul(factor), y: @y.mul(factor) }
}

pub fn Vector.dot(self, other: Vector) -> Integer { @x.mul(other.x).add(@y.mul(other.y)) }

pub fn Vector.cross(self, other: Vector) -> Integer { @x.mul(other.y).sub(@y.mul(other.x)) }

// This vector, turned left by a right angle.
pub fn Vector.turned(self) -> Vector { Vector { x: @y.neg(), y: @x } }

pub fn Vector.is_zero(self) -> Bool { @x.is_zero() and @y.is_zero() }

pub fn Vector.negated(self) -> Vector { Vector { x: @x.neg(), y: @y.neg() } }

// The angle from this vector to another, counterclockwise and from -π to π.
pub fn Vector.angle_to(self, other: Vector) -> F64 {
  sine = @cross(other).to_float() else panic("a product of a few coordinates fits in a float")
  cosine = @dot(other).to_float() else panic("a product of a few coordinates fits in a float")
  sine.atan2(cosine)
}
