// Vectors of integers of any size. Questions about circles need far more than 128 bits.
import big { Integer }
import ./plane { Point }

pub data Vector { x: Integer, y: Integer }

// The step from one point to another.
pub fn step(from: Point, to: Point) -> Vector {
  claim result.x.value() == to.x - from.x and result.y.value() == to.y - from.y

  Vector { x: Integer.from_int(to.x - from.x), y: Integer.from_int(to.y - from.y) }
}

pub fn Vector.plus(self, other: Vector) -> Vector {
  Vector { x: @x.add(other.x), y: @y.add(other.y) }
}

pub fn Vector.minus(self, other: Vector) -> Vector {
  claim result.x.value() == @x.value() - other.x.value()
  claim result.y.value() == @y.value() - other.y.value()

  Vector { x: @x.sub(other.x), y: @y.sub(other.y) }
}

pub fn Vector.scaled(self, factor: Integer) -> Vector {
  claim result.x.value() == @x.value() * factor.value()
  claim result.y.value() == @y.value() * factor.value()

  Vector { x: @x.mul(factor), y: @y.mul(factor) }
}

pub fn Vector.dot(self, other: Vector) -> Integer {
  claim result.value() == @x.value() * other.x.value() + @y.value() * other.y.value()

  @x.mul(other.x).add(@y.mul(other.y))
}

pub fn Vector.cross(self, other: Vector) -> Integer {
  claim result.value() == @x.value() * other.y.value() - @y.value() * other.x.value()

  @x.mul(other.y).sub(@y.mul(other.x))
}

// This vector, turned left by a right angle.
pub fn Vector.turned(self) -> Vector { Vector { x: @y.neg(), y: @x } }

pub fn Vector.is_zero(self) -> Bool { @x.is_zero() and @y.is_zero() }

pub fn Vector.negated(self) -> Vector { Vector { x: @x.neg(), y: @y.neg() } }

// The angle from this vector to another, counterclockwise and from -π to π.
pub fn Vector.angle_to(self, other: Vector) -> F64 {
  sine = @cross(other).to_float() else panic("a product of a few coordinates fits in a float")
  cosine = @dot(other).to_float() else panic("a product of a few coordinates fits in a float")
  sine.atan2(cosine)
}
