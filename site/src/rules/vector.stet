// A position or a velocity in the courtyard, with y pointing down.
pub data Vector { x: F64 = 0.0, y: F64 = 0.0 }
pub Vector is vector

pub fn Vector.new(x: F64, y: F64) -> Vector { Vector { x, y } }
pub fn Vector.dot(self, other: Vector) -> F64 { @x * other.x + @y * other.y }
pub fn Vector.length(self) -> F64 { @dot(self).sqrt() }

// A vector of zero has no direction, and is taken to point up.
pub fn Vector.direction(self) -> Vector {
  length = @length()
  if length == 0.0 { Vector(0, -1) } else { self / length }
}

// The vector of length 1 that points this many degrees above the right.
pub fn Vector.at_angle(degrees: F64) -> Vector {
  Vector(degrees.to_radians().cos(), -degrees.to_radians().sin())
}
