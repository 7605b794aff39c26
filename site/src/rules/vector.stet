// A position or a velocity on the floor, in meters. y points down the screen, so a positive angle
// turns clockwise.
pub data Vector { x: F64 = 0.0, y: F64 = 0.0 }
pub Vector is vector

pub fn xy(x: F64, y: F64) -> Vector { Vector { x, y } }

// The vector of length one that points along an angle.
pub fn toward(angle: F64) -> Vector { xy(angle.cos(), angle.sin()) }

pub fn Vector.dot(self, other: Vector) -> F64 { @x * other.x + @y * other.y }
pub fn Vector.cross(self, other: Vector) -> F64 { @x * other.y - @y * other.x }
pub fn Vector.length(self) -> F64 { @dot(self).sqrt() }
pub fn Vector.angle(self) -> F64 { @y.atan2(@x) }
pub fn Vector.quarter_turn(self) -> Vector { xy(-@y, @x) }

// A vector of zero has no direction, and stays zero.
pub fn Vector.unit(self) -> Vector {
  length = @length()
  if length == 0.0 { self } else { self / length }
}

// Where something stands. `forward` has a length of one.
pub data Pose { position: Vector, forward: Vector }

// In a pose's own frame, x is ahead and y is to the right.
pub fn Pose.to_world(self, local: Vector) -> Vector {
  @position + @forward * local.x + @forward.quarter_turn() * local.y
}
