// A place or a motion in the plane, with y pointing down the screen.
pub data Vector { x: F64 = 0.0, y: F64 = 0.0 }
pub Vector is vector

pub fn Vector.length(self) -> F64 { (@x * @x + @y * @y).sqrt() }
pub fn Vector.distance_to(self, other: Vector) -> F64 { (other - self).length() }
pub fn Vector.dot(self, other: Vector) -> F64 { @x * other.x + @y * other.y }
pub spec fn Vector.is_number(self) -> Bool { not @x.is_nan() and not @y.is_nan() }

// The same direction with a length of one. Zero has no direction, and stays zero.
pub fn Vector.unit(self) -> Vector {
  if @length() == 0.0 { self } else { self / @length() }
}

pub fn Vector.at_most(self, length: F64) -> Vector {
  if @length() <= length { self } else { @unit() * length }
}

// The point that's `share` of the way from here to there.
pub fn Vector.toward(self, other: Vector, share: F64) -> Vector { self + (other - self) * share }
