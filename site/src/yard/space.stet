// Places in the yard and in the picture of it. Lengths are in meters.

// In the yard, x runs to the right, y is the height above the grass, and z runs away from you.
pub data Vector { x: F64 = 0.0, y: F64 = 0.0, z: F64 = 0.0 }
pub Vector is vector

pub fn Vector.dot(self, other: Vector) -> F64 { @x * other.x + @y * other.y + @z * other.z }

pub fn Vector.length(self) -> F64 { @dot(self).sqrt() }

pub fn Vector.cross(self, other: Vector) -> Vector {
  Vector {
    x: @y * other.z - @z * other.y,
    y: @z * other.x - @x * other.z,
    z: @x * other.y - @y * other.x,
  }
}

// A vector of zero has no direction, and stays zero.
pub fn Vector.direction(self) -> Vector { self * (1.0 / max(@length(), 1e-9)) }

pub fn Vector.toward(self, other: Vector, share: F64) -> Vector { self + (other - self) * share }

// The nearest place to this one that a string of the given length lets it be.
pub fn Vector.tied_to(self, anchor: Vector, length: F64) -> Vector {
  offset = self - anchor
  if offset.dot(offset) <= length * length { self } else { anchor + offset.direction() * length }
}

pub fn mix(from: F64, to: F64, share: F64) -> F64 { from + (to - from) * share }

// Rises gently from 0 to 1 as the value goes from `from` to `to`.
pub fn ramp(value: F64, from: F64, to: F64) -> F64 {
  share = ((value - from) / (to - from)).clamp(0.0, 1.0)
  share * share * (3.0 - 2.0 * share)
}

expect Vector { x: 8.0 }.tied_to(Vector {}, 2.0) == Vector { x: 2.0 }
expect (ramp(0.0, 1.0, 3.0), ramp(2.0, 1.0, 3.0), ramp(0.0, 3.0, 1.0)) == (0.0, 0.5, 1.0)
