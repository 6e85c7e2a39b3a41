// Places in the yard and in the picture of it. Lengths are in meters.

// In the yard, x runs to the right, y is the height above the grass, and z runs away from you.
pub data Vector { x: F64 = 0.0, y: F64 = 0.0, z: F64 = 0.0 }
pub Vector is vector

pub fn Vector.dot(self, other: Vector) -> F64 { @x * other.x + @y * other.y + @z * other.z }

pub fn Vector.length(self) -> F64 { @dot(self).sqrt() }

pub fn Vector.cross(self, other: Vector) -> Vector {
  Vector {
    x: @y * other.z - @z * other.y,
    y: @z * other.x - @x * other.z,
    z: @x * other.y - @y * other.x,
  }
}

// A vector of zero has no direction, and stays zero.
pub fn Vector.direction(self) -> Vector { self * (1.0 / max(@length(), 1e-9)) }

pub fn Vector.toward(self, other: Vector, share: F64) -> Vector { self + (other - self) * share }

// The nearest place to this one that a string of the given length lets it be.
pub fn Vector.tied_to(self, anchor: Vector, length: F64) -> Vector {
  offset = self - anchor
  if offset.dot(offset) <= length * length { self } else { anchor + offset.direction() * length }
}

// The picture is the upright plane where z is 0, and has the yard's own x and y.
pub data Point { x: F64 = 0.0, y: F64 = 0.0 }
pub Point is vector

pub fn Point.length(self) -> F64 { (@x * @x + @y * @y).sqrt() }

pub fn Point.distance_to_segment(self, from: Point, to: Point) -> F64 {
  (along, offset) = (to - from, self - from)
  share =
    (offset.x * along.x + offset.y * along.y) / (along.x * along.x + along.y * along.y + 1e-12)
  (offset - along * share.clamp(0.0, 1.0)).length()
}

// Twice the area of a triangle, with a sign that says which way its corners go round.
pub fn signed_area(a: Point, b: Point, c: Point) -> F64 {
  (b.x - a.x) * (c.y - a.y) - (b.y - a.y) * (c.x - a.x)
}

// Whether it's inside a triangle, or on its edge.
pub fn Point.is_within(self, a: Point, b: Point, c: Point) -> Bool {
  turns = [signed_area(a, b, self), signed_area(b, c, self), signed_area(c, a, self)]
  turns.all(turn => turn >= 0.0) or turns.all(turn => turn <= 0.0)
}

// You see the yard as if from an upstairs window.
pub data Eye { height: F64, distance: F64 }

// How large a thing looks at this depth, where 1 is its size at the front line.
pub fn Eye.scale(self, depth: F64) -> F64 { @distance / (@distance + depth) }

pub fn Eye.project(self, at: Vector) -> Point {
  scale = @scale(at.z)
  Point { x: at.x * scale, y: @height + (at.y - @height) * scale }
}

// Where a place appears next to someone, in her own meters from her feet.
pub fn Eye.seen_beside(self, feet: Vector, at: Vector) -> Point {
  (@project(at) - @project(feet)) / @scale(feet.z)
}

pub fn Eye.unproject(self, point: Point, depth: F64) -> Vector {
  scale = @scale(depth)
  Vector { x: point.x / scale, y: @height + (point.y - @height) / scale, z: depth }
}

// The place on the grass that shows at a point below the horizon.
pub fn Eye.ground_at(self, point: Point) -> Vector {
  @unproject(point, @distance * point.y / (@height - point.y))
}

pub fn mix(from: F64, to: F64, share: F64) -> F64 { from + (to - from) * share }

// Rises gently from 0 to 1 as the value goes from `from` to `to`.
pub fn ramp(value: F64, from: F64, to: F64) -> F64 {
  share = ((value - from) / (to - from)).clamp(0.0, 1.0)
  share * share * (3.0 - 2.0 * share)
}

expect Vector { x: 8.0 }.tied_to(Vector {}, 2.0) == Vector { x: 2.0 }
expect (ramp(0.0, 1.0, 3.0), ramp(2.0, 1.0, 3.0), ramp(0.0, 3.0, 1.0)) == (0.0, 0.5, 1.0)

test "what's as far behind the picture as the eye is before it looks half the size" {
  eye = Eye { height: 8.0, distance: 10.0 }
  at = Vector { x: 3.0, y: 2.0, z: 10.0 }
  expect eye.project(at) == Point { x: 1.5, y: 5.0 }
  expect eye.unproject(Point { x: 1.5, y: 5.0 }, 10.0) == at
  expect eye.ground_at(Point { x: 1.5, y: 4.0 }) == Vector { ..at, y: 0.0 }
}
