// How the child's body pushes a cloth out of its way.
import ../yard/cloth { Cloth }
import ../yard/space { Eye, Point, Vector, mix, ramp }
import ./pose { Pose, head_radius }

// A part of her body, shaped like a sausage. `prominence` is how far it sticks out, from 0 to 1.
pub data Part { from: Point, to: Point, radius: F64, prominence: F64 }

pub fn Part.distance(self, point: Point) -> F64 { point.distance_to_segment(@from, @to) }

// Her head and arms stand out, and her dress makes one soft mound below them.
pub fn parts_of(body: Pose) -> List<Part> {
  var parts: List<Part> = [
    Part { from: body.head, to: body.head, radius: head_radius, prominence: 1.0 },
    Part {
      from: (body.neck() + body.hips) / 2.0,
      to: body.hips - Point { y: 0.1 },
      radius: 0.17,
      prominence: 0.3,
    },
  ]
  for side, arm in body.arms {
    boot = body.legs[side].end
    parts.extend([
      Part { from: body.shoulder(side), to: arm.joint, radius: 0.06, prominence: 0.22 },
      Part { from: arm.joint, to: arm.end, radius: 0.05, prominence: 0.26 },
      Part { from: boot, to: (boot + body.legs[side].joint) / 2.0, radius: 0.06, prominence: 0.15 },
    ])
  }

  parts
}

// The depth of whatever part of her is furthest forward.
pub fn front_of(feet: Vector, body: Pose) -> F64 { feet.z - mix(0.26, 0.46, body.press) }

// Pushes the cloth in front of her. Dry cloth stands off her like a tent, and wet cloth clings.
pub fn press_into(edit cloth: Cloth, feet: Vector, body: Pose, eye: Eye) {
  parts = parts_of(body)
  for edit knot in cloth.knots {
    if (knot.at.x - feet.x).abs() > 0.9 { continue }
    clearance = clearance_of(eye.seen_beside(feet, knot.at), parts)
    if clearance > 0.25 { continue }

    gap = front_of(feet, body) + 0.4 * clearance + 0.1 * ramp(knot.at.y, 0.9, 0.2) - knot.at.z
    cling = 0.25 * knot.wetness * ramp(gap, 0.16, 0.08)
    shift = if gap < 0.0 { max(0.5 * gap, -0.03) } else { cling * gap }
    knot.at.z += shift * ramp(clearance, 0.25, 0.05)

    // Cloth that touches her loses its speed, and doesn't bounce off.
    knot.was = knot.was.toward(knot.at, min(40.0 * shift.abs(), 0.5))
  }
}

// How far outside her outline a point is.
fn clearance_of(point: Point, parts: [Part]) -> F64 {
  var nearest = F64.infinity()
  for part in parts { nearest = min(nearest, part.distance(point) - part.radius) }
  max(nearest, 0.0)
}
