// Leaning as hard as she can from here, her front is 0.11 before the line.
const feet = Vector { z: 0.35 }

// Returns the depths of a flat cloth's middle and edge, once she has pressed on it.
fn pressed(depth: F64, wetness: F64) -> (F64, F64) {
  var fabric = Cloth(2.0, 2.0, (u, v) => Vector { x: 2.0 * u - 1.0, y: 2.0 - 2.0 * v, z: depth })
  for edit knot in fabric.knots { knot.wetness = wetness }
  for _ in 0..60 {
    press_into(
      edit fabric,
      feet,
      Pose { ..pose.standing, press: 1.0 },
      Eye { height: 8.0, distance: 10.0 },
    )
  }

  (fabric.at(12, 18).z, fabric.at(12, 0).z)
}

test "she pushes out the cloth that's in front of her, and not the rest" {
  (middle, edge) = pressed(0.0, each(0.0, 1.0))
  expect middle.is_near(-0.11, 0.001) and edge == 0.0
}

test "wet cloth that hangs just clear of her clings, and dry cloth doesn't" {
  expect pressed(-0.18, 1.0).0.is_near(-0.11, 0.001)
  expect pressed(-0.18, 0.0).0 == -0.18
}
