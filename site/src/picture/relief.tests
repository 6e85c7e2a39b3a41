import ../yard/plan

const fitted = Viewport(plan.wide, 1400.0, 800.0)

// The light on cloth at this depth, at a place that's measured from her feet.
fn light_at(x: F64, y: F64, depth: F64) -> F64 {
  shape = Relief(Vector {}, Pose { ..pose.standing, press: 1.0 }, 1.0, fitted)
  shape.emboss(Surface { depth, light: 0.7 }, fitted.pixel(Vector { x, y })).light
}

test "her head is lit on the sun's side and shaded on the other" {
  expect light_at(-0.1, 1.15, -0.46) > 0.85
  expect light_at(0.14, 1.05, -0.46) < 0.5
}

test "she doesn't show in cloth that's beside her, or held away from her" {
  expect light_at(0.7, 1.05, -0.46) == 0.7
  expect light_at(0.14, 1.05, -0.8) == 0.7
}
