import ../child/shapes
import ../yard/plan
import ./texture { Texture }

const fitted = Viewport(plan.wide, 1400.0, 800.0)

// The light on cloth at this depth, at a place that's measured from her feet.
fn light_at(x: F64, y: F64, depth: F64) -> F64 {
  shape = Relief(Vector {}, Pose { ..pose.standing, press: 1.0 }, 1.0, fitted)
  shape.emboss(Surface { depth, light: 0.7 }, fitted.pixel(Vector { x, y })).0.light
}

test "her head is lit on the sun's side and shaded on the other" {
  expect light_at(-0.1, 1.15, -0.46) > 0.85
  expect light_at(0.14, 1.05, -0.46) < 0.5
}

test "she doesn't show in cloth that's beside her, or held away from her" {
  expect light_at(0.7, 1.05, -0.46) == 0.7
  expect light_at(0.14, 1.05, -0.8) == 0.7
}

// The shades of a flat cloth within 10 cm of a part of her.
fn shades_near(part: Point, body: Pose, print: Texture, wetness: F64) -> List<F64> {
  shape = Relief(Vector {}, body, wetness, fitted)
  List.filled_by(15 * 15, step => {
    at = part + Point { x: F64(step % 15 - 7), y: F64(step / 15 - 7) } * 0.014
    flat = Surface { depth: -0.46, u: 0.5 + at.x / 2.2, v: 0.9 - at.y / 1.9, light: 0.7, wetness }
    (bent, stretched) = shape.emboss(flat, fitted.pixel(Vector { x: at.x, y: at.y }))
    pixel = print.pixel(bent, stretch: stretched)
    F64((pixel & 255) + ((pixel >> 8) & 255) + ((pixel >> 16) & 255))
  })
}

fn covariance(a: [F64], b: [F64]) -> F64 {
  count = F64(a.size)
  List.filled_by(a.size, index => a[index] * b[index]).sum() / count
    - a.sum() * b.sum() / count / count
}

// Whether her head and hands make the light and shade that they do in the linen, and as strongly.
fn reads_in(print: Texture, linen: Texture, body: Pose, wetness: F64) -> Bool {
  [body.head, body.arms[0].end, body.arms[1].end].all(part => {
    (seen, plain) =
      (shades_near(part, body, print, wetness), shades_near(part, body, linen, wetness))
    (contrast, plain_contrast) = (covariance(seen, seen).sqrt(), covariance(plain, plain).sqrt())
    covariance(seen, plain) > 0.9 * contrast * plain_contrast and contrast > 0.9 * plain_contrast
  })
}

test "her wave reads in the blue stripes" {
  expect reads_in(Texture(:ticking), Texture(:linen), shapes.pose_at(1, 20.0, false), 1.0)
}

test "her head and hands read in every fabric and every shape, wet or dry" {
  (print, linen) = (Texture(plan.Fabric.all[each(0..7)]), Texture(:linen))
  for turn in 0..7 + 4 {
    body = shapes.pose_at(1, 6.0 * F64(turn) + 2.0, turn >= 7)
    expect reads_in(print, linen, body, 0.0) and reads_in(print, linen, body, 1.0)
  }
}
