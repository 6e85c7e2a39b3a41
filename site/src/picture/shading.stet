// Turns a cloth into a sprite, lit by the sun and darkened where it's wet.
import ../yard/cloth { Cloth, Knot, across, down, halves, knot_count, weave_position }
import ../yard/space { Point, Vector, signed_area }
import ./color { Pixel }
import ./raster { Corner, Raster, Sprite, Surface }
import ./relief { Relief }
import ./texture { Texture }
import ./viewport { Viewport }

// The sun is high on the left, so its light rakes across the folds.
const toward_sun = Vector { x: -0.68, y: 0.5, z: -0.54 }

pub fn sprite_of(cloth: Cloth, print: Texture, fitted: Viewport, behind: Relief? = none) -> Sprite {
  smooth = cloth.smoothed()
  var corners = List.filled_by(knot_count, index => corner_of(index, smooth.knots[index], fitted))
  var canvas = Raster.around(edit corners)
  origin = Point { x: F64(canvas.sprite.left), y: F64(canvas.sprite.top) }
  if behind is some(shape) {
    weave(edit canvas, corners, smooth, (surface, x, y) => {
      (bent, stretch) = shape.emboss(surface, origin + Point { x: F64(x), y: F64(y) })
      print.pixel(bent, stretch: stretch)
    })
  } else {
    weave(edit canvas, corners, smooth, (surface, _, _) => print.pixel(surface))
  }

  canvas.sprite
}

fn weave(
  edit canvas: Raster,
  corners: [Corner],
  smooth: Cloth,
  shade: fn(Surface, u16, u16) -> Pixel,
) {
  // These add up the sides shown on each side of the threads that run right and down from a knot.
  var weft = [0; knot_count], warp = [0; knot_count]
  for knot, corner in corners {
    (row, column) = (knot / across, knot % across)
    if row < down - 1 and column < across - 1 {
      creases_here = smooth.creases_from(knot)
      [upper, lower] = halves(knot, creases_here)
      for (a, b, c) in [upper, lower] { canvas.fill(corners[a], corners[b], corners[c], shade) }

      (upper_side, lower_side) = (side_shown(corners, upper), side_shown(corners, lower))
      weft[knot] += upper_side
      weft[knot + across] += lower_side
      warp[knot + Int(creases_here)] += upper_side
      warp[knot + Int(not creases_here)] += lower_side
      if upper_side != lower_side { canvas.soften(corners[lower.0], corners[upper.2], shade) }
    }

    // The outline runs along the hems, and wherever the cloth turns its other side to you.
    if column < across - 1 and weft[knot].abs() < 2 {
      canvas.soften(corner, corners[knot + 1], shade)
    }

    if row < down - 1 and warp[knot].abs() < 2 {
      canvas.soften(corner, corners[knot + across], shade)
    }
  }
}

// This is 1 if a triangle shows you its front, and -1 if its back.
fn side_shown(corners: [Corner], triangle: (Int, Int, Int)) -> Int {
  (a, b, c) = triangle
  if signed_area(corners[a].at, corners[b].at, corners[c].at) > 0.0 { 1 } else { -1 }
}

// This is 1 where the front of the cloth faces you, -1 where its back does, and 0 edge on.
fn facing(knot: Knot, fitted: Viewport) -> F64 {
  knot.normal.dot((Vector { y: fitted.eye.height, z: -fitted.eye.distance } - knot.at).direction())
}

fn corner_of(index: Int, knot: Knot, fitted: Viewport) -> Corner {
  (u, v) = weave_position(index)

  // The side that you see changes gradually, or a fold's edge would flicker.
  normal = knot.normal * (5.0 * facing(knot, fitted)).clamp(-1.0, 1.0)

  // Layers that lie together would show through each other in rags, so one is always put in front.
  depth = knot.at.z + 0.1 * (0.5 - v) + 0.05 * (u - 0.5)
  surface = Surface { depth, u, v, light: light_on(normal), wetness: knot.wetness }
  Corner { at: fitted.pixel(knot.at), surface }
}

fn light_on(normal: Vector) -> F64 { (0.52 + 0.52 * normal.dot(toward_sun)).clamp(0.0, 1.0) }

test "a wet cloth is drawn darker than a dry one, in the right place" {
  var cloth = Cloth(1.0, 1.0, (u, v) => Vector { x: u, y: 1.0 - v })
  fitted = Viewport {
    eye: space.Eye { height: 2.0, distance: 9.0 },
    width: 400.0,
    height: 400.0,
    zoom: 50.0,
    origin: space.Point { x: 200.0, y: 300.0 },
  }

  dry = sprite_of(cloth, Texture(:linen), fitted)
  expect (dry.left, dry.top, dry.width, dry.height) == (198, 248, 55, 55)

  for edit knot in cloth.knots { knot.wetness = 1.0 }
  wet = sprite_of(cloth, Texture(:linen), fitted)
  middle = 4 * (27 * 55 + 27)
  expect dry.pixels[middle] > 230 and wet.pixels[middle] < 210
}
