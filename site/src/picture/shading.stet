// Turns a cloth into a sprite, lit by the sun and darkened where it's wet.
import ../yard/cloth { Cloth, Knot, across, down }
import ../yard/space { Vector, ramp }
import ./color { Color }
import ./raster { Corner, Raster, Sprite, Surface }
import ./texture { Texture }
import ./viewport { Viewport }

// The sun is high on the left, so its light rakes across the folds.
const toward_sun = Vector { x: -0.68, y: 0.5, z: -0.54 }

const shadow = Color { red: 0.56, green: 0.62, blue: 0.77 }
const sunlight = Color { red: 1.08, green: 1.05, blue: 1.0 }
const soaked_tint = Color { red: 0.76, green: 0.81, blue: 0.87 }

pub fn sprite_of(fabric: Cloth, print: Texture, fitted: Viewport) -> Sprite {
  corners = List.filled_by(cloth.knot_count, index => corner_of(index, fabric.knots[index], fitted))
  var canvas = Raster.around(corners)
  for row in 0..down - 1 {
    for column in 0..across - 1 {
      first = row * across + column
      is_hem = row == 0 or row == down - 2 or column == 0 or column == across - 2
      is_soft = is_hem or facing(fabric.knots[first], fitted).abs() < 0.55
      for tip in [first + 1, first + across] {
        canvas.fill(
          corners[first],
          corners[tip],
          corners[first + across + 1],
          is_soft,
          (surface, _) => shade(surface, print),
        )
      }
    }
  }

  canvas.sprite
}

// This is 1 where the front of the cloth faces you, -1 where its back does, and 0 edge on.
fn facing(knot: Knot, fitted: Viewport) -> F64 {
  knot.normal.dot((Vector { y: fitted.eye.height, z: -fitted.eye.distance } - knot.at).direction())
}

fn corner_of(index: Int, knot: Knot, fitted: Viewport) -> Corner {
  (u, v) = cloth.weave_position(index)

  // The side that you see changes gradually, or a fold's edge would flicker.
  normal = knot.normal * (5.0 * facing(knot, fitted)).clamp(-1.0, 1.0)
  surface = Surface { u, v, light: light_on(normal), wetness: knot.wetness }
  Corner { at: fitted.pixel(knot.at), depth: knot.at.z, surface }
}

fn light_on(normal: Vector) -> F64 { 0.5 + 0.52 * normal.dot(toward_sun) }

fn shade(surface: Surface, print: Texture) -> Color {
  texel = print.at(surface.u, surface.v)
  dry = texel.color()

  // Water darkens cloth at once at its tide line, and then a little more as it gets wetter.
  damp = surface.wetness - F64(texel.thirst) * (0.16 / 255.0)
  darkness = 0.4 * ramp(damp, 0.0, 0.07) + 0.6 * surface.wetness
  wet = dry.toward(dry.under(dry), 0.7).under(soaked_tint)
  dry.toward(wet, darkness).under(shadow.toward(sunlight, surface.light))
}

test "a wet cloth is drawn darker than a dry one, in the right place" {
  var fabric = Cloth(1.0, 1.0, (u, v) => Vector { x: u, y: 1.0 - v })
  fitted = Viewport {
    eye: space.Eye { height: 2.0, distance: 9.0 },
    width: 400.0,
    height: 400.0,
    zoom: 50.0,
    origin: space.Point { x: 200.0, y: 300.0 },
  }

  dry = sprite_of(fabric, Texture(:linen), fitted)
  expect (dry.left, dry.top, dry.width, dry.height) == (198, 248, 55, 55)

  for edit knot in fabric.knots { knot.wetness = 1.0 }
  wet = sprite_of(fabric, Texture(:linen), fitted)
  middle = 4 * (27 * 55 + 27)
  expect dry.pixels[middle] > 230 and wet.pixels[middle] < 190
}
