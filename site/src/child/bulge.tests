import ../engine { advance, scene_of, start, yard_in }
import ../picture/raster { Sprite }
import ../picture/shading
import ../picture/texture { Texture }
import ../picture/viewport { Viewport }
import ../yard/helpers { one_sheet }
import ../yard/plan
import ./child { Child }

// Leaning as hard as she can from here, her front is 0.11 before the line.
const feet = Vector { z: 0.35 }

// Returns the depths of a flat cloth's middle and edge, once she has pressed on it.
fn pressed(depth: F64, wetness: F64) -> (F64, F64) {
  var cloth = Cloth(2.0, 2.0, (u, v) => Vector { x: 2.0 * u - 1.0, y: 2.0 - 2.0 * v, z: depth })
  for edit knot in cloth.knots { knot.wetness = wetness }
  for _ in 0..60 {
    press_into(
      edit cloth,
      feet,
      Pose { ..pose.standing, press: 1.0 },
      Eye { height: 8.0, distance: 10.0 },
    )
  }

  (cloth.at(12, 18).z, cloth.at(12, 0).z)
}

test "she pushes out the cloth that's in front of her, and not the rest" {
  (middle, edge) = pressed(0.0, each(0.0, 1.0))
  expect middle.is_near(-0.11, 0.001) and edge == 0.0
}

test "wet cloth that hangs just clear of her clings, and dry cloth doesn't" {
  expect pressed(-0.18, 1.0).0.is_near(-0.11, 0.001)
  expect pressed(-0.18, 0.0).0 == -0.18
}

// How much two sprites of one cloth differ in shade, at most, within 15 cm of a place.
fn difference_near(at: Vector, a: Sprite, b: Sprite, fitted: Viewport) -> Int {
  differences = List.filled_by(15 * 15, step => {
    pixel = fitted.pixel(at + Vector { x: F64(step % 15 - 7), y: F64(step / 15 - 7) } * 0.02)
    byte = 4 * ((pixel.y.to_int_clamped() - a.top) * a.width + pixel.x.to_int_clamped() - a.left)
    (Int(a.pixels[byte]) - b.pixels[byte]).abs()
  })

  differences.max() else panic("some pixels were compared")
}

test "her head and hands show in whichever sheet she's behind, and in no other" {
  layout = each(plan.wide, plan.narrow)
  fitted = Viewport(layout, 600.0, 600.0)
  prints = layout.places.map(place => Texture(place.fabric))
  var engine = start(layout, 1)
  for behind in 0..7 {
    yard_in(edit engine).child = Child(layout, yard_in(engine).sheets, behind)
    _ = advance(edit engine, [], 0.0, 40)
    scene = scene_of(engine, fitted.scaled(2.0), fitted.zoom)
    for index, picture in scene.sheets {
      plain = shading.sprite_of(yard_in(engine).sheets[index].cloth, prints[index], fitted)
      expect (picture.sprite != plain) == (index == behind)
      if index != behind { continue }

      // Her first shape has a hand on each side of her head.
      for x in [-0.38, 0.0, 0.38] {
        expect difference_near(scene.feet + Vector { x, y: 1.05 }, plain, picture.sprite, fitted)
          > 20
      }
    }
  }
}

test "she pushes out the cloth of whichever sheet she's behind" {
  layout = each(plan.wide, plan.narrow)
  for place in layout.places {
    var world = one_sheet(fabric: place.fabric, layout: layout)
    for _ in 0..90 { world.tick() }
    head = layout.eye.project(world.child.feet + Vector { y: 1.05 })
    touching =
      world.sheets[0].cloth.knots.min_by(knot => (layout.eye.project(knot.at) - head).length())

    // Leaning as hard as she can, her front is 0.11 before the line.
    expect touching is some(knot) and knot.at.z.is_near(layout.spans[place.line].depth - 0.11, 0.03)
  }
}
