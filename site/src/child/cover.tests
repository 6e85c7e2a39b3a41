import ../picture/probes { is_painted }
import ../picture/raster { Sprite }
import ../picture/shading
import ../picture/texture { Texture }
import ../picture/viewport { Viewport }
import ../yard/commands { obey }
import ../yard/helpers { run, unpeg }
import ../yard/plan
import ../yard/yard { Yard }

const eye = Eye { height: 8.0, distance: 10.0 }

fn flat(left: F64, bottom: F64) -> Cloth {
  Cloth(2.0, 2.0, (u, v) => Vector { x: left + 2.0 * u, y: bottom + 2.0 - 2.0 * v })
}

expect silhouette.sum(row => row.bytes.count(spot => spot == '#')) == 100

test "a cloth hides the part of her that it's in front of" {
  expect percent_hidden(flat(-1.0, 0.0), Vector {}, eye) == 100
  expect percent_hidden(flat(1.0, 0.0), Vector {}, eye) == 0

  // Her legs are five rows of four, and 14 spots run down her middle.
  expect percent_hidden(flat(-1.0, 5.0 * 0.065), Vector {}, eye) == 80
  expect percent_hidden(flat(0.01, 0.0), Vector {}, eye) == (100 - 14) / 2
}

test "you see over a cloth that she stands far behind" {
  expect percent_hidden(flat(-1.0, 0.0), Vector { z: 4.0 }, eye) == 0
}

test "a cloth that's folded double hides no more than one layer does" {
  folded = Cloth(2.0, 2.0, (u, v) => Vector { x: 0.01 + (2.0 * u - 1.0).abs(), y: 2.0 - 2.0 * v })
  expect percent_hidden(folded, Vector {}, eye) == 43
}

// Counts the spots of her that a sprite paints over. A spot within a pixel of a hem may be on
// either side of it, so this gives the count without those and with them.
fn spots_under(sprite: Sprite, feet: Vector, fitted: Viewport) -> (Int, Int) {
  nudges = [-1.0, 0.0, 1.0].flat_map(x => [-1.0, 0.0, 1.0].map(y => Point { x, y }))
  var fewest = 0, most = 0
  for row, spots in silhouette {
    for column, spot in spots.bytes {
      if spot != '#' { continue }
      at = feet + Vector { x: F64(column - 4), y: 18.5 - F64(row) } * 0.065
      fewest += Int(nudges.all(nudge => is_painted(sprite, fitted.pixel(at) + nudge)))
      most += Int(nudges.any(nudge => is_painted(sprite, fitted.pixel(at) + nudge)))
    }
  }

  (fewest, most)
}

test "what she thinks each sheet hides is what the picture shows, on either layout" {
  layout = each(plan.wide, plan.narrow)
  (print, fitted) = (Texture(:linen), Viewport(layout, 2000.0, 2000.0))
  var world = Yard(layout, 1), partly_hidden = 0
  world.wind.strength = 1.0
  unpeg(edit world, 2, leaving: [3])
  obey(edit world, :wring(5))
  for _ in 0..4 {
    run(edit world, 1)
    for index, sheet in world.sheets {
      behind = Vector { x: sheet.middle(), z: layout.spans[sheet.place.line].depth + 0.35 }
      feet = if world.child.doing == :hiding(index) { world.child.feet } else { behind }
      (fewest, most) = spots_under(shading.sprite_of(sheet.cloth, print, fitted), feet, fitted)
      expect fewest <= world.refuges[index].hides_now() <= most
      if fewest > 10 and most < 90 { partly_hidden += 1 }
    }
  }

  expect partly_hidden >= 4
}
