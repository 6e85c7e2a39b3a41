fn triangle(depth: F64) -> List<Corner> {
  [
    Corner { at: Point { x: 10.5, y: 10.9 }, surface: Surface { depth } },
    Corner { at: Point { x: 20.5, y: 10.9 }, surface: Surface { depth, u: 1.0 } },
    Corner { at: Point { x: 10.5, y: 20.9 }, surface: Surface { depth } },
  ]
}

fn red(share: F64) -> Pixel { (color.hex(0xff0000) * share).pixel() }

fn pixel_at(sprite: Sprite, x: Int, y: Int) -> List<u8> {
  start = 4 * ((y - sprite.top) * sprite.width + x - sprite.left)
  sprite.pixels[start..start + 4]
}

test "a triangle is blended between its corners, and fades at a softened edge" {
  var corners = triangle(1.0)
  var raster = Raster.around(edit corners)
  (first, second) = each((0, 1), (1, 0))
  raster.fill(corners[first], corners[second], corners[2], (surface, _, _) => red(surface.u))
  raster.soften(corners[first], corners[second], (surface, _, _) => red(surface.u))
  expect pixel_at(raster.sprite, 12, 11) == [51, 0, 0, 255]
  expect pixel_at(raster.sprite, 14, 10) == [102, 0, 0, 153]
  expect pixel_at(raster.sprite, 18, 18) == [0, 0, 0, 0]
}

test "the nearer fold shows, whichever is drawn first" {
  var corners = each([0.2, 1.0], [1.0, 0.2]).flat_map(triangle)
  var raster = Raster.around(edit corners)
  for fold in corners.chunks(3) {
    raster.fill(fold[0], fold[1], fold[2], (surface, _, _) => red(surface.depth))
  }

  expect pixel_at(raster.sprite, 12, 12) == [51, 0, 0, 255]
}

test "triangles that meet anywhere in a square cover it exactly" (x: u8, y: u8) {
  places = [(0.0, 0.0), (16.0, 0.0), (16.0, 16.0), (0.0, 16.0), (F64(x) / 16.0, F64(y) / 16.0)]
  var corners =
    places.map(place => Corner { at: Point { x: place.0, y: place.1 }, surface: Surface {} })
  var raster = Raster.around(edit corners)
  for side in 0..4 {
    raster.fill(corners[side], corners[(side + 1) % 4], corners[4], (_, _, _) => red(0.0))
  }

  expect raster.sprite.pixels.count(byte => byte == 255) == 16 * 16
}
