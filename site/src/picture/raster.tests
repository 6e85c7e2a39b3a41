fn triangle(depth: F64) -> List<Corner> {
  [
    Corner { at: Point { x: 10.0, y: 10.5 }, depth },
    Corner { at: Point { x: 20.0, y: 10.5 }, depth, surface: Surface { u: 1.0 } },
    Corner { at: Point { x: 10.0, y: 20.5 }, depth },
  ]
}

fn pixel(sprite: Sprite, x: Int, y: Int) -> List<u8> {
  start = 4 * ((y - sprite.top) * sprite.width + x - sprite.left)
  sprite.pixels[start..start + 4]
}

test "a triangle is blended between its corners, and fades at its edge" {
  corners = triangle(1.0)
  var raster = Raster.around(corners)
  (first, second) = each((0, 1), (1, 0))
  raster.fill(
    corners[first],
    corners[second],
    corners[2],
    true,
    (surface, _) => color.hex(0xff0000) * surface.u,
  )
  expect pixel(raster.sprite, 12, 12) == [51, 0, 0, 255]
  expect pixel(raster.sprite, 14, 10)[3] is 127 | 128
  expect pixel(raster.sprite, 18, 18) == [0, 0, 0, 0]
}

test "the nearer fold shows, whichever is drawn first" {
  var raster = Raster.around(triangle(0.0))
  for depth in each([0.2, 1.0], [1.0, 0.2]) {
    corners = triangle(depth)
    raster.fill(corners[0], corners[1], corners[2], true, (_, _) => color.hex(0x0000ff) * depth)
  }

  expect pixel(raster.sprite, 12, 12) == [0, 0, 51, 255]
}
