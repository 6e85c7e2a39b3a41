// A 2D canvas can't shade a triangle smoothly or hide one fold behind another, so cloth is drawn
// here, a pixel at a time, and handed to the canvas as an image.
import ../yard/space { Point, signed_area }
import ./color { Pixel }

// What's known about the cloth at a corner of a triangle, and is blended across it.
pub data Surface {
  depth: F64 = 0.0,
  u: F64 = 0.0,
  v: F64 = 0.0,
  light: F64 = 0.0,
  wetness: F64 = 0.0,
}

pub Surface is vector

// `at` is in pixels, and the middle of a pixel is half a pixel from its top left corner.
pub data Corner { at: Point, surface: Surface }
pub Corner is vector

// There are four bytes for each pixel, which are red, green, blue and opacity.
pub data Sprite { left: Int, top: Int, width: u16, height: u16, pixels: List<u8> }

pub data Raster { sprite: Sprite, depths: List<F32> }

// Makes a blank raster that's just large enough for these corners, and moves them onto it.
pub fn Raster.around(edit corners: [Corner]) -> Raster {
  var low = corners[0].at, high = corners[0].at
  for corner in corners {
    low = Point { x: min(low.x, corner.at.x), y: min(low.y, corner.at.y) }
    high = Point { x: max(high.x, corner.at.x), y: max(high.y, corner.at.y) }
  }

  origin = Point { x: low.x.floor() - 2.0, y: low.y.floor() - 2.0 }
  for edit corner in corners { corner.at -= origin }
  (width, height) = (nearest(high.x - origin.x) + 3, nearest(high.y - origin.y) + 3)
  area: Int = width * height
  (left, top) = (origin.x.to_int_clamped(), origin.y.to_int_clamped())
  Raster {
    sprite: Sprite { left, top, width, height, pixels: List.filled(4 * area, u8(0)) },
    depths: List.filled(area, F32.infinity()),
  }
}

// Fills a triangle wherever it's nearer than what's there. Its corners have to be on the raster.
pub fn Raster.fill(
  edit self,
  a: Corner,
  b: Corner,
  c: Corner,
  shade: fn(Surface, u16, u16) -> Pixel,
) {
  area = signed_area(a.at, b.at, c.at)
  if area.abs() < 1e-6 { return }

  (to_b, to_c) = ((b.surface - a.surface) * (1.0 / area), (c.surface - a.surface) * (1.0 / area))
  rightward = to_b * (c.at.y - a.at.y) - to_c * (b.at.y - a.at.y)
  downward = to_c * (b.at.x - a.at.x) - to_b * (c.at.x - a.at.x)

  (top, middle, bottom) = from_the_top(a.at, b.at, c.at)
  (long, upper, lower) = (Edge(top, bottom), Edge(top, middle), Edge(middle, bottom))
  for row in nearest(top.y)..nearest(bottom.y) {
    y = F64(row) + 0.5
    one_end = long.column_at(y)
    other_end = if row < nearest(middle.y) { upper.column_at(y) } else { lower.column_at(y) }
    first = min(one_end, other_end)
    var surface = a.surface + downward * (y - a.at.y) + rightward * (F64(first) + 0.5 - a.at.x)
    for column in first..max(one_end, other_end) {
      index = Int(row) * @sprite.width + column
      if F32(surface.depth) < @depths[index] {
        @depths[index] = F32(surface.depth)
        @sprite.pixels.store_le32(4 * index, shade(surface, column, row))
      }

      surface += rightward
    }
  }
}

// Smooths an outline, by half covering the blank pixels on either side of a line along it.
pub fn Raster.soften(edit self, from: Corner, to: Corner, shade: fn(Surface, u16, u16) -> Pixel) {
  along = to.at - from.at
  is_steep = along.y.abs() > along.x.abs()
  (start, end) = if is_steep { (from.at.y, to.at.y) } else { (from.at.x, to.at.x) }
  for step in nearest(min(start, end))..nearest(max(start, end)) {
    here = from + (to - from) * ((F64(step) + 0.5 - start) / (end - start))
    across = if is_steep { here.at.x } else { here.at.y }
    for beside in nearest(across) - 1..=nearest(across) {
      (column, row) = if is_steep { (beside, step) } else { (step, beside) }
      opacity = color.to_byte(1.0 - (F64(beside) + 0.5 - across).abs())
      byte = 4 * (Int(row) * @sprite.width + column)
      if opacity > @sprite.pixels[byte + 3] {
        @sprite.pixels.store_le32(byte, shade(here.surface, column, row))
        @sprite.pixels[byte + 3] = opacity
      }
    }
  }
}

// Rounds a number from 0 to 65,535. Adding 2 to the 52nd leaves the answer in a float's low bits,
// which in Wasm is much quicker than a conversion.
pub inline fn nearest(number: F64) -> u16 { u16.wrap((number + 4_503_599_627_370_496.0).bits()) }

fn from_the_top(a: Point, b: Point, c: Point) -> (Point, Point, Point) {
  (high, low) = if a.y < b.y { (a, b) } else { (b, a) }
  if c.y < high.y { (c, high, low) } else if c.y < low.y { (high, c, low) } else { (high, low, c) }
}

// Two triangles that share an edge work it out alike, so there are no gaps between them.
data Edge { top: Point, slant: F64 }

fn Edge.new(top: Point, bottom: Point) -> Edge {
  Edge { top, slant: (bottom.x - top.x) / (bottom.y - top.y) }
}

fn Edge.column_at(self, y: F64) -> u16 { nearest(@top.x + @slant * (y - @top.y)) }
