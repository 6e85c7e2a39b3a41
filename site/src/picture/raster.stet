// A 2D canvas can't shade a triangle smoothly or hide one fold behind another, so cloth is drawn
// here, a pixel at a time, and handed to the canvas as an image.
import ../yard/space { Point, signed_area }
import ./color { Color, to_byte }

// What's known about the cloth at a corner of a triangle, and is blended across it.
pub data Surface { u: F64 = 0.0, v: F64 = 0.0, light: F64 = 0.0, wetness: F64 = 0.0 }
pub Surface is vector

// `at` is in pixels.
pub data Corner { at: Point, depth: F64, surface: Surface = Surface {} }

// There are four bytes for each pixel, which are red, green, blue and opacity.
pub data Sprite { left: Int, top: Int, width: Int, height: Int, pixels: List<u8> }

pub data Raster { sprite: Sprite, depths: List<F32> }

// Makes a blank raster that's just large enough for these corners.
pub fn Raster.around(corners: [Corner]) -> Raster {
  var low = corners[0].at, high = corners[0].at
  for corner in corners {
    low = Point { x: min(low.x, corner.at.x), y: min(low.y, corner.at.y) }
    high = Point { x: max(high.x, corner.at.x), y: max(high.y, corner.at.y) }
  }

  (left, top) = (low.x.to_int_clamped() - 2, low.y.to_int_clamped() - 2)
  (width, height) = (high.x.to_int_clamped() + 3 - left, high.y.to_int_clamped() + 3 - top)
  Raster {
    sprite: Sprite { left, top, width, height, pixels: List.filled(4 * width * height, u8(0)) },
    depths: List.filled(width * height, F32.infinity()),
  }
}

// Fills a triangle wherever it's nearer than what's there. With `is_soft`, it also fades out over
// one pixel of any blank space around it, which smooths the outline.
pub fn Raster.fill(
  edit self,
  a: Corner,
  b: Corner,
  c: Corner,
  is_soft: Bool,
  shade: fn(Surface, Point) -> Color,
) {
  area = signed_area(a.at, b.at, c.at)
  if area.abs() < 0.01 { return }

  // A corner's weight, times its height above the far side, is a distance from that side.
  heights = [(b, c), (c, a), (a, b)].map(((from, to)) => area.abs() / (to.at - from.at).length())
  margin = if is_soft { 1.0 } else { 0.0 }
  (left, right) = extent(a.at.x, b.at.x, c.at.x, margin)
  (top, bottom) = extent(a.at.y, b.at.y, c.at.y, margin)
  per_area = 1.0 / area
  for y in top..=bottom {
    for x in left..=right {
      at = Point { x: F64(x), y: F64(y) }
      of_a = signed_area(b.at, c.at, at) * per_area
      of_b = signed_area(c.at, a.at, at) * per_area
      of_c = 1.0 - of_a - of_b
      index = (y - @sprite.top) * @sprite.width + x - @sprite.left
      var opacity: u8 = 255
      if of_a > -1e-9 and of_b > -1e-9 and of_c > -1e-9 {
        depth = F32(a.depth * of_a + b.depth * of_b + c.depth * of_c)
        if depth >= @depths[index] { continue }
        @depths[index] = depth
      } else {
        if not is_soft { continue }
        opacity = to_byte(1.0 + min(of_a * heights[0], min(of_b * heights[1], of_c * heights[2])))
        if opacity <= @sprite.pixels[4 * index + 3] { continue }
      }

      surface = a.surface * of_a + b.surface * of_b + c.surface * of_c
      @sprite.put(index, shade(surface, at), opacity)
    }
  }
}

// The first and last pixel that three corners span in one direction.
fn extent(a: F64, b: F64, c: F64, margin: F64) -> (Int, Int) {
  (low, high) = (min(a, min(b, c)) - margin, max(a, max(b, c)) + margin)
  (low.ceil().to_int_clamped(), high.floor().to_int_clamped())
}

fn Sprite.put(edit self, index: Int, shade: Color, opacity: u8) {
  @pixels[4 * index] = to_byte(shade.red)
  @pixels[4 * index + 1] = to_byte(shade.green)
  @pixels[4 * index + 2] = to_byte(shade.blue)
  @pixels[4 * index + 3] = opacity
}
