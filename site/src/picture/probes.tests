import ../yard/space { Point }
import ./raster { Sprite }

pub fn is_painted(sprite: Sprite, pixel: Point) -> Bool {
  (x, y) = (pixel.x.to_int_clamped() - sprite.left, pixel.y.to_int_clamped() - sprite.top)
  0 <= x < sprite.width
    and 0 <= y < sprite.height
    and sprite.pixels[4 * (y * sprite.width + x) + 3] == 255
}
