// The posts, lines, sheets and pegs.
import browser
import ../engine { SheetPicture }
import ../yard/line { post_height }
import ../yard/sheet { check_radius }
import ../yard/space { Vector }
import ../yard/yard { PegSpot }
import ./pen { Pen }

pub fn paint_line(pen: Pen, rope: [Vector]) {
  for end in [rope[0], rope[rope.size - 1]] { pen.at(Vector { ..end, y: 0.0 }, () => post(pen)) }
  points = rope.map(at => pen.viewport.pixel(at)).map(pixel => (pixel.x, pixel.y))
  meter = pen.viewport.meter(rope[0].z)
  pen.stroke("#6f5b45", 0.018 * meter, points)
  pen.stroke("#f1e4c6", 0.009 * meter, points)
}

fn post(pen: Pen) {
  top = post_height + 0.1
  pen.stroke("rgb(30 70 50 / 0.2)", 0.07, [(0.0, 0.0), (0.8, 0.5)])
  pen.stroke("#7c5a3c", 0.085, [(0.0, 0.02), (0.0, top)])
  pen.stroke("#ab8358", 0.036, [(-0.018, 0.02), (-0.018, top)])
  for turn in [-0.025, 0.0, 0.025] {
    pen.stroke("#f1e4c6", 0.013, [
      (-0.044, post_height + turn),
      (0.044, post_height + turn - 0.012),
    ])
  }
}

// Pixels can't be blended straight onto a canvas, so they go by way of a spare one.
pub fn paint_sheet(pen: Pen, spare: CanvasRenderingContext2D, sheet: SheetPicture) {
  sprite = sheet.sprite
  if spare.canvas.width < sprite.width { spare.canvas.width = sprite.width }
  if spare.canvas.height < sprite.height { spare.canvas.height = sprite.height }
  spare.put_image_data(
    ImageData(Uint8ClampedArray(sprite.pixels), sprite.width, sprite.height),
    0,
    0,
  )
  pen.context.scale(sheet.enlargement, sheet.enlargement)

  // The last row and column are blank. Leaving them out keeps an older frame from bleeding in.
  (width, height) = (sprite.width - 1, sprite.height - 1)
  pen.context.draw_image(spare.canvas, 0, 0, width, height, sprite.left, sprite.top, width, height)
  pen.context.reset_transform()
  if sheet.check is some(at) { pen.at(at, () => green_check(pen)) }
}

fn green_check(pen: Pen) {
  pen.disc("#fffbe8", 0.0, 0.0, check_radius)
  pen.disc("#2f7d46", 0.0, 0.0, 0.145)
  pen.stroke("#fffbe8", 0.04, [(-0.07, 0.0), (-0.02, -0.055), (0.07, 0.055)])
}

pub fn paint_peg(pen: Pen, spot: PegSpot, is_hovered: Bool) {
  pen.at(spot.at, () => {
    if is_hovered { pen.disc("rgb(255 250 215 / 0.55)", 0.0, 0.0, 0.13) }
    if spot.holds { peg(pen, 0.16 * (7.0 * spot.at.x).sin()) } else { ring(pen) }
  })
}

fn peg(pen: Pen, tilt: F64) {
  pen.context.rotate(tilt)
  pen.stroke("#8a5f33", 0.044, [(0.0, -0.06), (0.0, 0.065)])
  pen.stroke("#ecc184", 0.031, [(0.0, -0.06), (0.0, 0.065)])
  pen.stroke("#8a5f33", 0.007, [(0.0, -0.07), (0.0, 0.075)])
  pen.stroke("#77808a", 0.013, [(-0.018, 0.008), (0.018, 0.008)])
}

// A ring checks where a peg can be put back.
fn ring(pen: Pen) {
  pen.disc("rgb(31 58 82 / 0.35)", 0.0, 0.0, 0.05)
  pen.context.stroke_style = "#fffbe8"
  pen.context.line_width = 0.014
  pen.context.stroke()
}
