// The sky, and the clouds that the wind carries across it.
import browser
import ../picture/color { hex }
import ../yard/wind { Wind }
import ./pen { Pen }

// Each cloud has a starting place, a height as a share of the sky's, and a size.
const clouds = [
  (0.08, 0.62, 0.8), (0.3, 0.3, 0.55), (0.47, 0.52, 1.1), (0.66, 0.25, 0.6), (0.88, 0.66, 0.9),
]

pub fn paint_sky(pen: Pen, horizon: F64, wind: Wind, lateness: F64) {
  blue = pen.context.create_linear_gradient(0, 0, 0, horizon)
  blue.add_color_stop(0, hex(0x8fc4ea).toward(hex(0xb7b0e0), lateness).css())
  blue.add_color_stop(0.65, hex(0xd2e7ee).toward(hex(0xffbe85), lateness).css())
  pen.context.fill_style = blue
  pen.context.fill_rect(0, 0, pen.viewport.width, horizon + 2.0)

  for (start, height, size) in clouds {
    across = (start + 0.004 * size * wind.traveled).floor_mod(1.0)
    x = across * (pen.viewport.width + 3.0 * pen.viewport.zoom) - 1.5 * pen.viewport.zoom
    cloud(pen, x, height * (horizon - pen.viewport.zoom), size * pen.viewport.zoom)
  }
}

// The low sun turns everything a little golden.
pub fn paint_glow(pen: Pen, lateness: F64) {
  if lateness < 0.02 { return }
  pen.box("rgb(255 150 60 / {0.15 * lateness})", 0.0, 0.0, pen.viewport.width, pen.viewport.height)
}

fn cloud(pen: Pen, x: F64, y: F64, size: F64) {
  for (color, lift) in [("#deebf6", 0.0), ("#fcfdfd", 0.04)] {
    pen.oval(color, x, y - lift * size, 0.72 * size, 0.09 * size)
    for (along, radius) in [(-0.36, 0.14), (-0.1, 0.23), (0.2, 0.18), (0.42, 0.11)] {
      pen.oval(
        color,
        x + along * size,
        y - (lift + radius - 0.07) * size,
        1.2 * radius * size,
        radius * size,
      )
    }
  }
}
