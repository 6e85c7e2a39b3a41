// Simple shapes on a canvas.
import browser
import math { tau }
import ../picture/viewport { Viewport }
import ../yard/space { Vector }

pub data Pen { context: CanvasRenderingContext2D, viewport: Viewport }

// While `draw` runs, the pen works in meters from a place in the yard, with y pointing up.
pub fn Pen.at(self, place: Vector, draw: fn()) {
  (pixel, meter) = (@viewport.pixel(place), @viewport.meter(place.z))
  @context.set_transform(meter, 0, 0, -meter, pixel.x, pixel.y)
  draw()
  @context.reset_transform()
}

pub fn Pen.oval(
  self,
  color: Str,
  x: F64,
  y: F64,
  half_width: F64,
  half_height: F64,
  tilt: F64 = 0.0,
) {
  @context.fill_style = color
  @context.begin_path()
  @context.ellipse(x, y, half_width, half_height, tilt, 0, tau)
  @context.fill()
}

pub fn Pen.disc(self, color: Str, x: F64, y: F64, radius: F64) {
  @oval(color, x, y, radius, radius)
}

pub fn Pen.stroke(self, color: Str, width: F64, points: [(F64, F64)]) {
  @context.stroke_style = color
  @context.line_width = width
  @context.line_cap = :round
  @context.line_join = :round
  @trace(points)
  @context.stroke()
}

pub fn Pen.box(self, color: Str, x: F64, y: F64, width: F64, height: F64) {
  @context.fill_style = color
  @context.fill_rect(x, y, width, height)
}

pub fn Pen.shape(self, color: Str, points: [(F64, F64)]) {
  @context.fill_style = color
  @trace(points)
  @context.fill()
}

fn Pen.trace(self, points: [(F64, F64)]) {
  @context.begin_path()
  for (x, y) in points { @context.line_to(x, y) }
}
