// The canvas, and the loop that moves and paints the yard on it.
import browser
import ./engine
import ./paint/painter { Painter }
import ./yard/cloth { tick_seconds }
import ./yard/plan

// A slow machine gets a slower yard, and not ever longer frames. A hidden tab gets no frames at
// all.
const most_ticks_a_frame = 4.0

pub view Stage() {
  <canvas
    role="img"
    aria-label="A yard of sheets on washing lines"
    on.mount={await animate(element)}
  ></canvas>
}

fn animate(canvas: HTMLCanvasElement) {
  context = canvas.get_context("2d") else return
  layout = if canvas.client_width < canvas.client_height { plan.narrow } else { plan.wide }
  var world = engine.start(layout, Random.below(1_000_000))
  var artist = Painter(context, layout)
  var last_frame = await Window.next_frame()
  var ticks_due = 0.0
  loop {
    now = await Window.next_frame()
    ticks_due = min(ticks_due + (now - last_frame) / 1000.0 / tick_seconds, most_ticks_a_frame)
    last_frame = now

    // Rounding keeps a 60 Hz screen at one tick a frame, though its frames come a little unevenly.
    ticks = ticks_due.round_half_ceiling()
    ticks_due -= ticks
    engine.advance(edit world, 0.35, ticks.to_int_clamped())

    if fit(canvas) { artist = Painter(context, layout) } else if ticks == 0.0 { continue }
    artist.paint(engine.scene_of(world, artist.pen.viewport))
  }
}

// Gives the canvas a pixel for each one that it covers on the screen. Returns true if it changed.
fn fit(canvas: HTMLCanvasElement) -> Bool {
  density = min(window.device_pixel_ratio, 2.0)
  width = (F64(canvas.client_width) * density).to_int_clamped(low: 1)
  height = (F64(canvas.client_height) * density).to_int_clamped(low: 1)
  if canvas.width == width and canvas.height == height { return false }
  canvas.width = width
  canvas.height = height
  true
}
