// Paints a whole frame, from the back of the yard to the front.
import browser
import ../engine { Scene }
import ../picture/viewport { Viewport }
import ../yard/picking { Target }
import ../yard/plan { Plan }
import ../yard/space { Vector }
import ./garden
import ./girl
import ./pen { Pen }
import ./sky
import ./washing
import ./weather
import ./wicker

// A painter suits one plan, and one size of canvas.
pub type Painter {
  pub readonly pen: Pen,
  layout: Plan,
  backdrop: HTMLCanvasElement,
  horizon: F64,
  spares: List<CanvasRenderingContext2D>,
}

// This paints the garden on `backdrop`, which is the only canvas that's kept from frame to frame.
pub fn Painter.new(
  context: CanvasRenderingContext2D,
  backdrop: CanvasRenderingContext2D,
  layout: Plan,
) -> Painter {
  fitted = Viewport(layout, F64(context.canvas.width), F64(context.canvas.height))
  fence_depth = layout.spans[layout.spans.size - 1].depth + 2.3
  backdrop.canvas.width = context.canvas.width
  backdrop.canvas.height = context.canvas.height
  garden.paint_garden(Pen { context: backdrop, viewport: fitted }, fence_depth)
  Painter {
    pen: Pen { context, viewport: fitted },
    layout,
    backdrop: backdrop.canvas,
    horizon: fitted.pixel(Vector { z: fence_depth }).y,
    spares: layout.places.map(_ => spare_canvas()),
  }
}

pub fn spare_canvas() -> CanvasRenderingContext2D {
  canvas = document.create_element("canvas")
  canvas.width = 1
  canvas.height = 1
  canvas.get_context("2d") else panic("a new canvas has a 2D context")
}

// Always test `hovered` with `is`. With `==`, Stet 56's JavaScript takes any target for the basket.
pub fn Painter.paint(self, scene: Scene, hovered: Target?) {
  sky.paint_sky(@pen, @horizon, scene.wind, scene.lateness)
  @pen.context.draw_image(@backdrop, 0, 0)
  for index in scene.back_to_front { weather.paint_shadow(@pen, scene.sheets[index].outline) }
  weather.paint_puddles(@pen, scene.rain)
  for line in reverse 0..scene.lines.size {
    if scene.her_line == line { @paint_her(scene) }
    @paint_row(scene, line, hovered)
  }

  @paint_basket(scene, hovered is some(:basket))

  // Once she's out in front, she goes over the basket too, so that it can't hide her face.
  if scene.her_line is none { @paint_her(scene) }
  weather.paint_long_grass(@pen, scene.wind, scene.stand)
  weather.paint_thistledown(@pen, scene.wind)
  sky.paint_glow(@pen, scene.lateness)
}

fn Painter.paint_her(self, scene: Scene) {
  @pen.at(scene.feet, () => girl.paint_girl(@pen, scene.pose))
}

fn Painter.paint_basket(self, scene: Scene, is_hovered: Bool) {
  wicker.paint_back(@pen, scene.stand, is_hovered)
  for index in scene.pile {
    washing.paint_sheet(@pen, @spares[index], scene.sheets[index])
  }

  wicker.paint_front(@pen, scene.stand)
}

fn Painter.paint_row(self, scene: Scene, line: Int, hovered: Target?) {
  washing.paint_line(@pen, scene.lines[line])
  for index in scene.back_to_front {
    sheet = scene.sheets[index]
    if sheet.line == line { washing.paint_sheet(@pen, @spares[index], sheet) }
  }

  for drip in scene.rain.drips {
    if @layout.nearest_line(drip.at.z) == line { weather.paint_drip(@pen, drip) }
  }

  for spot in scene.pegs {
    if scene.sheets[spot.sheet].line == line {
      is_hovered = hovered is some(:peg(sheet, peg)) and sheet == spot.sheet and peg == spot.peg
      washing.paint_peg(@pen, spot, is_hovered)
    }
  }
}
