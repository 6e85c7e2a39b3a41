// Paints a whole frame, from the back of the yard to the front.
import browser
import ../engine { Scene }
import ../picture/viewport { Viewport }
import ../yard/plan { Plan }
import ./pen { Pen }
import ./washing

// A painter suits one plan, and one size of canvas.
pub type Painter { pub readonly pen: Pen, spares: List<CanvasRenderingContext2D> }

pub fn Painter.new(context: CanvasRenderingContext2D, layout: Plan) -> Painter {
  fitted = Viewport(layout, F64(context.canvas.width), F64(context.canvas.height))
  Painter {
    pen: Pen { context, viewport: fitted },
    spares: layout.places.map(_ => spare_canvas(1, 1)),
  }
}

fn spare_canvas(width: Int, height: Int) -> CanvasRenderingContext2D {
  canvas = document.create_element("canvas")
  canvas.width = width
  canvas.height = height
  canvas.get_context("2d") else panic("a new canvas has a 2D context")
}

pub fn Painter.paint(self, scene: Scene) {
  @pen.context.clear_rect(0, 0, @pen.viewport.width, @pen.viewport.height)
  for line in reverse 0..scene.lines.size { @paint_row(scene, line) }
}

fn Painter.paint_row(self, scene: Scene, line: Int) {
  washing.paint_line(@pen, scene.lines[line])
  for index, sheet in scene.sheets {
    if sheet.line == line { washing.paint_sheet(@pen, @spares[index], sheet) }
  }

  for spot in scene.pegs {
    if scene.sheets[spot.sheet].line == line { washing.paint_peg(@pen, spot) }
  }
}
