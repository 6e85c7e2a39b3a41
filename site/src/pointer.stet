// Turns the pointer's events on the canvas into commands, and its pixels into points.
import browser
import ./picture/viewport { Viewport }
import ./play
import ./yard/commands { Command }
import ./yard/plan { Plan }
import ./yard/space { Point }

// The pixel that the mouse is at, while it's over the canvas. The yard may move under it.
var hover: Point? = none

// You have one hand in the yard, so other fingers are ignored while this pointer is down.
var pressed: Int? = none

pub live is_down = @pressed is not none

pub fn press(event: PointerEvent, layout: Plan) {
  if event.button != 0 or (@pressed is some(id) and id != event.id) { return }
  point = point_of(event, layout) else return
  @pressed = event.id
  play.send(:press(point, play.tool))
}

pub fn move(event: PointerEvent, layout: Plan) {
  follow(event)
  point = point_of(event, layout) else return
  if @pressed == event.id { play.send(:drag(point)) }
}

pub fn lift(event: PointerEvent, layout: Plan) {
  point = point_of(event, layout) else return cancel(event)
  if @pressed == event.id { let_go(:release_at(point)) }
}

// You didn't choose where to let go, so nothing goes in the basket.
pub fn cancel(event: PointerEvent) {
  if @pressed == event.id { let_go(:release) }
}

pub fn follow(event: PointerEvent) {
  if not event.touch { @hover = pixel_under(event) }
}

pub fn leave(event: PointerEvent) {
  if not event.touch { @hover = none }
}

// Once the washing has moved, a pointer that's still down does nothing until it's pressed again.
pub fn forget() { @pressed = none }

fn let_go(how: Command) {
  if @pressed.take() is not none { play.send(how) }
}

// A button that's released in another window is never reported.
task let_go_on_leaving {
  loop {
    await Window.wait_for(["blur"])
    let_go(:release)
  }
}

// Where the mouse is in the picture as that's drawn now, if it's over the canvas.
pub fn hover_point(canvas: HTMLCanvasElement, layout: Plan) -> Point? {
  pixel = try @hover
  box = canvas.get_bounding_client_rect()
  point_at(pixel, box.width, box.height, layout)
}

fn point_of(event: PointerEvent, layout: Plan) -> Point? {
  point_at(pixel_under(event), event.width, event.height, layout)
}

fn pixel_under(event: PointerEvent) -> Point { Point { x: event.x, y: event.y } }

// The point of the picture that a pixel shows, on a canvas of this size. Between a turn of the
// screen and the next frame, a pixel means no place in either layout.
fn point_at(pixel: Point, width: F64, height: F64, layout: Plan) -> Point? {
  if plan.fitting(Window.size()) != layout { return none }
  Viewport(layout, width, height).point_at(pixel)
}
