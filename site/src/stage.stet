// The canvas, and the loop that moves and paints the yard on it.
import browser
import ./engine { Engine }
import ./pace { Pace }
import ./paint/painter { Painter, spare_canvas }
import ./picture/viewport { Viewport }
import ./play
import ./pointer
import ./yard/picking { Target }
import ./yard/plan
import ./yard/space { Point }

type Cursor = plain | peg | basket | cloth | holding

var layout = plan.wide

// The bottom left corner of the basket's count, in the page's pixels.
var count_corner = Point {}

// What a press would pick, where the mouse is.
var hovered: Target? = none

// Whether the browser has given a canvas back blank since the stage was set, as it does when its
// graphics restart.
var is_wiped = false

table cursor_for(is_down: Bool, target: Target?) -> Cursor {
  _     | some(:peg(_, _))   => :peg
  true  | _                  => :holding
  false | some(:basket)      => :basket
  false | some(:cloth(_, _)) => :cloth
  false | none               => :plain
}

pub view Stage() {
  <canvas
    role="img"
    aria-label="A yard of sheets on washing lines"
    class="cursor-{cursor_for(pointer.is_down, @hovered).name}"
    on.mount={await animate(element)}
    on.pointerdown={pointer.press(event, @layout)}
    on.pointermove={pointer.move(event, @layout)}
    on.pointerup={pointer.lift(event, @layout)}
    on.pointercancel={pointer.cancel(event)}
    on.pointerenter={pointer.follow(event)}
    on.pointerleave={pointer.leave(event)}
  ></canvas>
  if not play.latest.sheets.is_empty() {
    <p class="basket" style.left="{@count_corner.x}px" style.top="{@count_corner.y}px">
      <span>"{play.latest.in_basket()} of {play.latest.sheets.size}"</span>
      <span class="sr-only">" sheets in the basket"</span>
    </p>
  }
}

fn animate(canvas: HTMLCanvasElement) {
  context = canvas.get_context("2d") else return
  backdrop = spare_canvas()
  for surface in [canvas, backdrop.canvas] { surface.on_contextrestored(_ => @is_wiped = true) }
  loop {
    @layout = plan.fitting(Window.size())
    await play_wash(context, backdrop, play.wash_number)
  }
}

fn play_wash(
  context: CanvasRenderingContext2D,
  backdrop: CanvasRenderingContext2D,
  wash_number: Int,
) {
  var world = engine.start(@layout, Random.below(1_000_000))
  _ = fit(context.canvas)
  var artist = set_stage(context, backdrop, edit world)
  var timing = Pace(await Window.next_frame())
  while play.wash_number == wash_number {
    now = await Window.next_frame()
    ticks = timing.ticks_until(now)
    has_turned = follow_window(edit world)
    if fit(context.canvas) or has_turned or @is_wiped {
      artist = set_stage(context, backdrop, edit world)
    } else if ticks == 0 {
      continue
    }

    started = Clock.monotonic()
    wind = F64(play.wind_percent) / 100.0
    play.publish(engine.advance(edit world, play.take_commands(), wind, ticks))
    @hovered = under_mouse(context.canvas, world)
    artist.paint(engine.scene_of(world, artist.pen.viewport, timing.detail), @hovered)
    timing.note_work(Clock.monotonic() - started)
  }
}

fn under_mouse(canvas: HTMLCanvasElement, world: Engine) -> Target? {
  engine.target_at(world, try pointer.hover_point(canvas, @layout), play.tool)
}

// Moves the washing if the window calls for the other layout. Returns true if it did.
fn follow_window(edit world: Engine) -> Bool {
  wanted = plan.fitting(Window.size())
  if wanted == @layout { return false }

  // The commands that are waiting mean the sheets and places of the old layout.
  _ = engine.advance(edit world, play.take_commands(), 0.0, 0)
  engine.move_to(edit world, wanted)
  @layout = wanted
  pointer.forget()
  true
}

// Places the basket for this size of canvas, and returns a painter to suit.
fn set_stage(
  context: CanvasRenderingContext2D,
  backdrop: CanvasRenderingContext2D,
  edit world: Engine,
) -> Painter {
  (width, height) = (max(context.canvas.client_width, 1), max(context.canvas.client_height, 1))
  fitted = Viewport(@layout, F64(width), F64(height))
  stand = fitted.basket_stand(@layout)
  engine.stand_basket(edit world, stand)
  @count_corner = fitted.count_corner(stand)
  @is_wiped = false
  Painter(context, backdrop, @layout)
}

// Gives the canvas a pixel for each one that it covers on the screen. Returns true if it changed.
fn fit(canvas: HTMLCanvasElement) -> Bool {
  density = min(window.device_pixel_ratio, 2.0)
  width = (F64(canvas.client_width) * density).to_int_clamped(low: 1)
  height = (F64(canvas.client_height) * density).to_int_clamped(low: 1)
  if canvas.width == width and canvas.height == height { return false }
  canvas.width = width
  canvas.height = height
  true
}
