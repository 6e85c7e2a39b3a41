// Fits the picture of the yard to a canvas.
import ../yard/basket { Stand }
import ../yard/line { post_height }
import ../yard/plan { Plan, foreground }
import ../yard/space { Eye, Point, Vector }

// At least this much sky always shows, in meters. style.css fits the title and the ledger into it.
const headroom = 1.15

const least_basket_pixels = 46.0

// `zoom` is in pixels to the meter, and `origin` is the pixel at the foot of the front line's
// middle.
pub data Viewport { eye: Eye, width: F64, height: F64, zoom: F64, origin: Point }

pub fn Viewport.new(plan: Plan, width: F64, height: F64) -> Viewport {
  back = plan.spans[plan.spans.size - 1]
  corner = plan.eye.project(Vector { x: back.reach, y: post_height, z: back.depth })
  needed_height = foreground + corner.y + headroom
  zoom = min(width / (2.0 * plan.half_width()), height / needed_height)
  spare = height - zoom * needed_height
  origin = Point { x: width / 2.0, y: height - zoom * foreground - 0.25 * spare }
  Viewport { eye: plan.eye, width, height, zoom, origin }
}

pub fn Viewport.pixel(self, at: Vector) -> Point {
  point = @eye.project(at)
  Point { x: @origin.x + point.x * @zoom, y: @origin.y - point.y * @zoom }
}

pub fn Viewport.point_at(self, pixel: Point) -> Point {
  Point { x: pixel.x - @origin.x, y: @origin.y - pixel.y } / @zoom
}

// The number of pixels in a meter at this depth.
pub fn Viewport.meter(self, depth: F64) -> F64 { @zoom * @eye.scale(depth) }

// The basket stands to the left of the front line, which is upwind. Where the washing leaves no
// room there, it goes in the corner, and keeps below the foot of the post.
pub fn Viewport.basket_stand(self, plan: Plan) -> Stand {
  corner = @point_at(Point { x: 3.0, y: @height - 2.0 })
  width = max(1.0, least_basket_pixels / @zoom)
  left = max(corner.x, -plan.spans[0].reach - 0.3 - width)
  height = 0.85 * width
  if left + width < plan.places[0].left - 0.5 {
    return Stand { left, bottom: -0.45, width, height }
  }

  bottom = max(corner.y, -0.15 - height)
  Stand { left, bottom, width, height: min(height, -0.01 - bottom) }
}

// The pixel at the bottom left of the basket's count. That lies to the right of the basket, and a
// little lower where there's room, since a sheet on one peg trails on the grass.
pub fn Viewport.count_corner(self, stand: Stand) -> Point {
  foot = @pixel(stand.at(1.0, 0.0))
  Point { x: foot.x + 3.0, y: min(foot.y + 4.0, @height - 2.0) }
}

pub fn Viewport.scaled(self, factor: F64) -> Viewport {
  Viewport {
    eye: @eye,
    width: @width * factor,
    height: @height * factor,
    zoom: @zoom * factor,
    origin: @origin * factor,
  }
}

test "every post fits, whatever the canvas" {
  layout = each(plan.wide, plan.narrow)
  fitted = Viewport(layout, each(320.0, 1440.0), each(300.0, 900.0))
  for span in layout.spans {
    top = fitted.pixel(Vector { x: -span.reach, y: post_height, z: span.depth })
    foot = fitted.pixel(Vector { x: span.reach, z: span.depth })
    expect top.x > 0.0 and top.y > 0.0 and foot.x < fitted.width and foot.y < fitted.height
  }
}
