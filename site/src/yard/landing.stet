// Keeps a loose sheet in sight. Two things keep that rule, and two more leave them less to do.
//
// - `glide_into_sight` brings the sheet back, on each tick that nothing holds it.
// - `settle_in_sight` puts it there at once, after a turn of the screen.
// - `eased` spares it most of the wind, so that it doesn't blow far.
// - `carrying_reach` stops your hand short of the posts, so that it isn't dropped far out.
//
// The last two aren't enough by themselves, since a sheet can be streaming out of the picture when
// its last peg goes.
import ./cloth { tick_seconds }
import ./line { Line }
import ./plan { Plan, Span, foreground }
import ./sheet { Sheet, hangs_on, check_radius }
import ./space { Point, Vector }
import ./wind { Wind }

// A loose sheet is brought this far inside the picture.
const inside_edge = 0.02

// It glides this share of the way in a tick, at no more than this many meters a second.
const gliding_share = 0.1
const gliding_speed = 1.5

// It feels this share of the wind.
const wind_share = 0.2

// You can carry it to within this many meters of a post.
const post_clearance = 0.8

// Moves a loose sheet toward the picture for a tick, if any of it would land outside.
pub fn glide_into_sight(edit loose: Sheet, layout: Plan) {
  step = way_into_sight(loose, layout) * gliding_share
  loose.cloth.shift(step.tied_to(Vector {}, gliding_speed * tick_seconds))
}

// Lets a newly hung sheet fall into its folds, and puts it in the picture if it's loose.
pub fn settle_in_sight(edit hung: Sheet, layout: Plan, line: Line) {
  claim hangs_on(hung, line)
  claim identical(hung, Sheet { ..old hung, cloth: hung.cloth })

  hung.settle(line)
  if not hung.is_up() { hung.cloth.shift(way_into_sight(hung, layout)) }
}

// The wind as a loose sheet feels it.
pub fn eased(wind: Wind) -> Wind { Wind { ..wind, strength: wind_share * wind.strength } }

// How far to each side of a line's middle you can carry one of its sheets.
pub fn carrying_reach(span: Span) -> F64 { span.reach - post_clearance }

// How far a loose sheet has to move for every screen to show it. This leaves room for its check
// even while it's wet, since it may dry where it lies.
fn way_into_sight(loose: Sheet, layout: Plan) -> Vector {
  var way = step_inside(loose.place_for_check(), check_radius + inside_edge, layout)
  for knot in loose.cloth.knots {
    needed = step_inside(knot.at, inside_edge, layout)
    if needed.x.abs() > way.x.abs() { way.x = needed.x }
    way.z = max(way.z, needed.z)
  }

  way
}

// How far one spot has to move along the grass, to land with `margin` to spare on every screen.
fn step_inside(at: Vector, margin: F64, layout: Plan) -> Vector {
  z = max(at.z, layout.eye.ground_at(Point { y: margin - foreground }).z)
  reach = layout.half_width() / layout.eye.scale(z) - margin
  Vector { x: at.x.clamp(-reach, reach) - at.x, z: z - at.z }
}
