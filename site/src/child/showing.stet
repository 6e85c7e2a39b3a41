// A found child shows herself. If a sheet is in the way of her face, she ducks under its line and
// comes up in front. She ducks back before she runs, so this never changes what she can reach.
import ../yard/cloth { tick_seconds }
import ../yard/plan { Plan }
import ../yard/sheet { Sheet }
import ../yard/space { Eye, Point, Vector }
import ./route { before_line }

// Cloth this near to her face may cover it, as she hops or between its knots.
const face = Point { y: 1.1 }
const room_for_face = 0.28

// How far she has come toward you, and how far she means to, in meters.
pub data Showing { so_far: F64, goal: F64 }

// Takes a tick's step. `feet` are where she was found, and none means that she's still there.
pub fn step_out(out: Showing?, feet: Vector, layout: Plan, sheets: [Sheet]) -> Showing? {
  so_far = out?.so_far else 0.0
  var goal = out?.goal else 0.0
  for sheet in sheets {
    if sheet.is_folded() { continue }
    past_line = feet.z - layout.spans[sheet.place.line].depth
    if past_line >= goal and is_over_face(sheet, toward_you(feet, goal, layout.eye), layout) {
      goal = past_line + before_line
    }
  }

  if goal == 0.0 { none } else { Showing { so_far: min(so_far + stride(so_far), goal), goal } }
}

pub fn Showing.step_back(self) -> Showing? {
  so_far = @so_far - stride(@so_far)
  if so_far > 0.0 { Showing { ..self, so_far } } else { none }
}

pub fn Showing.finished(self) -> Showing { Showing { ..self, so_far: @goal } }

pub fn Showing.is_ducking(self) -> Bool { @so_far < @goal }

// She comes straight down the picture, so she can't leave it by a side.
pub fn toward_you(feet: Vector, meters: F64, eye: Eye) -> Vector {
  z = feet.z - meters
  Vector { x: feet.x * (eye.scale(feet.z) / eye.scale(z)), z }
}

fn is_over_face(sheet: Sheet, feet: Vector, layout: Plan) -> Bool {
  sheet.cloth.knots.any(
    knot => (layout.eye.seen_beside(feet, knot.at) - face).length() < room_for_face
  )
}

// The further she goes the faster, so that even the whole yard takes under a second.
fn stride(so_far: F64) -> F64 { (1.5 + 3.0 * so_far) * tick_seconds }
