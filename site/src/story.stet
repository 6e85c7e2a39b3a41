// A line that says what the child is up to.
import ./child/child { Child }
import ./child/shapes { shape_at }
import ./rules/hiding { Doing }
import ./yard/plan { Plan }

pub fn story_of(doing: Doing, layout: Plan) -> Text {
  match doing {
    :hiding(behind) => "Somebody's behind the {layout.places[behind].fabric.title}."
    :running(to) => "She scampers off to the {layout.places[to].fabric.title}!"
    :found => "Found her! She had no sheet left in reach."
  }
}

// A guess at the shape that she's making, if she's making one.
pub fn guess_at(hider: Child) -> Str {
  if hider.doing is :hiding(_) { shape_at(hider.runs, hider.seconds).guess } else { "" }
}
