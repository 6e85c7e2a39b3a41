// Words for what the child is up to.
import ./child/child { Child }
import ./child/shapes { shape_at }
import ./rules/hiding { Doing, Refuge }
import ./yard/plan { Fabric, Plan }
import ./yard/sheet { Sheet }

pub fn story_of(doing: Doing, layout: Plan) -> Text {
  match doing {
    :hiding(behind) => "Somebody's behind the {layout.places[behind].fabric.title}."
    :running(to) => "She scampers off to the {layout.places[to].fabric.title}!"
    :found => "Found her! She had no cover left in reach."
  }
}

pub fn not_yet(drops: Int, fabric: Fabric) -> Text {
  "Not yet: {drops.with_noun("drop", "drops")} left in the {fabric.title}."
}

// A guess at the shape that she's making, if she's making one.
pub fn guess_at(hider: Child, sheets: [Sheet]) -> Str {
  :hiding(behind) = hider.doing else return ""
  shape_at(hider.runs, hider.seconds, sheets[behind].pegs.bunch_sheet()).guess
}

// What a sheet is worth to her.
pub fn cover_of(refuge: Refuge, is_hers: Bool) -> Text {
  if not refuge.is_up { return "Off the line" }
  if is_hers { return "Hides {refuge.hides_now()}% of her" }
  if refuge.is_held { return "In your hand" }
  if not refuge.is_reachable() { return "Too far for her" }
  if refuge.is_cover() { "Would hide {refuge.hides}% of her" } else { "Too little cover" }
}
