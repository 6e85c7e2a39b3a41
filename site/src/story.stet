// A line that says what the child is up to.
import ./rules/hiding { Doing }
import ./yard/plan { Plan }

pub fn story_of(doing: Doing, layout: Plan) -> Text {
  match doing {
    :hiding(behind) => "Somebody is giggling behind the {layout.places[behind].fabric.title}."
    :running(to) => "She scampers off to the {layout.places[to].fabric.title}!"
    :found => "Found her! She had no sheet left in reach."
  }
}
