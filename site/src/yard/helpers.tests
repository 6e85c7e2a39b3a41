import ./plan { Plan }
import ./yard { Yard }

// A yard with only the white linen in it is quick to run.
pub fn one_sheet() -> Yard { Yard(Plan { ..plan.wide, places: [plan.wide.places[1]] }, 1) }

pub fn run(edit yard: Yard, seconds: Int) {
  for _ in 0..60 * seconds { yard.tick() }
}

// A yard with just one of a layout's sheets, which has that moment lost all its pegs but one.
pub fn on_one_peg(layout: Plan, sheet: Int, last: Int) -> Yard {
  var world = Yard(Plan { ..layout, places: [layout.places[sheet]] }, 1)
  for peg in 0..4 {
    if peg != last { world.sheets[0].pegs.toggle(peg) }
  }

  world
}
