import ./plan { Plan }
import ./yard { Yard }

// A yard with only the white linen in it is quick to run.
pub fn one_sheet() -> Yard { Yard(Plan { ..plan.wide, places: [plan.wide.places[1]] }, 1) }

pub fn run(edit yard: Yard, seconds: Int) {
  for _ in 0..60 * seconds { yard.tick() }
}
