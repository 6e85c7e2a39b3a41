import ../picture/viewport { Viewport }
import ./plan { Plan }
import ./yard { Yard }

// A yard with only the white linen in it is quick to run.
pub fn one_sheet() -> Yard { Yard(Plan { ..plan.wide, places: [plan.wide.places[1]] }, 1) }

pub fn run(edit yard: Yard, seconds: Int) {
  for _ in 0..60 * seconds { yard.tick() }
}

// A yard with just one of a layout's sheets, which has that moment lost all its pegs but one.
pub fn on_one_peg(layout: Plan, sheet: Int, last: Int) -> Yard {
  var world = Yard(Plan { ..layout, places: [layout.places[sheet]] }, 1)
  for peg in 0..4 {
    if peg != last { world.sheets[0].pegs.toggle(peg) }
  }

  world
}

// The sheets' numbers on the two-line layout.
pub const stripes = 0
pub const linen = 1
pub const gingham = 2
pub const daisies = 3
pub const mint = 4
pub const dots = 5
pub const lavender = 6

// Lets all but `drops` of a sheet's water evaporate.
pub fn dry_to(edit world: Yard, sheet: Int, drops: Int) {
  edit held = world.sheets[sheet].water
  for patch in 0..held.patches.size {
    while held.patches[patch] > 0 and held.in_cloth() > drops { held.evaporate(patch) }
  }
}

pub fn dry_yard(layout: Plan = plan.wide) -> Yard {
  var world = Yard(layout, 1)
  world.stand = Viewport(layout, 1280.0, 600.0).basket_stand(layout)
  for sheet in 0..7 { dry_to(edit world, sheet, 0) }
  world
}

pub fn pegs_of(world: Yard, sheet: Int) -> Int {
  [0, 1, 2, 3].count(peg => world.sheets[sheet].pegs.holds(peg))
}

pub fn unpeg(edit world: Yard, sheet: Int, count: Int = 4) {
  for peg in 0..count { world.sheets[sheet].pegs.toggle(peg) }
}

// Runs on until she has looked round.
pub fn next_look(edit world: Yard) {
  world.tick()
  while world.ticks % 10 != 0 { world.tick() }
}
