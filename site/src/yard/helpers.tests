// Helpers for the tests that run a yard with no page. ../helpers.tests has those for the page.
import ../picture/viewport { Viewport }
import ./commands { obey }
import ./plan { Fabric, Plan }
import ./sheet { Sheet }
import ./space { Point, Vector }
import ./yard { Yard }

// A layout with just one of its places.
pub fn only(fabric: Fabric, layout: Plan) -> Plan {
  Plan { ..layout, places: [layout.places[layout.number_of(fabric)]] }
}

// A yard with one sheet in it is quick to run. That sheet's number is 0.
pub fn one_sheet(fabric: Fabric = :linen, layout: Plan = plan.wide, seed: Int = 1) -> Yard {
  Yard(only(fabric, layout), seed)
}

pub fn run(edit yard: Yard, seconds: Int) {
  for _ in 0..60 * seconds { yard.tick() }
}

// The sheets' numbers on the two-line layout.
pub const stripes = 0
pub const linen = 1
pub const gingham = 2
pub const daisies = 3
pub const mint = 4
pub const dots = 5
pub const lavender = 6

// Lets all but `drops` of a sheet's water evaporate.
pub fn dry_to(edit world: Yard, sheet: Int, drops: Int) {
  edit held = world.sheets[sheet].water
  for patch in 0..held.patches.size {
    while held.patches[patch] > 0 and held.in_cloth() > drops { held.evaporate(patch) }
  }
}

pub fn dry_yard(layout: Plan = plan.wide) -> Yard {
  var world = Yard(layout, 1)
  world.stand = Viewport(layout, 1280.0, 600.0).basket_stand(layout)
  for sheet in 0..7 { dry_to(edit world, sheet, 0) }
  world
}

pub fn pegs_of(world: Yard, sheet: Int) -> Int {
  [0, 1, 2, 3].count(peg => world.sheets[sheet].pegs.holds(peg))
}

// Pulls out each of a sheet's pegs that's in, apart from those in `leaving`.
pub fn unpeg(edit world: Yard, sheet: Int, leaving: [Int] = []) {
  for peg in 0..4 {
    if world.sheets[sheet].pegs.holds(peg) and not leaving.has(peg) {
      obey(edit world, :toggle_peg(sheet, peg))
    }
  }
}

// Puts back each of a sheet's pegs that's out.
pub fn peg_up(edit world: Yard, sheet: Int) {
  for peg in 0..4 {
    if not world.sheets[sheet].pegs.holds(peg) { obey(edit world, :toggle_peg(sheet, peg)) }
  }
}

// Where to press for a peg or its ring.
pub fn peg_point(world: Yard, sheet: Int, peg: Int) -> Point {
  world.plan.eye.project(world.peg_spots()[4 * sheet + peg].at)
}

// Where to press for the knot in the middle of a sheet.
pub fn cloth_point(world: Yard, sheet: Int) -> Point {
  world.plan.eye.project(world.sheets[sheet].cloth.at(12, 18))
}

// Where a sheet is in the yard, as the average of its knots.
pub fn center_of(hung: Sheet) -> Vector {
  var sum = Vector {}
  for knot in hung.cloth.knots { sum += knot.at }
  sum / F64(hung.cloth.knots.size)
}

// Runs on until she has looked round.
pub fn next_look(edit world: Yard) {
  world.tick()
  while world.ticks % 10 != 0 { world.tick() }
}
