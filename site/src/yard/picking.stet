// What a press at a point of the picture would pick.
import ../rules/pegs { Peg }
import ./hand { Tool }
import ./sheet { peg_pin }
import ./space { Point }
import ./yard { Yard, is_in_basket }

// How near the pointer has to be, in meters of the picture.
pub const peg_reach = 0.17
const cloth_reach = 0.09

pub type Target = peg(sheet: Int, Peg) | basket | cloth(sheet: Int, knot: Int)

// Pegs come first, since they're small, then the basket, and then the sheet that you see there. To
// fold, a check in view comes even before a peg.
pub fn target_at(world: Yard, point: Point, tool: Tool) -> Target? {
  claim if result is some(:peg(sheet, peg)) {
    seen_at(world, sheet, peg) is some(seen) and (seen - point).length() < 0.17
  }

  claim if result is some(:cloth(sheet, _)) { not is_in_basket(world, sheet) }

  // The basket comes before any sheet, and takes no press that's outside it.
  claim if result is not some(:peg(_, _)) { (result == some(:basket)) == world.stand.has(point) }

  // A sheet in view never loses a press to another, nor to a peg if you're folding it by its check.
  claim if sheet_in_view(world, point) is some(shown) and not world.stand.has(point) {
    match result {
      some(:cloth(sheet, _)) => sheet == shown
      some(:peg(_, _)) =>
        tool != :fold or not world.sheets[shown].has_check_at(point, world.plan.eye)
      else => false
    }
  }

  // The basket hides any sheet or check that's behind it.
  if world.stand.has(point) { return peg_near(world, point) else :basket }

  in_view = sheet_in_view(world, point)
  if tool == :fold
      and in_view is some(shown)
      and world.sheets[shown].has_check_at(point, world.plan.eye) {
    return cloth_of(world, shown, point)
  }

  peg_near(world, point) else cloth_of(world, in_view else try sheet_near(world, point), point)
}

fn peg_near(world: Yard, point: Point) -> Target? {
  for spot in world.peg_spots() {
    if world.sheets[spot.sheet].is_folded() { continue }
    seen = world.plan.eye.project(spot.at)
    if (seen - point).length() < peg_reach { return :peg(spot.sheet, spot.peg) }
  }

  none
}

// The sheet whose cloth or check is painted last over a point.
fn sheet_in_view(world: Yard, point: Point) -> Int? {
  world.back_to_front().last_where(index => {
    sheet = world.sheets[index]
    sheet.has_check_at(point, world.plan.eye) or sheet.cloth.covers(point, world.plan.eye)
  })
}

// Where no sheet shows, a press that only just misses one still takes it.
fn sheet_near(world: Yard, point: Point) -> Int? {
  world.back_to_front().last_where(index => {
    knots = world.sheets[index].cloth.knots
    knots.any(knot => (world.plan.eye.project(knot.at) - point).length() < cloth_reach)
  })
}

// A sheet is taken by the knot that's nearest to the press.
fn cloth_of(world: Yard, sheet: Int, point: Point) -> Target {
  :cloth(sheet, world.sheets[sheet].cloth.knot_nearest(point, world.plan.eye))
}

// Where a peg or its ring is in the picture. A folded sheet has neither.
pub spec fn seen_at(world: Yard, sheet: Int, peg: Peg) -> Point? {
  if world.sheets.get(sheet)?.folded is not none { return none }
  place = try world.sheets.get(sheet)?.place
  world.plan.eye.project(peg_pin(place, peg, try world.lines.get(place.line)).at)
}
