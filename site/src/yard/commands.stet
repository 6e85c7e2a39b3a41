// What you can do in the yard, with the pointer or with buttons.
import ../rules/pegs { Peg }
import ./cloth { Pin }
import ./hand { Grip, Tool }
import ./sheet { Sheet }
import ./space { Point, Vector }
import ./yard { Sweep, Yard }

// How near the pointer has to be, in meters of the picture.
const peg_reach = 0.17
const cloth_reach = 0.09

// You hold a hanging sheet this far in front of its line.
const arm_length = 0.42

const button_grip_seconds = 3.0

pub type Command =
  | press(Point, Tool)
  | drag(Point)
  | release
  | toggle_peg(sheet: Int, Peg)
  | lift(sheet: Int)
  | wring(sheet: Int)

pub type Target = peg(sheet: Int, Peg) | cloth(sheet: Int, knot: Int)

pub fn obey(edit world: Yard, command: Command) {
  // Only the passing of time moves water or the child.
  claim has_same_water(world.sheets, old world.sheets) and identical(world.child, old world.child)

  match command {
    :press(point, tool) => press(edit world, point, tool)
    :drag(point) => {
      pull_to(edit world, point)
      sweep_to(edit world, point)
    }
    :release => release(edit world)
    :toggle_peg(sheet, peg) => world.sheets[sheet].pegs.toggle(peg)
    :lift(sheet) => lift(edit world, sheet)
    :wring(sheet) => world.grip = Grip {
      sheet,
      grasp: :wring(0.0),
      seconds_left: button_grip_seconds,
    }
  }
}

spec fn has_same_water(later: [Sheet], earlier: [Sheet]) -> Bool {
  later.size == earlier.size
    and every index in 0..later.size { identical(later[index].water, earlier[index].water) }
}

// Finds what's under the pointer. Pegs come first, since they're small, and then the front sheets.
pub fn target_at(world: Yard, point: Point) -> Target? {
  eye = world.plan.eye
  for spot in world.peg_spots() {
    if (eye.project(spot.at) - point).length() < peg_reach { return :peg(spot.sheet, spot.peg) }
  }

  for index, sheet in world.sheets {
    misses = sheet.cloth.knots.map(knot => (eye.project(knot.at) - point).length())
    least = try misses.min()
    if least < cloth_reach { return :cloth(index, try misses.find(least)) }
  }

  none
}

fn release(edit world: Yard) {
  world.grip = none
  world.sweep = none
}

fn press(edit world: Yard, point: Point, tool: Tool) {
  release(edit world)
  match target_at(world, point) else return {
    :peg(sheet, peg) => {
      world.sheets[sheet].pegs.toggle(peg)
      world.sweep = Sweep { from: point, puts_back: world.sheets[sheet].pegs.holds(peg) }
    }
    :cloth(sheet, _) if tool == :wring and world.sheets[sheet].is_up() => world.grip = Grip {
      sheet,
      grasp: :wring(0.0),
    }
    :cloth(sheet, knot) => {
      at = world.sheets[sheet].cloth.knots[knot].at
      world.grip = Grip { sheet, grasp: :tug(Pin { knot, at }, at) }
    }
  }
}

fn pull_to(edit world: Yard, point: Point) {
  grip = world.grip else return
  :tug(held, _) = grip.grasp else return
  span = world.plan.spans[world.sheets[grip.sheet].place.line]

  // A sheet can't be pulled into the ground, and a loose one has to land in sight if it's dropped.
  (forward, reach) = if world.sheets[grip.sheet].is_up() {
    (arm_length, span.reach)
  } else {
    (0.05, span.reach - 0.8)
  }

  aim = world.plan.eye.unproject(point, span.depth - forward)
  goal = Vector { x: aim.x.clamp(-reach, reach), y: aim.y.clamp(0.1, 3.2), z: aim.z }
  world.grip = Grip { ..grip, grasp: :tug(held, goal) }
}

// Does to each peg that the pointer has passed what was done to the first.
fn sweep_to(edit world: Yard, point: Point) {
  sweep = world.sweep else return
  for spot in world.peg_spots() {
    is_passed = world.plan.eye.project(spot.at).distance_to_segment(sweep.from, point) < peg_reach
    if is_passed and spot.holds != sweep.puts_back {
      world.sheets[spot.sheet].pegs.toggle(spot.peg)
    }
  }

  world.sweep = Sweep { ..sweep, from: point }
}

// Raises a sheet by the middle of its bottom hem.
fn lift(edit world: Yard, sheet: Int) {
  place = world.sheets[sheet].place
  knot = cloth.knot_count - 1 - cloth.across / 2
  held = Pin { knot, at: world.sheets[sheet].cloth.knots[knot].at }
  goal = Vector { x: place.middle(), y: 2.5, z: world.plan.spans[place.line].depth - arm_length }
  world.grip = Grip { sheet, grasp: :tug(held, goal), seconds_left: button_grip_seconds }
}
