// Carries out what you do in the yard, with the pointer or with buttons.
import ../rules/pegs { Peg, peg_count }
import ./cloth { Pin }
import ./commands_spec {
  brought_out, has_same_water, held_after, is_aimed_at, is_on_top, is_swept, offered, sweep_after,
  sweep_of, taken_in,
}
import ./hand { Grasp, Grip, Sweep, Tool, wrung_by }
import ./landing
import ./picking { peg_reach, seen_at, target_at }
import ./sheet { Folded, Sheet, peg_pin }
import ./space { Point, Vector }
import ./yard { Refusal, Yard, is_in_basket, is_tidy }

// You hold a hanging sheet this far in front of its line, and a loose one this far.
const arm_length = 0.42
const carrying_length = 0.05

const button_grip_seconds = 3.0

pub type Command =
  | press(Point, Tool)
  | drag(Point)
  | release
  | release_at(Point)
  | toggle_peg(sheet: Int, Peg)
  | lift(sheet: Int)
  | wring(sheet: Int)
  | fold(sheet: Int)
  | hang_out(sheet: Int)

pub fn obey(edit world: Yard, command: Command) {
  // Only the passing of time moves water or the child.
  claim has_same_water(world.sheets, old world.sheets) and identical(world.child, old world.child)
  claim identical(world.plan, old world.plan) and world.ticks == old world.ticks

  // A sheet goes into the basket or comes out just when it's asked to, and the rest keep their
  // order.
  spec going_in = taken_in(command, old world)
  spec coming_out = brought_out(command, old world)
  claim every index, sheet in world.sheets {
    if going_in == index {
      sheet.folded?.tick == world.ticks and is_on_top(world.sheets, index)
    } else if coming_out == index {
      not sheet.is_folded()
    } else {
      sheet.folded == (old world).sheets[index].folded
    }
  }

  claim if is_tidy(old world) { is_tidy(world) }

  // That sheet loses all its pegs or gets all four. Any other peg goes in or out just when the
  // command is aimed at it.
  claim every index, sheet in world.sheets {
    every peg in 0..peg_count {
      has_moved = sheet.pegs.holds(peg) != (old world).sheets[index].pegs.holds(peg)
      if going_in == index or coming_out == index {
        sheet.pegs.holds(peg) == (coming_out == index)
      } else {
        has_moved == is_aimed_at(command, old world, index, peg)
      }
    }
  }

  // A wet sheet is refused with its count as it is now, and that changes no sheet.
  claim if offered(command, old world) is some(wet) and going_in is none {
    drops = world.sheets[wet].water.patches.sum()
    identical(world.sheets, old world.sheets)
      and world.refusal is some(refusal)
      and (refusal.sheet, refusal.drops, refusal.tick) == (wet, drops, world.ticks)
  } else {
    world.refusal == old world.refusal
  }

  claim identical(sweep_of(world.hand), sweep_after(command, old world))
  claim world.hand.sheet() == held_after(command, old world)

  // A wring begins only when you ask for one.
  claim if wrung_by(world.hand) is some(wrung) and wrung_by(old world.hand) != wrung {
    command is :wring(_) | :press(_, :wring)
  }

  // While a sheet is in your hand, only a peg's own checkbox can move a peg.
  claim if world.hand is :holding(_) and command is not :toggle_peg(_, _) {
    every index, sheet in world.sheets { identical(sheet.pegs, (old world).sheets[index].pegs) }
  }

  match command {
    :press(point, tool) => press(edit world, point, tool)
    :drag(point) if world.hand is :sweeping(_) => sweep_to(edit world, point)
    :drag(point) => pull_to(edit world, point)
    :release => release(edit world, is_over_basket: false)
    :release_at(point) => release(edit world, is_over_basket: world.stand.has(point))
    :toggle_peg(sheet, _) | :lift(sheet) | :wring(sheet) | :fold(sheet)
      if world.sheets[sheet].is_folded() => return
    :toggle_peg(sheet, peg) => world.sheets[sheet].pegs.toggle(peg)
    :lift(sheet) => lift(edit world, sheet)
    :wring(sheet) => wring(edit world, sheet)
    :fold(sheet) => fold(edit world, sheet)
    :hang_out(sheet) => if world.sheets[sheet].is_folded() { hang_out(edit world, sheet) }
  }
}

fn press(edit world: Yard, point: Point, tool: Tool) {
  match target_at(world, point, tool) {
    none => world.hand = :empty
    some(:peg(sheet, peg)) => {
      world.sheets[sheet].pegs.toggle(peg)
      world.hand = :sweeping(Sweep { from: point, puts_back: world.sheets[sheet].pegs.holds(peg) })
    }
    some(:basket) => match world.pile().last() {
      some(top) => hang_out(edit world, top)
      none => world.hand.ignore_press()
    }
    some(:cloth(sheet, _)) if tool == :fold => {
      fold(edit world, sheet)
      if not world.sheets[sheet].is_folded() { world.hand.ignore_press() }
    }
    some(:cloth(sheet, _)) if tool == :wring and world.sheets[sheet].is_up() =>
      world.hand = :holding(Grip { sheet, grasp: :wring(0.0) })
    some(:cloth(sheet, knot)) => {
      at = world.sheets[sheet].cloth.knots[knot].at
      world.hand = :holding(Grip { sheet, grasp: :tug(Pin { knot, at }, at) })
    }
  }
}

fn release(edit world: Yard, is_over_basket: Bool) {
  if edit world.hand is :holding(grip) and grip.ignores_press {
    grip.ignores_press = false
  } else if is_over_basket and carried(world) is some(sheet) {
    fold(edit world, sheet)
  } else {
    world.hand = :empty
  }
}

fn pull_to(edit world: Yard, point: Point) {
  :holding(grip) = world.hand else return
  if grip.ignores_press { return }
  :tug(held, _) = grip.grasp else return
  span = world.plan.spans[world.sheets[grip.sheet].place.line]

  (forward, reach) = if world.sheets[grip.sheet].is_up() {
    (arm_length, span.reach)
  } else {
    (carrying_length, landing.carrying_reach(span))
  }

  // A sheet can't be pulled into the ground.
  aim = world.plan.eye.unproject(point, span.depth - forward)
  goal = Vector { x: aim.x.clamp(-reach, reach), y: aim.y.clamp(0.1, 3.2), z: aim.z }
  world.hand = :holding(Grip { ..grip, grasp: :tug(held, goal) })
}

// Does to each peg that the pointer has passed what was done to the first.
fn sweep_to(edit world: Yard, point: Point) {
  :sweeping(sweep) = world.hand else return
  spec before = world
  for done, spot in world.peg_spots() {
    // Of the pegs so far, just those that the pointer swept have moved.
    invariant every index, sheet in world.sheets {
      every peg in 0..peg_count {
        has_moved = sheet.pegs.holds(peg) != before.sheets[index].pegs.holds(peg)
        has_moved == (peg_count * index + peg < done and is_swept(before, point, index, peg))
      }
    }

    if world.sheets[spot.sheet].is_folded() { continue }
    is_passed = world.plan.eye.project(spot.at).distance_to_segment(sweep.from, point) < peg_reach
    if is_passed and spot.holds != sweep.puts_back {
      world.sheets[spot.sheet].pegs.toggle(spot.peg)
    }
  }

  world.hand = :sweeping(Sweep { ..sweep, from: point })
}

// Raises a sheet by the middle of its bottom hem.
fn lift(edit world: Yard, sheet: Int) {
  place = world.sheets[sheet].place
  knot = cloth.knot_count - 1 - cloth.across / 2
  held = Pin { knot, at: world.sheets[sheet].cloth.knots[knot].at }
  goal = Vector { x: place.middle(), y: 2.5, z: world.plan.spans[place.line].depth - arm_length }
  grip_by_button(edit world, sheet, :tug(held, goal))
}

// A sheet that you're wringing already keeps its twist.
fn wring(edit world: Yard, sheet: Int) {
  tightness = match world.hand.grip()?.grasp {
    some(:wring(so_far)) if world.hand.sheet() == sheet => so_far
    else => 0.0
  }

  grip_by_button(edit world, sheet, :wring(tightness))
}

// This ends whatever the pointer had begun.
fn grip_by_button(edit world: Yard, sheet: Int, grasp: Grasp) {
  world.hand = :holding(Grip { sheet, grasp, seconds_left: button_grip_seconds })
}

// Puts a dry sheet on top of the pile, and refuses a wet one.
fn fold(edit world: Yard, sheet: Int) {
  drops = world.sheets[sheet].water.in_cloth()
  if drops > 0 {
    world.refusal = Refusal { sheet, drops, tick: world.ticks }
    if carried(world) == sheet { world.hand = :empty }
    return
  }

  world.hand = :empty
  layer = 1 + (world.sheets.map(other => other.folded?.layer else 0).max() else 0)
  world.sheets[sheet].fold(Folded { layer, tick: world.ticks })
}

fn hang_out(edit world: Yard, sheet: Int) {
  world.hand = :empty
  world.sheets[sheet].hang_out(world.lines[world.sheets[sheet].place.line])
}

// The loose sheet that you hold with the pointer, if there is one.
pub fn carried(world: Yard) -> Int? {
  claim if result is some(sheet) {
    world.hand.sheet() == sheet and not world.sheets[sheet].is_up()
  }

  :holding(grip) = world.hand else return none
  is_loose = not world.sheets[grip.sheet].is_up()
  if grip.grasp is :tug(_, _) and grip.seconds_left is none and is_loose {
    grip.sheet
  } else {
    none
  }
}
