// What each command should do, for the claims on `obey`. None of this runs. It says again what
// commands.stet does, on purpose, so that a slip in either one is refused.
import ../rules/pegs { Peg }
import ./commands { Command, carried }
import ./hand { Hand, Sweep }
import ./picking { seen_at, target_at }
import ./sheet { Sheet }
import ./space { Point }
import ./yard { Yard, is_in_basket }

// The sheet that a command asks to fold, whether or not it's dry.
pub spec fn offered(command: Command, world: Yard) -> Int? {
  match command {
    :fold(sheet) if not is_in_basket(world, sheet) => sheet
    :press(point, :fold) if target_at(world, point, :fold) is some(:cloth(sheet, _)) => sheet
    :release_at(point) if world.stand.has(point) and not ignores_press(world.hand) => carried(world)
    else => none
  }
}

pub spec fn taken_in(command: Command, world: Yard) -> Int? {
  sheet = try offered(command, world)
  if (try world.sheets.get(sheet)).water.patches.sum() == 0 { sheet } else { none }
}

pub spec fn brought_out(command: Command, world: Yard) -> Int? {
  match command {
    :hang_out(sheet) if is_in_basket(world, sheet) => sheet
    :press(point, tool) if target_at(world, point, tool) == some(:basket) => world.pile().last()
    else => none
  }
}

pub spec fn is_on_top(sheets: [Sheet], top: Int) -> Bool {
  sheets.get(top)?.folded is some(highest) and every index, other in sheets {
    if index != top and other.folded is some(lower) { lower.layer < highest.layer }
  }
}

pub spec fn is_aimed_at(command: Command, world: Yard, sheet: Int, peg: Peg) -> Bool {
  match command {
    :toggle_peg(its_sheet, its_peg) =>
      its_sheet == sheet and its_peg == peg and not is_in_basket(world, sheet)
    :press(point, tool) => target_at(world, point, tool) == some(:peg(sheet, peg))
    :drag(point) => is_swept(world, point, sheet, peg)
    :release | :release_at(_) | :lift(_) | :wring(_) | :fold(_) | :hang_out(_) => false
  }
}

// Whether a sweep passes a peg on its way to `point`, and finds it not yet as the first one is.
pub spec fn is_swept(world: Yard, point: Point, sheet: Int, peg: Peg) -> Bool {
  world.hand is :sweeping(sweep)
    and seen_at(world, sheet, peg) is some(seen)
    and seen.distance_to_segment(sweep.from, point) < 0.17
    and world.sheets[sheet].pegs.holds(peg) != sweep.puts_back
}

// Only a press on a peg begins a sweep.
pub spec fn sweep_after(command: Command, world: Yard) -> Sweep? {
  match command {
    :press(point, tool) => {
      some(:peg(sheet, peg)) = target_at(world, point, tool) else return none
      Sweep { from: point, puts_back: not world.sheets[sheet].pegs.holds(peg) }
    }
    :drag(point) => Sweep { ..try sweep_of(world.hand), from: point }
    else => if lets_go(command, world) { none } else { sweep_of(world.hand) }
  }
}

// The sheet that a command leaves in your hand.
pub spec fn held_after(command: Command, world: Yard) -> Int? {
  if not lets_go(command, world) { return world.hand.sheet() }
  match command {
    :press(point, tool)
      if tool != :fold and target_at(world, point, tool) is some(:cloth(sheet, _)) => sheet
    :lift(sheet) | :wring(sheet) => sheet
    else => none
  }
}

// Whether a command ends what your hand was doing. A refusal does so only for a carried sheet.
spec fn lets_go(command: Command, world: Yard) -> Bool {
  if offered(command, world) is some(sheet) {
    return taken_in(command, world) == sheet or carried(world) == sheet
  }

  match command {
    :press(point, tool) =>
      target_at(world, point, tool) != some(:basket) or not world.pile().is_empty()
    :release | :release_at(_) => not ignores_press(world.hand)
    :lift(sheet) | :wring(sheet) => not is_in_basket(world, sheet)
    :hang_out(sheet) => is_in_basket(world, sheet)
    :drag(_) | :toggle_peg(_, _) | :fold(_) => false
  }
}

pub spec fn sweep_of(hand: Hand) -> Sweep? {
  if hand is :sweeping(sweep) { sweep } else { none }
}

spec fn ignores_press(hand: Hand) -> Bool { hand is :holding(grip) and grip.ignores_press }

pub spec fn has_same_water(later: [Sheet], earlier: [Sheet]) -> Bool {
  later.size == earlier.size
    and every index in 0..later.size { identical(later[index].water, earlier[index].water) }
}
