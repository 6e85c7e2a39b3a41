import ./basket { Stand }
import ./commands { Command, obey }
import ./drying
import ./hand { Tool }
import ./helpers {
  cloth_point, daisies, dots, dry_to, dry_yard, gingham, lavender, linen, mint, next_look,
  peg_point, pegs_of, run, stripes, unpeg,
}
import ./picking { target_at }
import ./plan
import ./space { Point }
import ./yard { Refusal, Yard }

fn is_unchanged(world: Yard, before: Yard) -> Bool {
  world.sheets == before.sheets and world.hand == before.hand
}

test "one drop is enough to refuse a sheet, and only a fold that's done lets go of another" {
  var world = Yard(plan.wide, 1)
  dry_to(edit world, daisies, 1)
  obey(edit world, :lift(mint))
  before = copy world
  obey(edit world, :fold(daisies))
  expect is_unchanged(world, before)
  expect world.refusal == Refusal { sheet: daisies, drops: 1, tick: 0 }

  dry_to(edit world, daisies, 0)
  tally = world.tally()
  obey(edit world, :fold(daisies))
  expect world.pile() == [daisies] and pegs_of(world, daisies) == 0 and world.hand is :empty
  expect world.tally() == tally and tally.in_cloth + tally.fallen + tally.evaporated == 10_000
}

test "a sheet is hung out from anywhere in the pile, and goes back on top" {
  var world = dry_yard()
  for sheet in [dots, stripes, mint, linen] { obey(edit world, :fold(sheet)) }
  obey(edit world, :lift(gingham))
  obey(edit world, :hang_out(stripes))
  expect world.pile() == [dots, mint, linen] and world.hand is :empty
  obey(edit world, :fold(stripes))
  expect world.pile() == [dots, mint, linen, stripes]
}

test "a sheet that was folded from the grass comes back to its own place, dry and on four pegs" {
  var world = dry_yard()
  unpeg(edit world, gingham)
  run(edit world, 2)
  obey(edit world, :fold(gingham))
  obey(edit world, :hang_out(gingham))
  next_look(edit world)
  expect pegs_of(world, gingham) == 4 and world.sheets[gingham].cloth.wetness() == 0.0
  expect world.sheets[gingham].cloth.at(0, 0).x == 1.55 and world.refuges[gingham].is_cover()
}

test "nothing pegs, lifts, tugs, wrings or refolds a folded sheet, or rehangs a loose one" {
  var world = dry_yard()
  for sheet in [linen, dots] { obey(edit world, :fold(sheet)) }
  unpeg(edit world, gingham)
  obey(edit world, :lift(mint))
  before = copy world
  buttons: List<Command> = [
    :toggle_peg(linen, 2),
    :lift(linen),
    :wring(linen),
    :fold(linen),
    :hang_out(gingham),
  ]
  for button in buttons { obey(edit world, button) }
  expect is_unchanged(world, before) and world.refusal is none
  expect target_at(world, cloth_point(world, linen), :tug) is none
  expect target_at(world, peg_point(world, dots, 1), :tug) is none
}

test "a sweep along the line passes over a folded sheet's place" {
  var world = dry_yard()
  obey(edit world, :fold(daisies))
  unpeg(edit world, mint, leaving: [1, 2, 3])
  obey(edit world, :press(peg_point(world, mint, 0), :tug))
  for peg in reverse 0..4 { obey(edit world, :drag(peg_point(world, daisies, peg))) }
  obey(edit world, :drag(world.plan.eye.project(world.lines[1].point_at(-5.7))))
  expect (pegs_of(world, mint), pegs_of(world, daisies)) == (4, 0) and world.pile() == [daisies]
}

test "folding the last sheet in her reach finds her, once, and she runs to one that's hung out" {
  var world = dry_yard()
  run(edit world, 3)
  expect world.refuges[linen].hides_now() == 100

  // The line rises as it's unloaded, and shows the tips of her boots.
  for sheet in [stripes, gingham, mint, dots] {
    obey(edit world, :fold(sheet))
    next_look(edit world)
    expect world.child.doing == :hiding(linen) and world.child.runs == 1
  }

  obey(edit world, :fold(linen))
  next_look(edit world)
  expect world.child.doing == :found
  expect [daisies, lavender, stripes].map(sheet => world.refuges[sheet].distance) == [577, 577, 255]

  obey(edit world, :hang_out(stripes))
  while world.child.seconds < 2.9 {
    // The linen has gone, so there's nothing for her to duck under.
    expect world.child.doing == :found and world.child.out is none
    next_look(edit world)
  }

  if world.child.doing == :found { next_look(edit world) }
  expect world.child.doing == :running(stripes) and world.child.times_found == 1
}

test "if the sheet that she's running to is folded, she turns to another at her next look" {
  var world = dry_yard()
  for sheet in [daisies, mint, dots, lavender] { obey(edit world, :fold(sheet)) }
  unpeg(edit world, gingham, leaving: [3])
  run(edit world, 4)
  unpeg(edit world, linen)
  for _ in 0..4 { next_look(edit world) }
  expect world.child.doing == :running(stripes) and -1.0 < world.child.feet.x < 0.0
  obey(edit world, :fold(stripes))
  next_look(edit world)
  expect world.child.doing == :running(gingham) and world.child.times_found == 0
  expect 50 <= world.refuges[gingham].hides < 100
}

test "she remembers being behind a sheet that has been in the basket since" {
  var world = dry_yard()
  for sheet in [daisies, mint, dots, lavender, linen] { obey(edit world, :fold(sheet)) }
  run(edit world, 3)
  expect world.child.doing == :hiding(stripes)
  obey(edit world, :hang_out(linen))
  next_look(edit world)
  expect world.refuges[..3].map(refuge => refuge.last_visit) == [2, 1, 0]
}

fn over_basket(world: Yard) -> Point { world.plan.eye.project(world.stand.at(0.5, 0.5)) }

fn click(edit world: Yard, point: Point, tool: Tool) {
  for command in [Command.press(point, tool), :drag(point), :release_at(point)] {
    obey(edit world, command)
  }
}

fn drag_to_basket(edit world: Yard, sheet: Int) {
  obey(edit world, :press(cloth_point(world, sheet), :tug))
  obey(edit world, :drag(over_basket(world)))
  run(edit world, 1)
  expect world.hand.sheet() == sheet
}

test "the Fold tool takes sheets however they are, and any tool hangs out the top one" {
  var world = dry_yard()
  unpeg(edit world, daisies, leaving: [2, 3])
  unpeg(edit world, gingham)
  run(edit world, 3)
  for sheet in [daisies, gingham, dots] { click(edit world, cloth_point(world, sheet), :fold) }
  expect world.pile() == [daisies, gingham, dots]
  obey(edit world, :hang_out(gingham))
  expect world.pile() == [daisies, dots]

  tool = Tool.all[each(0..3)]
  click(edit world, over_basket(world), tool)
  expect world.pile() == [daisies]
  click(edit world, over_basket(world), tool)
  expect world.pile() == [] and world.peg_spots().all(spot => spot.holds)
  before = copy world
  click(edit world, over_basket(world), tool)
  expect is_unchanged(world, before)
}

test "a refused press, or one on an empty basket, leaves a lifted sheet in your hand" {
  var world = dry_yard()
  world.sheets[linen].water = drying.soak(5)
  obey(edit world, :lift(mint))
  before = copy world
  click(edit world, each(cloth_point(world, linen), over_basket(world)), :fold)
  expect is_unchanged(world, before)
  click(edit world, cloth_point(world, stripes), :fold)
  expect world.hand is :empty and world.pile() == [stripes]
  obey(edit world, :lift(mint))
  click(edit world, over_basket(world), :tug)
  expect world.hand is :empty and world.pile() == []
}

test "a dry sheet that's carried to the basket is folded, but not if it's let go any other way" {
  var world = dry_yard()
  unpeg(edit world, linen)
  run(edit world, 2)
  drag_to_basket(edit world, linen)
  aside = over_basket(world) + Point { x: 0.6 }
  (how, is_folded) = each(
    (Command.release_at(over_basket(world)), true),
    (Command.release_at(aside), false),
    (Command.release, false),
  )
  obey(edit world, how)
  expect world.sheets[linen].is_folded() == is_folded and world.hand is :empty
}

test "a wet sheet that's carried to the basket is refused, and drops to the grass" {
  var world = dry_yard()
  unpeg(edit world, linen)
  drag_to_basket(edit world, linen)
  world.sheets[linen].water = drying.soak(5)
  obey(edit world, :release_at(over_basket(world)))
  expect world.refusal == Refusal { sheet: linen, drops: 5, tick: 60 }
  run(edit world, 3)
  expect world.pile() == [] and world.sheets[linen].cloth.knots.all(knot => knot.at.y < 0.3)
}

test "a sheet on one peg that's tugged to the basket stays up on that peg" {
  var world = dry_yard()
  unpeg(edit world, linen, leaving: [3])
  drag_to_basket(edit world, linen)
  obey(edit world, :release_at(over_basket(world)))
  expect pegs_of(world, linen) == 1 and world.pile() == []
  expect world.hand is :empty and world.refusal is none
}
