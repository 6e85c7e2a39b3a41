import ./helpers { cloth_point, one_sheet, peg_point, run, unpeg }
import ./plan

const middle = Point { x: 0.0, y: 1.0 }

fn holding(world: Yard) -> List<Bool> { world.peg_spots().map(spot => spot.holds) }

test "a tugged sheet follows the pointer, and swings back when it's let go" {
  var world = one_sheet()
  aside = Point { x: 1.5, y: 1.2 }
  expect target_at(world, aside, :tug) is none
  obey(edit world, :press(Point { x: 1.0, y: 0.4 }, :tug))
  obey(edit world, :drag(aside))
  run(edit world, 2)
  expect target_at(world, aside, :tug) is some(:cloth(0, _))
  obey(edit world, :release)
  run(edit world, 3)
  expect target_at(world, aside, :tug) is none
}

test "no tug is hard enough to take a sheet off its pegs" {
  var world = one_sheet()
  obey(edit world, :press(middle, :tug))
  obey(edit world, :drag(Point { x: each(-900.0, 900.0), y: each(-900.0, 900.0) }))
  run(edit world, 1)
  for peg, spot in world.peg_spots() {
    expect spot.holds and world.sheets[0].cloth.at(0, 12 * peg) == spot.at
  }
}

test "wringing sheds most of the water in three seconds, and then lets go" {
  var world = one_sheet()
  obey(edit world, :wring(0))
  run(edit world, 4)
  expect world.tally().fallen > 1700 / 2
  expect world.hand is :empty
}

test "pressing a button again, however soon, only makes its grip last longer" {
  (button, pause) = (each(Command.lift(0), Command.wring(0)), each(1, 7, 40, 100))
  var once = one_sheet()
  obey(edit once, button)
  var again = copy once
  for tick in 1..=120 {
    once.tick()
    again.tick()
    if tick % pause == 0 { obey(edit again, button) }
  }

  expect again.tally() == once.tally() and again.sheets == once.sheets
  run(edit once, 2)
  run(edit again, 2)
  expect once.hand is :empty and again.hand is :holding(_)
}

test "a wring starts from slack on each new sheet" {
  var world = Yard(plan.wide, 1)
  obey(edit world, :wring(0))
  run(edit world, 1)
  obey(edit world, :wring(1))
  expect world.hand.grip()?.grasp == some(:wring(0.0))
}

test "a sheet on the grass can't be wrung" {
  var world = one_sheet()
  obey(edit world, :wring(0))
  unpeg(edit world, 0)
  world.tick()
  expect world.hand is :empty
}

test "one quick sweep pulls every peg that it passes, and going back doesn't undo it" {
  var world = one_sheet()
  obey(edit world, :press(peg_point(world, 0, 0), each(Tool.tug, Tool.wring, Tool.fold)))
  obey(edit world, :drag(peg_point(world, 0, 2)))
  obey(edit world, :drag(peg_point(world, 0, 0)))
  obey(edit world, :release)
  obey(edit world, :drag(peg_point(world, 0, 3)))
  expect holding(world) == [false, false, false, true]
  obey(edit world, :press(peg_point(world, 0, 1), :tug))
  expect holding(world) == [false, true, false, true]
}

test "a sheet that hangs by one peg keeps it, whatever you do to its cloth" {
  last = each(0..4)
  var world = one_sheet()
  unpeg(edit world, 0, leaving: [last])
  obey(
    edit world,
    each(
      Command.press(middle, :tug),
      Command.press(middle, :wring),
      Command.lift(0),
      Command.wring(0),
    ),
  )
  for peg in 0..4 { obey(edit world, :drag(peg_point(world, 0, peg))) }
  run(edit world, 1)
  expect world.hand.sheet() == 0
  obey(edit world, :release)
  expect holding(world) == List.filled_by(4, peg => peg == last)
}

test "taking a sheet by its button ends a sweep, so the tug pulls no pegs" {
  var world = one_sheet()
  obey(edit world, :press(peg_point(world, 0, 0), :tug))
  obey(edit world, each(Command.lift(0), Command.wring(0)))
  run(edit world, each(0, 4))
  obey(edit world, :drag(peg_point(world, 0, 3)))
  expect holding(world) == [false, true, true, true]
}

test "your hand moves only the sheet that it holds" {
  var alone = Yard(plan.wide, 1)
  var world = copy alone
  run(edit alone, 1)
  held = each(1, 4)
  obey(edit world, each(Command.lift(held), Command.wring(held)))
  run(edit world, 1)
  for index, sheet in world.sheets {
    shifts = [0, 18].map(
      column => (sheet.cloth.at(24, column) - alone.sheets[index].cloth.at(24, column)).length()
    )
    expect shifts.any(shift => shift > 0.5) == (index == held)
  }
}

test "a sheet can be picked up off the grass, and held for as long as you like" {
  var world = one_sheet()
  unpeg(edit world, 0)
  run(edit world, 3)
  obey(edit world, :press(cloth_point(world, 0), :tug))
  obey(edit world, :drag(Point { y: 2.0 }))
  run(edit world, 10)
  expect world.sheets[0].cloth.at(12, 18).y.is_near(2.0, 0.05) and not world.sheets[0].is_up()
}
