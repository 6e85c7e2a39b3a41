import ../yard/commands { Command, obey }
import ../yard/helpers {
  daisies, dots, gingham, lavender, linen, mint, one_sheet, peg_up, run, stripes, unpeg,
}
import ../yard/yard { Yard }

fn front_line() -> Yard { Yard(Plan { ..plan.wide, places: plan.wide.places[..3] }, 1) }

test "left alone in a breeze, she stays hidden behind the linen" {
  var world = Yard(each(plan.wide, plan.narrow), 1)
  world.wind.strength = 0.4
  run(edit world, 3)
  expect world.child.doing == :hiding(linen) and world.child.runs == 1
  expect world.refuges[linen].hides == 100
}

test "from the linen she can reach its neighbors, but not the far corners" {
  reachable = Yard(plan.wide, 1).refuges.map(refuge => refuge.is_reachable())
  expect reachable == [true, true, true, false, true, true, false]
}

test "when her sheet is lifted, she passes over one that dangles for one that's spread out" {
  (dangling, spread) = each((stripes, gingham), (gingham, stripes))
  var world = front_line()
  unpeg(edit world, dangling, leaving: [3])
  run(edit world, 4)
  obey(edit world, :lift(linen))
  run(edit world, 3)
  expect world.child.doing == :hiding(spread)
  expect world.child.feet.x.is_near(world.sheets[spread].place.middle(), 1e-9)
}

test "she turns back if the sheet that she's running to falls" {
  var world = front_line()
  obey(edit world, :lift(linen))
  run(edit world, 1)
  :running(first) = world.child.doing else panic("she should be running")
  unpeg(edit world, first)
  run(edit world, 3)
  expect world.child.doing == :hiding(2 - first)
}

test "she turns back if you take hold of the sheet that she's running to" {
  var world = front_line()
  obey(edit world, :lift(linen))
  run(edit world, 1)
  :running(first) = world.child.doing else panic("she should be running")
  obey(edit world, each(Command.lift(first), Command.wring(first)))

  // She looks six times a second.
  for _ in 0..10 { world.tick() }
  expect world.child.doing == :running(2 - first)
}

test "turned back in a gap, she runs on through it to a sheet that's in reach that way" {
  var world = Yard(plan.wide, 1)
  obey(edit world, :toggle_peg(daisies, 3))
  for sheet in [stripes, linen, gingham, dots, lavender] { unpeg(edit world, sheet) }
  for _ in 0..99 { world.tick() }
  expect world.child.doing == :running(mint)
  obey(edit world, :lift(mint))
  world.tick()

  // It's under 0.75 m to the back of the gap, and 4.23 m from there to the daisies.
  expect world.child.feet.x == 0.0 and 3.0 < world.child.feet.z < 3.4
  expect world.child.doing == :running(daisies)
}

test "if the sheet that she's running to swings aside, she still ends up behind it" {
  var world = front_line()
  obey(edit world, :lift(linen))
  while world.child.doing == :hiding(linen) { world.tick() }
  expect world.child.doing == :running(stripes)
  unpeg(edit world, stripes, leaving: [0])
  while world.child.doing == :running(stripes) { world.tick() }
  expect world.child.doing == :hiding(stripes)
  expect percent_hidden(world.sheets[stripes].cloth, world.child.feet, world.plan.eye) >= 75
}

test "she cheers for three seconds, even with cover in reach" {
  var world = one_sheet()
  run(edit world, 4)
  unpeg(edit world, 0)
  for _ in 0..10 { world.tick() }
  peg_up(edit world, 0)
  for _ in 0..180 {
    expect world.child.doing == :found
    world.tick()
  }

  for _ in 0..10 { world.tick() }
  expect world.child.doing != :found
}

test "the sheet in your hand is no refuge, even if it's the last one up" {
  var world = one_sheet()
  obey(edit world, :lift(0))
  run(edit world, 2)
  expect world.child.doing == :found
}

test "with nowhere to run she's found once, and hides again when there's cover" {
  var world = one_sheet()
  unpeg(edit world, 0)
  run(edit world, 8)
  expect (world.child.doing, world.child.times_found) == (:found, 1)
  peg_up(edit world, 0)
  run(edit world, 3)
  expect (world.child.doing, world.child.times_found) == (:hiding(0), 1)
}

// Takes one sheet from her, when all the rest are near and hide all of her.
fn deprive(edit world: Yard, taken: Int) {
  refuges = world.child.survey(world.plan, world.sheets, taken).map(refuge => {
    Refuge {
      ..refuge,
      hides: if refuge.is_held { 0 } else { 100 },
      hides_here: none,
      distance: 100,
    }
  })

  world.child.think(refuges)
}

fn finish_run(edit world: Yard) {
  for _ in 0..300 { world.child.tick(world.plan, world.sheets) }
}

// Has her look round `count` times on the front line, where the linen and the stripes hide this
// much of her. A sheet with no figure is down.
fn look(edit world: Yard, count: Int, by_linen: Percent?, by_stripes: Percent? = none) -> Doing {
  refuges = [by_stripes, by_linen, none].map(hides => Refuge {
    hides: hides else 0,
    distance: 100,
    is_up: hides is not none,
  })

  for _ in 0..count {
    for _ in 0..10 { world.child.tick(world.plan, world.sheets) }
    world.child.think(refuges)
  }

  world.child.doing
}

test "under half hidden, she runs at the sixth look, or at once for 20 points more" {
  var world = front_line()
  var tempted = copy world
  expect look(edit world, 5, 45, by_stripes: 60) == :hiding(linen)
  expect look(edit world, 1, 45, by_stripes: 60) == :running(stripes)
  expect look(edit tempted, 1, 45, by_stripes: 65) == :running(stripes)
}

test "a sheet that would hide 49% neither tempts her nor saves her, and one of 50% does" {
  var world = front_line()
  var tempted = copy world, dropped = copy world
  expect look(edit world, 5, 10, by_stripes: 49) == :hiding(linen)
  expect look(edit world, 1, 10, by_stripes: 49) == :found
  expect look(edit tempted, 1, 10, by_stripes: 50) == :running(stripes)
  expect look(edit dropped, 1, none, by_stripes: 49) == :found
}

test "one look with half of her hidden starts the count again" {
  var world = front_line()
  expect look(edit world, 5, 49) == :hiding(linen)
  expect look(edit world, 1, 50) == :hiding(linen)
  expect look(edit world, 5, 49) == :hiding(linen)
  expect look(edit world, 1, 49) == :found
}

test "arriving at a sheet starts the count again, however it looked on the way" {
  var world = front_line()
  expect look(edit world, 4, 10) == :hiding(linen)
  expect look(edit world, 1, 10, by_stripes: 50) == :running(stripes)
  expect look(edit world, 6, 100, by_stripes: 10) == :running(stripes)
  finish_run(edit world)
  expect look(edit world, 5, 10, by_stripes: 10) == :hiding(stripes)
  expect look(edit world, 1, 10, by_stripes: 10) == :found
}

test "she stays found until there's cover, which may be her old sheet, and that's one find" {
  var world = front_line()
  expect look(edit world, 6, 30) == :found
  for _ in 0..60 { expect look(edit world, 1, 30) == :found }
  expect look(edit world, 1, 50) == :running(linen)
  finish_run(edit world)
  expect (world.child.doing, world.child.times_found) == (:hiding(linen), 1)
}

test "of equal sheets, she goes to the one that she's been away from longest" {
  var world = front_line(), here = linen
  for next in [stripes, gingham, linen, stripes, gingham, linen] {
    deprive(edit world, here)
    finish_run(edit world)
    expect world.child.doing == :hiding(next)
    here = next
  }
}

test "a sheet that she never got to doesn't count as one that she's been behind" {
  var world = front_line()
  deprive(edit world, linen)
  expect world.child.doing == :running(stripes)
  deprive(edit world, stripes)
  finish_run(edit world)
  expect world.child.doing == :hiding(gingham)
  deprive(edit world, gingham)
  expect world.child.doing == :running(stripes)
}

test "she gets from any sheet to any other on foot, and not through the washing" {
  layout = each(plan.wide, plan.narrow)
  sheets = Yard(layout, 1).sheets
  for trip in 0..7 * 7 {
    (from, to) = (trip / 7, trip % 7)
    var hider = Child(layout, sheets, from)
    refuges = List.filled_by(7, index => Refuge { hides: 100, distance: 0, is_up: index == to })
    hider.think(refuges)
    for _ in 0..300 {
      if hider.doing != :running(to) { break }
      before = hider.feet
      hider.tick(layout, sheets)
      expect (hider.feet - before).length() < 0.0501
      for place in layout.places {
        depth = layout.spans[place.line].depth
        if (before.z < depth) != (hider.feet.z < depth) {
          expect not (place.left <= hider.feet.x <= place.right)
        }
      }
    }

    place = layout.places[to]
    spot = Vector { x: place.middle(), z: layout.spans[place.line].depth + 0.35 }
    expect hider.doing == :hiding(to) and (hider.feet - spot).length() < 1e-9
  }
}

test "she shuffles along to the middle of the pegs that are left" {
  var world = one_sheet()
  unpeg(edit world, 0, leaving: [2, 3])
  run(edit world, 2)
  expect world.child.doing == :hiding(0) and world.child.feet.x.is_near(0.7, 1e-9)
}

test "she isn't found on her way to her own sheet, when that's moved from any peg to any other" {
  (from, to) = (each(0..4), each(0..4))
  var world = one_sheet(layout: each(plan.wide, plan.narrow))
  unpeg(edit world, 0, leaving: [from])
  run(edit world, 5)
  for peg in [to, from] { obey(edit world, :toggle_peg(0, peg)) }
  run(edit world, 5)
  expect (world.child.doing, world.child.times_found) == (:hiding(0), 0)
}

test "she makes each shape in turn, and starts on another after a run" {
  var world = front_line(), runs = 1
  if each(false, true) {
    deprive(edit world, linen)
    finish_run(edit world)
    runs = 2
  }

  for turn in 0..7 {
    while world.child.seconds < 6.0 * F64(turn) + 4.5 { world.child.tick(world.plan, world.sheets) }

    // Her hands trail a little behind a shape that moves.
    for side, arm in shapes.pose_at(runs, world.child.seconds, false).arms {
      expect (world.child.pose.arms[side].end - arm.end).length() < 0.11
    }
  }
}

test "wind alone finds her, once her last sheet dries and streams from one peg" {
  var world = one_sheet()
  unpeg(edit world, 0, leaving: [3])
  world.wind.strength = 1.0
  while world.child.doing != :found and world.ticks < 180 * 60 { world.tick() }
  expect world.child.doing == :found and world.refuges[0].hides < 50
}
