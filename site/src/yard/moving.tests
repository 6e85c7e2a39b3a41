import ../child/child { Child }
import ../picture/viewport { Viewport }
import ../report { report_on }
import ./commands { obey }
import ./helpers {
  center_of, daisies, dots, dry_to, dry_yard, gingham, lavender, linen, mint, next_look, one_sheet,
  only, peg_point, run, stripes, unpeg,
}
import ./plan { Fabric, Plan }
import ./sheet { Sheet }
import ./space { Point, Vector }
import ./yard { Yard }

fn sheet_of(world: Yard, fabric: Fabric) -> Sheet { world.sheets[world.plan.number_of(fabric)] }

test "each fabric takes its water, its pegs and its layer of the pile there and back" {
  var world = Yard(plan.wide, 1)
  world.wind.strength = 0.6
  for sheet in [dots, daisies, lavender] {
    dry_to(edit world, sheet, 0)
    obey(edit world, :fold(sheet))
  }

  unpeg(edit world, mint, leaving: [2, 3])
  unpeg(edit world, gingham)
  obey(edit world, :wring(stripes))
  run(edit world, 1)
  before = copy world
  for (layout, pile) in [(plan.narrow, [6, 4, 5]), (plan.wide, [5, 3, 6])] {
    world.move_to(layout)
    expect world.plan == layout and world.sheets.map(hung => hung.place) == layout.places
    expect world.pile() == pile and world.tally() == before.tally()
    expect world.ticks == 60 and world.wind == before.wind and world.hand is :empty
    for fabric in Fabric.all {
      (now, then) = (sheet_of(world, fabric), sheet_of(before, fabric))
      expect now.water == then.water and now.pegs == then.pegs and now.folded == then.folded
      expect now.cloth.wetness() == then.cloth.wetness()
    }
  }
}

test "a wash that's moved hangs as a fresh one does, however often it has been turned" {
  (from, to) = each((plan.wide, plan.narrow), (plan.narrow, plan.wide))
  var world = Yard(from, 1)
  fresh = Yard(to, 1)
  for _ in 0..5 {
    world.move_to(to)
    expect world.peg_spots() == fresh.peg_spots() and world.refuges == fresh.refuges
    expect world.child == fresh.child
    expect world.sheets == fresh.sheets
    world.move_to(from)
  }
}

test "a move doesn't give her away, whichever sheet she's behind and whichever pegs hold it" {
  set_time_limit(2m)
  (from, to) = each((plan.wide, plan.narrow), (plan.narrow, plan.wide))
  fabric = each(Fabric.all)
  for holding in 1..16 {
    var world = one_sheet(fabric: fabric, layout: from)
    unpeg(edit world, 0, leaving: [0, 1, 2, 3].filter(peg => (holding >> peg) % 2 == 1))
    for _ in 0..4 {
      world.sheets[0].settle(world.lines[world.sheets[0].place.line])
    }

    world.child = Child(world.plan, world.sheets, 0)
    world.move_to(only(fabric, to))
    for _ in 0..7 {
      next_look(edit world)
      expect world.child.doing == :hiding(0) and world.child.exposed_looks == 0
    }
  }
}

test "a sheet that you've carried off lies in view below its new place" {
  var world = dry_yard()
  sheet = each(stripes, gingham, lavender)
  fabric = world.sheets[sheet].place.fabric
  unpeg(edit world, sheet)
  obey(edit world, :lift(sheet))
  obey(edit world, :drag(Point { x: each(-9.0, 9.0), y: 2.0 }))
  run(edit world, each(2, 5))
  world.move_to(plan.narrow)
  run(edit world, 1)
  loose = sheet_of(world, fabric)
  expect (center_of(loose) - plan.narrow.foot_of(loose.place)).length() < 0.7
  expect center_of(loose).y < 0.15 and not loose.is_up()
  pixel = Viewport(plan.narrow, 360.0, 420.0).pixel(center_of(loose))
  expect 0.0 < pixel.x < 360.0 and pixel.y < 420.0
}

test "she goes with the sheet that she's behind, and remembers the others by their fabric" {
  var world = Yard(plan.wide, 1)
  unpeg(edit world, stripes)
  unpeg(edit world, gingham)
  unpeg(edit world, dots)
  obey(edit world, :lift(linen))
  run(edit world, 4)
  expect world.child.doing == :hiding(mint) and world.child.last_visits == [0, 1, 0, 0, 2, 0, 0]
  before = copy world.child
  world.move_to(plan.narrow)
  expect world.child.doing == :hiding(3) and world.child.last_visits == [0, 1, 0, 2, 0, 0, 0]
  expect (world.child.feet - Vector { x: 1.275, z: 3.35 }).length() < 1e-9
  expect (world.child.runs, world.child.seconds) == (before.runs, before.seconds)
  expect report_on(world).story == "Somebody's behind the mint bands."
}

test "a run that's cut short by a move ends behind the same fabric" {
  var world = Yard(plan.wide, 1)
  for sheet in [stripes, linen, gingham, mint] { unpeg(edit world, sheet) }
  run(edit world, 1)
  expect world.child.doing == :running(dots)
  world.move_to(plan.narrow)
  expect report_on(world).story == "She scampers off to the pink dots!"
  world.tick()
  expect world.child.doing == :hiding(6) and world.child.runs == 2
}

test "a move leaves the ending as it was, and her cheering at the same sheet's place" {
  var world = dry_yard()
  world.child = Child(plan.wide, world.sheets, lavender)
  run(edit world, 2)
  for sheet in 0..7 { obey(edit world, :fold(sheet)) }
  next_look(edit world)
  world.move_to(plan.narrow)
  expect world.child.feet == Vector { z: 6.35 }
  for _ in 0..2 {
    news = report_on(world)
    expect news.day_seconds == 2 and news.times_found == 1 and news.in_basket() == 7
    run(edit world, 4)
  }
}

test "a refusal goes on naming its own sheet" {
  var world = Yard(plan.wide, 1)
  obey(edit world, :fold(daisies))
  world.move_to(plan.narrow)
  expect report_on(world).story == "Not yet: 500 drops left in the yellow daisies."
}

test "a move ends a sweep along the pegs" {
  var world = Yard(plan.wide, 1)
  obey(edit world, :press(peg_point(world, stripes, 0), :tug))
  world.move_to(plan.narrow)
  obey(edit world, :drag(peg_point(world, linen, 3)))
  expect world.peg_spots().count(spot => not spot.holds) == 1
}

test "a puddle goes with its sheet" {
  var world = Yard(plan.wide, 1)
  obey(edit world, :wring(lavender))
  run(edit world, 3)
  world.move_to(plan.narrow)
  largest = world.rain.puddles.max_by(puddle => puddle.drops) else panic("it was wrung")
  expect (largest.at - Vector { z: 6.0 }).length() < 0.4
}
