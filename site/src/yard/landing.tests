import random { Rng }
import ../picture/viewport { Viewport }
import ./commands { obey }
import ./drying
import ./helpers { center_of, dry_to, one_sheet, only, run, unpeg }
import ./plan { Fabric, Plan }
import ./sheet { Sheet, check_radius }
import ./space { Point, Vector }
import ./yard { Yard }

fn is_on_canvas(at: Vector, radius: F64, fitted: Viewport) -> Bool {
  (pixel, margin) = (fitted.pixel(at), radius * fitted.meter(at.z))
  margin <= pixel.x <= fitted.width - margin and margin <= pixel.y <= fitted.height - margin
}

// Whether all of its check and nine tenths of its cloth are in the picture, on any screen. A very
// tall canvas shows the least beside the yard, and a very wide one the least above and below it.
fn is_in_picture(loose: Sheet, layout: Plan) -> Bool {
  [Viewport(layout, 360.0, 4000.0), Viewport(layout, 4000.0, 266.0)].all(fitted => {
    inside = loose.cloth.knots.count(knot => is_on_canvas(knot.at, 0.0, fitted))
    10 * inside >= 9 * loose.cloth.knots.size
      and (loose.check().map(at => is_on_canvas(at, check_radius, fitted)) else true)
  })
}

test "a dry sheet that's unpegged from left to right in a wind lands in the picture, and stays" {
  set_time_limit(3m)
  (layout, fabric) = each(
    (plan.narrow, Fabric.linen),
    (plan.narrow, Fabric.mint),
    (plan.narrow, Fabric.dots),
    (plan.wide, Fabric.gingham),
    (plan.wide, Fabric.lavender),
  )
  var world = one_sheet(fabric: fabric, layout: layout)
  dry_to(edit world, 0, 0)
  world.wind.strength = each(0.4, 1.0)
  for peg in 0..4 {
    run(edit world, 1)
    world.sheets[0].pegs.toggle(peg)
  }

  run(edit world, 5)
  for _ in 0..=60 {
    expect world.sheets[0].check() is not none and is_in_picture(world.sheets[0], layout)
    run(edit world, 1)
  }
}

test "a dry sheet that's thrown to a gale lands in the picture" {
  var world = one_sheet()
  world.sheets[0].water = drying.soak(0)
  world.wind.strength = 1.0
  run(edit world, each(2, 4, 6))
  obey(edit world, :lift(0))
  unpeg(edit world, 0)
  obey(edit world, :drag(Point { x: 9.0, y: 9.0 }))
  run(edit world, 10)
  expect is_in_picture(world.sheets[0], world.plan)
}

// Takes the sheet by any knot, and pulls it toward any side or corner of the screen.
fn haul(edit world: Yard, edit rng: Rng) {
  knots = world.sheets[0].cloth.knots
  obey(edit world, :press(world.plan.eye.project(knots[rng.below(knots.size)].at), :tug))
  obey(edit world, :drag(Point { x: 9.0 * F64(rng.below(3) - 1), y: 9.0 * rng.float() - 2.0 }))
  for _ in 0..rng.below(90) { world.tick() }
}

// Pulls the pegs in any order, and may haul the sheet about before or after the last one goes.
fn set_loose(edit world: Yard, edit rng: Rng) {
  var order: List<Int> = [0, 1, 2, 3]
  if rng.chance(0.5) { rng.shuffle(edit order) }
  for peg in order {
    if rng.chance(0.2) { haul(edit world, edit rng) }
    for _ in 0..rng.below(70) { world.tick() }
    if world.sheets[0].pegs.holds(peg) { obey(edit world, :toggle_peg(0, peg)) }
  }

  if rng.chance(0.4) { haul(edit world, edit rng) }
  obey(edit world, :release)

  // A haul that began on a ring has put its peg back.
  unpeg(edit world, 0)
}

test "however a sheet comes loose, it glides into the picture within five seconds, and stays" {
  set_time_limit(4m)
  (first, other) = each((plan.wide, plan.narrow), (plan.narrow, plan.wide))
  fabric = each(Fabric.all)
  for seed in 0..6 {
    var rng = random.new(100 * Int(fabric) + seed)
    var world = one_sheet(fabric: fabric, layout: first, seed: seed)
    if seed > 0 { dry_to(edit world, 0, 0) }
    world.wind.strength = min(1.5 * rng.float(), 1.0)
    world.wind.time = 100.0 * rng.float()
    set_loose(edit world, edit rng)
    expect not world.sheets[0].is_up()
    for _ in 0..5 * 60 {
      before = center_of(world.sheets[0])
      world.tick()
      expect (center_of(world.sheets[0]) - before).length() < 0.1
    }

    // A wet sheet gets its check where it lies. No new wind or turn takes it out of sight.
    dry_to(edit world, 0, 0)
    for layout in [other, first] {
      for _ in 0..60 {
        expect is_in_picture(world.sheets[0], world.plan)
        world.tick()
      }

      world.wind.strength = 1.0
      world.move_to(only(fabric, layout))
      expect is_in_picture(world.sheets[0], world.plan)
    }
  }
}
