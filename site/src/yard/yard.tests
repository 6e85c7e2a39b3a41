import ../picture/shading
import ../picture/texture { Texture }
import ../picture/viewport { Viewport }
import ./commands { Command, obey }
import ./hand { Tool }
import ./helpers { dry_to, run, unpeg }

fn any_command(edit rng: Rng, sheets: Int) -> Command {
  point = Point { x: 9.0 * rng.float() - 4.5, y: 4.5 * rng.float() - 0.5 }
  match rng.below(12) {
    0 | 1 => :press(point, Tool.all[rng.below(3)])
    2 | 3 => :drag(point * 2.0)
    4 => if rng.chance(0.5) { :release } else { :release_at(point) }
    5 => :lift(rng.below(sheets))
    6 => :wring(rng.below(sheets))
    7 => :fold(rng.below(sheets))
    8 => :hang_out(rng.below(sheets))
    else => :toggle_peg(rng.below(sheets), rng.below(4))
  }
}

fn is_in_yard(at: Vector) -> Bool { at.x.abs() < 9.0 and -0.2 < at.y < 5.0 and -3.0 < at.z < 9.0 }

test "the rules hold through half a minute of rough play, and four turns of the screen" {
  set_time_limit(4m)
  seed = each(0..4)
  var rng = random.new(seed)
  var world = Yard(if seed % 2 == 0 { plan.wide } else { plan.narrow }, seed)
  print = Texture(:linen)
  world.stand = Stand { left: -4.5, bottom: -0.5, width: 3.0, height: 1.0 }
  for sheet in seed..7 by 2 { dry_to(edit world, sheet, 0) }
  for round in 1..=120 {
    world.wind.strength = rng.float()
    for _ in 0..3 { obey(edit world, any_command(edit rng, 7)) }
    if round % 25 == 0 {
      world.move_to(if world.plan == plan.wide { plan.narrow } else { plan.wide })
    }

    for _ in 0..15 { world.tick() }

    tally = world.tally()
    expect tally.in_cloth + tally.fallen + tally.evaporated == 10_000
    expect (world.pile() + world.back_to_front()).sorted() == [0, 1, 2, 3, 4, 5, 6]
    for sheet in world.pile() {
      expect world.sheets[sheet].water.in_cloth() == 0 and not world.sheets[sheet].is_up()
      expect world.hand.sheet() != sheet
    }

    for spot in world.peg_spots() {
      if spot.holds {
        expect world.sheets[spot.sheet].cloth.at(0, 12 * spot.peg) == spot.at
      }
    }

    expect world.sheets.all(hung => hung.cloth.knots.all(knot => is_in_yard(knot.at)))
    fitted = Viewport(world.plan, 300.0, 300.0)
    expect shading.sprite_of(world.sheets[rng.below(7)].cloth, print, fitted).width < 400
  }
}

test "a sheet weighs on its own line, and on no other" {
  var laden = Yard(plan.narrow, 1)
  var lightened = copy laden
  dropped = each(0, 2, 5)
  unpeg(edit lightened, dropped)
  run(edit laden, 1)
  run(edit lightened, 1)
  for line in 0..3 {
    rise = lightened.lines[line].point_at(0.0).y - laden.lines[line].point_at(0.0).y
    expect if line == plan.narrow.places[dropped].line { rise > 0.01 } else { rise.abs() < 0.002 }
  }
}
