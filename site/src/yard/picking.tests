// Add a case of what a press picks here. Only one that needs the page itself, for its pixels or its
// pointer, goes in ../picking.tests.
import random { Rng }
import ../engine { Engine, Scene, advance, scene_of, stand_basket, start, yard_in }
import ../picture/probes { is_painted }
import ../picture/viewport { Viewport }
import ./basket { Stand }
import ./cloth { Pin }
import ./commands { obey }
import ./hand { Grip }
import ./helpers { cloth_point, dry_to, dry_yard, gingham, linen, peg_point, run, stripes, unpeg }
import ./plan { Plan }
import ./sheet { check_radius }

test "a press picks a peg, then the basket, then a sheet" {
  var world = dry_yard()
  world.stand = Stand { left: -2.0, bottom: 0.0, width: 4.0, height: 3.0 }
  expect target_at(world, peg_point(world, linen, 1), :tug) == some(:peg(linen, 1))
  expect target_at(world, cloth_point(world, linen), :tug) == some(:basket)
  expect target_at(world, cloth_point(world, gingham), :tug) is some(:cloth(2, _))
}

test "a click on any peg of either layout pulls just that one, and another puts it back" {
  var world = Yard(each(plan.wide, plan.narrow), 1)
  for peg in 0..28 {
    obey(edit world, :press(peg_point(world, peg / 4, peg % 4), :tug))
    expect world.peg_spots().map(spot => spot.holds) == List.filled_by(28, other => other != peg)
    expect not world.sheets[peg / 4].pegs.holds(peg % 4)
    obey(edit world, :press(peg_point(world, peg / 4, peg % 4), :tug))
  }
}

test "where two sheets overlap, a press takes the one in front" {
  var world = Yard(plan.wide, 1)
  behind = world.plan.eye.project(world.sheets[5].cloth.at(20, 18))
  expect target_at(world, behind, :tug) is some(:cloth(5, _))
  edit moved = world.sheets[1].cloth
  moved.shift(world.plan.eye.unproject(behind, -0.4) - moved.knots[462].at)
  expect target_at(world, behind, :tug) == some(:cloth(1, 462))
}

test "a press that just misses a sheet takes it, but only if no other sheet shows there" {
  var world = Yard(plan.wide, 1)
  beside = world.plan.eye.project(world.sheets[1].cloth.at(12, 36)) + Point { x: 0.06 }
  expect not world.sheets[1].cloth.covers(beside, world.plan.eye)
  expect target_at(world, beside, :tug) is some(:cloth(1, _))
  edit moved = world.sheets[5].cloth
  moved.shift(world.plan.eye.unproject(beside, 3.4) - moved.knots[462].at)
  expect target_at(world, beside, :tug) == some(:cloth(5, 462))
}

test "a press on a sheet's check takes that sheet, hanging or on the grass" {
  var world = Yard(plan.wide, 1)
  dry_to(edit world, stripes, 0)
  unpeg(edit world, stripes, leaving: [0, 1, 2, 3][each(0, 2, 4)..])
  run(edit world, 3)
  check = world.sheets[stripes].check() else panic("a dry sheet has a check")
  expect target_at(world, plan.wide.eye.project(check), :tug) is some(:cloth(0, _))
}

fn sheet_seen_at(pixel: Point, scene: Scene) -> Int? {
  scene.back_to_front.last_where(index => is_painted(scene.sheets[index].sprite, pixel))
}

// Presses on a sample of one sheet's knots, and returns how many had another sheet at their pixel.
fn try_presses(engine: Engine, sheet: Int, fitted: Viewport) -> Int {
  scene = scene_of(engine, fitted, fitted.zoom)
  smooth = yard_in(engine).sheets[sheet].cloth.smoothed()
  var overlaps = 0
  for knot in 0..925 by 7 {
    // A sprite shows what's at the middle of each pixel.
    exact = fitted.pixel(smooth.knots[knot].at)
    pixel = Point { x: exact.x.floor() + 0.5, y: exact.y.floor() + 0.5 }
    seen = sheet_seen_at(pixel, scene) else continue
    target = target_at(yard_in(engine), fitted.point_at(pixel), :tug)
      else panic("a press on cloth took nothing")
    :cloth(taken, _) = target else continue
    expect taken == seen
    overlaps += Int(scene.sheets.count(picture => is_painted(picture.sprite, pixel)) > 1)
  }

  overlaps
}

test "however a sheet is pulled, you see the part in your hand, and no press takes a hidden sheet" {
  set_time_limit(2m)
  layout = each(plan.wide, plan.narrow)
  side = each(0, 1)
  fitted = Viewport(layout, 600.0, 600.0)
  var engine = start(layout, 1), overlaps = 0
  for sheet in 0..7 {
    // A corner reaches furthest. It's put in your hand, since a nearer line's peg may cover it.
    knot = 24 * 37 + 36 * side
    at = yard_in(engine).sheets[sheet].cloth.knots[knot].at
    yard_in(edit engine).hand = :holding(Grip { sheet, grasp: :tug(Pin { knot, at }, at) })
    aside = layout.eye.project(at) + Point { x: F64(4 * side - 2), y: 1.0 }
    _ = advance(edit engine, [:drag(aside)], 0.0, 40)
    overlaps += try_presses(engine, sheet, fitted)

    scene = scene_of(engine, fitted, fitted.zoom)
    for near in [1, 2, 3].map(steps => knot + steps * (1 - 2 * side - 37)) {
      pixel = fitted.pixel(yard_in(engine).sheets[sheet].cloth.knots[near].at)
      if is_painted(scene.sheets[sheet].sprite, pixel) {
        expect sheet_seen_at(pixel, scene) == sheet
      }
    }

    _ = advance(edit engine, [:release], 0.0, 1)
    overlaps += try_presses(engine, sheet, fitted)
    _ = advance(edit engine, [], 0.0, 40)
  }

  expect overlaps > 20
}

// What the washing shows at a pixel.
type Drawn = check(sheet: Int) | cloth(sheet: Int) | neither

// This goes by the sprites and the checks, in the order that the painter lays them down.
fn drawn_at(pixel: Point, scene: Scene, fitted: Viewport) -> Drawn {
  var top = Drawn.neither
  for index in scene.back_to_front {
    picture = scene.sheets[index]
    if is_painted(picture.sprite, pixel) { top = :cloth(index) }
    at = picture.check else continue
    if (fitted.pixel(at) - pixel).length() < check_radius * fitted.meter(at.z) {
      top = :check(index)
    }
  }

  top
}

type Picked = peg | basket | sheet(Int) | nothing

// Makes a press, and tells by what it did. The basket has to be empty, and a sheet has to be held.
fn picked_by(point: Point, tool: Tool, before: Yard) -> Picked {
  var world = copy before
  obey(edit world, :press(point, tool))
  if world.hand is :sweeping(_) { return :peg }
  if (world.pile().last() else world.refusal?.sheet) is some(offered) { return :sheet(offered) }
  :holding(grip) = world.hand else return :nothing
  if grip.ignores_press { :basket } else { :sheet(grip.sheet) }
}

// Some sheets are dry, some are down or half unpegged, and one is being hauled across the others.
fn tangled(layout: Plan, edit rng: Rng) -> Engine {
  var engine = start(layout, 1)
  for sheet in 0..7 {
    if rng.chance(0.7) { dry_to(edit yard_in(edit engine), sheet, 0) }
    pulled = [0, 0, 2, 3, 4, 4][rng.below(6)]
    unpeg(edit yard_in(edit engine), sheet, leaving: [0, 1, 2, 3][pulled..])
  }

  wind = rng.float()
  _ = advance(edit engine, [], wind, 120)
  aim = Point { x: 6.0 * rng.float() - 3.0, y: 4.0 * rng.float() }
  _ = advance(edit engine, [:lift(rng.below(7)), :drag(aim)], wind, 40)
  engine
}

test "in any tangle, a press picks the cloth or check that's drawn there, after pegs and basket" {
  set_time_limit(3m)
  layout = each(plan.wide, plan.narrow)
  fitted = Viewport(layout, 1280.0, 1100.0)
  var rng = random.new(layout.spans.size), checks_at_pegs = 0, on_washing = 0
  for _ in 0..10 {
    var engine = tangled(layout, edit rng)
    stand_basket(edit engine, fitted.basket_stand(layout))
    scene = scene_of(engine, fitted, fitted.zoom)

    // Mistakes are likeliest round the hems and the checks.
    checks = scene.sheets.filter_map(picture => picture.check)
    hems = scene.sheets.flat_map(picture => picture.outline)
    for trial in 0..400 {
      around = if trial % 2 == 0 {
        checks[rng.below(checks.size)]
      } else {
        hems[rng.below(hems.size)]
      }

      pixel = fitted.pixel(around) + Point { x: rng.normal(), y: rng.normal() } * 15.0
      drawn = drawn_at(pixel, scene, fitted)

      // The very edge of a sheet is blended with what's behind it.
      is_plain = List
        .filled_by(9, step => pixel + Point { x: F64(step % 3 - 1), y: F64(step / 3 - 1) })
        .all(beside => drawn_at(beside, scene, fitted) == drawn)
      :check(sheet) | :cloth(sheet) = drawn else continue
      if not is_plain { continue }

      point = fitted.point_at(pixel)
      is_at_peg = scene.pegs.any(spot => (layout.eye.project(spot.at) - point).length() < 0.17)
      for tool in Tool.all {
        expected: Picked = if is_at_peg and not (tool == :fold and drawn is :check(_)) {
          :peg
        } else if scene.stand.has(point) {
          :basket
        } else {
          :sheet(sheet)
        }

        expect picked_by(point, tool, yard_in(engine)) == expected
      }

      checks_at_pegs += Int(is_at_peg and drawn is :check(_))
      on_washing += 1
    }
  }

  expect on_washing > 1500 and checks_at_pegs > 20
}
