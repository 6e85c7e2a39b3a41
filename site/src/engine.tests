import random { Rng }
import ./picture/probes { is_painted }
import ./yard/cloth { Pin }
import ./yard/hand { Grip, Tool }
import ./yard/helpers { daisies, dots, dry_to, dry_yard, one_sheet, run, stripes, unpeg }
import ./yard/plan
import ./yard/sheet { mark_radius }

// Lets other files' tests set up the yard that an engine draws. The page can't reach it.
pub fn yard_in(engine: Engine) -> edit Yard { engine.yard }

test "she shows differently in wet cloth and dry, and not at all in a sheet that's down" {
  fitted = Viewport(plan.wide, 600.0, 600.0)
  var world = Yard(plan.wide, 1)

  // She takes a moment to lean in.
  for _ in 0..30 { world.tick() }
  var linen = copy world.sheets[1]
  for edit knot in linen.cloth.knots { knot.wetness = 0.0 }
  expect relief_in(linen, world, fitted) is not none
  expect relief_in(linen, world, fitted) != relief_in(world.sheets[1], world, fitted)
  for peg in 0..4 { linen.pegs.toggle(peg) }
  expect relief_in(linen, world, fitted) is none
}

test "a frame carries out each of its commands once, in order, before its ticks" {
  var engine = start(plan.wide, 1)
  news = advance(edit engine, [:lift(0), :toggle_peg(4, 1), :toggle_peg(4, 3), :lift(2)], 0.0, 10)
  expect engine.yard.ticks == 10
  expect news.sheets[4].pegs == [true, false, true, false]
  expect news.sheets[..3].map(card => card.cover)
    == ["Would hide 100% of her", "Hides 100% of her", "In your hand"]
}

fn sheet_seen_at(pixel: Point, scene: Scene) -> Int? {
  scene.back_to_front.last_where(index => is_painted(scene.sheets[index].sprite, pixel))
}

// Presses on a sample of one sheet's knots, and returns how many had another sheet at their pixel.
fn check_presses(engine: Engine, sheet: Int, fitted: Viewport) -> Int {
  scene = scene_of(engine, fitted, fitted.zoom)
  drawn = engine.yard.sheets[sheet].cloth.smoothed()
  var overlaps = 0
  for knot in 0..925 by 7 {
    // A sprite shows what's at the middle of each pixel.
    exact = fitted.pixel(drawn.knots[knot].at)
    pixel = Point { x: exact.x.floor() + 0.5, y: exact.y.floor() + 0.5 }
    seen = sheet_seen_at(pixel, scene) else continue
    target =
      target_at(engine, fitted.point_at(pixel), :tug) else panic("a press on cloth took nothing")
    :cloth(taken, _) = target else continue
    expect taken == seen
    overlaps += Int(scene.sheets.count(picture => is_painted(picture.sprite, pixel)) > 1)
  }

  overlaps
}

test "however a sheet is pulled, you see the part in your hand, and no press takes a hidden sheet" {
  set_time_limit(2m)
  layout = each(plan.wide, plan.narrow)
  side = each(0, 1)
  fitted = Viewport(layout, 600.0, 600.0)
  var engine = start(layout, 1), overlaps = 0
  for sheet in 0..7 {
    // A corner reaches furthest. It's put in your hand, since a nearer line's peg may cover it.
    knot = 24 * 37 + 36 * side
    at = engine.yard.sheets[sheet].cloth.knots[knot].at
    engine.yard.hand = :holding(Grip { sheet, grasp: :tug(Pin { knot, at }, at) })
    aside = layout.eye.project(at) + Point { x: F64(4 * side - 2), y: 1.0 }
    _ = advance(edit engine, [:drag(aside)], 0.0, 40)
    overlaps += check_presses(engine, sheet, fitted)

    scene = scene_of(engine, fitted, fitted.zoom)
    for near in [1, 2, 3].map(steps => knot + steps * (1 - 2 * side - 37)) {
      pixel = fitted.pixel(engine.yard.sheets[sheet].cloth.knots[near].at)
      if is_painted(scene.sheets[sheet].sprite, pixel) {
        expect sheet_seen_at(pixel, scene) == sheet
      }
    }

    _ = advance(edit engine, [:release], 0.0, 1)
    overlaps += check_presses(engine, sheet, fitted)
    _ = advance(edit engine, [], 0.0, 40)
  }

  expect overlaps > 20
}

test "a press on a sheet's mark takes that sheet, hanging or on the grass" {
  var engine = start(plan.wide, 1)
  dry_to(edit engine.yard, stripes, 0)
  unpeg(edit engine.yard, stripes, leaving: [0, 1, 2, 3][each(0, 2, 4)..])
  run(edit engine.yard, 3)
  mark = engine.yard.sheets[stripes].mark() else panic("a dry sheet is marked")
  expect target_at(engine, plan.wide.eye.project(mark), :tug) is some(:cloth(0, _))
}

// What the washing shows at a pixel.
type Showing = check(sheet: Int) | cloth(sheet: Int) | neither

// This goes by the sprites and the marks, in the order that the painter lays them down.
fn showing_at(pixel: Point, scene: Scene, fitted: Viewport) -> Showing {
  var top = Showing.neither
  for index in scene.back_to_front {
    picture = scene.sheets[index]
    if is_painted(picture.sprite, pixel) { top = :cloth(index) }
    at = picture.mark else continue
    if (fitted.pixel(at) - pixel).length() < mark_radius * fitted.meter(at.z) {
      top = :check(index)
    }
  }

  top
}

type Picked = peg | basket | sheet(Int) | nothing

// Makes a press, and tells by what it did. The basket has to be empty, and a sheet has to be held.
fn picked_by(point: Point, tool: Tool, before: Yard) -> Picked {
  var world = copy before
  commands.obey(edit world, :press(point, tool))
  if world.hand is :sweeping(_) { return :peg }
  if (world.pile().last() else world.refusal?.sheet) is some(offered) { return :sheet(offered) }
  :holding(grip) = world.hand else return :nothing
  if grip.ignores_press { :basket } else { :sheet(grip.sheet) }
}

// Some sheets are dry, some are down or half unpegged, and one is being hauled across the others.
fn tangled(layout: Plan, edit rng: Rng) -> Engine {
  var engine = start(layout, 1)
  for sheet in 0..7 {
    if rng.chance(0.7) { dry_to(edit engine.yard, sheet, 0) }
    pulled = [0, 0, 2, 3, 4, 4][rng.below(6)]
    unpeg(edit engine.yard, sheet, leaving: [0, 1, 2, 3][pulled..])
  }

  wind = rng.float()
  _ = advance(edit engine, [], wind, 120)
  aim = Point { x: 6.0 * rng.float() - 3.0, y: 4.0 * rng.float() }
  _ = advance(edit engine, [:lift(rng.below(7)), :drag(aim)], wind, 40)
  engine
}

test "in any tangle, a press picks the cloth or check that's drawn there, after pegs and basket" {
  set_time_limit(3m)
  layout = each(plan.wide, plan.narrow)
  fitted = Viewport(layout, 1280.0, 1100.0)
  var rng = random.new(layout.spans.size), checks_at_pegs = 0, on_washing = 0
  for _ in 0..10 {
    var engine = tangled(layout, edit rng)
    stand_basket(edit engine, fitted.basket_stand(layout))
    scene = scene_of(engine, fitted, fitted.zoom)

    // Mistakes are likeliest round the hems and the checks.
    marks = scene.sheets.filter_map(picture => picture.mark)
    hems = scene.sheets.flat_map(picture => picture.outline)
    for trial in 0..400 {
      around = if trial % 2 == 0 {
        marks[rng.below(marks.size)]
      } else {
        hems[rng.below(hems.size)]
      }

      pixel = fitted.pixel(around) + Point { x: rng.normal(), y: rng.normal() } * 15.0
      showing = showing_at(pixel, scene, fitted)

      // The very edge of a sheet is blended with what's behind it.
      is_plain = List
        .filled_by(9, step => pixel + Point { x: F64(step % 3 - 1), y: F64(step / 3 - 1) })
        .all(beside => showing_at(beside, scene, fitted) == showing)
      :check(sheet) | :cloth(sheet) = showing else continue
      if not is_plain { continue }

      point = fitted.point_at(pixel)
      is_at_peg = scene.pegs.any(spot => (layout.eye.project(spot.at) - point).length() < 0.17)
      for tool in Tool.all {
        expected: Picked = if is_at_peg and not (tool == :fold and showing is :check(_)) {
          :peg
        } else if scene.stand.has(point) {
          :basket
        } else {
          :sheet(sheet)
        }

        expect picked_by(point, tool, engine.yard) == expected
      }

      checks_at_pegs += Int(is_at_peg and showing is :check(_))
      on_washing += 1
    }
  }

  expect on_washing > 1500 and checks_at_pegs > 20
}
