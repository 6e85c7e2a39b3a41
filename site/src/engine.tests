import random { Rng }
import ./child/child { Child }
import ./picture/probes { is_painted }
import ./rules/hiding { Refuge }
import ./yard/cloth { Pin }
import ./yard/hand { Grip, Tool }
import ./yard/helpers { daisies, dots, dry_to, dry_yard, one_sheet, run, stripes, unpeg }
import ./yard/plan
import ./yard/sheet { mark_radius }

// How much two sprites of one cloth differ in shade, at most, within 15 cm of a place.
fn difference_near(at: Vector, a: Sprite, b: Sprite, fitted: Viewport) -> Int {
  differences = List.filled_by(15 * 15, step => {
    pixel = fitted.pixel(at + Vector { x: F64(step % 15 - 7), y: F64(step / 15 - 7) } * 0.02)
    byte = 4 * ((pixel.y.to_int_clamped() - a.top) * a.width + pixel.x.to_int_clamped() - a.left)
    (Int(a.pixels[byte]) - b.pixels[byte]).abs()
  })

  differences.max() else panic("some pixels were compared")
}

test "her head and hands show in whichever sheet she's behind, and in no other" {
  layout = each(plan.wide, plan.narrow)
  fitted = Viewport(layout, 600.0, 600.0)
  var engine = start(layout, 1)
  for behind in 0..7 {
    engine.yard.child = Child(layout, engine.yard.sheets, behind)
    _ = advance(edit engine, [], 0.0, 40)
    scene = scene_of(engine, fitted.scaled(2.0), fitted.zoom)
    for index, picture in scene.sheets {
      print = engine.textures[Int(layout.places[index].fabric)]
      plain = shading.sprite_of(engine.yard.sheets[index].cloth, print, fitted)
      expect (picture.sprite != plain) == (index == behind)
      if index != behind { continue }

      // Her first shape has a hand on each side of her head.
      for x in [-0.38, 0.0, 0.38] {
        expect difference_near(scene.feet + Vector { x, y: 1.05 }, plain, picture.sprite, fitted)
          > 20
      }
    }
  }
}

test "she shows differently in wet cloth and dry, and not at all in a sheet that's down" {
  fitted = Viewport(plan.wide, 600.0, 600.0)
  var world = Yard(plan.wide, 1)

  // She takes a moment to lean in.
  for _ in 0..30 { world.tick() }
  var linen = copy world.sheets[1]
  for edit knot in linen.cloth.knots { knot.wetness = 0.0 }
  expect relief_in(linen, world, fitted) is not none
  expect relief_in(linen, world, fitted) != relief_in(world.sheets[1], world, fitted)
  for peg in 0..4 { linen.pegs.toggle(peg) }
  expect relief_in(linen, world, fitted) is none
}

test "she pushes out the cloth of whichever sheet she's behind" {
  layout = each(plan.wide, plan.narrow)
  for place in layout.places {
    var world = one_sheet(fabric: place.fabric, layout: layout)
    for _ in 0..90 { world.tick() }
    head = layout.eye.project(world.child.feet + Vector { y: 1.05 })
    touching =
      world.sheets[0].cloth.knots.min_by(knot => (layout.eye.project(knot.at) - head).length())

    // Leaning as hard as she can, her front is 0.11 before the line.
    expect touching is some(knot) and knot.at.z.is_near(layout.spans[place.line].depth - 0.11, 0.03)
  }
}

test "each sheet is drawn from four evenly spaced pegs, which are on its own line" {
  layout = each(plan.wide, plan.narrow)
  var engine = start(layout, 1)
  _ = advance(edit engine, [:lift(5)], 1.0, 30)
  scene = scene_of(engine, Viewport(layout, 200.0, 200.0), 100.0)
  expect scene.pegs.size == 28
  for spot in scene.pegs {
    place = layout.places[spot.sheet]
    expect spot.at.x.is_near(place.left + F64(spot.peg) * (place.right - place.left) / 3.0, 1e-9)
    expect scene.sheets[spot.sheet].line == place.line
    expect scene.sheets[spot.sheet].outline[12 * spot.peg] == spot.at

    rope = scene.lines[place.line]
    next = rope.partition_point(at => at.x <= spot.at.x)
    (left, right) = (rope[next - 1], rope[next])
    on_rope = left.toward(right, (spot.at.x - left.x) / (right.x - left.x))
    expect (on_rope - spot.at).length() < 1e-9 and spot.at.y > 1.8
    expect spot.at.z == layout.spans[place.line].depth
  }
}

test "a frame carries out each of its commands once, in order, before its ticks" {
  var engine = start(plan.wide, 1)
  news = advance(edit engine, [:lift(0), :toggle_peg(4, 1), :toggle_peg(4, 3), :lift(2)], 0.0, 10)
  expect engine.yard.ticks == 10
  expect news.sheets[4].pegs == [true, false, true, false]
  expect news.sheets[..3].map(card => card.cover)
    == ["Would hide 100% of her", "Hides 100% of her", "In your hand"]
}

fn sheet_seen_at(pixel: Point, scene: Scene) -> Int? {
  scene.back_to_front.last_where(index => is_painted(scene.sheets[index].sprite, pixel))
}

// Presses on a sample of one sheet's knots, and returns how many had another sheet at their pixel.
fn check_presses(engine: Engine, sheet: Int, fitted: Viewport) -> Int {
  scene = scene_of(engine, fitted, fitted.zoom)
  drawn = engine.yard.sheets[sheet].cloth.smoothed()
  var overlaps = 0
  for knot in 0..925 by 7 {
    // A sprite shows what's at the middle of each pixel.
    exact = fitted.pixel(drawn.knots[knot].at)
    pixel = Point { x: exact.x.floor() + 0.5, y: exact.y.floor() + 0.5 }
    seen = sheet_seen_at(pixel, scene) else continue
    target =
      target_at(engine, fitted.point_at(pixel), :tug) else panic("a press on cloth took nothing")
    :cloth(taken, _) = target else continue
    expect taken == seen
    overlaps += Int(scene.sheets.count(picture => is_painted(picture.sprite, pixel)) > 1)
  }

  overlaps
}

test "however a sheet is pulled, you see the part in your hand, and no press takes a hidden sheet" {
  set_time_limit(2m)
  layout = each(plan.wide, plan.narrow)
  side = each(0, 1)
  fitted = Viewport(layout, 600.0, 600.0)
  var engine = start(layout, 1), overlaps = 0
  for sheet in 0..7 {
    // A corner reaches furthest. It's put in your hand, since a nearer line's peg may cover it.
    knot = 24 * 37 + 36 * side
    at = engine.yard.sheets[sheet].cloth.knots[knot].at
    engine.yard.hand = :holding(Grip { sheet, grasp: :tug(Pin { knot, at }, at) })
    aside = layout.eye.project(at) + Point { x: F64(4 * side - 2), y: 1.0 }
    _ = advance(edit engine, [:drag(aside)], 0.0, 40)
    overlaps += check_presses(engine, sheet, fitted)

    scene = scene_of(engine, fitted, fitted.zoom)
    for near in [1, 2, 3].map(steps => knot + steps * (1 - 2 * side - 37)) {
      pixel = fitted.pixel(engine.yard.sheets[sheet].cloth.knots[near].at)
      if is_painted(scene.sheets[sheet].sprite, pixel) {
        expect sheet_seen_at(pixel, scene) == sheet
      }
    }

    _ = advance(edit engine, [:release], 0.0, 1)
    overlaps += check_presses(engine, sheet, fitted)
    _ = advance(edit engine, [], 0.0, 40)
  }

  expect overlaps > 20
}

// Whether a part of her is on the canvas, with no sheet painted over it. It's measured from her
// feet.
fn is_in_view(part: Point, scene: Scene, fitted: Viewport) -> Bool {
  pixel = fitted.pixel(scene.feet + Vector { x: part.x, y: part.y })
  is_covered = scene.her_line is some(line)
    and scene.sheets.any(picture => picture.line <= line and is_painted(picture.sprite, pixel))
  0.0 < pixel.x < fitted.width and 0.0 < pixel.y < fitted.height and not is_covered
}

// Whether you can see both of her eyes and her chin.
fn shows_face(engine: Engine) -> Bool {
  fitted = Viewport(engine.yard.plan, 200.0, 200.0)
  scene = scene_of(engine, fitted, fitted.zoom)
  [Point { x: -0.06 }, Point { x: 0.06 }, Point { y: -0.12 }].all(
    feature => is_in_view(scene.pose.head + feature, scene, fitted)
  )
}

fn only_cover(sheet: Int?) -> List<Refuge> {
  List.filled_by(7, index => Refuge { hides: 100, distance: 0, is_up: sheet == index })
}

test "wherever on a run she's found, her face is in the picture a second later" {
  set_time_limit(2m)
  layout = each(plan.wide, plan.narrow)
  var engine = start(layout, 1), hidden = 0
  for from in 0..7 {
    var runner = Child(layout, engine.yard.sheets, from)
    runner.think(only_cover((from + 3) % 7))
    while runner.doing is :running(_) {
      engine.yard.child = runner
      engine.yard.child.think(only_cover(none))
      hidden += Int(not shows_face(engine))
      for _ in 0..60 { engine.yard.child.tick(layout, engine.yard.sheets) }
      expect engine.yard.child.doing == :found and shows_face(engine)
      for _ in 0..15 { runner.tick(layout, engine.yard.sheets) }
    }
  }

  expect hidden > 20
}

test "if you hold up a sheet from a nearer line to hide her face, she shows it again" {
  (layout, behind, nearer) = each((plan.wide, 6, 2), (plan.narrow, 3, 1), (plan.narrow, 5, 2))
  var engine = start(layout, 1)

  // By the last peg, she's as near to the side of the picture as she gets.
  unpeg(edit engine.yard, behind, leaving: [3])
  engine.yard.child = Child(layout, engine.yard.sheets, behind)
  engine.yard.child.think(only_cover(none))
  for _ in 0..60 { engine.yard.child.tick(layout, engine.yard.sheets) }
  aim = layout.eye.unproject(
    layout.eye.project(engine.yard.child.feet),
    layout.spans[layout.places[nearer].line].depth,
  )
  shift = Vector { x: aim.x - layout.places[nearer].middle(), y: 1.1 }
  for edit knot in engine.yard.sheets[nearer].cloth.knots { knot.at += shift }
  expect not shows_face(engine)
  for _ in 0..60 { engine.yard.child.tick(layout, engine.yard.sheets) }
  expect shows_face(engine)
}

test "a move never hides her face once she's been found" {
  (from, to) = each((plan.wide, plan.narrow), (plan.narrow, plan.wide))
  var engine = start(from, 1)
  for behind in 0..7 {
    engine.yard.child = Child(from, engine.yard.sheets, behind)
    engine.yard.child.think(only_cover(none))
    for _ in 0..60 { engine.yard.child.tick(from, engine.yard.sheets) }
    for layout in [to, from] {
      move_to(edit engine, layout)
      expect engine.yard.child.doing == :found and shows_face(engine)
    }
  }
}

test "she ducks back behind her sheet before she's said to be hiding again" {
  var engine = start(plan.wide, 1)
  engine.yard.child.think(only_cover(none))
  _ = advance(edit engine, [], 0.0, 179)
  for _ in 0..5 { engine.yard.child.tick(plan.wide, engine.yard.sheets) }
  engine.yard.child.think(only_cover(1))
  expect engine.yard.child.doing == :running(1) and shows_face(engine)
  while engine.yard.child.doing == :running(1) { engine.yard.tick() }
  expect engine.yard.child.doing == :hiding(1) and not shows_face(engine)
  expect engine.yard.ticks < 179 + 30
}

test "a sheet is marked just when it has no drops, hanging or loose, until it's folded" {
  fitted = Viewport(plan.wide, 200.0, 200.0)
  var engine = start(plan.wide, 1)
  for (sheet, drops) in [(stripes, 1), (daisies, 0), (dots, 0)] {
    dry_to(edit engine.yard, sheet, drops)
  }

  unpeg(edit engine.yard, dots)
  expect scene_of(engine, fitted, 100.0).sheets.map(picture => picture.mark is not none)
    == [false, false, false, true, false, true, false]

  _ = advance(edit engine, [:fold(daisies)], 0.0, 0)
  scene = scene_of(engine, fitted, 100.0)
  expect scene.sheets[daisies].mark is none and not scene.back_to_front.has(daisies)
  expect scene.pegs.size == 24 and scene.pegs.all(spot => spot.sheet != daisies)
}

test "within a second each sheet has gone from its place to the pile, where every one shows" {
  layout = each(plan.wide, plan.narrow)
  fitted = Viewport(layout, each(360.0, 1280.0), 420.0)
  stand = fitted.basket_stand(layout)
  var engine = start(layout, 1)
  engine.yard = dry_yard(layout: layout)
  stand_basket(edit engine, stand)
  order: List<Int> = [3, 0, 6, 1, 5, 2, 4]
  _ = advance(edit engine, order.map(sheet => Command.fold(sheet)), 0.0, 1)
  for index, picture in scene_of(engine, fitted, fitted.zoom).sheets {
    expect is_painted(picture.sprite, fitted.pixel(engine.yard.sheets[index].cloth.at(12, 18)))
  }

  _ = advance(edit engine, [], 0.0, 59)
  scene = scene_of(engine, fitted, fitted.zoom)
  var seen = List<Int>()
  for step in -100..200 {
    pixel = fitted.pixel(stand.at(0.5, F64(step) / 100.0))
    top = scene.pile.last_where(index => is_painted(scene.sheets[index].sprite, pixel))
      else continue
    expect 40 < step < 103
    if seen.last() != top { seen.push(top) }
  }

  expect seen == order
}

test "the basket and its count are clear of the nearest sheet when that has settled on one peg" {
  set_time_limit(2m)
  (layout, last) = (each(plan.wide, plan.narrow), each(0..4))
  var world = one_sheet(fabric: :ticking, layout: layout)
  unpeg(edit world, 0, leaving: [last])
  run(edit world, 8)
  for (width, height) in [(360.0, 266.0), (360.0, 421.0), (540.0, 296.0), (1280.0, 592.0)] {
    fitted = Viewport(layout, width, height)
    stand = fitted.basket_stand(layout)
    expect not world.sheets[0].cloth.knots.any(knot => stand.has(layout.eye.project(knot.at)))

    // style.css makes the count this tall.
    top = fitted.count_corner(stand).y - 1.1 * max(11.2, 0.026 * height)
    expect world.sheets[0].cloth.knots.all(knot => fitted.pixel(knot.at).y < top)
  }
}

test "wherever she runs behind the lines, even ducking, her face is clear of the basket" {
  layout = each(plan.wide, plan.narrow)
  stands = [(360.0, 266.0), (360.0, 421.0), (540.0, 296.0), (1280.0, 592.0)].map(
    ((width, height)) => Viewport(layout, width, height).basket_stand(layout)
  )
  var sheets = Yard(layout, 1).sheets

  // Behind the first peg of the first sheet, she's as near to the basket as she gets.
  for peg in 1..4 { sheets[0].pegs.toggle(peg) }
  for trip in 0..7 * 7 {
    var runner = Child(layout, sheets, trip / 7)
    runner.think(only_cover(trip % 7))
    while runner.doing is :running(_) {
      runner.tick(layout, sheets)
      for chin in [Vector { x: -0.15, y: 0.27 }, Vector { x: -0.15, y: 0.9 }] {
        expect not stands.any(stand => stand.has(layout.eye.project(runner.feet + chin)))
      }
    }
  }
}

test "a press on a sheet's mark takes that sheet, hanging or on the grass" {
  var engine = start(plan.wide, 1)
  dry_to(edit engine.yard, stripes, 0)
  unpeg(edit engine.yard, stripes, leaving: [0, 1, 2, 3][each(0, 2, 4)..])
  run(edit engine.yard, 3)
  mark = engine.yard.sheets[stripes].mark() else panic("a dry sheet is marked")
  expect target_at(engine, plan.wide.eye.project(mark), :tug) is some(:cloth(0, _))
}

// What the washing shows at a pixel.
type Showing = check(sheet: Int) | cloth(sheet: Int) | neither

// This goes by the sprites and the marks, in the order that the painter lays them down.
fn showing_at(pixel: Point, scene: Scene, fitted: Viewport) -> Showing {
  var top = Showing.neither
  for index in scene.back_to_front {
    picture = scene.sheets[index]
    if is_painted(picture.sprite, pixel) { top = :cloth(index) }
    at = picture.mark else continue
    if (fitted.pixel(at) - pixel).length() < mark_radius * fitted.meter(at.z) {
      top = :check(index)
    }
  }

  top
}

type Picked = peg | basket | sheet(Int) | nothing

// Makes a press, and tells by what it did. The basket has to be empty, and a sheet has to be held.
fn picked_by(point: Point, tool: Tool, before: Yard) -> Picked {
  var world = copy before
  commands.obey(edit world, :press(point, tool))
  if world.hand is :sweeping(_) { return :peg }
  if (world.pile().last() else world.refusal?.sheet) is some(offered) { return :sheet(offered) }
  :holding(grip) = world.hand else return :nothing
  if grip.ignores_press { :basket } else { :sheet(grip.sheet) }
}

// Some sheets are dry, some are down or half unpegged, and one is being hauled across the others.
fn tangled(layout: Plan, edit rng: Rng) -> Engine {
  var engine = start(layout, 1)
  for sheet in 0..7 {
    if rng.chance(0.7) { dry_to(edit engine.yard, sheet, 0) }
    pulled = [0, 0, 2, 3, 4, 4][rng.below(6)]
    unpeg(edit engine.yard, sheet, leaving: [0, 1, 2, 3][pulled..])
  }

  wind = rng.float()
  _ = advance(edit engine, [], wind, 120)
  aim = Point { x: 6.0 * rng.float() - 3.0, y: 4.0 * rng.float() }
  _ = advance(edit engine, [:lift(rng.below(7)), :drag(aim)], wind, 40)
  engine
}

test "in any tangle, a press picks the cloth or check that's drawn there, after pegs and basket" {
  set_time_limit(3m)
  layout = each(plan.wide, plan.narrow)
  fitted = Viewport(layout, 1280.0, 1100.0)
  var rng = random.new(layout.spans.size), checks_at_pegs = 0, on_washing = 0
  for _ in 0..10 {
    var engine = tangled(layout, edit rng)
    stand_basket(edit engine, fitted.basket_stand(layout))
    scene = scene_of(engine, fitted, fitted.zoom)

    // Mistakes are likeliest round the hems and the checks.
    marks = scene.sheets.filter_map(picture => picture.mark)
    hems = scene.sheets.flat_map(picture => picture.outline)
    for trial in 0..400 {
      around = if trial % 2 == 0 {
        marks[rng.below(marks.size)]
      } else {
        hems[rng.below(hems.size)]
      }

      pixel = fitted.pixel(around) + Point { x: rng.normal(), y: rng.normal() } * 15.0
      showing = showing_at(pixel, scene, fitted)

      // The very edge of a sheet is blended with what's behind it.
      is_plain = List
        .filled_by(9, step => pixel + Point { x: F64(step % 3 - 1), y: F64(step / 3 - 1) })
        .all(beside => showing_at(beside, scene, fitted) == showing)
      :check(sheet) | :cloth(sheet) = showing else continue
      if not is_plain { continue }

      point = fitted.point_at(pixel)
      is_at_peg = scene.pegs.any(spot => (layout.eye.project(spot.at) - point).length() < 0.17)
      for tool in Tool.all {
        expected: Picked = if is_at_peg and not (tool == :fold and showing is :check(_)) {
          :peg
        } else if scene.stand.has(point) {
          :basket
        } else {
          :sheet(sheet)
        }

        expect picked_by(point, tool, engine.yard) == expected
      }

      checks_at_pegs += Int(is_at_peg and showing is :check(_))
      on_washing += 1
    }
  }

  expect on_washing > 1500 and checks_at_pegs > 20
}
