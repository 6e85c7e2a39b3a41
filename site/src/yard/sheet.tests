import ../engine { advance, scene_of, start, yard_in }
import ../picture/viewport { Viewport }
import ./helpers { daisies, dots, dry_to, one_sheet, run, stripes, unpeg }

fn top_of(sheet: Sheet) -> F64 { sheet.cloth.knots.map(knot => knot.at.y).max() else 0.0 }

test "any one peg holds a sheet through a gale, and it falls when that's pulled" {
  last = each(0..peg_count)
  var yard = one_sheet()
  yard.wind.strength = 1.0
  unpeg(edit yard, 0, leaving: [last])
  run(edit yard, 3)
  gripped = yard.sheets[0].cloth.at(0, 12 * last)
  expect gripped == yard.lines[0].point_at(gripped.x) and gripped.y > 2.0

  yard.wind.strength = 0.3
  yard.sheets[0].pegs.toggle(last)
  run(edit yard, 4)
  expect top_of(yard.sheets[0]) < 0.3
}

test "each sheet is drawn from four evenly spaced pegs, which are on its own line" {
  layout = each(plan.wide, plan.narrow)
  var engine = start(layout, 1)
  _ = advance(edit engine, [:lift(5)], 1.0, 30)
  scene = scene_of(engine, Viewport(layout, 200.0, 200.0), 100.0)
  expect scene.pegs.size == 28
  for spot in scene.pegs {
    place = layout.places[spot.sheet]
    expect spot.at.x.is_near(place.left + F64(spot.peg) * (place.right - place.left) / 3.0, 1e-9)
    expect scene.sheets[spot.sheet].line == place.line
    expect scene.sheets[spot.sheet].outline[12 * spot.peg] == spot.at

    rope = scene.lines[place.line]
    next = rope.partition_point(at => at.x <= spot.at.x)
    (left, right) = (rope[next - 1], rope[next])
    on_rope = left.toward(right, (spot.at.x - left.x) / (right.x - left.x))
    expect (on_rope - spot.at).length() < 1e-9 and spot.at.y > 1.8
    expect spot.at.z == layout.spans[place.line].depth
  }
}

test "a sheet has a check just when it has no drops, hanging or loose, until it's folded" {
  fitted = Viewport(plan.wide, 200.0, 200.0)
  var engine = start(plan.wide, 1)
  for (sheet, drops) in [(stripes, 1), (daisies, 0), (dots, 0)] {
    dry_to(edit yard_in(edit engine), sheet, drops)
  }

  unpeg(edit yard_in(edit engine), dots)
  expect scene_of(engine, fitted, 100.0).sheets.map(picture => picture.check is not none)
    == [false, false, false, true, false, true, false]

  _ = advance(edit engine, [:fold(daisies)], 0.0, 0)
  scene = scene_of(engine, fitted, 100.0)
  expect scene.sheets[daisies].check is none and not scene.back_to_front.has(daisies)
  expect scene.pegs.size == 24 and scene.pegs.all(spot => spot.sheet != daisies)
}
