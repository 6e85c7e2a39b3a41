import ../engine { advance, scene_of, stand_basket, start, yard_in }
import ../picture/probes { is_painted }
import ../picture/viewport { Viewport }
import ./commands { Command }
import ./helpers { dry_yard, one_sheet, run, unpeg }
import ./plan

test "within a second each sheet has gone from its place to the pile, where every one shows" {
  layout = each(plan.wide, plan.narrow)
  fitted = Viewport(layout, each(360.0, 1280.0), 420.0)
  stand = fitted.basket_stand(layout)
  var engine = start(layout, 1)
  yard_in(edit engine) = dry_yard(layout: layout)
  stand_basket(edit engine, stand)
  order: List<Int> = [3, 0, 6, 1, 5, 2, 4]
  _ = advance(edit engine, order.map(sheet => Command.fold(sheet)), 0.0, 1)
  for index, picture in scene_of(engine, fitted, fitted.zoom).sheets {
    expect is_painted(picture.sprite, fitted.pixel(yard_in(engine).sheets[index].cloth.at(12, 18)))
  }

  _ = advance(edit engine, [], 0.0, 59)
  scene = scene_of(engine, fitted, fitted.zoom)
  var seen = List<Int>()
  for step in -100..200 {
    pixel = fitted.pixel(stand.at(0.5, F64(step) / 100.0))
    top = scene.pile.last_where(index => is_painted(scene.sheets[index].sprite, pixel))
      else continue
    expect 40 < step < 103
    if seen.last() != top { seen.push(top) }
  }

  expect seen == order
}

test "the basket and its count are clear of the nearest sheet when that has settled on one peg" {
  set_time_limit(2m)
  (layout, last) = (each(plan.wide, plan.narrow), each(0..4))
  var world = one_sheet(fabric: :ticking, layout: layout)
  unpeg(edit world, 0, leaving: [last])
  run(edit world, 8)
  for (width, height) in [(360.0, 266.0), (360.0, 421.0), (540.0, 296.0), (1280.0, 592.0)] {
    fitted = Viewport(layout, width, height)
    stand = fitted.basket_stand(layout)
    expect not world.sheets[0].cloth.knots.any(knot => stand.has(layout.eye.project(knot.at)))

    // style.css makes the count this tall.
    top = fitted.count_corner(stand).y - 1.1 * max(11.2, 0.026 * height)
    expect world.sheets[0].cloth.knots.all(knot => fitted.pixel(knot.at).y < top)
  }
}
