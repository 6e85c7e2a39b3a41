import ../picture/viewport { Viewport }
import ./helpers { dry_to, run }
import ./plan { Fabric, Plan }
import ./sheet { Sheet, mark_radius }
import ./space { Vector }
import ./yard { Yard }

fn with_only(fabric: Fabric, layout: Plan) -> Plan {
  Plan { ..layout, places: [layout.places[layout.number_of(fabric)]] }
}

fn is_on_canvas(at: Vector, radius: F64, fitted: Viewport) -> Bool {
  (pixel, margin) = (fitted.pixel(at), radius * fitted.meter(at.z))
  margin <= pixel.x <= fitted.width - margin and margin <= pixel.y <= fitted.height - margin
}

// Whether all of its check and nine tenths of its cloth are in the picture, on any screen. A very
// tall canvas shows the least beside the yard, and a very wide one the least above and below it.
fn is_in_picture(loose: Sheet, layout: Plan) -> Bool {
  [Viewport(layout, 360.0, 4000.0), Viewport(layout, 4000.0, 266.0)].all(fitted => {
    inside = loose.cloth.knots.count(knot => is_on_canvas(knot.at, 0.0, fitted))
    10 * inside >= 9 * loose.cloth.knots.size
      and (loose.mark().map(at => is_on_canvas(at, mark_radius, fitted)) else true)
  })
}

test "a dry sheet that's unpegged from left to right in a wind lands in the picture, and stays" {
  set_time_limit(3m)
  (layout, fabric) = each(
    (plan.narrow, Fabric.linen),
    (plan.narrow, Fabric.mint),
    (plan.narrow, Fabric.dots),
    (plan.wide, Fabric.gingham),
    (plan.wide, Fabric.lavender),
  )
  var world = Yard(with_only(fabric, layout), 1)
  dry_to(edit world, 0, 0)
  world.wind.strength = each(0.4, 1.0)
  for peg in 0..4 {
    run(edit world, 1)
    world.sheets[0].pegs.toggle(peg)
  }

  run(edit world, 5)
  for _ in 0..=60 {
    expect world.sheets[0].mark() is not none and is_in_picture(world.sheets[0], layout)
    run(edit world, 1)
  }
}
