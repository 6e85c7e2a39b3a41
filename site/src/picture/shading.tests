import ../yard/helpers { one_sheet, run, unpeg }
import ../yard/plan { Fabric }
import ../yard/yard { Yard }
import ./probes { is_painted }

// Counts the notches down both sides of a yard's one sheet. A notch is 5 mm deep within 4 cm.
// There may be a few, where one fold goes behind another.
fn notches(world: Yard) -> Int {
  fitted = Viewport(world.plan, 600.0, 600.0)
  depth = world.plan.spans[world.sheets[0].place.line].depth
  sharp = fitted.scaled(400.0 / fitted.meter(depth))
  sprite = sprite_of(world.sheets[0].cloth, Texture(:linen), sharp)
  columns = List.filled_by(sprite.width, column => F64(sprite.left + column))
  var lefts = List<F64>(), rights = List<F64>()
  for row in 40..600 {
    painted = columns.filter(x => is_painted(sprite, Point { x, y: F64(sprite.top + row) }))
    lefts.push(painted[0])
    rights.push(-painted[painted.size - 1])
  }

  [lefts, rights].sum(edge => {
    is_notch = List.filled_by(
      edge.size - 32,
      row => edge[row + 16] - (edge[row] + edge[row + 32]) / 2.0 > 2.0,
    )
    List
      .filled_by(
        is_notch.size - 8,
        row => is_notch[row] and not is_notch[row + 1..row + 8].has(true),
      )
      .count(ends => ends)
  })
}

test "the linen on its fourth peg has no saw teeth" {
  var world = one_sheet()
  unpeg(edit world, 0, leaving: [3])
  run(edit world, 6)
  expect notches(world) <= 3
}

test "no sheet has saw teeth, whichever peg it hangs from" {
  var world = one_sheet(fabric: each(Fabric.all), layout: each(plan.wide, plan.narrow))
  unpeg(edit world, 0, leaving: [each(0..4)])
  for _ in 0..7 {
    world.sheets[0].settle(world.lines[world.sheets[0].place.line])
  }

  expect notches(world) <= 3
}
