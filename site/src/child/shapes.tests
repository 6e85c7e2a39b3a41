import ../picture/probes { is_painted }
import ../picture/shading
import ../picture/texture { Texture }
import ../picture/viewport { Viewport }
import ../report { report_on }
import ../yard/helpers { one_sheet, peg_up, run, unpeg }
import ../yard/plan { Fabric }
import ../yard/space { Vector }
import ../yard/yard { Yard }

// Whether the edge of an elbow or a hand shows beside a yard's one sheet.
fn shows_an_arm(world: Yard, print: Texture) -> Bool {
  fitted = Viewport(world.plan, 900.0, 900.0)
  sprite = shading.sprite_of(world.sheets[0].cloth, print, fitted)
  world.child.pose.arms
    .flat_map(arm => [arm.joint, arm.end])
    .any(part => [-0.042, 0.042].any(edge => {
      not is_painted(
        sprite,
        fitted.pixel(world.child.feet + Vector { x: part.x + edge, y: part.y }),
      )
    }))
}

test "behind the linen on one peg her arms stay in, and with its pegs back all her shapes return" {
  print = Texture(:linen)
  var world = one_sheet(), cramped = Set<Text>(), roomy = Set<Text>()
  unpeg(edit world, 0, leaving: [3])
  run(edit world, 4)
  for _ in 0..42 {
    run(edit world, 1)
    expect not shows_an_arm(world, print)
    _ = cramped.add(report_on(world).guess)
  }

  peg_up(edit world, 0)
  for _ in 0..42 {
    run(edit world, 1)
    expect not cramped.has(report_on(world).guess)
    _ = roomy.add(report_on(world).guess)
  }

  expect cramped.size > 1 and roomy.size == 7 and roomy.has("Is that a starfish?")
}

test "whenever a sheet on one peg is said to hide all of her, no arm shows" {
  set_time_limit(2m)
  (layout, last, print) = (each(plan.wide, plan.narrow), each(0..4), Texture(:linen))
  var looks = 0
  for fabric in Fabric.all {
    var world = one_sheet(fabric: fabric, layout: layout)
    unpeg(edit world, 0, leaving: [last])
    for _ in 0..26 {
      run(edit world, 1)
      if report_on(world).sheets[0].cover != "Hides 100% of her" { continue }
      expect not shows_an_arm(world, print)
      looks += 1
    }
  }

  expect looks > 20
}

test "behind the linen without its first two pegs, she makes only her four arms-in shapes" {
  print = Texture(:linen)
  var world = one_sheet(), guesses = Set<Text>()
  unpeg(edit world, 0, leaving: [2, 3])
  run(edit world, 4)
  for _ in 0..42 {
    run(edit world, 1)
    expect not shows_an_arm(world, print)
    _ = guesses.add(report_on(world).guess)
  }

  expect guesses.size == 4 and Shape.all.all(shape => guesses.has(shape.guess) == shape.is_tucked)
}

test "whenever a sheet on two neighboring pegs is said to hide 96% of her or more, no arm shows" {
  set_time_limit(2m)
  (layout, left, print) = (each(plan.wide, plan.narrow), each(0..3), Texture(:linen))
  var looks = 0
  for fabric in Fabric.all {
    var world = one_sheet(fabric: fabric, layout: layout)
    unpeg(edit world, 0, leaving: [left, left + 1])
    run(edit world, 2)
    for _ in 0..24 {
      run(edit world, 1)
      if world.refuges[0].hides_now() < 96 { continue }
      expect not shows_an_arm(world, print)
      looks += 1
    }
  }

  expect looks > 100
}
