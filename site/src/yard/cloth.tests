const left_pin = Pin { knot: 0, at: Vector { y: 4.0 } }
const right_pin = Pin { knot: across - 1, at: Vector { x: 1.9, y: 4.0 } }

fn sample(wetness: F64) -> Cloth {
  var cloth = Cloth(2.0, 1.5, (u, v) => Vector { x: 1.9 * u, y: 4.0 - 1.5 * v, z: 0.1 * u * v })
  for edit knot in cloth.knots { knot.wetness = wetness }
  cloth
}

// Returns how far the bottom right corner traveled.
fn run(edit cloth: Cloth, pins: [Pin], strength: F64, ticks: Int) -> F64 {
  var traveled = 0.0
  for tick in 0..ticks {
    cloth.drift(Wind { strength, time: F64(tick) * tick_seconds })
    for _ in 0..3 { cloth.tighten() }
    for pin in pins { cloth.hang_from(pin) }
    cloth.rest_on_grass()
    cloth.update_normals()
    corner = cloth.knots[knot_count - 1]
    traveled += (corner.at - corner.was).length()
  }

  traveled
}

test "a dry corner flutters far more than a wet one" {
  var dry = sample(0.0), wet = sample(1.0)
  pins = [left_pin, right_pin]
  expect run(edit dry, pins, 0.4, 240) > 3.0 * run(edit wet, pins, 0.4, 240)
}

test "a gale can't stretch a cloth past its diagonal" {
  var cloth = sample(0.0)
  _ = run(edit cloth, [left_pin], 1.0, 240)
  expect cloth.knots.all(knot => (knot.at - left_pin.at).length() <= 2.501)
}

test "a cloth with no pins comes to rest on the grass" {
  var cloth = sample(0.5)
  _ = run(edit cloth, [], 0.3, 240)
  expect cloth.knots.all(knot => 0.0 < knot.at.y < 0.25)
}
