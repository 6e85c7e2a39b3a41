import ./helpers { one_sheet, run }
import ./plan { Fabric }

fn drops_in_row(held: Water, row: Int) -> Int { held.patches[12 * row..12 * row + 12].sum() }

expect Fabric.all.sum(fabric => soak(fabric.drops).in_cloth()) == 10_000

test "in a breeze, a sheet dries from the top down" {
  set_time_limit(2m)
  var yard = one_sheet()
  yard.wind.strength = 0.35
  expect drops_in_row(yard.sheets[0].water, 1) > 0
  run(edit yard, 100)
  expect drops_in_row(yard.sheets[0].water, 1) < 6
  expect drops_in_row(yard.sheets[0].water, 10) > 60
  knots = yard.sheets[0].cloth.knots
  expect knots[18].wetness < 0.1 and knots[21 * cloth.across + 18].wetness > 0.4
}

test "each drop that's counted as fallen is seen to leave the hem" {
  var yard = one_sheet()
  for _ in 0..300 {
    before = yard.sheets[0].water.fallen
    yard.rain.drips.clear()
    yard.tick()
    expect yard.rain.drips.size == yard.sheets[0].water.fallen - before
    hem = yard.sheets[0].cloth.knots[cloth.knot_count - cloth.across..]
    expect yard.rain.drips.all(drip => hem.any(knot => knot.at == drip.at))
  }

  expect yard.sheets[0].water.fallen > 20
}

test "wind dries a sheet faster" {
  var still = one_sheet(), windy = one_sheet()
  windy.wind.strength = 1.0
  run(edit still, 30)
  run(edit windy, 30)
  expect windy.tally().evaporated > 3 * still.tally().evaporated > 0
}

test "the line rises as its sheet lightens" {
  var yard = one_sheet()
  before = yard.lines[0].point_at(0.0).y
  run(edit yard, 60)
  expect yard.lines[0].point_at(0.0).y > before + 0.02
}
