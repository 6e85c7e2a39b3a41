import ./cloth { knot_count }
import ./commands { obey }
import ./helpers { one_sheet, run, unpeg }
import ./plan { Fabric }

fn drops_in_row(held: Water, row: Int) -> Int { held.patches[12 * row..12 * row + 12].sum() }

expect Fabric.all.sum(fabric => soak(fabric.drops).in_cloth()) == 10_000

test "in a breeze, a sheet dries from the top down" {
  set_time_limit(2m)
  var yard = one_sheet()
  yard.wind.strength = 0.35
  expect drops_in_row(yard.sheets[0].water, 1) > 0
  run(edit yard, 100)
  expect drops_in_row(yard.sheets[0].water, 1) < 6
  expect drops_in_row(yard.sheets[0].water, 10) > 60
  knots = yard.sheets[0].cloth.knots
  expect knots[18].wetness < 0.1 and knots[21 * across + 18].wetness > 0.4
}

test "each drop that's counted as fallen is seen to leave the hem" {
  var yard = one_sheet()
  for _ in 0..300 {
    before = yard.sheets[0].water.fallen
    yard.rain.drips.clear()
    yard.tick()
    expect yard.rain.drips.size == yard.sheets[0].water.fallen - before
    hem = yard.sheets[0].cloth.knots[knot_count - across..]
    expect yard.rain.drips.all(drip => hem.any(knot => knot.at == drip.at))
  }

  expect yard.sheets[0].water.fallen > 20
}

test "wind dries a sheet faster" {
  var still = one_sheet(), windy = one_sheet()
  windy.wind.strength = 1.0
  run(edit still, 30)
  run(edit windy, 30)
  expect windy.tally().evaporated > 3 * still.tally().evaporated > 0
}

test "the line rises as its sheet lightens" {
  var yard = one_sheet()
  before = yard.lines[0].point_at(0.0).y
  run(edit yard, 60)
  expect yard.lines[0].point_at(0.0).y > before + 0.02
}

test "water runs to whichever hem is lowest and drips there, however slight the slope" {
  (low, rise) = (each(0..4), each(2.0, 0.05))
  cloth =
    Cloth(2.0, 2.0, (u, v) => Vector { x: u, y: 1.0 + rise * [v, 1.0 - v, u, 1.0 - u][low], z: v })
  var held = Water(patch => if patch == 65 { 200 } else { 0 }), rng = random.new(1)
  for _ in 0..1200 {
    expect seep(edit held, cloth, edit rng).all(at => at.y < 1.0 + rise / 11.0)
  }

  step = [-12, 12, -1, 1][low]
  trail = List.filled_by([6, 7, 6, 7][low], steps => 65 + step * steps)
  expect List.filled_by(144, patch => patch).filter(patch => held.patches[patch] > 0)
    == trail.sorted()
  expect held.fallen > 0
}

test "in a lifted or dangling sheet, water runs toward the grass and not toward the bottom hem" {
  var yard = one_sheet()
  is_lifted = each(true, false)
  if is_lifted { obey(edit yard, :lift(0)) } else { unpeg(edit yard, 0, leaving: [3]) }

  run(edit yard, 2)
  cloth = yard.sheets[0].cloth
  var rng = random.new(1), turned_aside = 0
  for source in 0..144 {
    var held = Water(patch => if patch == source { 200 } else { 0 })
    _ = seep(edit held, cloth, edit rng)
    for patch, drops in held.patches {
      if patch == source or drops == 0 { continue }
      expect middle_of(patch, cloth).y < middle_of(source, cloth).y
      if patch != source + 12 { turned_aside += 1 }
    }
  }

  expect turned_aside > 40
}

test "cloth is wet just where its water is" {
  var cloth = Cloth(2.0, 2.0, (u, v) => Vector { x: u, y: -v })
  dampen(edit cloth, Water(patch => if patch / 12 >= 6 and patch % 12 < 6 { 13 } else { 0 }), 1.0)
  corners = [0, 36, 24 * 37, 24 * 37 + 36]
  expect corners.map(knot => cloth.knots[knot].wetness) == [0.0, 0.0, 1.0, 0.0]
}

test "a sheet that's left on the grass still loses its last drop" {
  var yard = one_sheet()
  unpeg(edit yard, 0)
  run(edit yard, 3)
  edit sheet = yard.sheets[0]
  sheet.water = soak(20)
  for _ in 0..60 * 180 { _ = sheet.dry(yard.wind, none, edit yard.rng) }
  expect sheet.water.in_cloth() == 0
}
