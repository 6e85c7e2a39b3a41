const upright = List.filled_by(patch_count, patch => -(patch / columns))

fn one_drop_in(wet: Patch) -> Water {
  Water(patch => if patch == wet { 1 } else { 0 })
}

test "a drop runs down its column, and drips from the hem" {
  var water = one_drop_in(5)
  for row in 0..11 {
    expect water.seep(5 + 12 * row, upright) == :ran(17 + 12 * row)
  }

  expect water.seep(137, upright) == :dripped
  expect (water.in_cloth(), water.fallen, water.evaporated) == (0, 1, 0)
}

test "in a cloth that hangs sideways, a drop runs sideways" {
  heights = List.filled_by(patch_count, patch => patch % columns)
  var water = one_drop_in(61)
  expect water.seep(61, heights) == :ran(60)
  expect water.seep(60, heights) == :dripped
}

test "a drop stays at the bottom of a pouch" {
  heights = List.filled_by(patch_count, patch => if patch == 65 { 0 } else { 9 })
  var water = one_drop_in(65)
  expect water.seep(65, heights) == :stayed
  expect water.in_cloth() == 1
}

test "a dry patch has nothing to give" {
  var water = one_drop_in(0)
  expect water.seep(140, upright) == :stayed
  expect not water.squeeze(140)
  water.evaporate(140)
  expect water == one_drop_in(0)
}

test "a tally adds up each kind of drop" {
  var water = Water(_ => 2), tally = Tally()
  expect water.squeeze(3) and water.squeeze(3)
  water.evaporate(4)
  tally.add(water)
  tally.add(one_drop_in(9))
  expect (tally.in_cloth, tally.fallen, tally.evaporated, tally.total) == (286, 2, 1, 289)
}
