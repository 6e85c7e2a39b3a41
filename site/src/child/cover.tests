const eye = Eye { height: 8.0, distance: 10.0 }

fn flat(left: F64, bottom: F64) -> Cloth {
  Cloth(2.0, 2.0, (u, v) => Vector { x: left + 2.0 * u, y: bottom + 2.0 - 2.0 * v })
}

expect silhouette.sum(row => row.bytes.count(spot => spot == '#')) == 100

test "a cloth hides the part of her that it's in front of" {
  expect percent_hidden(flat(-1.0, 0.0), Vector {}, eye) == 100
  expect percent_hidden(flat(1.0, 0.0), Vector {}, eye) == 0

  // Her legs are five rows of four, and 14 spots run down her middle.
  expect percent_hidden(flat(-1.0, 5.0 * 0.065), Vector {}, eye) == 80
  expect percent_hidden(flat(0.01, 0.0), Vector {}, eye) == (100 - 14) / 2
}

test "you see over a cloth that she stands far behind" {
  expect percent_hidden(flat(-1.0, 0.0), Vector { z: 4.0 }, eye) == 0
}

test "a cloth that's folded double hides no more than one layer does" {
  folded = Cloth(2.0, 2.0, (u, v) => Vector { x: 0.01 + (2.0 * u - 1.0).abs(), y: 2.0 - 2.0 * v })
  expect percent_hidden(folded, Vector {}, eye) == 43
}
