// The middles of the gaps on each line, worked out by hand.
const wide_gaps: List<List<F64>> = [[-3.775, -1.3, 1.3, 3.725], [-5.3, -2.625, 0.0, 2.625, 5.3]]

const narrow_gaps: List<List<F64>> = [
  [-2.25, -0.015, 2.25],
  [-2.5, 0.0, 2.5],
  [-3.175, -1.1, 1.1, 3.175],
]

// A slow model, which tries every way through the gaps.
fn shortest(layout: Plan, gaps: [List<F64>], from: Vector, to: Vector) -> F64 {
  depths = layout.spans.map(span => span.depth)
  for row, depth in depths {
    if gaps[row].any(x => x.is_near(from.x, 1e-6)) and depth - 0.45 < from.z < depth + 0.35 {
      ways_out = [depth - 0.45, depth + 0.35].map(
        z => (z - from.z).abs() + shortest(layout, gaps, Vector { ..from, z }, to)
      )
      return min(ways_out[0], ways_out[1])
    }
  }

  crossed = List
    .filled_by(depths.size, line => line)
    .filter(line => min(from.z, to.z) < depths[line] < max(from.z, to.z))
  line = crossed.min_by(line => (depths[line] - from.z).abs()) else return (to - from).length()
  (front, back) = (depths[line] - 0.45, depths[line] + 0.35)
  (near, far) = if from.z < to.z { (front, back) } else { (back, front) }
  lengths = gaps[line].map(x => {
    (Vector { x, z: near } - from).length() + 0.8 + shortest(layout, gaps, Vector { x, z: far }, to)
  })

  lengths.min() else panic("a line has gaps")
}

// She can be turned back anywhere on a run, so she may start from any part of the lawn.
test "wherever she stands, her path to a sheet within 5 m is the shortest that there is" {
  (layout, gaps) = each((plan.wide, wide_gaps), (plan.narrow, narrow_gaps))
  for place in layout.places {
    for x in [place.left, place.middle(), place.right] {
      to = Vector { x, z: layout.spans[place.line].depth + 0.35 }
      for step in 0..30 * 30 {
        from = Vector { x: 0.3 * F64(step % 30) - 4.4, z: 0.35 + 0.2 * F64(step / 30) }
        least = shortest(layout, gaps, from, to)
        meters = length_of(from, route(layout, from, to))
        expect if least <= 5.0 { meters.is_near(least, 1e-9) } else { meters > 5.0 }
      }
    }
  }
}

test "a sheet that's in reach only by the better of two gaps is in reach" {
  (from, to) = (Vector { x: 0.6, z: 3.32 }, Vector { x: -3.567, z: 3.75 })
  expect length_of(from, route(plan.wide, from, to)) < 5.0
}

// The places that she passes on a path, about 10 cm apart, each with the meters left to run.
fn places_along(from: Vector, corners: [Vector]) -> List<(Vector, F64)> {
  var places = List<(Vector, F64)>(), here = from
  for index, corner in corners {
    while here != corner {
      here = corner.tied_to(here, 0.097)
      places.push((here, length_of(here, corners[index..])))
    }
  }

  places
}

fn hiding_spots(layout: Plan) -> List<Vector> {
  layout.places.map(place => Vector { x: place.middle(), z: layout.spans[place.line].depth + 0.35 })
}

test "every step of a run brings her that much nearer to its sheet" {
  layout = each(plan.wide, plan.narrow)
  (from, to) = (hiding_spots(layout)[each(0..7)], hiding_spots(layout)[each(0..7)])
  for (here, left) in places_along(from, route(layout, from, to)) {
    if left <= 5.0 {
      expect length_of(here, route(layout, here, to)).is_near(left, 1e-9)
    }
  }
}

test "wherever she's turned back, she never runs sideways where the washing hangs" {
  layout = each(plan.wide, plan.narrow)
  spots = hiding_spots(layout)
  from = spots[each(0..7)]
  for (turned_at, _) in places_along(from, route(layout, from, spots[each(0..7)])) {
    for to in spots {
      var here = turned_at
      for corner in route(layout, turned_at, to) {
        (near, far) = (min(here.z, corner.z), max(here.z, corner.z))
        if layout.spans.any(span => near < span.depth + 0.3 and far > span.depth - 0.3) {
          expect corner.x == here.x
        }

        here = corner
      }
    }
  }
}
