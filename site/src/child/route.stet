// The child's paths. She runs along behind the lines, and crosses them only between sheets.
import ../yard/plan { Plan }
import ../yard/space { Vector }

// She hides this far behind a line, and makes for a gap from this far in front of it.
pub const behind_line = 0.35
pub const before_line = 0.45

// The corners of her path, which ends at `to`.
pub fn route(layout: Plan, from: Vector, to: Vector) -> List<Vector> {
  // If she's turned back in a gap, she steps straight out of it first.
  var corners = List<Vector>()
  if gap_around(layout, from) is some(gap) { corners.push(crossing(gap, to)[1]) }
  start = corners.last() else from

  var crossed = List.filled_by(layout.spans.size, line => line).filter(line => {
    (start.z < layout.spans[line].depth) != (to.z < layout.spans[line].depth)
  })

  if to.z < start.z { crossed.reverse() }
  for line in crossed {
    here = corners.last() else from
    corners.extend(crossing(best_gap(layout, line, here, to), to))
  }

  corners + [to]
}

pub fn next_corner(layout: Plan, from: Vector, to: Vector) -> Vector {
  route(layout, from, to).first_where(corner => corner != from) else to
}

pub fn length_of(from: Vector, corners: [Vector]) -> F64 {
  var here = from, length = 0.0
  for corner in corners {
    length += (corner - here).length()
    here = corner
  }

  length
}

// Finds the gap in a line that's least out of her way.
fn best_gap(layout: Plan, line: Int, from: Vector, to: Vector) -> Vector {
  gaps_in(layout, line).min_by(gap => length_of(from, crossing(gap, to) + [to]))
    else panic("a line has a gap at each end")
}

// The gap that she's partway through, if there is one.
fn gap_around(layout: Plan, feet: Vector) -> Vector? {
  gaps_in(layout, layout.nearest_line(feet.z)).first_where(
    gap => gap.x.is_near(feet.x, 1e-9) and gap.z - before_line < feet.z < gap.z + behind_line
  )
}

// The middles of the gaps between a line's sheets, and at its ends.
fn gaps_in(layout: Plan, line: Int) -> List<Vector> {
  span = layout.spans[line]
  var edges: List<F64> = [-span.reach]
  for place in layout.places {
    if place.line == line { edges.extend([place.left, place.right]) }
  }

  edges.push(span.reach)
  List.filled_by(edges.size / 2, gap => Vector {
    x: (edges[2 * gap] + edges[2 * gap + 1]) / 2.0,
    z: span.depth,
  })
}

// The two corners that take her straight through a gap, to the side that `to` is on.
fn crossing(gap: Vector, to: Vector) -> List<Vector> {
  (front, back) = (gap - Vector { z: before_line }, gap + Vector { z: behind_line })
  if to.z < gap.z { [back, front] } else { [front, back] }
}

test "she runs straight along a line" {
  to = Vector { x: 2.5, z: 0.35 }
  expect route(plan.wide, Vector { z: 0.35 }, to) == [to]
}

test "she goes round a sheet to get behind it, and the way back is as long" {
  (linen, dots) = (Vector { z: 0.35 }, Vector { x: 1.3, z: 3.75 })
  expect route(plan.wide, linen, dots).map(corner => corner.x) == [0.0, 0.0, 1.3]
  expect length_of(linen, route(plan.wide, linen, dots)).is_near(3.4 + 1.3, 1e-9)
  expect length_of(dots, route(plan.wide, dots, linen)).is_near(3.4 + 1.3, 1e-9)
}

test "no path between two sheets goes through a third" {
  layout = each(plan.wide, plan.narrow)
  spots = layout.places.map(place => Vector {
    x: place.middle(),
    z: layout.spans[place.line].depth + behind_line,
  })

  var here = spots[each(0..7)]
  for corner in route(layout, here, spots[each(0..7)]) {
    for place in layout.places {
      depth = layout.spans[place.line].depth
      if (here.z < depth) != (corner.z < depth) {
        expect here.x == corner.x and not (place.left <= here.x <= place.right)
      }
    }

    here = corner
  }
}
