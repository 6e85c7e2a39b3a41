// A cloth's knots are too far apart to show fingers or a face. So the fine shape of the child is
// worked out on a grid of its own, and changes the light on the cloth wherever that touches her.
import ../child/bulge { Part, front_of, parts_of }
import ../child/pose { Limb, Pose, head_radius }
import ../yard/space { Point, Vector, mix, ramp }
import ./raster { Surface, nearest }
import ./viewport { Viewport }

const side = 160
const cell_size = 0.012

// Her feet are at this column and row.
const origin = Point { x: 80.0, y: 14.0 }

// `corner` is the pixel of the grid's bottom left cell.
pub type Relief { cells: List<Cell>, corner: Point, cells_per_pixel: F64, depth: F64 }

data Cell { height: F64 = 0.0, light: F64 = 0.0, stretch: F64 = 0.0 }
Cell is vector

// The wetter the cloth, the more closely it follows her.
pub fn Relief.new(feet: Vector, body: Pose, wetness: F64, fitted: Viewport) -> Relief {
  var heights = List.filled(side * side, 0.0)
  drape = mix(0.3, 0.17, wetness)
  for part in parts_of(body) {
    raise(edit heights, part, drape * (0.35 + 0.65 * part.prominence))
  }

  for part in features_of(body) { raise(edit heights, part, drape * (0.1 + 7.0 * part.radius)) }
  let_hang(edit heights, mix(0.975, 0.945, wetness))
  var cells = lit(heights, body.press)
  for part in hollows_of(body) { darken(edit cells, part, body.press) }
  for part in leading_parts(body) { stretch(edit cells, part, body.press) }

  pixels_per_cell = fitted.meter(feet.z) * cell_size
  Relief {
    cells,
    corner: fitted.pixel(feet) + Point { x: -origin.x, y: origin.y } * pixels_per_cell,
    cells_per_pixel: 1.0 / pixels_per_cell,
    depth: front_of(feet, body),
  }
}

// How the cloth at a pixel looks with her behind it, and how much she stretches it.
pub inline fn Relief.emboss(self, surface: Surface, pixel: Point) -> (Surface, F64) {
  place = Point { x: pixel.x - @corner.x, y: @corner.y - pixel.y } * @cells_per_pixel
  if not (1.0 < place.x < F64(side - 2) and 1.0 < place.y < F64(side - 2)) { return (surface, 0.0) }
  (column, row) = (nearest(place.x - 0.5), nearest(place.y - 0.5))
  first = Int(row) * side + column
  if @cells[first].height + @cells[first].stretch == 0.0 { return (surface, 0.0) }

  lower = blend(@cells[first], @cells[first + 1], place.x - F64(column))
  upper = blend(@cells[first + side], @cells[first + side + 1], place.x - F64(column))
  cell = blend(lower, upper, place.y - F64(row)) * ramp(surface.depth - @depth, -0.26, -0.08)

  // She smooths the cloth's own folds away, and bends its print around her.
  light = mix(surface.light, 0.7, min(1.5 * cell.height, 0.8)) + cell.light
  bent = Surface {
    ..surface,
    u: min(surface.u + 0.012 * cell.height, 1.0),
    v: max(surface.v - 0.02 * cell.height, 0.0),
    light: light.clamp(0.0, 1.0),
  }

  (bent, cell.stretch)
}

fn blend(from: Cell, to: Cell, share: F64) -> Cell { from + (to - from) * share }

// Her pigtails and her hands.
fn features_of(body: Pose) -> List<Part> {
  pigtails = [-1.0, 1.0].map(out => Part {
    from: body.head + Point { x: 0.15 * out, y: 0.03 },
    to: body.head + Point { x: 0.22 * out, y: -0.03 },
    radius: 0.04,
    prominence: 0.36,
  })

  pigtails + body.arms.flat_map(hand_of)
}

// Her head and hands stretch the cloth most, and her arms and chest join them up.
fn leading_parts(body: Pose) -> List<Part> {
  var parts: List<Part> = [
    Part { from: body.head, to: body.head, radius: head_radius, prominence: 1.0 },
    Part { from: body.neck(), to: body.hips, radius: 0.1, prominence: 0.6 },
  ]
  for index, arm in body.arms {
    parts.extend([
      Part { from: body.shoulder(index), to: arm.joint, radius: 0.03, prominence: 0.8 },
      Part { from: arm.joint, to: arm.end, radius: 0.03, prominence: 0.9 },
      Part { from: arm.end, to: arm.end, radius: 0.1, prominence: 1.0 },
    ])
  }

  parts
}

// Her eyes and her grin.
fn hollows_of(body: Pose) -> List<Part> {
  middle = body.head + Point { x: 0.035 * body.turn }
  var hollows = List<Part>()
  for out in [-1.0, 1.0] {
    eye = middle + Point { x: 0.052 * out, y: 0.015 }
    (cheek, lip) =
      (middle + Point { x: 0.055 * out, y: -0.042 }, middle + Point { x: 0.012 * out, y: -0.062 })
    hollows.push(Part { from: eye, to: eye, radius: 0.028, prominence: 0.75 })
    hollows.push(Part { from: cheek, to: lip, radius: 0.018, prominence: 0.5 })
  }

  hollows
}

fn hand_of(arm: Limb) -> List<Part> {
  pointing = (arm.end.y - arm.joint.y).atan2(arm.end.x - arm.joint.x)
  fingers = [-1.15, -0.52, 0.0, 0.52, 1.15].map(spread => {
    tip = arm.end
      + Point { x: (pointing + spread).cos(), y: (pointing + spread).sin() }
        * (0.125 - 0.025 * spread.abs())
    Part { from: arm.end, to: tip, radius: 0.018, prominence: 0.36 }
  })

  fingers + [Part { from: arm.end, to: arm.end, radius: 0.055, prominence: 0.46 }]
}

// Visits each cell within `reach` of a part's middle, with its number and its distance.
fn around(part: Part, reach: F64, visit: fn(Int, F64)) {
  (left, right) = cells_between(part.from.x, part.to.x, reach, origin.x)
  (bottom, top) = cells_between(part.from.y, part.to.y, reach, origin.y)
  for row in bottom..=top {
    for column in left..=right {
      distance = part.distance((Point { x: F64(column), y: F64(row) } - origin) * cell_size)
      if distance < reach { visit(Int(row) * side + column, distance) }
    }
  }
}

// Raises a mound over a part, and a skirt around it that's `drape` wide.
fn raise(edit heights: [F64], part: Part, drape: F64) {
  around(part, part.radius + drape, (index, distance) => {
    heights[index] = max(heights[index], part.prominence * profile(distance, part.radius, drape))
  })
}

fn darken(edit cells: [Cell], part: Part, press: F64) {
  around(part, part.radius, (index, distance) => {
    cells[index].light -= press * part.prominence * ramp(distance, part.radius, 0.0)
  })
}

fn stretch(edit cells: [Cell], part: Part, press: F64) {
  reach = part.radius + 0.13
  around(part, reach, (index, distance) => {
    share = press * part.prominence * ramp(distance, reach, part.radius)
    cells[index].stretch = max(cells[index].stretch, share)
  })
}

// Cloth doesn't tuck in under her, but falls from her in folds. Each row keeps `stiffness` of the
// height of the row above.
fn let_hang(edit heights: [F64], stiffness: F64) {
  for index in reverse 1..side * (side - 1) - 1 {
    above = (heights[index + side - 1] + heights[index + side] + heights[index + side + 1]) / 3.0
    if above > 0.003 {
      heights[index] = max(heights[index], stiffness * min(above, 0.6))
    }
  }
}

// The height of a mound at a distance from its middle, as a share of its height there.
fn profile(distance: F64, radius: F64, drape: F64) -> F64 {
  if distance < radius {
    return 0.4 + 0.6 * (1.0 - (distance / radius).powi(2)).sqrt()
  }

  0.4 * (1.0 - (distance - radius) / drape).powi(3)
}

fn cells_between(a: F64, b: F64, reach: F64, start: F64) -> (u8, u8) {
  (low, high) = (start + (min(a, b) - reach) / cell_size, start + (max(a, b) + reach) / cell_size)
  (u8(low.to_int_clamped(0, side - 1)), u8(high.to_int_clamped(0, side - 1)))
}

// Slopes that face up and to the left catch the sun, and steep ones are shaded whichever way they
// face.
fn lit(heights: [F64], press: F64) -> List<Cell> {
  var cells = List.filled(side * side, Cell {})
  for index in side + 1..side * (side - 1) - 1 {
    if heights[index] == 0.0 { continue }
    rise = Point {
      x: heights[index + 1] - heights[index - 1],
      y: heights[index + side] - heights[index - side],
    }

    slope = rise * (1.0 / (0.13 + rise.length()))
    light = 0.62 * slope.x - 0.3 * slope.y - 0.68 * slope.length() + 0.42 * heights[index]

    // She leans from her boots, so they hardly show.
    leaning = ramp(F64(index / side), 0.0, 70.0)
    cells[index] = Cell { height: heights[index], light } * (press * leaning)
  }

  cells
}
