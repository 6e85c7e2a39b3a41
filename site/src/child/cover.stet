// How much of the child a cloth hides, as it hangs right now and from where you look.
import ../rules/hiding { Percent }
import ../yard/cloth { Cloth, across, down, halves }
import ../yard/space { Eye, Point, Vector }

// She's measured standing up, at a hundred spots.
const silhouette: [Str; 19] = [
  "...###...",
  "..#####..",
  "..#####..",
  "..#####..",
  "...###...",
  "...###...",
  "..#####..",
  ".#######.",
  ".#######.",
  "#########",
  "#########",
  ".#######.",
  ".#######.",
  "..#####..",
  "..##.##..",
  "..##.##..",
  "..##.##..",
  "..##.##..",
  "..##.##..",
]

const columns = 9
const rows = 19
const spot_spacing = 0.065

pub fn percent_hidden(cloth: Cloth, feet: Vector, eye: Eye) -> Percent {
  smooth = cloth.smoothed()
  points = smooth.knots.map(knot => on_grid(eye.seen_beside(feet, knot.at)))
  var hidden = List.filled(columns * rows, false)
  for row in 0..down - 1 {
    for knot in row * across..(row + 1) * across - 1 {
      for (a, b, c) in halves(knot, smooth.creases_from(knot)) {
        hide_spots(edit hidden, points[a], points[b], points[c])
      }
    }
  }

  hidden.count(is_hidden => is_hidden)
}

// Converts meters from her feet to a column and a row of the silhouette.
fn on_grid(point: Point) -> Point {
  Point {
    x: F64(columns - 1) / 2.0 + point.x / spot_spacing,
    y: F64(rows) - 0.5 - point.y / spot_spacing,
  }
}

// Notes which spots of her are behind a triangle.
fn hide_spots(edit hidden: [Bool], a: Point, b: Point, c: Point) {
  (left, right) = extent(a.x, b.x, c.x, columns)
  (top, bottom) = extent(a.y, b.y, c.y, rows)
  for column in left..right {
    for row in top..bottom {
      is_inside = Point { x: F64(column), y: F64(row) }.is_within(a, b, c)
      if is_inside and silhouette[row][column] == '#' { hidden[row * columns + column] = true }
    }
  }
}

fn extent(a: F64, b: F64, c: F64, count: Size) -> (Int, Int) {
  (low, high) = (min(a, min(b, c)).ceil(), max(a, max(b, c)).floor() + 1.0)
  (low.to_int_clamped(0, count), high.to_int_clamped(0, count))
}
