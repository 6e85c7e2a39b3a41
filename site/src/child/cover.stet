// How much of the child a cloth hides, as it hangs right now and from where you look.
import ../rules/hiding { Percent }
import ../yard/cloth { Cloth }
import ../yard/space { Eye, Point, Vector }

// She's measured standing up, at a hundred spots.
const silhouette: [Str; 19] = [
  "...###...",
  "..#####..",
  "..#####..",
  "..#####..",
  "...###...",
  "...###...",
  "..#####..",
  ".#######.",
  ".#######.",
  "#########",
  "#########",
  ".#######.",
  ".#######.",
  "..#####..",
  "..##.##..",
  "..##.##..",
  "..##.##..",
  "..##.##..",
  "..##.##..",
]

const columns = 9
const rows = 19
const spot_spacing = 0.065

// Each spot is one percent of her, so there's no need to look further once all are hidden.
pub fn percent_hidden(cloth: Cloth, feet: Vector, eye: Eye) -> Percent {
  var hidden = List.filled(columns * rows, false), percent = 0
  _ = cloth.any_triangle(
    at => on_grid(eye.seen_beside(feet, at)),
    (a, b, c) => {
      percent += hide_spots(edit hidden, a, b, c)
      percent == 100
    },
  )

  percent
}

// Converts meters from her feet to a column and a row of the silhouette.
fn on_grid(point: Point) -> Point {
  Point {
    x: F64(columns - 1) / 2.0 + point.x / spot_spacing,
    y: F64(rows) - 0.5 - point.y / spot_spacing,
  }
}

// Notes which spots of her are behind a triangle, and returns how many weren't hidden already.
fn hide_spots(edit hidden: [Bool], a: Point, b: Point, c: Point) -> Int {
  (left, right) = extent(a.x, b.x, c.x, columns)
  (top, bottom) = extent(a.y, b.y, c.y, rows)
  var added = 0
  for column in left..right {
    for row in top..bottom {
      is_inside = Point { x: F64(column), y: F64(row) }.is_within(a, b, c)
      if is_inside and silhouette[row][column] == '#' {
        added += Int(not hidden[row * columns + column])
        hidden[row * columns + column] = true
      }
    }
  }

  added
}

fn extent(a: F64, b: F64, c: F64, count: Size) -> (Int, Int) {
  (low, high) = (min(a, min(b, c)).ceil(), max(a, max(b, c)).floor() + 1.0)
  (low.to_int_clamped(0, count), high.to_int_clamped(0, count))
}
