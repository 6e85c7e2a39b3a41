// What's in the wash, and where it hangs.
import ./space { Eye, Point, Vector }

// Every screen shows at least this much grass below the front line and beside the posts, in meters
// of the picture.
pub const foreground = 0.6
const beside_posts = 0.16

// The sheets went out one after another, so some start much wetter than others.
pub table Fabric | title: Str       | drops: Int {
  ticking        | "blue stripes"   | 2100
  linen          | "white linen"    | 1700
  gingham        | "red gingham"    | 700
  daisies        | "yellow daisies" | 500
  mint           | "mint bands"     | 1900
  dots           | "pink dots"      | 1100
  lavender       | "lavender check" | 2000
}

// A washing line runs between two posts, each `reach` from the middle of the yard.
pub data Span { depth: F64, reach: F64 }

// A sheet's place on a line. Its top edge is pegged from `left` to `right`.
pub data Place { fabric: Fabric, line: Int, left: F64, right: F64, length: F64 }

pub fn Place.middle(self) -> F64 { (@left + @right) / 2.0 }

// Lines are listed from front to back, and the places on each from left to right.
pub data Plan { eye: Eye, spans: List<Span>, places: List<Place> }

pub fn Plan.nearest_line(self, depth: F64) -> Int {
  List.filled_by(@spans.size, line => line).min_by(line => (@spans[line].depth - depth).abs())
    else panic("a yard has lines")
}

// Every screen shows at least this far to each side of the picture's middle.
pub fn Plan.half_width(self) -> F64 {
  back = @spans[@spans.size - 1]
  back.reach * @eye.scale(back.depth) + beside_posts
}

// Sheets are numbered by their places, so a fabric's number depends on the layout.
pub fn Plan.number_of(self, fabric: Fabric) -> Int {
  @places.find_where(place => place.fabric == fabric) else panic("every fabric has a place")
}

// The spot on the grass below the middle of a place.
pub fn Plan.foot_of(self, place: Place) -> Vector {
  Vector { x: place.middle(), z: @spans[place.line].depth }
}

pub fn Plan.nearest_place(self, at: Vector) -> Place {
  @places.min_by(place => (@foot_of(place) - at).length()) else panic("a yard has places")
}

// Where something goes in another layout, if it keeps with the fabric that it's nearest to.
pub fn Plan.carry_to(self, other: Plan, at: Vector) -> Vector {
  place = @nearest_place(at)
  at - @foot_of(place) + other.foot_of(other.places[other.number_of(place.fabric)])
}

pub const wide = Plan {
  eye: Eye { height: 8.2, distance: 10.0 },
  spans: [Span { depth: 0.0, reach: 4.0 }, Span { depth: 3.4, reach: 5.7 }],
  places: [
    Place { fabric: :ticking, line: 0, left: -3.55, right: -1.55, length: 1.94 },
    Place { fabric: :linen, line: 0, left: -1.05, right: 1.05, length: 1.85 },
    Place { fabric: :gingham, line: 0, left: 1.55, right: 3.45, length: 1.93 },
    Place { fabric: :daisies, line: 1, left: -4.9, right: -2.9, length: 1.92 },
    Place { fabric: :mint, line: 1, left: -2.35, right: -0.28, length: 1.83 },
    Place { fabric: :dots, line: 1, left: 0.28, right: 2.35, length: 1.83 },
    Place { fabric: :lavender, line: 1, left: 2.9, right: 4.9, length: 1.92 },
  ],
}

// On a screen that's taller than it's wide, the same wash goes on three shorter lines.
pub const narrow = Plan {
  eye: Eye { height: 14.0, distance: 16.0 },
  spans: [
    Span { depth: 0.0, reach: 2.4 },
    Span { depth: 3.0, reach: 2.8 },
    Span { depth: 6.0, reach: 3.35 },
  ],
  places: [
    Place { fabric: :ticking, line: 0, left: -2.1, right: -0.28, length: 2.04 },
    Place { fabric: :linen, line: 0, left: 0.25, right: 2.1, length: 2.04 },
    Place { fabric: :gingham, line: 1, left: -2.2, right: -0.35, length: 2.02 },
    Place { fabric: :mint, line: 1, left: 0.35, right: 2.2, length: 2.0 },
    Place { fabric: :daisies, line: 2, left: -3.0, right: -1.4, length: 2.02 },
    Place { fabric: :lavender, line: 2, left: -0.8, right: 0.8, length: 1.92 },
    Place { fabric: :dots, line: 2, left: 1.4, right: 3.0, length: 2.02 },
  ],
}

// The layout for a window of this width and height.
pub fn fitting(size: (Int, Int)) -> Plan {
  claim result.spans.size == if 5 * size.0 < 4 * size.1 { 3 } else { 2 }

  (width, height) = size
  if 5 * width < 4 * height { narrow } else { wide }
}

expect fitting((639, 800)) == narrow and fitting((640, 800)) == wide
