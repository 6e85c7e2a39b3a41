// A cloth is a grid of knots joined by threads, and moves by Verlet integration: each knot coasts,
// and is then pulled back to where its threads and pins allow.
import ../rules/pegs { peg_count }
import ./space { Eye, Point, Vector, mix }
import ./wind { Wind }

// Knots are numbered row by row, from the top left corner.
pub const across = 37
pub const down = 25
pub const knot_count = across * down

pub const tick_seconds = 1.0 / 60.0

const gravity = 9.8

// A peg that's put back snatches the cloth up in one tick, which would otherwise fling it.
const top_speed = 4.0

// Soaked cloth weighs this many times as much as dry.
const soaked_weight = 9.0

pub data Knot {
  at: Vector,
  was: Vector,
  normal: Vector = Vector { z: -1.0 },
  // This goes from 0 for dry to 1 for soaked.
  wetness: F64 = 0.0,
}

// A knot that's held in place, by a peg or a hand.
pub data Pin { knot: Int, at: Vector }

pub data Cloth { width: F64, length: F64, knots: List<Knot> }

// How far across and how far down the cloth a knot is, each from 0 to 1.
pub fn weave_position(knot: Int) -> (F64, F64) {
  (F64(knot % across) / F64(across - 1), F64(knot / across) / F64(down - 1))
}

// `place` is given each knot's weave position.
pub fn Cloth.new(width: F64, length: F64, place: fn(F64, F64) -> Vector) -> Cloth {
  knots = List.filled_by(knot_count, knot => {
    (u, v) = weave_position(knot)
    at = place(u, v)
    Knot { at, was: at }
  })

  Cloth { width, length, knots }
}

// Lets each knot coast for a tick. The air pushes all cloth alike, so it moves wet cloth less.
pub fn Cloth.drift(edit self, wind: Wind) {
  for edit knot in @knots {
    velocity = ((knot.at - knot.was) / tick_seconds).tied_to(Vector {}, top_speed)
    air = wind.velocity(knot.at) - velocity
    head_on = air.dot(knot.normal)
    push = knot.normal * (head_on * min(2.5 + 1.2 * head_on.abs(), 20.0)) + air * 0.7
    acceleration = push / mix(1.0, soaked_weight, knot.wetness) - Vector { y: gravity }
    liveliness = mix(0.995, 0.975, knot.wetness)
    knot.was = knot.at
    knot.at += (velocity * liveliness + acceleration * tick_seconds) * tick_seconds
  }
}

// Tips a loose cloth toward you, so that it lands spread out and not in a line.
pub fn Cloth.topple(edit self, line_depth: F64) {
  for edit knot in @knots {
    if knot.at.y > 0.3 and knot.at.z > line_depth - 0.3 {
      knot.at.z -= 1.8 * knot.at.y * tick_seconds * tick_seconds
    }
  }
}

// Moves the whole cloth, and leaves its shape and its speed as they are.
pub fn Cloth.shift(edit self, offset: Vector) {
  for edit knot in @knots {
    knot.at += offset
    knot.was += offset
  }
}

// Brings each thread closer to its proper length.
pub fn Cloth.tighten(edit self) {
  (weft, warp) = @spacing()
  bias = weft.hypot(warp)
  for row in 0..down {
    first = row * across
    for start in 0..2 {
      for knot in first + start..first + across - 1 by 2 { @pull(knot, knot + 1, weft, 1.0) }
    }

    // A little stiffness rounds the folds.
    for knot in first..first + across - 3 { @pull(knot, knot + 3, 3.0 * weft, 0.12) }

    if row == down - 1 { break }
    for knot in first..first + across { @pull(knot, knot + across, warp, 1.0) }

    // Woven cloth gives easily on the bias, which is what lets it drape.
    for knot in first..first + across - 1 { @pull(knot, knot + across + 1, bias, 0.25) }
    for knot in first..first + across - 1 { @pull(knot + 1, knot + across, bias, 0.25) }
  }
}

fn Cloth.pull(edit self, a: Int, b: Int, length: F64, stiffness: F64) {
  thread = @knots[b].at - @knots[a].at

  // This is half the stretch to a first approximation, and needs no square root.
  excess = 0.5 - length * length / (thread.dot(thread) + length * length)
  shift = thread * (excess * stiffness)
  @knots[a].at += shift
  @knots[b].at -= shift
}

// Keeps every knot within its length of cloth from the pin. Threads alone would stretch like
// rubber.
pub fn Cloth.hang_from(edit self, pin: Pin) {
  for index, edit knot in @knots {
    knot.at = knot.at.tied_to(pin.at, cloth_between(index, pin.knot, @width, @length))
  }
}

// The distance between two knots when the cloth lies flat.
pub fn cloth_between(a: Int, b: Int, width: F64, length: F64) -> F64 {
  x = F64(a % across - b % across) * (width / F64(across - 1))
  y = F64(a / across - b / across) * (length / F64(down - 1))
  (x * x + y * y).sqrt()
}

// Cloth comes to rest a little above the ground, in rumples, and doesn't slide there.
pub fn Cloth.rest_on_grass(edit self) {
  for index, edit knot in @knots {
    if knot.at.y > 0.08 { continue }
    (u, v) = weave_position(index)
    floor = 0.04 + 0.035 * (17.0 * u + 2.0 * (9.0 * v).sin()).sin() * (11.0 * v + 3.0 * u).cos()
    if knot.at.y < floor {
      knot.at = Vector { ..knot.at.toward(knot.was, 0.9), y: floor }
    }
  }
}

pub fn Cloth.update_normals(edit self) {
  for row in 0..down {
    for column in 0..across {
      along = @at(row, min(column + 1, across - 1)) - @at(row, max(column - 1, 0))
      downward = @at(min(row + 1, down - 1), column) - @at(max(row - 1, 0), column)
      @knots[row * across + column].normal = along.cross(downward).direction()
    }
  }
}

// The cloth as you see it. A tight fold zigzags from knot to knot, so each is moved toward its
// neighbors. The knots that pegs grip stay where they are.
pub fn Cloth.smoothed(self) -> Cloth {
  between_pegs = (across - 1) / (peg_count - 1)
  var smooth = copy self
  for _ in 0..2 {
    for peg in 0..peg_count - 1 { smooth.even_out(peg * between_pegs, 1, between_pegs + 1) }

    for row in 1..down { smooth.even_out(row * across, 1, across) }
    for column in 0..across { smooth.even_out(column, across, down) }
  }

  smooth.update_normals()
  smooth
}

// Smooths a thread of `count` knots, whose numbers are `step` apart. Its ends stay where they are.
fn Cloth.even_out(edit self, first: Int, step: Int, count: Int) {
  var before = @knots[first].at
  for along in 1..count - 1 {
    knot = first + along * step
    here = @knots[knot].at
    @knots[knot].at = here.toward((before + @knots[knot + step].at) * 0.5, 0.5)
    before = here
  }
}

// Whether the square below and to the right of a knot bends along the diagonal from that knot, or
// along its other one. A fold would have teeth if its squares were cut across it.
pub fn Cloth.creases_from(self, knot: Int) -> Bool {
  @knots[knot].normal.dot(@knots[knot + across + 1].normal)
    >= @knots[knot + 1].normal.dot(@knots[knot + across].normal)
}

// The knots of that square's upper and lower triangles, clockwise.
pub fn halves(knot: Int, creases_from_it: Bool) -> [(Int, Int, Int); 2] {
  (right, below, opposite) = (knot + 1, knot + across, knot + across + 1)
  if creases_from_it {
    [(knot, right, opposite), (knot, opposite, below)]
  } else {
    [(knot, right, below), (right, opposite, below)]
  }
}

// Whether the cloth is drawn over a point of the picture.
pub fn Cloth.covers(self, point: Point, eye: Eye) -> Bool {
  // Most cloths are wholly to one side of the point, and needn't be smoothed.
  if @knots.all(knot => eye.project(knot.at).x < point.x) { return false }
  if @knots.all(knot => eye.project(knot.at).x > point.x) { return false }
  @any_triangle(at => eye.project(at), (a, b, c) => point.is_within(a, b, c))
}

// Goes through the triangles that the cloth is drawn with, until `is_enough` says to stop, and
// returns whether it did. `seen_at` turns their corners into points.
pub fn Cloth.any_triangle(
  self,
  seen_at: fn(Vector) -> Point,
  is_enough: fn(Point, Point, Point) -> Bool,
) -> Bool {
  smooth = @smoothed()
  corners = smooth.knots.map(knot => seen_at(knot.at))
  for row in 0..down - 1 {
    for knot in row * across..(row + 1) * across - 1 {
      for (a, b, c) in halves(knot, smooth.creases_from(knot)) {
        if is_enough(corners[a], corners[b], corners[c]) { return true }
      }
    }
  }

  false
}

pub fn Cloth.knot_nearest(self, point: Point, eye: Eye) -> Int {
  misses = @knots.map(knot => (eye.project(knot.at) - point).length())
  List.filled_by(knot_count, knot => knot).min_by(knot => misses[knot]) else panic("it has knots")
}

pub fn Cloth.at(self, row: Int, column: Int) -> Vector { @knots[row * across + column].at }

pub fn Cloth.wetness(self) -> F64 { @knots.sum(knot => knot.wetness) / F64(knot_count) }

// The knots along all four hems, in order.
pub fn Cloth.outline(self) -> List<Vector> {
  List.filled_by(across, column => @at(0, column))
    + List.filled_by(down, row => @at(row, across - 1))
    + List.filled_by(across, column => @at(down - 1, across - 1 - column))
    + List.filled_by(down, row => @at(down - 1 - row, 0))
}

fn Cloth.spacing(self) -> (F64, F64) { (@width / F64(across - 1), @length / F64(down - 1)) }
