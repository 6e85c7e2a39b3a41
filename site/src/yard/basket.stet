// Where the basket is in the picture, and how a sheet gets into it. Its size depends on the screen,
// and nothing but the pointer ever touches it, so it's flat, and measured in the picture's meters.
import ./cloth { Cloth, across, down, tick_seconds }
import ./space { Point, Vector, mix, ramp }

// The box that the basket and a full pile take up.
pub data Stand { left: F64 = 0.0, bottom: F64 = 0.0, width: F64 = 0.0, height: F64 = 0.0 }

// `rightward` and `upward` go from 0 to 1.
pub fn Stand.at(self, rightward: F64, upward: F64) -> Vector {
  Vector { x: @left + rightward * @width, y: @bottom + upward * @height }
}

pub fn Stand.has(self, point: Point) -> Bool {
  @left < point.x < @left + @width and @bottom < point.y < @bottom + @height
}

// A cloth as it looks `ticks` after it was taken in, with `below` sheets under it in the pile. It
// folds across and then up, and flies to the basket.
pub fn folding(cloth: Cloth, ticks: Int, below: Int, stand: Stand) -> Cloth {
  seconds = F64(ticks) * tick_seconds
  (inward, upward, flown) =
    (ramp(seconds, 0.0, 0.25), ramp(seconds, 0.15, 0.45), ramp(seconds, 0.4, 0.8))
  bed = stand.at(0.5 + 0.015 * (2.4 * F64(below)).sin(), 0.54 + 0.058 * F64(below))
  middle = cloth.at(down / 2, across / 2).toward(bed, flown)
    + Vector { y: 2.4 * flown * (1.0 - flown) }

  var folded = Cloth(cloth.width, cloth.length, (u, v) => middle + in_bundle(u, v, stand))
  for index, edit knot in folded.knots {
    spread = cloth.knots[index].at
    knot.at = Vector { ..spread.toward(knot.at, upward), x: mix(spread.x, knot.at.x, inward) }
  }

  folded.update_normals()
  folded
}

// Where a place in the weave is, from the middle of a cloth that's folded in three and then in
// four. The bundle narrows toward its far edge, and is rounded at its near one.
fn in_bundle(u: F64, v: F64, stand: Stand) -> Vector {
  (rightward, upward) = (zigzag(3.0 * u), zigzag(4.0 * v))
  Vector {
    x: (rightward - 0.5) * mix(0.82, 0.72, upward) * stand.width,
    y: (upward - 0.5) * 0.22 * stand.height,
    z: 0.04 * ramp(upward, 0.4, -0.2) * stand.height,
  }
}

// Goes from 0 up to 1, back down to 0 at 2, and so on.
fn zigzag(along: F64) -> F64 { 1.0 - (along.floor_mod(2.0) - 1.0).abs() }
