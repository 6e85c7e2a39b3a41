// How quickly water moves. Where a drop may go is up to rules/water.stet.
import random { Rng }
import ../rules/water { Patch, Water, columns, follows, patch_count, rows }
import ./cloth { Cloth, across, down, tick_seconds, weave_position }
import ./space { Vector, mix }

// A patch with this many drops looks and acts soaked.
const soaked_drops = 13.0

// The fibers of a patch hold on to this many drops, which only wringing or the air can take.
const bound_drops = 2

// Spreads drops over a cloth as if it had hung for a while, so that the fewer there are, the more
// of its top and sides is dry.
pub fn soak(drops: Int) -> Water {
  var amounts = List.filled(patch_count, u8(0))
  var levels = List.filled_by(patch_count, patch => head_start(patch))
  for _ in 0..drops {
    lowest = levels.min() else panic("a cloth has patches")
    patch = levels.find(lowest) else panic("the lowest level is one of them")
    amounts[patch] += 1
    levels[patch] += 1.0
  }

  Water(patch => amounts[patch])
}

// How many drops drier than the middle of the hem a patch starts.
fn head_start(patch: Int) -> F64 {
  outward = (F64(patch % columns) + 0.5) / F64(columns) * 2.0 - 1.0
  2.0 * F64(rows - 1 - patch / columns) + 16.0 * outward.abs().powi(3)
}

// Lets water run down for a tick, and returns the places from which drops fell.
pub fn seep(edit held: Water, cloth: Cloth, edit rng: Rng) -> List<Vector> {
  claim follows(held, old held)
  claim held.fallen == old held.fallen + result.size and held.evaporated == old held.evaporated

  // "Lower" always means lower in the cloth as it hangs now.
  claim before Water.seep(_, _, given) {
    every patch, height in given { height == millimeters_up(patch, cloth) }
  }

  heights =
    List.filled_by(patch_count, patch => (1000.0 * middle_of(patch, cloth).y).to_int_clamped())
  var fallen = List<Vector>()
  for patch in 0..patch_count {
    loose = F64(max(held.patches[patch] - bound_drops, 0))
    if happens(0.004 * loose * loose + 0.02 * loose, edit rng)
        and held.seep(patch, heights) is :dripped {
      fallen.push(bottom_of(patch, cloth, edit rng))
    }
  }

  fallen
}

// The height of a patch's middle. A patch is three threads wide and two deep.
pub spec fn millimeters_up(patch: Int, cloth: Cloth) -> Int? {
  corner = 2 * (patch / 12) * across + 3 * (patch % 12)
  top = try cloth.knots.get(corner)
  bottom = try cloth.knots.get(corner + 2 * across + 3)
  (1000.0 * (top.at.y + (bottom.at.y - top.at.y) * 0.5)).to_int_clamped()
}

// Squeezes the cloth for a tick, and returns the places from which drops fell.
pub fn wring(edit held: Water, cloth: Cloth, tightness: F64, edit rng: Rng) -> List<Vector> {
  claim follows(held, old held)
  claim held.fallen == old held.fallen + result.size and held.evaporated == old held.evaporated

  var fallen = List<Vector>()
  for patch in 0..patch_count {
    if happens(0.55 * tightness.powi(3) * F64(held.patches[patch] + 1), edit rng)
        and held.squeeze(patch) {
      // The water runs down the outside of the twist, and leaves from its end.
      fallen.push(bottom_of(patch_count - 1 - rng.below(columns), cloth, edit rng))
    }
  }

  fallen
}

// A damp spot dries fastest at its edges, and in a wind.
pub fn evaporate(edit held: Water, gust: F64, edit rng: Rng) {
  claim follows(held, old held) and held.fallen == old held.fallen

  for patch in 0..patch_count {
    exposure = F64(1 + 3 * dry_sides(patch, held))
    if happens(0.006 * exposure * (1.0 + 8.0 * gust), edit rng) { held.evaporate(patch) }
  }
}

fn dry_sides(patch: Patch, held: Water) -> Int {
  (row, column) = (patch / columns, patch % columns)
  sides = [(row - 1, column), (row + 1, column), (row, column - 1), (row, column + 1)]
  sides.count(
    ((y, x)) => not (0 <= y < rows and 0 <= x < columns) or held.patches[y * columns + x] == 0
  )
}

fn happens(times_a_second: F64, edit rng: Rng) -> Bool {
  rng.float() < times_a_second * tick_seconds
}

// Moves each knot's wetness a share of the way toward that of the patches around it.
pub fn dampen(edit cloth: Cloth, held: Water, share: F64) {
  claim cloth.knots.size == old cloth.knots.size
  claim every index, knot in cloth.knots { identical(knot.at, (old cloth).knots[index].at) }

  for index, edit knot in cloth.knots {
    (u, v) = weave_position(index)
    knot.wetness = mix(knot.wetness, min(drops_around(u, v, held) / soaked_drops, 1.0), share)
  }
}

fn drops_around(u: F64, v: F64, held: Water) -> F64 {
  (column, rightward) = between_patches(u, columns)
  (row, downward) = between_patches(v, rows)
  first = row * columns + column
  upper = mix(F64(held.patches[first]), F64(held.patches[first + 1]), rightward)
  lower = mix(F64(held.patches[first + columns]), F64(held.patches[first + columns + 1]), rightward)
  mix(upper, lower, downward)
}

// Returns the patch whose middle comes before a weave position, and how far it is to the next.
fn between_patches(position: F64, count: Int) -> (Int, F64) {
  along = position * F64(count) - 0.5
  before = along.to_int_clamped(0, count - 2)
  (before, (along - F64(before)).clamp(0.0, 1.0))
}

const knots_across_patch = (across - 1) / columns
const knots_down_patch = (down - 1) / rows

fn middle_of(patch: Int, cloth: Cloth) -> Vector {
  (row, column) = (patch / columns * knots_down_patch, patch % columns * knots_across_patch)
  cloth.at(row, column).toward(cloth.at(row + knots_down_patch, column + knots_across_patch), 0.5)
}

// The lower end of one of a patch's threads, chosen at random.
fn bottom_of(patch: Patch, cloth: Cloth, edit rng: Rng) -> Vector {
  row = patch / columns * knots_down_patch
  column = patch % columns * knots_across_patch + rng.below(knots_across_patch + 1)
  (a, b) = (cloth.at(row, column), cloth.at(row + knots_down_patch, column))
  if a.y < b.y { a } else { b }
}
