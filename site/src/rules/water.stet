// The water in one cloth, counted in whole drops. The cloth is a grid of patches, numbered row by
// row from its top left corner.

pub const columns = 12
pub const rows = 12
pub const patch_count = columns * rows

pub type Patch = Int where 0 <= it < patch_count

// What became of a drop that tried to seep.
pub type Seepage = stayed | ran(to: Patch) | dripped

pub type Water {
  pub readonly patches: List<Int>,
  pub readonly fallen: Int = 0,
  pub readonly evaporated: Int = 0,
  pub readonly total: Int,
}
  claim @patches.size == patch_count
  // Every drop is in the cloth, fallen or evaporated.
  claim @patches.sum() + @fallen + @evaporated == @total
  // The books are never balanced by owing water.
  claim @fallen >= 0 and @evaporated >= 0
  claim every drops in @patches { drops >= 0 }

pub fn Water.new(drops_in: fn(Patch) -> u8) -> Water {
  claim result.fallen == 0 and result.evaporated == 0

  var patches = List<Int>()
  for patch in 0..patch_count { patches.push(drops_in(patch)) }
  Water { total: patches.sum(), patches }
}

pub fn Water.in_cloth(self) -> Int {
  claim result == @patches.sum()

  @total - @fallen - @evaporated
}

// Lets one drop run to the lowest patch beside its own, or drip if it has reached a low point of
// the hem. `heights` says how high each patch is now, so "down" is right however the cloth hangs.
pub fn Water.seep(edit self, from: Patch, heights: [Int]) -> Seepage {
  require heights.size == patch_count
  spec is_lowest = every other in 0..patch_count {
    not are_touching(from, other) or heights[other] >= heights[from]
  }

  spec is_dry = old @patches[from] == 0
  claim @total == old @total and @evaporated == old @evaporated
  claim (result is :ran(_)) == (not is_dry and not is_lowest)
  claim (result is :dripped) == (not is_dry and is_lowest and is_on_hem(from))

  // Water never climbs, and never jumps across the cloth.
  claim if result is :ran(to) { heights[to] < heights[from] and are_touching(from, to) }
  claim @fallen == old @fallen + one_if(result is :dripped)
  claim every patch in 0..patch_count {
    @patches[patch]
      == old @patches[patch]
        + one_if(result == :ran(patch))
        - one_if(patch == from and result is not :stayed)
  }

  if @patches[from] == 0 { return :stayed }
  to = lowest_around(from, heights)
  if to == from and not is_on_hem(from) { return :stayed }

  @patches[from] -= 1
  if to == from {
    @fallen += 1
    return :dripped
  }

  @patches[to] += 1
  :ran(to)
}

// Presses one drop straight out of a patch. Returns false if the patch is dry.
pub fn Water.squeeze(edit self, from: Patch) -> Bool {
  claim result == (old @patches[from] > 0)
  claim @total == old @total and @evaporated == old @evaporated
  claim @fallen == old @fallen + one_if(result)
  claim every patch in 0..patch_count {
    @patches[patch] == old @patches[patch] - one_if(result and patch == from)
  }

  if @patches[from] == 0 { return false }
  @patches[from] -= 1
  @fallen += 1
  true
}

// Gives one drop of a patch to the air, if it has one.
pub fn Water.evaporate(edit self, from: Patch) {
  spec is_wet = old @patches[from] > 0
  claim @total == old @total and @fallen == old @fallen
  claim @evaporated == old @evaporated + one_if(is_wet)
  claim every patch in 0..patch_count {
    @patches[patch] == old @patches[patch] - one_if(is_wet and patch == from)
  }

  if @patches[from] == 0 { return }
  @patches[from] -= 1
  @evaporated += 1
}

// A sheet is hemmed on all four sides, and any of them may hang lowest.
fn is_on_hem(patch: Patch) -> Bool {
  claim result != (columns <= patch < patch_count - columns and 0 < patch % columns < columns - 1)

  (row, column) = (patch / columns, patch % columns)
  row == 0 or row == rows - 1 or column == 0 or column == columns - 1
}

// Returns the patch itself unless one beside it is strictly lower.
fn lowest_around(patch: Patch, heights: [Int]) -> Patch {
  require heights.size == patch_count

  (row, column) = (patch / columns, patch % columns)
  var lowest = patch
  if row < rows - 1 and heights[patch + columns] < heights[lowest] { lowest = patch + columns }
  if column > 0 and heights[patch - 1] < heights[lowest] { lowest = patch - 1 }
  if column < columns - 1 and heights[patch + 1] < heights[lowest] { lowest = patch + 1 }
  if row > 0 and heights[patch - columns] < heights[lowest] { lowest = patch - columns }
  lowest
}

spec fn are_touching(a: Int, b: Int) -> Bool {
  (a / columns - b / columns).abs() + (a % columns - b % columns).abs() == 1
}

spec fn one_if(condition: Bool) -> Int {
  if condition { 1 } else { 0 }
}

// Whether `later` has the same drops as `earlier`, with none gone back into the cloth.
pub spec fn follows(later: Water, earlier: Water) -> Bool {
  later.total == earlier.total
    and later.fallen >= earlier.fallen
    and later.evaporated >= earlier.evaporated
}

// The water of several cloths, added up.
pub type Tally {
  pub readonly in_cloth: Int = 0,
  pub readonly fallen: Int = 0,
  pub readonly evaporated: Int = 0,
  pub readonly total: Int = 0,
}
  claim @in_cloth + @fallen + @evaporated == @total

pub fn Tally.new() -> Tally { Tally {} }

pub fn Tally.add(edit self, water: Water) {
  claim @in_cloth == old @in_cloth + water.patches.sum()
  claim @fallen == old @fallen + water.fallen
  claim @evaporated == old @evaporated + water.evaporated

  @in_cloth += water.in_cloth()
  @fallen += water.fallen
  @evaporated += water.evaporated
  @total += water.total
}
