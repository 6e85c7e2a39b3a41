// The figures and words that the page shows beside the picture.
import ./story { guess_at, story_of }
import ./yard/yard { Yard }

pub data Report {
  in_cloth: Int = 0,
  fallen: Int = 0,
  evaporated: Int = 0,
  total: Int = 0,
  story: Text = "",
  guess: Text = "",
}

pub fn report_on(world: Yard) -> Report {
  claim result.in_cloth + result.fallen + result.evaporated == result.total
  claim result.in_cloth == world.sheets.sum(sheet => sheet.water.patches.sum())
  claim result.fallen == world.sheets.sum(sheet => sheet.water.fallen)
  claim result.evaporated == world.sheets.sum(sheet => sheet.water.evaporated)

  tally = world.tally()
  Report {
    in_cloth: tally.in_cloth,
    fallen: tally.fallen,
    evaporated: tally.evaporated,
    total: tally.total,
    guess: guess_at(world.child),
    story: story_of(world.child.doing, world.plan),
  }
}
