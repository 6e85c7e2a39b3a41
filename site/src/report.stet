// The figures and words that the page shows beside the picture.
import ./rules/pegs { peg_count }
import ./story { cover_of, guess_at, not_yet, story_of }
import ./yard/plan { Fabric }
import ./yard/sheet { Sheet }
import ./yard/yard { Yard }

const ticks_a_second = 60
const refusal_ticks = 3 * ticks_a_second

pub data Report {
  in_cloth: Int = 0,
  fallen: Int = 0,
  evaporated: Int = 0,
  total: Int = 0,
  gust: F64 = 0.0,
  runs: Int = 0,
  times_found: Int = 0,
  // The whole seconds that the day took, once it's over.
  day_seconds: Int? = none,
  story: Text = "",
  guess: Text = "",
  sheets: List<SheetReport> = [],
}

pub fn Report.is_dry(self) -> Bool { @total > 0 and @in_cloth == 0 }

pub fn Report.in_basket(self) -> Int { @sheets.count(sheet => sheet.is_folded) }

pub data SheetReport {
  fabric: Fabric,
  drops: Int,
  pegs: List<Bool>,
  is_up: Bool,
  is_folded: Bool,
  cover: Text,
}

pub fn report_on(world: Yard) -> Report {
  claim result.in_cloth + result.fallen + result.evaporated == result.total
  claim result.in_cloth == world.sheets.sum(sheet => sheet.water.patches.sum())
  claim result.fallen == world.sheets.sum(sheet => sheet.water.fallen)
  claim result.evaporated == world.sheets.sum(sheet => sheet.water.evaporated)

  // Each card is about its own sheet.
  claim result.sheets.size == world.sheets.size
  claim every index, card in result.sheets { describes(card, world.sheets[index]) }

  // The day is over just when all are in and she's been found, and is timed to the last fold.
  spec is_all_in = world.sheets.size > 0 and every sheet in world.sheets { sheet.is_folded() }
  claim (result.day_seconds is not none) == (is_all_in and world.child.doing == :found)
  claim if result.day_seconds is some(seconds) {
    (any sheet in world.sheets { sheet.folded is some(folded) and folded.tick / 60 == seconds })
      and every sheet in world.sheets {
        sheet.folded is some(folded) and folded.tick / 60 <= seconds
      }
  }

  // The caption is about her, except for three seconds after a refusal, while that sheet's own card
  // still shows a drop.
  claim if world.refusal is some(refusal)
      and result.sheets.get(refusal.sheet) is some(card)
      and card.drops > 0
      and world.ticks - refusal.tick < 180 {
    result.story == not_yet(refusal.drops, card.fabric)
  } else {
    result.story == story_of(world.child.doing, world.plan)
  }

  tally = world.tally()
  (story, guess) = caption_for(world)
  Report {
    in_cloth: tally.in_cloth,
    fallen: tally.fallen,
    evaporated: tally.evaporated,
    total: tally.total,
    sheets: List.filled_by(world.sheets.size, index => sheet_report(world, index)),
    guess,
    gust: world.wind.gust(0.0),
    runs: world.child.runs,
    times_found: world.child.times_found,
    day_seconds: day_seconds(world),
    story,
  }
}

// With all the washing in, she's found at her next look. The ending waits for that, so that a
// screen reader doesn't announce one find too few.
fn day_seconds(world: Yard) -> Int? {
  if world.child.doing != :found or not world.sheets.all(sheet => sheet.is_folded()) { return none }
  last_fold = try world.sheets.map(sheet => sheet.folded?.tick else 0).max()
  last_fold / ticks_a_second
}

// A refusal takes the place of her story for a while, or until its sheet is dry.
fn caption_for(world: Yard) -> (Text, Text) {
  if world.refusal is some(refusal) and world.ticks - refusal.tick < refusal_ticks {
    sheet = world.sheets[refusal.sheet]
    if sheet.water.in_cloth() > 0 { return (not_yet(refusal.drops, sheet.place.fabric), "") }
  }

  (story_of(world.child.doing, world.plan), guess_at(world.child, world.sheets))
}

spec fn describes(card: SheetReport, sheet: Sheet) -> Bool {
  card.fabric == sheet.place.fabric
    and card.drops == sheet.water.patches.sum()
    and card.is_up == sheet.is_up()
    and card.is_folded == sheet.is_folded()
    and card.pegs.size == peg_count
    and every peg in 0..peg_count { card.pegs[peg] == sheet.pegs.holds(peg) }
}

fn sheet_report(world: Yard, index: Int) -> SheetReport {
  sheet = world.sheets[index]
  SheetReport {
    fabric: sheet.place.fabric,
    drops: sheet.water.in_cloth(),
    pegs: List.filled_by(peg_count, peg => sheet.pegs.holds(peg)),
    is_up: sheet.is_up(),
    is_folded: sheet.is_folded(),
    cover: if sheet.is_folded() {
      "In the basket"
    } else {
      cover_of(world.refuges[index], world.child.doing == :hiding(index))
    },
  }
}
