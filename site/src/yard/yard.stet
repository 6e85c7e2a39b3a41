// The whole yard, which moves on one tick at a time.
import random { Rng }
import ../rules/pegs { Peg, peg_count }
import ../rules/water { Tally }
import ./cloth { tick_seconds }
import ./line { Line }
import ./plan { Plan }
import ./rain { Drip, Rain }
import ./sheet { Sheet, peg_pin }
import ./space { Vector }
import ./wind { Wind }

pub data Yard {
  plan: Plan,
  lines: List<Line>,
  sheets: List<Sheet>,
  wind: Wind = Wind {},
  rain: Rain = Rain {},
  rng: Rng,
}

// A place on a line where a peg goes, whether or not it's there now.
pub data PegSpot { sheet: Int, peg: Peg, at: Vector, holds: Bool }

pub fn Yard.new(plan: Plan, seed: Int) -> Yard {
  var yard = Yard {
    plan,
    lines: plan.spans.map(span => Line(span)),
    sheets: [],
    rng: random.new(seed),
  }

  // The wash is hung once to find how the lines sag, and again so that it starts at rest on them.
  yard.hang_out()
  for _ in 0..300 { yard.bend_lines() }
  yard.hang_out()
  yard
}

fn Yard.hang_out(edit self) {
  @sheets = @plan.places.map(place => Sheet(place, @lines[place.line]))
}

pub fn Yard.tick(edit self) {
  @wind.blow(tick_seconds)
  @bend_lines()
  @rain.tick()
  for edit sheet in @sheets {
    sheet.sway(@lines[sheet.place.line], @wind)
    for at in sheet.dry(@wind, edit @rng) { @rain.drips.push(Drip { at }) }
  }
}

pub fn Yard.tally(self) -> Tally {
  claim result.in_cloth == @sheets.sum(sheet => sheet.water.patches.sum())
  claim result.fallen == @sheets.sum(sheet => sheet.water.fallen)
  claim result.evaporated == @sheets.sum(sheet => sheet.water.evaporated)

  var tally = Tally()
  for sheet in @sheets { tally.add(sheet.water) }
  tally
}

fn Yard.bend_lines(edit self) {
  for sheet in @sheets { sheet.weigh_on(edit @lines[sheet.place.line]) }
  for edit line in @lines { line.tick() }
}

pub fn Yard.peg_spots(self) -> List<PegSpot> {
  var spots = List<PegSpot>()
  for index, sheet in @sheets {
    for peg in 0..peg_count {
      at = peg_pin(sheet.place, peg, @lines[sheet.place.line]).at
      spots.push(PegSpot { sheet: index, peg, at, holds: sheet.pegs.holds(peg) })
    }
  }

  spots
}
