// The whole yard, which moves on one tick at a time.
import random { Rng }
import ../rules/pegs { Peg, peg_count }
import ../rules/water { Tally }
import ./cloth { tick_seconds }
import ./hand { Grasp, Grip }
import ./line { Line }
import ./plan { Plan }
import ./rain { Rain }
import ./sheet { Sheet, peg_pin }
import ./space { Point, Vector }
import ./wind { Wind }

pub data Yard {
  plan: Plan,
  lines: List<Line>,
  sheets: List<Sheet>,
  wind: Wind = Wind {},
  rain: Rain = Rain {},
  grip: Grip? = none,
  sweep: Sweep? = none,
  rng: Rng,
}

// A drag that began on a peg.
pub data Sweep { from: Point, puts_back: Bool }

// A place on a line where a peg goes, whether or not it's there now.
pub data PegSpot { sheet: Int, peg: Peg, at: Vector, holds: Bool }

pub fn Yard.new(plan: Plan, seed: Int) -> Yard {
  var yard = Yard {
    plan,
    lines: plan.spans.map(span => Line(span)),
    sheets: [],
    rng: random.new(seed),
  }

  // The wash is hung once to find how the lines sag, and again so that it starts at rest on them.
  yard.hang_out()
  for _ in 0..300 { yard.bend_lines() }
  yard.hang_out()
  yard
}

fn Yard.hang_out(edit self) {
  @sheets = @plan.places.map(place => Sheet(place, @lines[place.line]))
}

pub fn Yard.tick(edit self) {
  @wind.blow(tick_seconds)
  @bend_lines()
  @rain.tick()
  @tire_grip()
  for index in 0..@sheets.size { @tick_sheet(index) }
}

fn Yard.tick_sheet(edit self, index: Int) {
  edit sheet = @sheets[index]
  var grasp: Grasp? = if @grip?.sheet == index { copy @grip?.grasp } else { none }
  sheet.sway(@lines[sheet.place.line], @wind, edit grasp)
  @rain.drips.extend(sheet.dry(@wind, grasp, edit @rng))
  if edit @grip is some(grip) and grasp is some(moved) { grip.grasp = moved }
}

// A grip ends when its time is up, or when there's no peg left to wring against.
fn Yard.tire_grip(edit self) {
  grip = @grip else return
  seconds_left = grip.seconds_left.map(seconds => seconds - tick_seconds)
  is_slack = grip.grasp is :wring(_) and not @sheets[grip.sheet].is_up()
  is_over = seconds_left is some(seconds) and seconds <= 0.0
  @grip = if is_slack or is_over { none } else { Grip { ..grip, seconds_left } }
}

pub fn Yard.tally(self) -> Tally {
  claim result.in_cloth == @sheets.sum(sheet => sheet.water.patches.sum())
  claim result.fallen == @sheets.sum(sheet => sheet.water.fallen)
  claim result.evaporated == @sheets.sum(sheet => sheet.water.evaporated)

  var tally = Tally()
  for sheet in @sheets { tally.add(sheet.water) }
  tally
}

fn Yard.bend_lines(edit self) {
  for sheet in @sheets { sheet.weigh_on(edit @lines[sheet.place.line]) }
  if @grip is some(grip) and grip.grasp is :tug(held, goal) and @sheets[grip.sheet].is_up() {
    // What the cloth can't give to a tug, the line does.
    place = @sheets[grip.sheet].place
    @lines[place.line].load(place.middle(), (8.0 * (held.at.y - goal.y)).clamp(-3.0, 5.0))
  }

  for edit line in @lines { line.tick() }
}

pub fn Yard.peg_spots(self) -> List<PegSpot> {
  var spots = List<PegSpot>()
  for index, sheet in @sheets {
    for peg in 0..peg_count {
      at = peg_pin(sheet.place, peg, @lines[sheet.place.line]).at
      spots.push(PegSpot { sheet: index, peg, at, holds: sheet.pegs.holds(peg) })
    }
  }

  spots
}
