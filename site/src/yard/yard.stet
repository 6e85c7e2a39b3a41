// The whole yard, which moves on one tick at a time.
import random { Rng }
import ../child/bulge
import ../child/child {
  Child, carrying_on, exposed_after, is_cheering, is_survey, spot_behind, would_hide,
}
import ../rules/hiding { Refuge }
import ../rules/pegs { Peg, Pegs, peg_count }
import ../rules/water { Tally, Water, follows }
import ./basket { Stand }
import ./cloth { tick_seconds }
import ./hand { Grasp, Grip, Hand, wrung_by }
import ./landing
import ./line { Line }
import ./plan { Fabric, Plan }
import ./rain { Rain }
import ./sheet { Folded, Sheet, hangs_on, peg_pin }
import ./space { Point, Vector }
import ./wind { Wind }

part moving

const ticks_between_looks = 10

// A line that has just been loaded stops bouncing within this many ticks.
const sagging_ticks = 300

pub data Yard {
  plan: Plan,
  lines: List<Line>,
  sheets: List<Sheet>,
  child: Child,
  // What she made of each sheet when she last looked.
  refuges: List<Refuge>,
  ticks: Int = 0,
  wind: Wind = Wind {},
  rain: Rain = Rain {},
  hand: Hand = :empty,
  refusal: Refusal? = none,
  // The page says where the basket is, once it knows the size of the screen.
  stand: Stand = Stand {},
  rng: Rng,
}

// The last sheet that was too wet to fold, and how wet it was then.
pub data Refusal { sheet: Int, drops: Int, tick: Int }

// A place on a line where a peg goes, whether or not it's there now.
pub data PegSpot { sheet: Int, peg: Peg, at: Vector, holds: Bool }

// Whether each sheet in the basket has no drop and no peg, and is out of your hand.
pub spec fn is_tidy(world: Yard) -> Bool {
  every index, sheet in world.sheets {
    if sheet.is_folded() {
      sheet.water.patches.sum() == 0
        and world.hand.sheet() != index
        and every peg in 0..peg_count { not sheet.pegs.holds(peg) }
    }
  }
}

pub spec fn is_in_basket(world: Yard, sheet: Int) -> Bool {
  world.sheets.get(sheet)?.folded is not none
}

pub fn Yard.new(plan: Plan, seed: Int) -> Yard {
  claim result.ticks == 0 and every sheet in result.sheets { not sheet.is_folded() }
  claim identical(result.plan, plan)
  claim is_survey(result.refuges, result.child, result.child.doing, plan, result.sheets, none)

  (lines, sheets) = hang_at_rest(plan, on => fresh_wash(plan, on))

  // She starts where her shapes show best.
  hider = Child(plan, sheets, plan.places.find_where(place => place.fabric == :linen) else 0)
  Yard {
    plan,
    refuges: hider.survey(plan, sheets, none),
    lines,
    sheets,
    child: hider,
    rng: random.new(seed),
  }
}

fn fresh_wash(plan: Plan, lines: [Line]) -> List<Sheet> {
  plan.places.map(place => Sheet(place, lines[place.line]))
}

// Puts up a layout's lines, with the sheets that `hang_on` makes for them. The wash is hung once to
// find how the lines sag, and again so that it starts at rest on them.
fn hang_at_rest(plan: Plan, hang_on: fn([Line]) -> List<Sheet>) -> (List<Line>, List<Sheet>) {
  var lines = plan.spans.map(span => Line(span))
  trial = hang_on(lines)
  for _ in 0..sagging_ticks { bend(edit lines, trial) }
  var sheets = hang_on(lines)
  for edit sheet in sheets {
    if not sheet.is_folded() {
      landing.settle_in_sight(edit sheet, plan, lines[sheet.place.line])
    }
  }

  (lines, sheets)
}

fn bend(edit lines: [Line], sheets: [Sheet]) {
  for sheet in sheets { sheet.weigh_on(edit lines[sheet.place.line]) }
  for edit line in lines { line.tick() }
}

// The claims take the clock first, then the sheets, then your hand, and last the child.
pub fn Yard.tick(edit self) {
  // The clock moves on by one, in the same layout.
  claim @ticks == old @ticks + 1
  claim identical(@plan, old @plan)

  // The sheets only dry. No drop is made or lost, and neither wind, weight nor tugging ever takes
  // out a peg. Every cloth ends the tick on its own line, at each peg that holds it.
  claim only_dried(@sheets, old @sheets)
  claim every sheet in @sheets { is_hung(sheet, @lines) }
  claim if is_tidy(old self) { is_tidy(self) }

  // Your hand may let go, but never changes sheets or starts to wring by itself.
  claim if @hand is :holding(_) {
    @hand.sheet() == (old @hand).sheet() and wrung_by(@hand) == wrung_by(old @hand)
  }

  claim before Water.squeeze(_, _) { wrung_by(old @hand) is not none }

  // The child looks round on every tenth tick, at this yard as it is now, and as you see it.
  spec is_look = (old @ticks + 1) % 10 == 0
  spec doing = carrying_on(old @child, old @plan, old @sheets)
  claim if is_look {
    is_survey(@refuges, @child, doing, @plan, @sheets, @hand.sheet())
  }

  // She has to choose at each look, unless she's still cheering, and never does in between.
  claim if is_look and not is_cheering(doing, old @child.seconds + 1.0 / 60.0) {
    hiding.is_right_choice(@child.doing, doing, @refuges, old @child.exposed_looks)
  } else {
    @child.doing == doing
  }

  // She never sets off for a folded sheet, and no look leaves her behind one or on her way to one.
  claim if is_tidy(old self) and is_look and @child.doing is :running(goal) | :hiding(goal) {
    not @sheets[goal].is_folded()
  }

  // She isn't found if any sheet in reach, even her own, would hide half of her once she got there.
  claim if @child.doing == :found and doing != :found {
    every index, refuge in @refuges {
      not refuge.is_reachable() or would_hide(@sheets[index], @plan) < 50
    }
  }

  // Every look that leaves her in plain view is counted, and nothing else is.
  claim @child.exposed_looks
    == if is_look {
      exposed_after(old @child.exposed_looks, @child.doing, @refuges)
    } else {
      old @child.exposed_looks
    }

  // She forgets no sheet, and her cheering is timed by the yard's ticks.
  claim every index, visit in old @child.last_visits {
    doing == :hiding(index) or @child.last_visits.get(index) == visit
  }

  claim if @child.doing == :found {
    if doing == :found {
      identical(@child.seconds, old @child.seconds + 1.0 / 60.0)
    } else {
      @child.seconds == 0.0
    }
  }

  @child.tick(@plan, @sheets)
  @wind.blow(tick_seconds)
  @tug_line()
  bend(edit @lines, @sheets)
  @rain.tick()
  @tire_grip()
  for index in 0..@sheets.size {
    // No sheet's turn starts a wring that would squeeze a later one.
    invariant @hand is not :holding(_) or wrung_by(@hand) == wrung_by(old @hand)
    invariant every done in 0..index { is_hung(@sheets[done], @lines) }

    @tick_sheet(index)
  }

  @ticks += 1
  if @ticks % ticks_between_looks == 0 {
    @refuges = @child.survey(@plan, @sheets, @hand.sheet())
    @child.think(@refuges)
  }
}

spec fn only_dried(later: [Sheet], earlier: [Sheet]) -> Bool {
  later.size == earlier.size and every index in 0..later.size {
    follows(later[index].water, earlier[index].water)
      and identical(later[index].pegs, earlier[index].pegs)
      and later[index].folded == earlier[index].folded
      and if earlier[index].is_folded() { identical(later[index].water, earlier[index].water) }
  }
}

// A folded sheet has no peg to hang by (see `is_tidy`).
spec fn is_hung(sheet: Sheet, lines: [Line]) -> Bool {
  sheet.is_folded() or (lines.get(sheet.place.line) is some(line) and hangs_on(sheet, line))
}

fn Yard.tick_sheet(edit self, index: Int) {
  claim identical(self, Yard { ..old self, sheets: @sheets, rain: @rain, hand: @hand, rng: @rng })
  claim only_dried(@sheets, old @sheets)
  claim every other, hung in @sheets {
    if other == index { is_hung(hung, @lines) } else { identical(hung, (old @sheets)[other]) }
  }

  // Only the sheet that you're wringing is squeezed.
  claim before Water.squeeze(_, _) { wrung_by(old @hand) == index }
  claim @hand.sheet() == (old @hand).sheet() and wrung_by(@hand) == wrung_by(old @hand)

  // Her bulge lines up with her from where you look.
  claim before bulge.press_into(_, _, _, eye) { identical(eye, old @plan.eye) }

  edit sheet = @sheets[index]
  if sheet.is_folded() { return }
  var grasp: Grasp? = if @hand.sheet() == index { @hand.grip()?.grasp } else { none }
  if @child.is_against(sheet, @plan) {
    bulge.press_into(edit sheet.cloth, @child.feet, @child.pose, @plan.eye)
  }

  if not sheet.is_up() and grasp is none { landing.glide_into_sight(edit sheet, @plan) }
  sheet.sway(@lines[sheet.place.line], @wind, edit grasp)
  @rain.drips.extend(sheet.dry(@wind, grasp, edit @rng))
  if edit @hand is :holding(grip) and grasp is some(moved) { grip.grasp = moved }
}

// What the cloth can't give to a tug, the line does.
fn Yard.tug_line(edit self) {
  if @hand is :holding(grip) and grip.grasp is :tug(held, goal) and @sheets[grip.sheet].is_up() {
    place = @sheets[grip.sheet].place
    @lines[place.line].load(place.middle(), (8.0 * (held.at.y - goal.y)).clamp(-3.0, 5.0))
  }
}

// A grip ends when its time is up, or when there's no peg left to wring against.
fn Yard.tire_grip(edit self) {
  :holding(grip) = @hand else return
  seconds_left = grip.seconds_left.map(seconds => seconds - tick_seconds)
  is_slack = grip.grasp is :wring(_) and not @sheets[grip.sheet].is_up()
  is_over = seconds_left is some(seconds) and seconds <= 0.0
  @hand = if is_slack or is_over { :empty } else { :holding(Grip { ..grip, seconds_left }) }
}

pub fn Yard.tally(self) -> Tally {
  claim result.in_cloth == @sheets.sum(sheet => sheet.water.patches.sum())
  claim result.fallen == @sheets.sum(sheet => sheet.water.fallen)
  claim result.evaporated == @sheets.sum(sheet => sheet.water.evaporated)

  var tally = Tally()
  for sheet in @sheets { tally.add(sheet.water) }
  tally
}

// The share of the water that has gone, from 0 to 1.
pub fn Yard.dryness(self) -> F64 { 1.0 - F64(@tally().in_cloth) / F64(@tally().total) }

// The numbers of the sheets in the basket, from the bottom up.
pub fn Yard.pile(self) -> List<Int> {
  claim every index, sheet in @sheets { result.has(index) == sheet.is_folded() }
  claim every upper in 0..result.size {
    every lower in 0..upper {
      (@sheets[result[lower]].folded?.layer else 0) <= (@sheets[result[upper]].folded?.layer else 0)
    }
  }

  List
    .filled_by(@sheets.size, index => index)
    .filter(index => @sheets[index].is_folded())
    .sorted_by(index => @sheets[index].folded?.layer else 0)
}

// The other sheets' numbers, in the order that they overlap in the picture. You hold a sheet in
// front of the others on its line.
pub fn Yard.back_to_front(self) -> List<Int> {
  List
    .filled_by(@sheets.size, index => index)
    .filter(index => not @sheets[index].is_folded())
    .sorted_by(index => (-@sheets[index].place.line, @hand.sheet() == index))
}

pub fn Yard.peg_spots(self) -> List<PegSpot> {
  claim result.size == peg_count * @sheets.size
  claim every index, spot in result { is_spot(spot, self, index) }

  var spots = List<PegSpot>()
  for index, sheet in @sheets {
    for peg in 0..peg_count {
      at = peg_pin(sheet.place, peg, @lines[sheet.place.line]).at
      spots.push(PegSpot { sheet: index, peg, at, holds: sheet.pegs.holds(peg) })
    }
  }

  spots
}

// Whether `spot` is the one with this number, counting along each sheet in turn.
spec fn is_spot(spot: PegSpot, world: Yard, number: Int) -> Bool {
  sheet = world.sheets.get(spot.sheet) else return false
  line = world.lines.get(sheet.place.line) else return false
  number == peg_count * spot.sheet + spot.peg
    and spot.holds == sheet.pegs.holds(spot.peg)
    and identical(spot.at, peg_pin(sheet.place, spot.peg, line).at)
}
