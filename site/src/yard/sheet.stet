// A sheet is a cloth, the water in it, and the pegs that hold it to its line.
import random { Rng }
import ../rules/pegs { Peg, Pegs, peg_count }
import ../rules/water { Water, follows }
import ./cloth { Cloth, Pin, across, down, knot_count, tick_seconds }
import ./drying
import ./hand { Grasp }
import ./landing
import ./line { Line }
import ./plan { Place }
import ./rain { Drip }
import ./space { Eye, Point, Vector }
import ./wind { Wind }

// A sheet is pegged a little short of its width, so that it hangs in folds.
const fullness = 1.1

// Weights are in kilograms.
const dry_weight = 0.8
const drop_weight = 0.0012

// A dry sheet has a green check, on a disc of this size.
pub const check_radius = 0.17

// The pile isn't stored anywhere else, so no sheet can be in it twice, or in it and out of it.
// A sheet lies above those with a lower `layer`, and `tick` is when it was folded.
pub data Folded { layer: Int, tick: Int }

// A folded sheet's cloth stays as it was when it was taken in.
pub data Sheet {
  place: Place,
  cloth: Cloth,
  water: Water,
  pegs: Pegs = Pegs(),
  folded: Folded? = none,
}

pub fn Sheet.new(place: Place, line: Line) -> Sheet {
  var cloth = spread_along(place, line)
  soaked = drying.soak(place.fabric.drops)
  drying.dampen(edit cloth, soaked, 1.0)
  Sheet { place, cloth, water: soaked }
}

fn spread_along(place: Place, line: Line) -> Cloth {
  Cloth((place.right - place.left) * fullness, place.length, (u, v) => {
    fold = 0.07 * (19.0 * u + 5.0 * place.left).sin() + 0.03 * (31.0 * u + place.left).sin()
    line.point_at(space.mix(place.left, place.right, u)) + Vector { y: -v * place.length, z: fold }
  })
}

pub fn Sheet.is_folded(self) -> Bool { @folded is not none }

pub fn Sheet.fold(edit self, folded: Folded) {
  @pegs = Pegs.all_out()
  @folded = folded
}

pub fn Sheet.hang_out(edit self, line: Line) {
  @folded = none
  @pegs = Pegs()
  @cloth = spread_along(@place, line)
}

// The same sheet at another place, whose line is `further` from you. On four pegs it's spread as in
// a fresh wash. Otherwise it keeps its shape, so that it doesn't have to swing or fall again.
pub fn Sheet.moved_to(self, place: Place, line: Line, further: F64) -> Sheet {
  require place.fabric == @place.fabric

  // A loose sheet may have been carried to where the other layout has no yard.
  middle = if @is_up() {
    @place.middle()
  } else {
    @cloth.knots.sum(knot => knot.at.x) / F64(knot_count)
  }

  widening = (place.right - place.left) / (@place.right - @place.left)
  keeps_shape = @pegs != Pegs()
  var cloth = spread_along(place, line)
  for index, edit knot in cloth.knots {
    former = @cloth.knots[index]
    knot.wetness = former.wetness
    if keeps_shape {
      x = place.middle() + (former.at.x - middle) * widening
      knot.at = Vector { x, y: former.at.y, z: former.at.z + further }
      knot.was = knot.at
    }
  }

  Sheet { ..self, place, cloth }
}

pub fn Sheet.is_up(self) -> Bool {
  claim result == any peg in 0..peg_count { @pegs.holds(peg) }

  @pegs.keep_sheet_up()
}

pub fn Sheet.weight(self) -> F64 { dry_weight + drop_weight * F64(@water.in_cloth()) }

// A sheet hangs below the middle of the pegs that are left.
pub fn Sheet.middle(self) -> F64 {
  held = List.filled_by(peg_count, peg => peg).filter(peg => @pegs.holds(peg))
  if held.is_empty() { return @place.middle() }
  (peg_x(@place, held[0]) + peg_x(@place, held[held.size - 1])) / 2.0
}

// Where its check is, if it's ready to fold.
pub fn Sheet.check(self) -> Vector? {
  if @is_folded() or @water.in_cloth() > 0 { none } else { @place_for_check() }
}

// Whether its check is drawn over a point of the picture.
pub fn Sheet.has_check_at(self, point: Point, eye: Eye) -> Bool {
  @check() is some(at) and (eye.project(at) - point).length() < check_radius * eye.scale(at.z)
}

// The check goes above her head on a hanging sheet. On the grass it goes just over the bottom hem,
// where the sheets in front are least in the way.
pub fn Sheet.place_for_check(self) -> Vector {
  if not @is_up() { return @cloth.at(down - 1, across / 2) + Vector { y: 0.06 } }

  along = (@middle() - @place.left) / (@place.right - @place.left)
  @cloth.at(4, (along * F64(across - 1)).round().to_int_clamped())
}

fn peg_x(place: Place, peg: Peg) -> F64 {
  space.mix(place.left, place.right, F64(peg) / F64(peg_count - 1))
}

// The knot that a peg grips, and where on the line it goes.
pub fn peg_pin(place: Place, peg: Peg, line: Line) -> Pin {
  claim never panics
  claim result.knot == 12 * peg and identical(result.at, line.point_at(result.at.x))

  Pin { knot: peg * ((across - 1) / (peg_count - 1)), at: line.point_at(peg_x(place, peg)) }
}

pub fn Sheet.pins(self, line: Line) -> List<Pin> {
  var pins = List<Pin>()
  for peg in 0..peg_count {
    if @pegs.holds(peg) { pins.push(peg_pin(@place, peg, line)) }
  }

  pins
}

// The pegs that are left share the sheet's weight.
pub fn Sheet.weigh_on(self, edit line: Line) {
  pins = @pins(line)
  for pin in pins { line.load(pin.at.x, @weight() / F64(pins.size)) }
}

// Moves the cloth on by a tick. `grasp` is your hand, if that's on this sheet.
pub fn Sheet.sway(edit self, line: Line, wind: Wind, edit grasp: Grasp?) {
  // Whatever the wind and your hand do, the cloth is on the line at each peg that holds it.
  claim hangs_on(self, line)
  claim identical(self, Sheet { ..old self, cloth: @cloth })

  pins = @pins(line)
  if @is_up() {
    @cloth.drift(wind)
  } else {
    @cloth.drift(landing.eased(wind))
    @cloth.topple(line.point_at(0.0).z)
  }

  for _ in 0..3 { @cloth.tighten() }
  @cloth.rest_on_grass()
  for pin in pins { @cloth.hang_from(pin) }
  if edit grasp is some(held) { held.work(edit @cloth, pins) }
  @cloth.update_normals()
  @fasten(line)
}

// Lets a newly hung sheet fall into its folds.
pub fn Sheet.settle(edit self, line: Line) {
  claim hangs_on(self, line)
  claim identical(self, Sheet { ..old self, cloth: @cloth })

  var no_hand: Grasp? = none
  for _ in 0..50 { @sway(line, Wind {}, edit no_hand) }
}

fn Sheet.fasten(edit self, line: Line) {
  for peg in 0..peg_count {
    pin = peg_pin(@place, peg, line)
    if @pegs.holds(peg) { @cloth.knots[pin.knot].at = pin.at }
  }
}

pub spec fn hangs_on(sheet: Sheet, line: Line) -> Bool {
  every peg in 0..peg_count {
    if sheet.pegs.holds(peg) { is_pinned(sheet.cloth, peg_pin(sheet.place, peg, line)) }
  }
}

spec fn is_pinned(cloth: Cloth, pin: Pin) -> Bool {
  pin.knot < cloth.knots.size and identical(cloth.knots[pin.knot].at, pin.at)
}

// Dries the sheet for a tick, and returns the drops that fell.
pub fn Sheet.dry(edit self, wind: Wind, grasp: Grasp?, edit rng: Rng) -> List<Drip> {
  claim follows(@water, old @water) and identical(@pegs, old @pegs)
  claim @folded == old @folded
  claim identical(@place, old @place) and @cloth.knots.size == old @cloth.knots.size
  claim every index, knot in @cloth.knots { identical(knot.at, (old @cloth).knots[index].at) }
  claim result.size == @water.fallen - old @water.fallen
  claim if grasp is not some(:wring(_)) { Water.squeeze never called }

  // Its water runs by the heights of its own cloth.
  claim before Water.seep(_, _, given) {
    every patch, height in given { height == drying.millimeters_up(patch, old @cloth) }
  }

  drying.evaporate(edit @water, if @is_up() { wind.gust(@place.middle()) } else { 0.0 }, edit rng)
  drying.dampen(edit @cloth, @water, 0.04)
  var drips = drying.seep(edit @water, @cloth, edit rng).map(at => Drip { at })
  if grasp is some(:wring(tightness)) {
    for at in drying.wring(edit @water, @cloth, tightness, edit rng) {
      spray = Vector { x: rng.normal(), y: rng.normal() - 2.0, z: rng.normal() - 0.5 }
      drips.push(Drip { at, velocity: spray * 0.17 })
    }
  }

  drips
}
