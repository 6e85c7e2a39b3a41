// What your hand is doing, and what that does to a sheet that it holds.
import math { tau }
import ./cloth { Cloth, Pin, cloth_between, tick_seconds, weave_position }
import ./space { Point, Vector, ramp }

pub type Tool = tug | wring | fold

// You have one hand in the yard, so it does one thing at a time.
pub type Hand = empty | sweeping(Sweep) | holding(Grip)

// A drag that began on a peg.
pub data Sweep { from: Point, puts_back: Bool }

pub data Grip {
  sheet: Int,
  grasp: Grasp,
  // A grip that was taken by a button, and not by the pointer, lets go by itself.
  seconds_left: F64? = none,
  // Whether the pointer is down on a press that came to nothing. See `Hand.ignore_press`.
  ignores_press: Bool = false,
}

pub type Grasp = tug(Pin, goal: Vector) | wring(tightness: F64)

const wringing_seconds = 1.1

pub fn Hand.grip(self) -> Grip? {
  if self is :holding(grip) { grip } else { none }
}

// The sheet that it holds, if any.
pub fn Hand.sheet(self) -> Int? {
  claim if self is :holding(grip) { result == grip.sheet } else { result is none }

  @grip()?.sheet
}

// A press comes to nothing if its fold is refused, or if it finds the basket empty. A sheet that
// you hold stays held, and the rest of that press neither drags it nor lets go of it.
pub fn Hand.ignore_press(edit self) {
  self = match self {
    :holding(grip) => :holding(Grip { ..grip, ignores_press: true })
    :empty | :sweeping(_) => :empty
  }
}

// The sheet that's being wrung, if any is.
pub spec fn wrung_by(hand: Hand) -> Int? {
  if hand is :holding(grip) and grip.grasp is :wring(_) { grip.sheet } else { none }
}

// Works the cloth for a tick. `pins` are the pegs that hold it.
pub fn Grasp.work(edit self, edit cloth: Cloth, pins: [Pin]) {
  self = match self {
    :tug(held, goal) => :tug(tug(edit cloth, held, goal, pins), goal)
    :wring(tightness) => {
      twist(edit cloth, tightness, pins)
      :wring(min(tightness + tick_seconds / wringing_seconds, 1.0))
    }
  }
}

// Moves the hand toward its goal as far as the pegs allow, and returns where it got to.
fn tug(edit cloth: Cloth, held: Pin, goal: Vector, pins: [Pin]) -> Pin {
  // Wet cloth is slower to follow.
  var at = held.at.toward(goal, space.mix(0.35, 0.12, cloth.knots[held.knot].wetness))
    .tied_to(held.at, 0.12)
  for pin in pins {
    at = at.tied_to(pin.at, cloth_between(held.knot, pin.knot, cloth.width, cloth.length))
  }

  moved = Pin { ..held, at }
  cloth.hang_from(moved)
  moved
}

// Draws the cloth into a twisted rope, below the middle of its pegs.
fn twist(edit cloth: Cloth, tightness: F64, pins: [Pin]) {
  first = pins.first() else return
  last = pins[pins.size - 1]
  top = first.at.toward(last.at, 0.5)

  // The further apart the pegs are, the more cloth it takes to reach them.
  shoulder = 0.16 * (last.at.x - first.at.x)
  for index, edit knot in cloth.knots {
    (u, v) = weave_position(index)
    angle = tau * (u + 1.7 * tightness * (v - shoulder))
    flare = 1.2 * ramp(v, 0.85, 1.05) + 1.5 * ramp(v, shoulder + 0.2, shoulder - 0.1)
    radius = (0.12 - 0.045 * tightness) * (1.0 + flare + 0.3 * (4.0 * tau * u).sin())
    in_rope = top + Vector {
      x: radius * angle.sin(),
      y: -0.1 - 0.8 * v * cloth.length,
      z: radius * angle.cos() - 0.1,
    }

    hold = ramp(v, shoulder - 0.05, shoulder + 0.15) * tightness * tightness
    knot.at = knot.at.toward(in_rope, hold)
    knot.was = knot.was.toward(knot.at, min(4.0 * hold, 1.0))
  }
}
