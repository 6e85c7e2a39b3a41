// The drops that have left a cloth, on their way to the grass and in the puddles that they make.
// They've already been counted as fallen, so this is only for show.
import ./cloth { tick_seconds }
import ./plan { Plan }
import ./space { Vector }

pub const splash_seconds = 0.4

// A drop joins any puddle whose middle is this close.
const catchment = 0.22

pub data Drip { at: Vector, velocity: Vector = Vector {} }
pub data Splash { at: Vector, age: F64 = 0.0 }
pub data Puddle { at: Vector, drops: F64 }

pub data Rain { drips: List<Drip> = [], splashes: List<Splash> = [], puddles: List<Puddle> = [] }

pub fn Rain.tick(edit self) {
  for edit drip in @drips {
    // Drops fall in slow motion, or they'd be gone before you saw them.
    drip.velocity.y -= 3.5 * tick_seconds
    drip.at += drip.velocity * tick_seconds
  }

  landed = @drips.filter(drip => drip.at.y <= 0.0)
  for drip in landed { @land(Vector { ..drip.at, y: 0.0 }) }
  for edit splash in @splashes { splash.age += tick_seconds }
  for edit puddle in @puddles { puddle.drops *= 1.0 - 0.04 * tick_seconds }

  @drips.retain(drip => drip.at.y > 0.0)
  @splashes.retain(splash => splash.age < splash_seconds)
  @puddles.retain(puddle => puddle.drops > 0.5)
}

// The water goes with the sheets that it fell from.
pub fn Rain.move(edit self, from: Plan, to: Plan) {
  for edit drip in @drips { drip.at = from.carry_to(to, drip.at) }
  for edit splash in @splashes { splash.at = from.carry_to(to, splash.at) }
  for edit puddle in @puddles { puddle.at = from.carry_to(to, puddle.at) }
}

fn Rain.land(edit self, at: Vector) {
  @splashes.push(Splash { at })
  match @puddles.find_where(puddle => (puddle.at - at).length() < catchment) {
    some(near) => @puddles[near].drops += 1.0
    none => @puddles.push(Puddle { at, drops: 1.0 })
  }
}

test "drops that land together make one puddle, which soaks away" {
  var rain = Rain { drips: [0.0, 0.1, 2.0].map(x => Drip { at: Vector { x, y: 0.3 } }) }
  for _ in 0..30 { rain.tick() }
  expect (rain.drips.size, rain.splashes.size, rain.puddles.size) == (0, 3, 2)
  for _ in 0..3600 { rain.tick() }
  expect rain == Rain {}
}
