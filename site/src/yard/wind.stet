// The wind blows from the left, in gusts that travel across the yard.
import ./space { Vector, ramp }

const top_speed = 7.0

// `strength` goes from 0 for still air to 1 for a gale, and `time` is in seconds. `traveled` adds
// up the strength over time, for whatever drifts.
pub data Wind { strength: F64 = 0.0, time: F64 = 0.0, traveled: F64 = 0.0 }

pub fn Wind.blow(edit self, seconds: F64) {
  @time += seconds
  @traveled += @strength * seconds
}

// How hard it's blowing at this distance along the yard, from 0 to about 1.
pub fn Wind.gust(self, x: F64) -> F64 {
  swell = (0.9 * @time - 0.45 * x).sin()
  lull = (0.37 * @time - 0.2 * x + 2.0).sin()
  @strength * (0.62 + 0.22 * swell + 0.16 * lull)
}

pub fn Wind.velocity(self, at: Vector) -> Vector {
  // The grass shelters whatever lies on it.
  speed = top_speed * @gust(at.x) * ramp(at.y, 0.08, 0.3)

  // Slow eddies make a sheet billow, and quick ones make it flutter if it's light enough.
  billow = (1.5 * @time - 1.1 * at.x + 0.8 * at.z).sin()
  flutter = (12.0 * @time - 8.0 * at.x + 3.5 * at.y + 2.0 * billow).sin()
  Vector { x: 0.75, y: 0.12, z: 0.1 + 0.36 * billow + 0.55 * flutter } * speed
}
