// The shapes that the child presses into a sheet while she hides, one after another.
import ./pose { Pose, at, both, limb, standing }

const seconds_each = 6.0
const seconds_between = 0.9

pub table Shape | guess: Str {
  hands         | "Two hands and a grin."
  star          | "Is that a starfish?"
  rabbit        | "Are those rabbit ears?"
  wave          | "She's waving at you."
  airplane      | "Is that an airplane?"
  teapot        | "Is that a little teapot?"
  monster       | "A terrible monster!"
}

// Each run starts her on another shape. `seconds` is how long she's been behind this sheet.
pub fn shape_at(runs: Int, seconds: F64) -> Shape {
  Shape.all[(3 * (runs - 1) + (seconds / seconds_each).to_int_clamped()).floor_mod(Shape.all.size)]
}

pub fn pose_at(runs: Int, seconds: F64) -> Pose {
  // Between shapes she still leans a little, so there's always a bulge to find.
  if seconds.floor_mod(seconds_each) > seconds_each - seconds_between {
    return Pose { ..standing, press: 0.4 }
  }

  Pose { ..pose_of(shape_at(runs, seconds), seconds), press: 1.0 }
}

fn pose_of(shape: Shape, seconds: F64) -> Pose {
  (slow, quick) = ((2.0 * seconds).sin(), (7.0 * seconds).sin())
  on_hip = limb(-0.33, 0.72, -0.15, 0.56)
  match shape {
    :hands => Pose {
      ..standing,
      head: at(0.03 * slow, 1.05),
      arms: both(limb(0.28, 0.74, 0.38, 0.97 + 0.03 * slow)),
      turn: 0.5 * slow,
    }
    :star => Pose {
      ..standing,
      head: at(0.0, 1.05),
      arms: both(limb(0.3, 0.94, 0.5, 1.08 + 0.05 * slow)),
      legs: both(limb(0.22, 0.31, 0.38, 0.08)),
    }
    :rabbit => Pose {
      head: at(0.0, 0.84 + 0.04 * quick),
      hips: at(0.0, 0.36),
      arms: both(limb(0.15, 0.93, 0.17 + 0.04 * quick, 1.24)),
      legs: both(limb(0.22, 0.27, 0.1, 0.04)),
    }
    :wave => Pose {
      ..standing,
      head: at(-0.04, 1.07),
      arms: [on_hip, limb(0.32, 0.91, 0.42 + 0.14 * quick, 1.16)],
    }
    :airplane => Pose {
      ..standing,
      head: at(0.08 * slow, 1.06),
      arms: [
        limb(-0.33, 0.85 + 0.1 * slow, -0.57, 0.86 + 0.2 * slow),
        limb(0.33, 0.85 - 0.1 * slow, 0.57, 0.86 - 0.2 * slow),
      ],
      turn: slow,
    }
    :teapot => Pose {
      ..standing,
      head: at(0.09 + 0.07 * slow, 1.05),
      arms: [on_hip, limb(0.37, 0.76 - 0.04 * slow, 0.55, 0.95 - 0.1 * slow)],
      turn: 0.7,
    }
    :monster => Pose {
      ..standing,
      head: at(0.06 * slow, 0.95),
      arms: [
        limb(-0.36, 0.88, -0.37, 1.16 + 0.08 * quick),
        limb(0.36, 0.88, 0.37, 1.16 - 0.08 * quick),
      ],
      legs: both(limb(0.22, 0.32, 0.22, 0.04)),
    }
  }
}

test "she goes through every shape before she repeats one" {
  expect Set.of(List.filled_by(7, turn => shape_at(4, 6.0 * F64(turn) + 1.0))).size == 7
}
