// The shapes that the child presses into a sheet while she hides, one after another.
import ./pose { Pose, at, both, limb, standing }

const seconds_each = 6.0
const seconds_between = 0.9

const arms_in = both(limb(0.11, 0.68, 0.09, 0.53))

// A bunched sheet hangs too narrow for any but the tucked shapes, which keep her arms in.
pub table Shape | is_tucked: Bool | guess: Str {
  hands         | false           | "Two hands and a grin."
  star          | false           | "Is that a starfish?"
  rabbit        | false           | "Are those rabbit ears?"
  wave          | false           | "She's waving at you."
  airplane      | false           | "Is that an airplane?"
  teapot        | false           | "Is that a little teapot?"
  monster       | false           | "A terrible monster!"
  chin          | true            | "Her chin is in her hands."
  soldier       | true            | "Is that a tin soldier?"
  mouse         | true            | "Is that a little mouse?"
  clap          | true            | "She's clapping quietly."
}

// Each run starts her on another shape. `seconds` is how long she's been behind this sheet.
pub fn shape_at(runs: Int, seconds: F64, is_cramped: Bool) -> Shape {
  choices = Shape.all.filter(shape => shape.is_tucked == is_cramped)
  choices[(3 * (runs - 1) + (seconds / seconds_each).to_int_clamped()).floor_mod(choices.size)]
}

pub fn pose_at(runs: Int, seconds: F64, is_cramped: Bool) -> Pose {
  // Between shapes she still leans a little, so there's always a bulge to find.
  if seconds.floor_mod(seconds_each) > seconds_each - seconds_between {
    return Pose { ..standing, arms: if is_cramped { arms_in } else { standing.arms }, press: 0.4 }
  }

  Pose { ..pose_of(shape_at(runs, seconds, is_cramped), seconds), press: 1.0 }
}

fn pose_of(shape: Shape, seconds: F64) -> Pose {
  (slow, quick) = ((2.0 * seconds).sin(), (7.0 * seconds).sin())
  on_hip = limb(-0.33, 0.72, -0.15, 0.56)
  match shape {
    :hands => Pose {
      ..standing,
      head: at(0.03 * slow, 1.05),
      arms: both(limb(0.28, 0.74, 0.38, 0.97 + 0.03 * slow)),
      turn: 0.5 * slow,
    }
    :star => Pose {
      ..standing,
      head: at(0.0, 1.05),
      arms: both(limb(0.3, 0.94, 0.5, 1.08 + 0.05 * slow)),
      legs: both(limb(0.22, 0.31, 0.38, 0.08)),
    }
    :rabbit => Pose {
      head: at(0.0, 0.84 + 0.04 * quick),
      hips: at(0.0, 0.36),
      arms: both(limb(0.15, 0.93, 0.17 + 0.04 * quick, 1.24)),
      legs: both(limb(0.22, 0.27, 0.1, 0.04)),
    }
    :wave => Pose {
      ..standing,
      head: at(-0.04, 1.07),
      arms: [on_hip, limb(0.32, 0.91, 0.42 + 0.14 * quick, 1.16)],
    }
    :airplane => Pose {
      ..standing,
      head: at(0.08 * slow, 1.06),
      arms: [
        limb(-0.33, 0.85 + 0.1 * slow, -0.57, 0.86 + 0.2 * slow),
        limb(0.33, 0.85 - 0.1 * slow, 0.57, 0.86 - 0.2 * slow),
      ],
      turn: slow,
    }
    :teapot => Pose {
      ..standing,
      head: at(0.09 + 0.07 * slow, 1.05),
      arms: [on_hip, limb(0.37, 0.76 - 0.04 * slow, 0.55, 0.95 - 0.1 * slow)],
      turn: 0.7,
    }
    :monster => Pose {
      ..standing,
      head: at(0.06 * slow, 0.95),
      arms: [
        limb(-0.36, 0.88, -0.37, 1.16 + 0.08 * quick),
        limb(0.36, 0.88, 0.37, 1.16 - 0.08 * quick),
      ],
      legs: both(limb(0.22, 0.32, 0.22, 0.04)),
    }
    :chin => Pose {
      ..standing,
      head: at(0.02 * slow, 1.0),
      arms: both(limb(0.06, 0.62, 0.11, 0.79)),
      turn: 0.5 * slow,
    }
    :soldier => Pose { ..standing, head: at(0.0, 1.01 + 0.015 * quick), arms: arms_in }
    :mouse => Pose {
      head: at(0.0, 0.84),
      hips: at(0.0, 0.36),
      arms: both(limb(0.11, 0.62, 0.09, 0.57 + 0.015 * quick)),
      legs: both(limb(0.13, 0.24, 0.08, 0.04)),
      turn: slow,
    }
    :clap => Pose {
      ..standing,
      head: at(0.0, 0.97),
      arms: both(limb(0.12, 0.56, 0.075 + 0.035 * quick, 0.67)),
    }
  }
}

test "she goes through every shape before she repeats one" {
  (is_cramped, count) = each((false, 7), (true, 4))
  made = List.filled_by(count, turn => shape_at(4, 6.0 * F64(turn) + 1.0, is_cramped))
  expect Set.of(made).size == count
}
